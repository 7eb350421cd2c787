// Decides whether a channel parts columns, which are read one after the other, or the cells of a
// table or a list, which are read across. `parts_columns` is the whole decision, and the rest of
// the file has its three steps in order.
import unicode
import ./geometry { Channel, Span }
import ./headings
import ./source { Line, touches_previous }
import ./wording

const min_column_width = 12

const max_cell_words = 3  // in a short entry of a table

// `is_plain` says that wide gaps show the channel, and not just words that line up beside it.
pub fn parts_columns(lines: [Line], channel: Channel, is_plain: Bool) -> Bool {
  band = Band(lines[channel.first..channel.end], channel.column, is_plain)

  // 1. The shape of the two sides may rule columns out.
  shape = shape_of(band)
  if shape is :read_across { return false }

  // 2. A table has the shape of columns too, if its entries run on in lower case.
  if shape is :columns and not (has_two_rows(lines, channel) and runs_on_as_table(band)) {
    return true
  }

  // 3. That leaves what looks like a table, and is one unless a side has whole sentences.
  has_prose(band)
}

// Whether some lines are plainly a table with a channel at `column`, though its entries run on.
// This is for a table that's been cut away from the story beside it, and takes only steps 2 and 3.
pub fn is_run_on_table(lines: [Line], column: Int) -> Bool {
  rows = lines.filter(line => line.is_parted(column))
  has_plain_rows = rows.size >= 2
    and rows.all(line => wording.has_wide_gap_at(line, column) and not wording.starts_lower(line))
  if not has_plain_rows or not lines.any(line => runs_on_beside(line, column)) { return false }

  band = Band(lines, column, is_plain: true)
  runs_on_as_table(band) and not has_prose(band)
}

// The lines that a channel runs through, and their parts on each side of it.
data Band { lines: [Line], column: Int, is_plain: Bool, left: List<Line>, right: List<Line> }

fn Band.new(lines: [Line], column: Int, is_plain: Bool) -> Band {
  from lines

  (left, right) = source.cut_at(lines, column)
  Band { lines, column, is_plain, left, right }
}

// Step 1: the shape of the two sides.

// A `narrow_strip` could be a table's labels or sums, or a list that stands beside a story.
type Shape = columns | narrow_strip | read_across

fn shape_of(band: Band) -> Shape {
  (left, right) = (band.left[..], band.right[..])
  if left.is_empty() or right.is_empty() or ends_in_markers(left) { return :read_across }
  if not band.is_plain {
    if not is_narrow(left) and not is_narrow(right) and could_wrap(left) { return :columns }

    // A river can leave a narrow strip too, but that has words from the middle of sentences.
    is_river = left.any(wording.could_continue) and right.any(wording.could_continue)
    return if is_river { :read_across } else { :narrow_strip }
  }

  if is_paired_cells(band) { return :read_across }
  has_strip = is_strip(left) or (is_strip(right) and not is_remainder(left, right))
  if has_strip { :narrow_strip } else { :columns }
}

// Whether it's list markers that stand next to the channel, which is then only a hanging indent.
fn ends_in_markers(left: [Line]) -> Bool {
  edge = source.extent(left).right
  left.all(line => {
    last = line.words.size - 1
    line.span().right < edge - 1
      or (wording.is_list_marker(line.last_word()) and (last == 0 or line.gap_before(last) >= 2))
  })
}

fn is_narrow(side: [Line]) -> Bool { source.extent(side).width() < min_column_width }

// Whether sentences run from line to line, or the lines are long enough that they might.
fn could_wrap(side: [Line]) -> Bool { side.any(wording.could_continue) or not is_cells(side) }

fn is_cells(side: [Line]) -> Bool {
  side.sum(line => line.words.size) <= max_cell_words * side.size or side.all(wording.is_tabular)
}

// Whether one side is cells, one has text across from all its lines, and no sentence wraps.
fn is_paired_cells(band: Band) -> Bool {
  paired = band.left.size + band.right.size - band.lines.size
  not band.left.any(wording.could_continue)
    and not band.right.any(wording.could_continue)
    and (is_cells(band.left) or is_cells(band.right))
    and (paired == band.left.size or paired == band.right.size)
}

// Whether a side is too narrow for a column, and has no phrase from the middle of a sentence.
fn is_strip(side: [Line]) -> Bool {
  is_narrow(side) and not side.any(line => line.words.size > 1 and wording.could_continue(line))
}

// The last word or two of a story, alone at the top of its last column.
fn is_remainder(left: [Line], right: [Line]) -> Bool {
  right.size == 1 and right[0].row == left[0].row and left.count(wording.could_continue) >= 2
}

// Step 2: entries that run on.

// Whether a line could be the rest of an entry: it starts in lower case, and has only one cell.
pub fn could_run_on(line: Line) -> Bool {
  wording.starts_lower(line) and not wording.has_wide_gap(line)
}

// Whether it could be that, at one side of `column`.
fn runs_on_beside(line: Line, column: Int) -> Bool {
  not line.is_parted(column) and could_run_on(line)
}

// A longer sum than the others ends a channel, so the second row may be just outside it.
fn has_two_rows(lines: [Line], channel: Channel) -> Bool {
  inside = lines[channel.first..channel.end].count(line => line.is_parted(channel.column))
  if inside != 1 { return inside > 1 }

  above = lines[..channel.first].last_where(line => not could_run_on(line))
  below = lines[channel.end..].first_where(line => not could_run_on(line))
  (above is some(line) and has_cell_across(line, channel.column))
    or (below is some(line) and has_cell_across(line, channel.column))
}

fn has_cell_across(line: Line, column: Int) -> Bool {
  index = line.count_before(column) - 1
  index > 0
    and line.words[index].span.right > column
    and wording.is_wide_gap(line, index, wording.usual_gap(line))
}

// Whether a band has lines that run on, and is a table without them.
fn runs_on_as_table(band: Band) -> Bool {
  if not band.lines.any(line => runs_on_beside(line, band.column)) { return false }

  rows = band.lines.filter(line => not runs_on_beside(line, band.column))
  channel = Channel { column: band.column, first: 0, end: rows.size }
  not parts_columns(rows, channel, band.is_plain) and not are_run_ons_prose(band.left, band.right)
}

// Whether such lines are prose after all, in which those that are beside a short column happen to
// start with capitals. Dates or sums in every row outweigh all but an unfinished phrase.
fn are_run_ons_prose(left: [Line], right: [Line]) -> Bool {
  sides = [Side(left, right), Side(right, left)]
  last = left[left.size - 1]
  if sides.any(side => side.has_unfinished_entry()) { return true }
  if could_run_on(last) and wording.awaits_name(last) { return true }
  if sides.any(side => side.has_figures()) { return false }

  not sides.any(side => side.has_labels())
    or sides.any(side => side.hangs_below() or side.is_paragraph())
}

// One side of a channel. `rows` has the indexes of the lines that have text across from them.
data Side { lines: [Line], rows: List<Int> }

fn Side.new(lines: [Line], across: [Line]) -> Side {
  from lines

  paired = Set.of(across.map(line => line.row))
  Side { lines, rows: List.filled_by(lines.size, at => at).filter(at => paired.has(lines[at].row)) }
}

fn Side.cells(self) -> List<Line> { @rows.map(at => @lines[at]) }

// In a table, these are the last lines of all the entries but the final one.
fn Side.entry_ends(self) -> List<Line> { @rows.filter(at => at > 0).map(at => @lines[at - 1]) }

// A label such as "Paid by" is finished by the cell across from it.
fn Side.has_unfinished_entry(self) -> Bool {
  (@entry_ends() + @lines.last_items(1)).any(line => {
    wording.dangles(line) and (could_run_on(line) or line.words.size > max_cell_words)
  })
}

fn Side.has_figures(self) -> Bool {
  @cells().all(line => line.words.any(word => wording.has_figure(word.text)))
}

// Short entries that are no part of a sentence, though each may be one word with a stop. Of just
// two lines, a subheading and its first line would be short on average.
fn Side.has_labels(self) -> Bool {
  cells = @cells()
  is_cells(cells)
    and (cells.size > 2 or cells.all(line => is_cells([line])))
    and (cells.all(wording.is_open) or cells.all(line => line.words.size == 1))
    and not cells.any(has_cell_in_lower_case)
}

fn has_cell_in_lower_case(line: Line) -> Bool {
  List.filled_by(line.words.size, index => index).any(index => {
    (index == 0 or line.gap_before(index) >= 3) and wording.is_lower_case(line.words[index].text)
  })
}

// Whether more lines follow the last row than there are rows, and none comes between them.
fn Side.hangs_below(self) -> Bool {
  has_heading = not is_cells(@lines)
    and headings.is_title_case(@lines[0])
    and not @lines[0].fills(source.extent(@lines))

  end = 1 + (@rows.last() else return false)
  not @lines[..end].any(could_run_on)
    and @lines[end..].count(could_run_on) > @rows.size - if has_heading { 1 } else { 0 }
}

// Whether it's a paragraph of full lines, with a sentence that runs from one row into the next.
fn Side.is_paragraph(self) -> Bool {
  column = source.extent(@lines)
  @lines.any(could_run_on)
    and not is_cells(@lines)
    and not @has_labels()
    and @lines[..@lines.size - 1].all(line => line.fills(column) or not wording.is_open(line))
    and @entry_ends().any(wording.is_open)
    and @lines.any(line => line.words.any(word => wording.ends_sentence(word.text)))
}

// Step 3: a column of prose is known by its sentences, whatever stands beside it.

// Whether the column that's next to the channel is prose, on either side.
fn has_prose(band: Band) -> Bool {
  is_prose(last_column(band.left), band.right) or is_prose(first_column(band.right), band.left)
}

// A side may have several columns, which show as wide gaps. A line that's wholly beyond one of
// those is in another column.
fn first_column(side: [Line]) -> List<Line> {
  edge = side.filter_map(line => gutters_in(line).first()?.right).min() else return side
  side.filter(line => line.span().left < edge).map(line => {
    gap = gutters_in(line).first() else return line
    Line { row: line.row, words: line.words[..line.count_before(gap.right)] }
  })
}

fn last_column(side: [Line]) -> List<Line> {
  edge = side.filter_map(line => gutters_in(line).last()?.left).max() else return side
  side.filter(line => line.span().right > edge).map(line => {
    gap = gutters_in(line).last() else return line
    Line { row: line.row, words: line.words[line.count_before(gap.right)..] }
  })
}

// Justification can leave two words any distance apart.
fn gutters_in(line: Line) -> List<Span> {
  if line.words.size > 2 { wording.wide_gaps(line) } else { [] }
}

// Whether `column` is prose, and not the text that goes with the `entries` across from it.
fn is_prose(column: [Line], entries: [Line]) -> Bool {
  rows = Set.of(entries.map(line => line.row))
  groups = source.groups_of(column)
  var lines = List<Line>()
  for at, group in groups {
    if not is_stray_group(groups, at) { lines.extend(group) }
  }

  for at in 1..lines.size {
    if lines[at - 1..=at].all(line => rows.has(line.row) and wording.starts_lower(line)) {
      return has_wrapped_sentence(lines)
    }
  }

  false
}

// Whether group `at` is no part of the paragraphs around it. It starts in lower case, perhaps under
// a short heading, and either no sentence leads into it, or it has no full stop and none goes on.
fn is_stray_group(groups: [[Line]], at: Int) -> Bool {
  [first, second, ..] = groups[at] else return false
  if wording.starts_lower(first)
      and groups.get(at - 1)?.last() is some(above)
      and (not wording.is_open(above) or above.last_word().ends_with(":")) {
    return true
  }

  start = if is_short(first, source.extent(groups[at]).width()) { second } else { first }
  wording.starts_lower(start)
    and not groups[at].any(line => line.words.any(word => wording.ends_sentence(word.text)))
    and not (groups.get(at + 1) is some(below) and wording.starts_lower(below[0]))
}

// A sentence wouldn't wrap after so short a line.
fn is_short(line: Line, width: Int) -> Bool { 2 * line.span().width() < width }

// Whether a whole sentence, from a capital to a full stop, takes more than one line. Any capital
// but the first, or one after a full stop or a heading, could be a name.
fn has_wrapped_sentence(lines: [Line]) -> Bool {
  width = source.extent(lines).width()
  is_double_spaced = source.groups_of(lines).size == lines.size
  var start: Int? = none, could_start = true
  for at, line in lines {
    is_under_heading = at > 0
      and (not (is_double_spaced or touches_previous(lines, at))
        or (start == at - 1 and is_short(lines[at - 1], width)))

    if is_under_heading { (start, could_start) = (none, true) }
    for index, word in line.words {
      if could_start and is_capitalized(word.text) { start = at }
      could_start = has_stop_at(line, index)
      if could_start and start.take() is some(first) and first < at { return true }
    }
  }

  false
}

// The stop in "10 a.m. on" isn't one.
fn has_stop_at(line: Line, index: Int) -> Bool {
  wording.ends_sentence(line.words[index].text)
    and not (line.words.get(index + 1) is some(next) and wording.is_lower_case(next.text))
}

fn is_capitalized(word: Str) -> Bool { wording.initial(word) is some(c) and unicode.is_upper(c) }
