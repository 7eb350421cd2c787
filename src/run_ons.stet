// Tells the lines that a table's entries run on to from the lines of a column of prose.
import ./gutters
import ./headings
import ./source { Line }
import ./wording

// Whether a line could be the rest of an entry: it starts in lower case, and has only one cell.
pub fn could_be(line: Line) -> Bool {
  wording.starts_lower(line) and not wording.has_wide_gap(line)
}

// Whether it could be that, at one side of `column`.
pub fn is_at(line: Line, column: Int) -> Bool { not line.is_parted(column) and could_be(line) }

// One side of a channel. `rows` has the indexes of the lines that have text across from them.
data Side { lines: [Line], rows: List<Int> }

fn Side.new(lines: [Line], across: [Line]) -> Side {
  from lines

  paired = Set.of(across.map(line => line.row))
  Side { lines, rows: List.filled_by(lines.size, at => at).filter(at => paired.has(lines[at].row)) }
}

// Whether such lines are prose after all, in which those that are beside a short column happen to
// start with capitals. Dates or sums in every row outweigh all but an unfinished phrase.
pub fn are_prose(left: [Line], right: [Line]) -> Bool {
  sides = [Side(left, right), Side(right, left)]
  last = left[left.size - 1]
  if sides.any(side => side.has_unfinished_entry()) { return true }
  if could_be(last) and wording.awaits_name(last) { return true }
  if sides.any(side => side.has_figures()) { return false }

  not sides.any(side => side.has_labels()) or sides.any(side => side.hangs_below() or side.wraps())
}

fn Side.cells(self) -> List<Line> { @rows.map(at => @lines[at]) }

// In a table, these are the last lines of all the entries but the final one.
fn Side.entry_ends(self) -> List<Line> { @rows.filter(at => at > 0).map(at => @lines[at - 1]) }

// A label such as "Paid by" is finished by the cell across from it.
fn Side.has_unfinished_entry(self) -> Bool {
  (@entry_ends() + @lines.last_items(1)).any(line => {
    wording.dangles(line) and (could_be(line) or line.words.size > gutters.max_cell_words)
  })
}

fn Side.has_figures(self) -> Bool {
  @cells().all(line => line.words.any(word => wording.has_figure(word.text)))
}

// Short entries that are no part of a sentence, though each may be one word with a stop. Of just
// two lines, a subheading and its first line would be short on average.
fn Side.has_labels(self) -> Bool {
  cells = @cells()
  gutters.is_cells(cells)
    and (cells.size > 2 or cells.all(line => gutters.is_cells([line])))
    and (cells.all(wording.is_open) or cells.all(line => line.words.size == 1))
    and not cells.any(has_cell_in_lower_case)
}

fn has_cell_in_lower_case(line: Line) -> Bool {
  List.filled_by(line.words.size, index => index).any(index => {
    (index == 0 or line.gap_before(index) >= 3) and wording.is_lower_case(line.words[index].text)
  })
}

// Whether more lines follow the last row than there are rows, and none comes between them.
fn Side.hangs_below(self) -> Bool {
  has_heading = not gutters.is_cells(@lines)
    and headings.is_title_case(@lines[0])
    and not @lines[0].fills(source.extent(@lines))

  end = 1 + (@rows.last() else return false)
  not @lines[..end].any(could_be)
    and @lines[end..].count(could_be) > @rows.size - if has_heading { 1 } else { 0 }
}

// Whether it's a paragraph of full lines, with a sentence that runs from one row into the next.
fn Side.wraps(self) -> Bool {
  column = source.extent(@lines)
  @lines.any(could_be)
    and not gutters.is_cells(@lines)
    and not @has_labels()
    and @lines[..@lines.size - 1].all(line => line.fills(column) or not wording.is_open(line))
    and @entry_ends().any(wording.is_open)
    and @lines.any(line => line.words.any(word => wording.ends_sentence(word.text)))
}
