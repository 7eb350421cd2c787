// Finds the headlines that are known by their place, whatever their words: a line in capitals, a
// question or an exclamation that's alone between two sets of columns. `layout.divide` says how
// this shares its job with short_headlines.stet.
import ./block { Block, Role }
import ./channels { Guides }
import ./geometry { Channel }
import ./gutters
import ./headings
import ./jumps
import ./marks
import ./notices
import ./source { Line, touches_previous }
import ./wording

// The lines of each column in a set, from left to right.
type Columns = List<List<Line>>

// The indexes of the lines that part two stories, from the top down.
pub fn find(lines: [Line], found: [Channel], guides: Guides) -> List<Int> {
  loud = List.filled_by(lines.size, at => at).filter(at => is_loud(lines, at))

  // The channels that reach each of those lines.
  var reaching = List.filled(loud.size, List<Channel>())
  for channel in found {
    for index in count_before(loud, channel.first - 1)..count_before(loud, channel.end + 1) {
      reaching[index].push(channel)
    }
  }

  var dividers = List<Int>()
  for index, at in loud {
    top = if index > 0 { loud[index - 1] + 1 } else { 0 }
    end = loud[index..].first_where(later => later > at + headings.max_lines_to_columns)
      else lines.size
    if is_divider(lines, at, top, end, reaching[index], guides) { dividers.push(at) }
  }

  dividers
}

fn count_before(indexes: [Int], line: Int) -> Int { indexes.partition_point(at => at < line) }

// Those of the `dividers` that are in lines `first..end`.
pub fn between(dividers: [Int], first: Int, end: Int) -> [Int] {
  dividers[count_before(dividers, first)..count_before(dividers, end)]
}

// A notice parts two stories too, but it's a paragraph.
pub fn block_of(line: Line) -> Block {
  role: Role = if notices.is_notice([line]) { :body } else { :headline }
  Block { lines: [line], column: line.span(), role, stands_alone: true }
}

// Whether a line has blank rows around it, and is in capitals or ends with "?" or "!".
fn is_loud(lines: [Line], at: Int) -> Bool {
  line = lines[at]
  not touches_previous(lines, at)
    and not touches_previous(lines, at + 1)
    and (headings.is_capitals(line) or ["?", "!"].any(mark => line.last_word().ends_with(mark)))
    and not wording.is_tabular(line)
    and jumps.parse(line) is none
    and not (marks.opening(line) is some(mark) and mark.certainty is not :ambiguous)
}

// The columns are looked for in lines `top..end`.
fn is_divider(
  lines: [Line],
  at: Int,
  top: Int,
  end: Int,
  reaching: [Channel],
  guides: Guides,
) -> Bool {
  line = lines[at]
  is_in_two = reaching.any(channel => channel.has(at) and line.is_parted(channel.column))
  if is_in_two and not headings.is_spread(line) { return false }

  over = reaching
    .filter(channel => top < at and channel.first < at)
    .map(channel => Channel { ..channel, first: max(channel.first, top), end: at })
  under = reaching
    .filter(channel => channel.end > at + 1 and starts_both_sides(lines[at + 1..], channel.column))
    .map(channel => Channel { ..channel, first: at + 1, end: min(channel.end, end) })

  above = columns_of(lines, over, guides) else return false
  below = columns_of(lines, under, guides) else return false
  not is_beside_box(line, guides)
    and not is_in_sentence(above, line, below)
    and not runs_past(above, below)
}

fn starts_both_sides(lines: [Line], column: Int) -> Bool {
  (left, right) = source.cut_at(lines.first_items(headings.max_lines_to_columns), column)
  left.size > 0 and right.size > 0
}

// The columns that are between the tallest gutters of `stretches`, if there are any.
fn columns_of(lines: [Line], stretches: [Channel], guides: Guides) -> Columns? {
  found = stretches.filter(stretch => {
    is_in_lone_row(lines, stretch)
      or gutters.is_gutter(lines, stretch, guides.expects(lines, stretch), guides.boxes)
  })

  tallest = try found.max_by(gutter => gutter.height())
  edges = found.filter(gutter => gutter.height() == tallest.height()).map(gutter => gutter.column)
  var columns = List<List<Line>>(), rest = copy lines[tallest.first..tallest.end]
  for edge in edges.sorted() {
    (left, right) = source.cut_at(rest, edge)
    columns.push(left)
    rest = right
  }

  columns.push(rest)
  columns.filter(column => column.size > 0)
}

// One row shows no gutter, but it's a story in columns if it ends with a sentence or one crosses.
fn is_in_lone_row(lines: [Line], stretch: Channel) -> Bool {
  [line] = lines[stretch.first..stretch.end] else return false
  ([left], [right]) = source.cut_at([line], stretch.column) else return false
  not touches_previous(lines, stretch.first)
    and not touches_previous(lines, stretch.end)
    and wording.has_wide_gap_at(line, stretch.column)
    and (wording.plainly_continues(left, right) or not wording.is_open(line))
}

// The text of a box has been lifted off the page by now, which leaves rows that only look blank.
fn is_beside_box(line: Line, guides: Guides) -> Bool {
  guides.boxes.any(box => box.top <= line.row <= box.bottom and not box.span.overlaps(line.span()))
}

// Whether the column over `line` wraps to it, as in double-spaced text.
fn is_in_sentence(above: Columns, line: Line, below: Columns) -> Bool {
  column = above.last_where(lines => source.extent(lines).left <= line.span().left) else above[0]
  previous = column[column.size - 1]
  is_spaced = line.row == previous.row + 2
    and (block.spacing_of(column) is not :close or block.spacing_of(below[0]) is :double)

  wording.is_open(previous) and (is_spaced or wording.starts_lower(line))
}

// Whether a column starts in the middle of a sentence that only the other set could have begun.
fn runs_past(above: Columns, below: Columns) -> Bool {
  for index in 0..below.size {
    if not lacks_start(below, index) { continue }
    if above[min(index, above.size - 1)..].any(ends_open) { return true }
  }

  for index in 1..min(above.size, below.size) {
    is_taken = wording.starts_lower(below[index][0]) and not ends_open(above[index])
    if lacks_start(above, index) and ends_open(below[index - 1]) and not is_taken { return true }
  }

  false
}

// Whether column `index` starts in lower case, though no sentence runs in from its left.
fn lacks_start(columns: Columns, index: Int) -> Bool {
  wording.starts_lower(columns[index][0]) and not (index > 0 and ends_open(columns[index - 1]))
}

fn ends_open(column: [Line]) -> Bool { wording.is_open(column[column.size - 1]) }
