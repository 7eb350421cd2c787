// Knows a column of prose by its sentences, whatever stands beside it.
import unicode
import ./geometry { Span }
import ./source { Line, touches_previous }
import ./wording

// Whether the last column of `left` is prose, or the first of `right`. They're the two sides of a
// channel.
pub fn is_on_either_side(left: [Line], right: [Line]) -> Bool {
  is_beside(last_column(left), right) or is_beside(first_column(right), left)
}

// A side may have several columns, which show as wide gaps. A line that's wholly beyond one of
// those is in another column.
fn first_column(side: [Line]) -> List<Line> {
  edge = side.filter_map(line => gutters_in(line).first()?.right).min() else return side
  side.filter(line => line.span().left < edge).map(line => {
    gap = gutters_in(line).first() else return line
    Line { row: line.row, words: line.words[..line.count_before(gap.right)] }
  })
}

fn last_column(side: [Line]) -> List<Line> {
  edge = side.filter_map(line => gutters_in(line).last()?.left).max() else return side
  side.filter(line => line.span().right > edge).map(line => {
    gap = gutters_in(line).last() else return line
    Line { row: line.row, words: line.words[line.count_before(gap.right)..] }
  })
}

// Justification can leave two words any distance apart.
fn gutters_in(line: Line) -> List<Span> {
  if line.words.size > 2 { wording.wide_gaps(line) } else { [] }
}

// Whether `column` is prose, and not the text that goes with the `entries` across from it.
fn is_beside(column: [Line], entries: [Line]) -> Bool {
  rows = Set.of(entries.map(line => line.row))
  groups = groups_of(column)
  var lines = List<Line>()
  for at, group in groups {
    if not is_table(groups, at) { lines.extend(group) }
  }

  for at in 1..lines.size {
    if lines[at - 1..=at].all(line => rows.has(line.row) and wording.starts_lower(line)) {
      return has_wrapped_sentence(lines)
    }
  }

  false
}

// The runs of lines that have no blank row between them.
fn groups_of(lines: [Line]) -> List<[Line]> {
  var groups = List<[Line]>(), first = 0
  for end in 1..=lines.size {
    if touches_previous(lines, end) { continue }
    groups.push(lines[first..end])
    first = end
  }

  groups
}

// Whether group `at` is no part of the paragraphs around it. It starts in lower case, perhaps under
// a short heading, and either no sentence leads into it, or it has no full stop and none goes on.
fn is_table(groups: [[Line]], at: Int) -> Bool {
  [first, second, ..] = groups[at] else return false
  if wording.starts_lower(first)
      and groups.get(at - 1)?.last() is some(above)
      and (not wording.is_open(above) or above.last_word().ends_with(":")) {
    return true
  }

  start = if is_short(first, source.extent(groups[at]).width()) { second } else { first }
  wording.starts_lower(start)
    and not groups[at].any(line => line.words.any(word => wording.ends_sentence(word.text)))
    and not (groups.get(at + 1) is some(below) and wording.starts_lower(below[0]))
}

// A sentence wouldn't wrap after so short a line.
fn is_short(line: Line, width: Int) -> Bool { 2 * line.span().width() < width }

// Whether a whole sentence, from a capital to a full stop, takes more than one line. Any capital
// but the first, or one after a full stop or a heading, could be a name.
fn has_wrapped_sentence(lines: [Line]) -> Bool {
  width = source.extent(lines).width()
  is_double_spaced = groups_of(lines).size == lines.size
  var start: Int? = none, could_start = true
  for at, line in lines {
    is_under_heading = at > 0
      and (not (is_double_spaced or touches_previous(lines, at))
        or (start == at - 1 and is_short(lines[at - 1], width)))

    if is_under_heading { (start, could_start) = (none, true) }
    for index, word in line.words {
      if could_start and is_capitalized(word.text) { start = at }
      could_start = has_stop_at(line, index)
      if could_start and start.take() is some(first) and first < at { return true }
    }
  }

  false
}

// The stop in "10 a.m. on" isn't one.
fn has_stop_at(line: Line, index: Int) -> Bool {
  wording.ends_sentence(line.words[index].text)
    and not (line.words.get(index + 1) is some(next) and wording.is_lower_case(next.text))
}

fn is_capitalized(word: Str) -> Bool { wording.initial(word) is some(c) and unicode.is_upper(c) }
