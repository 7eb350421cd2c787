// Finds the blank channels that run down between columns.
import unicode
import ./block
import ./drawing { Rule }
import ./geometry { Channel, Rect, Span }
import ./gutters
import ./headings
import ./jumps
import ./marks
import ./source { Line, touches_previous }
import ./wording

// A byline or a second headline may come between a headline and its columns.
pub const max_lines_to_columns = 4

const max_drift = 2  // between two lines of a column whose left edge wanders

const max_ragged_gap = 16  // from the end of a full line to the next column

const max_headline_gap = 3  // between two words of one headline

const max_rows_over_inset = 2  // that a column leaves clear as it narrows

// What's known about a page apart from its words. `carried` has the row and the column at which
// each column would start, if a story from an earlier page went on in the same columns. `insets`
// are where text across a gutter has been lifted off. Both are in order from the top.
// `is_over_columns` says that the lines are what was left above some columns that have been found.
pub data Guides {
  rules: [Rule],
  boxes: [Rect] = [],
  carried: [(Int, Int)] = [],
  insets: [Rect] = [],
  is_over_columns: Bool = false,
}

pub fn Guides.expects(self, lines: [Line], channel: Channel) -> Bool {
  if channel.height() == 0 { return false }

  row = lines[channel.first].row
  below = @carried[@carried.partition_point(start => start.0 < row)..]
  below[..below.partition_point(start => start.0 == row)].any(
    ((_, column)) => (channel.column - column).abs() <= max_drift
  )
}

// Every channel that might be a gutter.
pub fn find(lines: [Line], guides: Guides) -> List<Channel> {
  if lines.is_empty() { return [] }

  span = source.extent(lines)
  clear_runs(lines, guides)
    .filter(run => run.height() >= 2 or guides.expects(lines, run))
    .filter(run => not is_pushed_aside(lines, run, guides.insets))
    .flat_map(run => between_headlines(lines, trimmed(lines, run), span.right, guides.boxes))
    .filter(part => not (guides.is_over_columns and is_row_over_headlines(lines, part)))
}

// Whether a channel parts only one row, and then runs on beside the last lines. Those head the
// columns below, or it would have been chosen along with them.
fn is_row_over_headlines(lines: [Line], channel: Channel) -> Bool {
  channel.height() >= 2
    and channel.end == lines.size
    and not touches_previous(lines, channel.first + 1)
    and not lines[channel.first + 1..].any(line => line.is_parted(channel.column))
}

// The channels that are tall enough, tallest first. Then comes one that the page before had, then
// the one that the most words line up on, and then the most central, so that cutting a page again
// and again halves it.
pub fn ranked(lines: [Line], found: [Channel], guides: Guides) -> List<Channel> {
  if lines.is_empty() { return [] }

  span = source.extent(lines)
  found
    .filter(part => part.height() >= 2 or guides.expects(lines, part))
    .map(part => (rank(lines, part, span, guides), part))
    .sorted_by(((order, _)) => order)
    .map(((_, part)) => part)
}

// Whether a channel only starts where an inset narrows the column on its right.
fn is_pushed_aside(lines: [Line], run: Channel, insets: [Rect]) -> Bool {
  row = lines[run.first].row
  touches_previous(lines, run.first)
    and drawing.boxes_starting(insets, row, row + max_rows_over_inset + 1)
      .any(inset => inset.span.right < run.column)
}

fn rank(lines: [Line], channel: Channel, span: Span, guides: Guides) -> (Int, Bool, Int, Int) {
  aligned = gutters.count_aligned(lines[channel.first..channel.end], channel.column)
  off_center = (2 * channel.column - span.left - span.right).abs()
  (-channel.height(), not guides.expects(lines, channel), -aligned, off_center)
}

// The first gutters among `candidates` that have no line in common, from the top down. Taking the
// tallest keeps a column whole, where a headline beside it interrupts the others.
pub fn choose(lines: [Line], candidates: [Channel], guides: Guides) -> List<Channel> {
  var is_taken = List.filled(lines.size, false), chosen = List<Channel>()
  level = candidates.group_by(channel => (channel.first, channel.end))
  for channel in candidates {
    if is_taken[channel.first..channel.end].has(true) { continue }
    if gutters.is_gutter(lines, channel, guides.expects(lines, channel), guides.boxes)
        and not neighbors(channel, level[(channel.first, channel.end)])
          .any(other => gutters.is_in_table_beside(lines, channel, other)) {
      is_taken[channel.first..channel.end].fill(true)
      chosen.push(channel)
    }
  }

  chosen.sorted_by(channel => channel.first)
}

// The nearest of `others` on each side of `channel`.
fn neighbors(channel: Channel, others: [Channel]) -> List<Channel> {
  left = others.filter(other => other.column < channel.column).sorted_by(other => other.column)
  right = others.filter(other => other.column > channel.column).sorted_by(other => other.column)
  left.last_items(1) + right.first_items(1)
}

// What a sweep down the page knows about one column, since the last line that blocked it.
data Track {
  first: Int = 0,
  has_word_start: Bool = false,
  last_wide_gap: Int? = none,  // the last line in which a word began here after a wide gap
}

// Ends the run at line `at`, so that the next one can begin at line `next`.
fn Track.close(edit self, edit runs: List<Channel>, column: Int, at: Int, next: Int) {
  if @has_word_start { runs.push(Channel { column, first: @first, end: at }) }
  self = Track { first: next }
}

// Every longest run of lines with two blanks before some column, at which a word begins.
fn clear_runs(lines: [Line], guides: Guides) -> List<Channel> {
  span = source.extent(lines)
  var tracks = List.filled(span.width() + 2, Track {}), runs = List<Channel>()
  for at, line in lines {
    for barrier in barriers_over(lines, at, guides) {
      for column in max(barrier.left + 2, span.left)..min(barrier.right, span.right) {
        tracks[column - span.left].close(edit runs, column, at, next: at)
      }
    }

    usual = wording.usual_gap(line)
    for index, word in line.words {
      for column in word.span.left + 1..=word.span.right + 1 {
        edit track = tracks[column - span.left]
        if not is_squeezed(lines, at, index, column, track) {
          track.close(edit runs, column, at, next: at + 1)
        }
      }

      edit track = tracks[word.span.left - span.left]
      if track.first <= at {
        track.has_word_start = true
        if index > 0 and wording.is_wide_gap(line, index, usual) { track.last_wide_gap = at }
      }
    }
  }

  for offset in 0..tracks.size {
    tracks[offset].close(edit runs, span.left + offset, lines.size, next: lines.size)
  }

  runs.filter(run => run.column > span.left)
}

// What ends the channels above line `at`: a rule, or a box that starts level with it after a blank
// row, and so is at the head of a new column.
fn barriers_over(lines: [Line], at: Int, guides: Guides) -> List<Span> {
  if at == 0 { return [] }

  row = lines[at].row
  rules = drawing.rules_between(guides.rules, lines[at - 1].row, row).map(rule => rule.span)
  if touches_previous(lines, at) { return rules }
  rules + drawing.boxes_starting(guides.boxes, row, row + 1).map(box => box.span)
}

// Whether word `index` ends a long line that comes within one blank of the next column, just below
// lines that showed the channel plainly. A headline can have a blank there by chance, so the line
// has to begin in the middle of a sentence.
fn is_squeezed(lines: [Line], at: Int, index: Int, column: Int, track: Track) -> Bool {
  shown = track.last_wide_gap else return false
  line = lines[at]
  next = line.words.get(index + 1) else return false
  if next.span.left != column or at - shown > 3 or line.row - lines[shown].row != at - shown {
    return false
  }

  var start = index
  while start > 0 and line.gap_before(start) < 2 { start -= 1 }
  wording.initial(line.words[start].text) is some(c) and unicode.is_lower(c)
}

// A run can reach into the wide text above or below it, through a line that happens to be short.
// This gives such lines back.
fn trimmed(lines: [Line], run: Channel) -> Channel {
  var first = run.first, end = run.end
  while first < run.end and touches_previous(lines, first) { first += 1 }
  while end > run.first and touches_previous(lines, end) { end -= 1 }
  if lines[run.first..first].any(line => line.is_parted(run.column)) { first = run.first }
  if lines[end..run.end].any(line => line.is_parted(run.column)) { end = run.end }
  Channel { column: run.column, first, end: max(first, end) }
}

// A short headline needn't cross the channel between the columns that it heads. It shows itself by
// the blank space beside it, below which both columns start afresh.
fn between_headlines(lines: [Line], run: Channel, right: Int, boxes: [Rect]) -> List<Channel> {
  var parts = List<Channel>(), first = run.first, at = run.first
  while at < run.end {
    end = at + headline_size(lines, at, run, right, boxes, follows_headline: at == first)
    if end > at {
      parts.push(Channel { column: run.column, first, end: at })
      first = end
    }

    at = max(end, at + 1)
  }

  parts.push(Channel { column: run.column, first, end: run.end })
  parts
}

// How many lines from `at` on are a headline or a notice over both sides of `run`, or 0.
fn headline_size(
  lines: [Line],
  at: Int,
  run: Channel,
  right: Int,
  boxes: [Rect],
  follows_headline: Bool,
) -> Int {
  if touches_previous(lines, at) and not follows_headline { return 0 }
  if lines[at].is_parted(run.column) {
    return if is_spread_headline(lines, at) { 1 } else { 0 }
  }

  // With nothing beside it, "Continued from page 1" heads all that's below.
  if not touches_previous(lines, at + 1) and jumps.parse(lines[at]) is some(:back(_)) { return 1 }

  end = at + headings.display_size(lines[at..run.end], right)
  if end == at or lines[at..end].any(line => line.is_parted(run.column)) { return 0 }

  if is_column_text(lines, at, end, run) { return 0 }

  // A full line with a heading below it is the foot of its column, where a paragraph has just
  // begun.
  is_full = 0 < run.column - lines[end - 1].span().right <= max_ragged_gap
  if is_full
      and not touches_previous(lines, end)
      and headings.display_size(lines[end..], right) > 0 {
    return 0
  }

  // So is a line that has footnotes below it, or a plain one with a box right under it.
  last = lines[end - 1]
  is_over_notes = lines.get(end) is some(next)
    and marks.opening(next) is some(mark)
    and mark.certainty is not :ambiguous

  is_over_box = drawing.boxes_starting(boxes, last.row + 1, last.row + 2)
    .any(box => box.span.overlaps(last.span()))
  if is_over_notes or (is_over_box and not headings.is_title_case(lines[at])) { return 0 }

  if end == run.end {
    return if end < lines.size { end - at } else { 0 }
  }

  is_on_left = lines[at].span().left < run.column
  below = lines[end..run.end].first_items(max_lines_to_columns)
  other_side_resumes = below.any(line => {
    if is_on_left {
      line.count_before(run.column) < line.words.size
    } else {
      line.span().left < run.column
    }
  })

  // A column may start with a box, whose text has been lifted off the page by now.
  boxes_below = drawing.boxes_starting(boxes, last.row + 1, below[below.size - 1].row + 1)
  has_box_on_other_side = boxes_below.any(box => {
    if is_on_left { box.span.left >= run.column - max_drift } else { box.span.right < run.column }
  })

  if other_side_resumes or has_box_on_other_side { end - at } else { 0 }
}

fn is_spread_headline(lines: [Line], at: Int) -> Bool {
  not touches_previous(lines, at + 1) and is_spread(lines[at]) and headings.is_title_case(lines[at])
}

// Large type can come out with gaps as wide as a gutter. Two headings side by side would have
// narrower gaps inside them than between them.
pub fn is_spread(line: Line) -> Bool {
  if line.words.size < 3 { return false }
  for index in 1..line.words.size {
    if not (2 <= line.gap_before(index) <= max_headline_gap) { return false }
  }

  true
}

// Whether lines `first..end`, which start on one side of `run`, are in a paragraph on that side.
fn is_column_text(lines: [Line], first: Int, end: Int, run: Channel) -> Bool {
  nearby =
    lines[max(first - block.spacing_sample, run.first)..min(end + block.spacing_sample, run.end)]
  (left, right) = source.cut_at(nearby, run.column)
  (block.whole(left, :body) + block.whole(right, :body)).any(side => {
    at = side.lines.find_where(line => line.row == lines[first].row) else return false
    after = side.lines.count(line => line.row <= lines[end - 1].row)

    // The blank rows around the lines themselves say nothing about the column's spacing.
    (block.spacing_of(side.lines[..at]) is not :close
        or block.spacing_of(side.lines[after..]) is not :close)
      and headings.is_in_paragraph(side, at, after)
  })
}
