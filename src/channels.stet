// Finds the blank channels that run down between columns.
import unicode
import ./drawing { Rule }
import ./geometry { Channel, Rect, Span }
import ./gutters
import ./source { Line, touches_previous }
import ./wording

pub const max_drift = 2  // between two lines of a column whose left edge wanders

const max_rows_over_inset = 2  // that a column leaves clear as it narrows

// What's known about a page apart from its words. `carried` has the row and the column at which
// each column would start, if a story from an earlier page went on in the same columns. `insets`
// are where text across a gutter has been lifted off. Both are in order from the top.
// `is_over_columns` says that the lines are what was left above some columns that have been found.
pub data Guides {
  rules: [Rule],
  boxes: [Rect] = [],
  carried: [(Int, Int)] = [],
  insets: [Rect] = [],
  is_over_columns: Bool = false,
}

pub fn Guides.expects(self, lines: [Line], channel: Channel) -> Bool {
  if channel.height() == 0 { return false }

  row = lines[channel.first].row
  below = @carried[@carried.partition_point(start => start.0 < row)..]
  below[..below.partition_point(start => start.0 == row)].any(
    ((_, column)) => (channel.column - column).abs() <= max_drift
  )
}

// Every channel that might be a gutter. One may still run past a headline that doesn't reach it.
pub fn find(lines: [Line], guides: Guides) -> List<Channel> {
  if lines.is_empty() { return [] }

  clear_runs(lines, guides)
    .filter(run => run.height() >= 2 or guides.expects(lines, run))
    .filter(run => not is_pushed_aside(lines, run, guides.insets))
    .map(run => trimmed(lines, run))
}

// The channels that are tall enough, tallest first. Then comes one that the page before had, then
// the one that the most words line up on, and then the most central, so that cutting a page again
// and again halves it.
pub fn ranked(lines: [Line], found: [Channel], guides: Guides) -> List<Channel> {
  if lines.is_empty() { return [] }

  span = source.extent(lines)
  found
    .filter(part => part.height() >= 2 or guides.expects(lines, part))
    .map(part => (rank(lines, part, span, guides), part))
    .sorted_by(((order, _)) => order)
    .map(((_, part)) => part)
}

// Whether a channel only starts where an inset narrows the column on its right.
fn is_pushed_aside(lines: [Line], run: Channel, insets: [Rect]) -> Bool {
  row = lines[run.first].row
  touches_previous(lines, run.first)
    and drawing.boxes_starting(insets, row, row + max_rows_over_inset + 1)
      .any(inset => inset.span.right < run.column)
}

fn rank(lines: [Line], channel: Channel, span: Span, guides: Guides) -> (Int, Bool, Int, Int) {
  aligned = gutters.count_aligned(lines[channel.first..channel.end], channel.column)
  off_center = (2 * channel.column - span.left - span.right).abs()
  (-channel.height(), not guides.expects(lines, channel), -aligned, off_center)
}

// The first gutters among `candidates` that have no line in common, from the top down. Taking the
// tallest keeps a column whole, where a headline beside it interrupts the others.
pub fn choose(lines: [Line], candidates: [Channel], guides: Guides) -> List<Channel> {
  var is_taken = List.filled(lines.size, false), chosen = List<Channel>()
  level = candidates.group_by(channel => (channel.first, channel.end))
  for channel in candidates {
    if is_taken[channel.first..channel.end].has(true) { continue }
    if gutters.is_gutter(lines, channel, guides.expects(lines, channel), guides.boxes)
        and not neighbors(channel, level[(channel.first, channel.end)])
          .any(other => gutters.is_in_table_beside(lines, channel, other)) {
      is_taken[channel.first..channel.end].fill(true)
      chosen.push(channel)
    }
  }

  chosen.sorted_by(channel => channel.first)
}

// The nearest of `others` on each side of `channel`.
fn neighbors(channel: Channel, others: [Channel]) -> List<Channel> {
  left = others.filter(other => other.column < channel.column).sorted_by(other => other.column)
  right = others.filter(other => other.column > channel.column).sorted_by(other => other.column)
  left.last_items(1) + right.first_items(1)
}

// What a sweep down the page knows about one column, since the last line that blocked it.
data Track {
  first: Int = 0,
  has_word_start: Bool = false,
  last_wide_gap: Int? = none,  // the last line in which a word began here after a wide gap
}

// Ends the run at line `at`, so that the next one can begin at line `next`.
fn Track.close(edit self, edit runs: List<Channel>, column: Int, at: Int, next: Int) {
  if @has_word_start { runs.push(Channel { column, first: @first, end: at }) }
  self = Track { first: next }
}

// Every longest run of lines with two blanks before some column, at which a word begins.
fn clear_runs(lines: [Line], guides: Guides) -> List<Channel> {
  span = source.extent(lines)
  var tracks = List.filled(span.width() + 2, Track {}), runs = List<Channel>()
  for at, line in lines {
    for barrier in barriers_over(lines, at, guides) {
      for column in max(barrier.left + 2, span.left)..min(barrier.right, span.right) {
        tracks[column - span.left].close(edit runs, column, at, next: at)
      }
    }

    usual = wording.usual_gap(line)
    for index, word in line.words {
      for column in word.span.left + 1..=word.span.right + 1 {
        edit track = tracks[column - span.left]
        if not is_squeezed(lines, at, index, column, track) {
          track.close(edit runs, column, at, next: at + 1)
        }
      }

      edit track = tracks[word.span.left - span.left]
      if track.first <= at {
        track.has_word_start = true
        if index > 0 and wording.is_wide_gap(line, index, usual) { track.last_wide_gap = at }
      }
    }
  }

  for offset in 0..tracks.size {
    tracks[offset].close(edit runs, span.left + offset, lines.size, next: lines.size)
  }

  runs.filter(run => run.column > span.left)
}

// What ends the channels above line `at`: a rule, or a box that starts level with it after a blank
// row, and so is at the head of a new column.
fn barriers_over(lines: [Line], at: Int, guides: Guides) -> List<Span> {
  if at == 0 { return [] }

  row = lines[at].row
  rules = drawing.rules_between(guides.rules, lines[at - 1].row, row).map(rule => rule.span)
  if touches_previous(lines, at) { return rules }
  rules + drawing.boxes_starting(guides.boxes, row, row + 1).map(box => box.span)
}

// Whether word `index` ends a long line that comes within one blank of the next column, just below
// lines that showed the channel plainly. A headline can have a blank there by chance, so the line
// has to begin in the middle of a sentence.
fn is_squeezed(lines: [Line], at: Int, index: Int, column: Int, track: Track) -> Bool {
  shown = track.last_wide_gap else return false
  line = lines[at]
  next = line.words.get(index + 1) else return false
  if next.span.left != column or at - shown > 3 or line.row - lines[shown].row != at - shown {
    return false
  }

  var start = index
  while start > 0 and line.gap_before(start) < 2 { start -= 1 }
  wording.initial(line.words[start].text) is some(c) and unicode.is_lower(c)
}

// A run can reach into the wide text above or below it, through a line that happens to be short.
// This gives such lines back.
fn trimmed(lines: [Line], run: Channel) -> Channel {
  var first = run.first, end = run.end
  while first < run.end and touches_previous(lines, first) { first += 1 }
  while end > run.first and touches_previous(lines, end) { end -= 1 }
  if lines[run.first..first].any(line => line.is_parted(run.column)) { first = run.first }
  if lines[end..run.end].any(line => line.is_parted(run.column)) { end = run.end }
  Channel { column: run.column, first, end: max(first, end) }
}
