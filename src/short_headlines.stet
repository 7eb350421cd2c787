// Cuts a channel at each headline that's too short to cross it. Such a headline is known by its
// words, and by the blank space beside it, below which both columns start afresh. `layout.divide`
// says how this shares its job with dividers.stet.
import ./block
import ./channels { Guides }
import ./drawing
import ./geometry { Channel, Rect }
import ./headings
import ./jumps
import ./marks
import ./source { Line, touches_previous }

const max_ragged_gap = 16  // from the end of a full line to the next column

// The parts of the `runs` that are between their headlines.
pub fn cut(lines: [Line], runs: [Channel], guides: Guides) -> List<Channel> {
  if runs.is_empty() { return [] }

  right = source.extent(lines).right
  runs
    .flat_map(run => between_headlines(lines, run, right, guides.boxes))
    .filter(part => not (guides.is_over_columns and is_row_over_headlines(lines, part)))
}

// Whether a channel parts only one row, and then runs on beside the last lines. Those head the
// columns below, or it would have been chosen along with them.
fn is_row_over_headlines(lines: [Line], channel: Channel) -> Bool {
  channel.height() >= 2
    and channel.end == lines.size
    and not touches_previous(lines, channel.first + 1)
    and not lines[channel.first + 1..].any(line => line.is_parted(channel.column))
}

fn between_headlines(lines: [Line], run: Channel, right: Int, boxes: [Rect]) -> List<Channel> {
  var parts = List<Channel>(), first = run.first, at = run.first
  while at < run.end {
    // A headline starts under a blank row or another headline, or at the top of the run.
    could_start = at == first or not touches_previous(lines, at)
    end = at + if could_start { headline_size(lines, at, run, right, boxes) } else { 0 }
    if end > at {
      parts.push(Channel { column: run.column, first, end: at })
      first = end
    }

    at = max(end, at + 1)
  }

  parts.push(Channel { column: run.column, first, end: run.end })
  parts
}

// How many lines from `at` on are a headline or a notice over both sides of `run`, or 0.
fn headline_size(lines: [Line], at: Int, run: Channel, right: Int, boxes: [Rect]) -> Int {
  if lines[at].is_parted(run.column) {
    return if is_spread_headline(lines, at) { 1 } else { 0 }
  }

  // With nothing beside it, "Continued from page 1" heads all that's below.
  if not touches_previous(lines, at + 1) and jumps.parse(lines[at]) is some(:back(_)) { return 1 }

  end = at + headings.display_size(lines[at..run.end], right)
  is_headline = end > at
    and not lines[at..end].any(line => line.is_parted(run.column))
    and not is_column_text(lines, at, end, run)
    and not is_at_foot(lines, end, run, right)
    and not is_text_over_box(lines[at..end], boxes)
    and heads_both_sides(lines, at, end, run, boxes)

  if is_headline { end - at } else { 0 }
}

fn is_spread_headline(lines: [Line], at: Int) -> Bool {
  not touches_previous(lines, at + 1)
    and headings.is_spread(lines[at])
    and headings.is_title_case(lines[at])
}

// Whether lines `first..end`, which start on one side of `run`, are in a paragraph on that side.
fn is_column_text(lines: [Line], first: Int, end: Int, run: Channel) -> Bool {
  nearby =
    lines[max(first - block.spacing_sample, run.first)..min(end + block.spacing_sample, run.end)]
  (left, right) = source.cut_at(nearby, run.column)
  (block.whole(left, :body) + block.whole(right, :body)).any(side => {
    at = side.lines.find_where(line => line.row == lines[first].row) else return false
    after = side.lines.count(line => line.row <= lines[end - 1].row)

    // The blank rows around the lines themselves say nothing about the column's spacing.
    (block.spacing_of(side.lines[..at]) is not :close
        or block.spacing_of(side.lines[after..]) is not :close)
      and headings.is_in_paragraph(side, at, after)
  })
}

// Whether the line before `end` is the last of its column's text. It's over footnotes, or else it's
// a full line over a heading, in which a paragraph has just begun.
fn is_at_foot(lines: [Line], end: Int, run: Channel, right: Int) -> Bool {
  next = lines.get(end) else return false
  if marks.opening(next) is some(mark) and mark.certainty is not :ambiguous { return true }

  is_full = 0 < run.column - lines[end - 1].span().right <= max_ragged_gap
  is_full and not touches_previous(lines, end) and headings.display_size(lines[end..], right) > 0
}

// A box has been lifted off the page by now, so a plain line right over one only looks set off.
fn is_text_over_box(lines: [Line], boxes: [Rect]) -> Bool {
  last = lines[lines.size - 1]
  under = drawing.boxes_starting(boxes, last.row + 1, last.row + 2)
  under.any(box => box.span.overlaps(last.span())) and not headings.is_title_case(lines[0])
}

// Whether the side of `run` that lines `first..end` aren't on starts again just below them.
fn heads_both_sides(lines: [Line], first: Int, end: Int, run: Channel, boxes: [Rect]) -> Bool {
  if end == run.end { return end < lines.size }

  // A column may start with a box in place of text.
  below = lines[end..run.end].first_items(headings.max_lines_to_columns)
  boxes_below = drawing.boxes_starting(boxes, lines[end - 1].row + 1, below[below.size - 1].row + 1)
  if lines[first].span().left < run.column {
    below.any(line => line.count_before(run.column) < line.words.size)
      or boxes_below.any(box => box.span.left >= run.column - channels.max_drift)
  } else {
    below.any(line => line.span().left < run.column)
      or boxes_below.any(box => box.span.right < run.column)
  }
}
