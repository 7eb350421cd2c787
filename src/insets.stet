// Finds text with no border that's set across a gutter, with the columns flowing down both sides.
import ./channels { Channel }
import ./geometry { Rect, Span }
import ./gutters
import ./source { Line, touches_previous }

// The least room that a column keeps beside an inset.
const min_room_beside = 8

const max_inset_lines = 40

// An inset shows as a break in a gutter. `bands` are the `candidates` that `lines` would be cut at.
pub fn find(lines: [Line], candidates: [Channel], bands: [Channel]) -> List<Rect> {
  region = source.extent(lines)
  ordered = candidates.sorted_by(channel => (channel.column, channel.first))
  var found = List<Rect>()
  for at in 1..ordered.size {
    above = ordered[at - 1]
    below = ordered[at]
    if above.column != below.column or below.first - above.end > max_inset_lines { continue }

    // The columns flow on past an inset, while blank rows would mean that another story lies
    // between.
    if not is_unbroken(lines[above.end - 1..=below.first]) { continue }

    // What's beyond an unbroken gutter is another column, and not text that flows around this.
    if band_at(bands, above.middle()) is some(band) and band.has(below.middle()) { continue }

    rect = obstacle(lines, above.end, below.first, above.column) else continue
    if has_text_beside(lines, rect, region)
        and gutters.is_gutter(lines, above)
        and gutters.is_gutter(lines, below) {
      found.push(rect)
    }
  }

  found
}

fn is_unbroken(lines: [Line]) -> Bool { lines[lines.size - 1].row - lines[0].row == lines.size - 1 }

fn band_at(bands: [Channel], line: Int) -> Channel? {
  band = try bands.get(bands.partition_point(earlier => earlier.end <= line))
  if band.has(line) { band } else { none }
}

// The smallest rectangle around what crosses `column` in lines `first..end`, with any short lines
// that are just above or below that.
fn obstacle(lines: [Line], first: Int, end: Int, column: Int) -> Rect? {
  gutter = Span { left: column - 2, right: column }
  crossing =
    lines[first..end].flat_map(line => phrases(line).filter(phrase => phrase.overlaps(gutter)))
  var span = try crossing.first()
  for phrase in crossing { span = span.union(phrase) }

  var top = first + try lines[first..end].find_where(line => has_phrase_within(line, span))
  var bottom = first + try lines[first..end].find_last_where(line => has_phrase_within(line, span))
  while touches_previous(lines, top) and has_phrase_within(lines[top - 1], span) {
    top -= 1
    if bottom - top > max_inset_lines { return none }
  }

  while touches_previous(lines, bottom + 1) and has_phrase_within(lines[bottom + 1], span) {
    bottom += 1
    if bottom - top > max_inset_lines { return none }
  }

  Rect { top: lines[top].row, bottom: lines[bottom].row, span }
}

fn has_phrase_within(line: Line, span: Span) -> Bool {
  phrases(line).any(phrase => span.left <= phrase.left and phrase.right <= span.right)
}

// A headline across the gutter has nothing beside it, or is at the edge of the columns.
fn has_text_beside(lines: [Line], rect: Rect, region: Span) -> Bool {
  rows = source.in_rows(lines, rect)
  flanked =
    rows.count(line => line.span().left < rect.span.left and line.span().right > rect.span.right)
  rect.span.left - region.left >= min_room_beside
    and region.right - rect.span.right >= min_room_beside
    and 2 * flanked >= rows.size
    and not rows.any(line => line.words.any(word => straddles(word.span, rect.span)))
}

fn straddles(word: Span, span: Span) -> Bool {
  word.overlaps(span) and (word.left < span.left or word.right > span.right)
}

// The columns of each run of words that have single blanks between them.
fn phrases(line: Line) -> List<Span> {
  var spans = List<Span>()
  for index, word in line.words {
    if index == 0 or line.gap_before(index) >= 2 {
      spans.push(word.span)
    } else {
      spans[spans.size - 1].right = word.span.right
    }
  }

  spans
}
