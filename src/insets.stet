// Finds text with no border that's set across a gutter, with the columns flowing down both sides.
import ./geometry { Channel, Rect, Span }
import ./gutters
import ./source { Line, touches_previous }
import ./wording

// The least room that a column keeps beside an inset.
const min_room_beside = 8

// Any gap that could be a gutter may part an inset from the column beside it.
const min_gap_beside = 2

const max_inset_lines = 40

// Two that are left clear and two full ones, which may be too few to show a gutter.
const max_lines_under_low_inset = 4

// An inset shows as a break in a gutter, or as its early end. `bands` are the `candidates` that
// `lines` would be cut at.
pub fn find(lines: [Line], candidates: [Channel], bands: [Channel]) -> List<Rect> {
  region = source.extent(lines)
  ordered = candidates.sorted_by(channel => (channel.column, channel.first))
  var found = List<Rect>(), low = List<(Channel, Rect)>()
  for at, above in ordered {
    if ordered.get(at + 1) is some(below)
        and in_break(lines, above, below, bands, region) is some(rect) {
      found.push(rect)
    } else if at_foot(lines, above, bands, region) is some(rect) {
      low.push((above, rect))
    }
  }

  // The channel down the side of an inset ends early too, where its column widens again.
  var rows = Set<Int>()
  for rect in found { add_rows(edit rows, rect) }
  for (above, rect) in low.sorted_by(((above, _)) => above.end) {
    if lines[above.first..above.end].any(line => rows.has(line.row)) { continue }
    add_rows(edit rows, rect)
    found.push(rect)
  }

  found
}

fn add_rows(edit rows: Set<Int>, rect: Rect) {
  for row in rect.top..=rect.bottom { rows.add(row) }
}

// The inset between two stretches of one gutter.
fn in_break(
  lines: [Line],
  above: Channel,
  below: Channel,
  bands: [Channel],
  region: Span,
) -> Rect? {
  if above.column != below.column or below.first - above.end > max_inset_lines { return none }

  // The columns flow on past an inset, while blank rows would mean that another story lies between.
  if not is_unbroken(lines[above.end - 1..=below.first]) { return none }

  // What's beyond an unbroken gutter is another column, and not text that flows around this.
  if band_at(bands, above.middle()) is some(band) and band.has(below.middle()) { return none }

  // A headline across the gutter has nothing beside it.
  rect = try obstacle(lines, above.end, below.first, above.column)
  rows = source.in_rows(lines, rect)
  flanked =
    rows.count(line => line.span().left < rect.span.left and line.span().right > rect.span.right)
  is_inset = 2 * flanked >= rows.size
    and is_inside(rows, rect, region)
    and gutters.is_gutter(lines, above)
    and gutters.is_gutter(lines, below)

  if is_inset { rect } else { none }
}

// With no gutter below it, an inset has to be told from a table or a wide line under the columns.
// So it needs wide gaps, and quotation marks or a column that flows down beside it. The other
// column may have ended.
fn at_foot(lines: [Line], above: Channel, bands: [Channel], region: Span) -> Rect? {
  if band_at(bands, above.first) is some(band) and band.has(above.end) { return none }

  var end = above.end
  while touches_previous(lines, end) and end - above.end < max_inset_lines { end += 1 }
  last = try lines[above.end..end].find_last_where(line => crossing(line, above.column).size > 0)
  rect = try obstacle(lines, above.end, above.end + last + 1, above.column)
  rows = source.in_rows(lines, rect)
  below =
    lines[above.end..end].count(line => line.row > rect.bottom and line.is_parted(above.column))
  is_inset = below <= max_lines_under_low_inset
    and juts_into_both(lines[above.first..above.end], rect.span, above.column)
    and is_inside(rows, rect, region)
    and rows.any(wording.has_wide_gap)
    and (flows_beside(lines, rect, above.column) or is_quoted(source.inside(rows, rect)))
    and gutters.is_gutter(lines, above)

  if is_inset { rect } else { none }
}

// Whether `span` takes room from the columns on both sides of `column`, whose lines are `band`. If
// a channel comes down to its edge, it's only the rest of a column that had some lines indented.
fn juts_into_both(band: [Line], span: Span, column: Int) -> Bool {
  span.left < column - 2
    and band.count(line => crossing(line, span.left).size > 0) >= 2
    and band.count(line => crossing(line, span.right + 2).size > 0) >= 2
}

// Whether a sentence runs on down the left of `rect`, or from above it to its right.
fn flows_beside(lines: [Line], rect: Rect, column: Int) -> Bool {
  (left, _) = source.cut_at(source.in_rows(lines, rect), rect.span.left)
  top = source.in_rows(lines, Rect { ..rect, top: rect.top - 1, bottom: rect.top })
  left.any(wording.could_continue)
    or (source.cut_at(top.first_items(1), column).1 is [previous]
      and source.cut_at(top[1..], rect.span.right).1 is [line]
      and wording.plainly_continues(previous, line))
}

fn is_quoted(lines: [Line]) -> Bool {
  lines.first() is some(line)
    and ["\"", "'", "“", "‘", "«"].any(mark => line.first_word().starts_with(mark))
}

fn is_unbroken(lines: [Line]) -> Bool { lines[lines.size - 1].row - lines[0].row == lines.size - 1 }

fn band_at(bands: [Channel], line: Int) -> Channel? {
  band = try bands.get(bands.partition_point(earlier => earlier.end <= line))
  if band.has(line) { band } else { none }
}

// The smallest rectangle around what crosses `column` in lines `first..end`, with any short lines
// that are just above or below that.
fn obstacle(lines: [Line], first: Int, end: Int, column: Int) -> Rect? {
  across = lines[first..end].flat_map(line => crossing(line, column))
  var span = try across.first()
  for phrase in across { span = span.union(phrase) }

  var top = first + try lines[first..end].find_where(line => has_phrase_within(line, span))
  var bottom = first + try lines[first..end].find_last_where(line => has_phrase_within(line, span))
  while touches_previous(lines, top) and extends(lines[top - 1], span, column) {
    top -= 1
    if bottom - top > max_inset_lines { return none }
  }

  while touches_previous(lines, bottom + 1) and extends(lines[bottom + 1], span, column) {
    bottom += 1
    if bottom - top > max_inset_lines { return none }
  }

  Rect { top: lines[top].row, bottom: lines[bottom].row, span }
}

// The phrases that block the gutter before `column`.
fn crossing(line: Line, column: Int) -> List<Span> {
  phrases_over(line, Span { left: column - 2, right: column })
}

// The columns of each of a line's phrases that overlaps `span`.
fn phrases_over(line: Line, span: Span) -> List<Span> {
  line.phrases(min_gap_beside).filter_map(words => {
    phrase = source.span_of(words)
    if phrase.overlaps(span) { phrase } else { none }
  })
}

fn has_phrase_within(line: Line, span: Span) -> Bool {
  line.phrases(min_gap_beside).any(words => {
    phrase = source.span_of(words)
    span.left <= phrase.left and phrase.right <= span.right
  })
}

// Whether a line has a short line of the inset in `span`. A justified line has short phrases too,
// but others are in the way, and the story's last word may be alone at the edge of its `column`.
fn extends(line: Line, span: Span, column: Int) -> Bool {
  [phrase] = phrases_over(line, span) else return false
  not straddles(phrase, span) and not (phrase.left == column and phrase.right == line.span().right)
}

// Whether `rect` leaves room for the columns on both sides, and cuts no word of its `rows`.
fn is_inside(rows: [Line], rect: Rect, region: Span) -> Bool {
  rect.span.left - region.left >= min_room_beside
    and region.right - rect.span.right >= min_room_beside
    and not rows.any(line => line.words.any(word => straddles(word.span, rect.span)))
}

fn straddles(word: Span, span: Span) -> Bool {
  word.overlaps(span) and (word.left < span.left or word.right > span.right)
}
