// Tells a gutter between columns from the other things that leave a blank channel: a river through
// justified text, and the space between the cells of a table. This module measures how clearly a
// channel shows, and leaves it to tables.stet to judge the text on its two sides.
import ./drawing
import ./geometry { Channel, Rect }
import ./source { Line, touches_previous }
import ./tables
import ./wording

// Rivers line up two or three words by chance, but hardly ever this many.
const min_aligned_lines = 6

// A line or two show a gutter well enough, if the page before makes it `is_expected`.
pub fn is_gutter(
  lines: [Line],
  channel: Channel,
  is_expected: Bool = false,
  boxes: [Rect] = [],
) -> Bool {
  band = lines[channel.first..channel.end]
  wide = band.count(line => wording.has_wide_gap_at(line, channel.column))
  aligned = count_aligned(band, channel.column)
  stands_apart =
    not touches_previous(lines, channel.first) and not touches_previous(lines, channel.end)

  if is_expected
      and stands_apart
      and (aligned > 0 or starts_with_box(band, channel.column, boxes)) {
    return true
  }

  is_plain = band.size >= 2 and wide >= if stands_apart { 1 } else { 2 }
  is_regular = aligned >= min_aligned_lines
    or (stands_apart
      and aligned >= 3
      and band.count(line => is_set_in_two(line, channel.column)) >= 2)

  (is_plain or is_regular) and tables.parts_columns(lines, channel, is_plain)
}

// Whether `channel` is inside a table whose entries run on, and only looks like a gutter because of
// the text beyond `other`, which runs through the same lines.
pub fn is_in_table_beside(lines: [Line], channel: Channel, other: Channel) -> Bool {
  (left, right) = source.cut_at(lines[channel.first..channel.end], other.column)
  side = if channel.column < other.column { left } else { right }
  tables.is_run_on_table(side, channel.column) and is_gutter(lines, other)
}

// Whether the left column begins with a box, so that its text may have none beside it.
fn starts_with_box(band: [Line], column: Int, boxes: [Rect]) -> Bool {
  first_on_left = band.first_where(line => line.span().left < column) else return false
  drawing.boxes_starting(boxes, band[0].row, band[0].row + 1)
      .any(box => box.span.right < column and first_on_left.row == box.bottom + 1)
    and band[0].span().left >= column
}

// Whether a line can't be one justified line: its gaps are uneven, or it has a broken word just
// before `column`.
fn is_set_in_two(line: Line, column: Int) -> Bool {
  if not line.is_parted(column) { return false }
  wording.has_wide_gap(line)
    or wording.ends_with_hyphen(line.words[line.count_before(column) - 1].text)
}

// Counts the lines in which a word begins just at `column`, with other text to its left. That text
// may be on the line before, since extraction can put two columns on alternate rows.
pub fn count_aligned(band: [Line], column: Int) -> Int {
  var aligned = 0
  for at, line in band {
    count = line.count_before(column)
    if line.words.get(count) is some(word) and word.span.left == column {
      is_beside_text = if count > 0 {
        line.gap_before(count) >= 2
      } else {
        at > 0 and band[at - 1].count_before(column) > 0
      }

      if is_beside_text { aligned += 1 }
    }
  }

  aligned
}
