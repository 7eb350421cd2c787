// Tells a gutter between columns from the other things that leave a blank channel: a river through
// justified text, and the space between the cells of a table.
import ./drawing
import ./geometry { Channel, Rect }
import ./prose
import ./run_ons
import ./source { Line, touches_previous }
import ./wording

const min_column_width = 12

pub const max_cell_words = 3  // in a short entry of a table

// Rivers line up two or three words by chance, but hardly ever this many.
const min_aligned_lines = 6

// A line or two show a gutter well enough, if the page before makes it `is_expected`.
pub fn is_gutter(
  lines: [Line],
  channel: Channel,
  is_expected: Bool = false,
  boxes: [Rect] = [],
) -> Bool {
  band = lines[channel.first..channel.end]
  wide = band.count(line => wording.has_wide_gap_at(line, channel.column))
  aligned = count_aligned(band, channel.column)
  stands_apart =
    not touches_previous(lines, channel.first) and not touches_previous(lines, channel.end)

  if is_expected
      and stands_apart
      and (aligned > 0 or starts_with_box(band, channel.column, boxes)) {
    return true
  }

  is_plain = band.size >= 2 and wide >= if stands_apart { 1 } else { 2 }
  is_regular = aligned >= min_aligned_lines
    or (stands_apart
      and aligned >= 3
      and band.count(line => is_set_in_two(line, channel.column)) >= 2)

  if not is_plain and not is_regular { return false }

  (left, right) = source.cut_at(band, channel.column)
  are_columns(band, left, right, is_plain)
    and not (has_two_rows(lines, channel) and runs_on_as_table(band, channel.column, is_plain))
}

// Whether `band` has lines that run on at one side of `column`, and is a table without them.
fn runs_on_as_table(band: [Line], column: Int, is_plain: Bool) -> Bool {
  if not band.any(line => run_ons.is_at(line, column)) { return false }

  rows = band.filter(line => not run_ons.is_at(line, column))
  (left_cells, right_cells) = source.cut_at(rows, column)
  if are_columns(rows, left_cells, right_cells, is_plain) { return false }

  (left, right) = source.cut_at(band, column)
  not run_ons.are_prose(left, right) and not prose.is_on_either_side(left, right)
}

// Whether `channel` is inside a table whose entries run on, and only looks like a gutter because of
// the text beyond `other`, which runs through the same lines.
pub fn is_in_table_beside(lines: [Line], channel: Channel, other: Channel) -> Bool {
  (left, right) = source.cut_at(lines[channel.first..channel.end], other.column)
  side = if channel.column < other.column { left } else { right }
  rows = side.filter(line => line.is_parted(channel.column))
  rows.size >= 2
    and rows.all(
      line => wording.has_wide_gap_at(line, channel.column) and not wording.starts_lower(line)
    )
    and runs_on_as_table(side, channel.column, is_plain: true)
    and is_gutter(lines, other)
}

// A longer sum than the others ends a channel, so the second row may be just outside it.
fn has_two_rows(lines: [Line], channel: Channel) -> Bool {
  inside = lines[channel.first..channel.end].count(line => line.is_parted(channel.column))
  if inside != 1 { return inside > 1 }

  above = lines[..channel.first].last_where(line => not run_ons.could_be(line))
  below = lines[channel.end..].first_where(line => not run_ons.could_be(line))
  (above is some(line) and has_cell_across(line, channel.column))
    or (below is some(line) and has_cell_across(line, channel.column))
}

fn has_cell_across(line: Line, column: Int) -> Bool {
  index = line.count_before(column) - 1
  index > 0
    and line.words[index].span.right > column
    and wording.is_wide_gap(line, index, wording.usual_gap(line))
}

// Whether the two sides of a band read as columns, and not as a list or a table.
fn are_columns(band: [Line], left: [Line], right: [Line], is_plain: Bool) -> Bool {
  if left.is_empty() or right.is_empty() or ends_in_markers(left) { return false }
  if not is_plain {
    // A river can leave a narrow strip too, but that has words from the middle of sentences.
    return (not is_narrow(left) and not is_narrow(right) and wraps(left))
      or ([left, right].any(side => not side.any(wording.could_continue))
        and prose.is_on_either_side(left, right))
  }

  if is_table(band, left, right) { return false }
  (not is_labels(left) and (not is_labels(right) or is_remainder(left, right)))
    or prose.is_on_either_side(left, right)
}

// Whether the left column begins with a box, so that its text may have none beside it.
fn starts_with_box(band: [Line], column: Int, boxes: [Rect]) -> Bool {
  first_on_left = band.first_where(line => line.span().left < column) else return false
  drawing.boxes_starting(boxes, band[0].row, band[0].row + 1)
      .any(box => box.span.right < column and first_on_left.row == box.bottom + 1)
    and band[0].span().left >= column
}

// Whether a line can't be one justified line: its gaps are uneven, or it has a broken word just
// before `column`.
fn is_set_in_two(line: Line, column: Int) -> Bool {
  if not line.is_parted(column) { return false }
  wording.has_wide_gap(line)
    or wording.ends_with_hyphen(line.words[line.count_before(column) - 1].text)
}

// Counts the lines in which a word begins just at `column`, with other text to its left. That text
// may be on the line before, since extraction can put two columns on alternate rows.
pub fn count_aligned(band: [Line], column: Int) -> Int {
  var aligned = 0
  for at, line in band {
    count = line.count_before(column)
    if line.words.get(count) is some(word) and word.span.left == column {
      is_beside_text = if count > 0 {
        line.gap_before(count) >= 2
      } else {
        at > 0 and band[at - 1].count_before(column) > 0
      }

      if is_beside_text { aligned += 1 }
    }
  }

  aligned
}

// Whether it's list markers that stand next to the channel, which is then only a hanging indent.
fn ends_in_markers(left: [Line]) -> Bool {
  edge = source.extent(left).right
  left.all(line => {
    last = line.words.size - 1
    line.span().right < edge - 1
      or (wording.is_list_marker(line.last_word()) and (last == 0 or line.gap_before(last) >= 2))
  })
}

fn is_narrow(side: [Line]) -> Bool { source.extent(side).width() < min_column_width }

// Whether sentences run from line to line, or the lines are long enough that they might.
fn wraps(side: [Line]) -> Bool { side.any(wording.could_continue) or not is_cells(side) }

pub fn is_cells(side: [Line]) -> Bool {
  side.sum(line => line.words.size) <= max_cell_words * side.size or side.all(wording.is_tabular)
}

// Short entries, such as prices, that belong with the text across from them.
fn is_labels(side: [Line]) -> Bool {
  is_narrow(side) and not side.any(line => line.words.size > 1 and wording.could_continue(line))
}

fn is_table(band: [Line], left: [Line], right: [Line]) -> Bool {
  paired = left.size + right.size - band.size
  not left.any(wording.could_continue)
    and not right.any(wording.could_continue)
    and (is_cells(left) or is_cells(right))
    and (paired == left.size or paired == right.size)
}

// The last word or two of a story, alone at the top of its last column.
fn is_remainder(left: [Line], right: [Line]) -> Bool {
  right.size == 1 and right[0].row == left[0].row and left.count(wording.could_continue) >= 2
}
