// Divides the lines of blocks that are read one after another into paragraphs.
import ./block { Block }
import ./broken_capitals
import ./headings
import ./source { Line }
import ./tables
import ./wording

pub data Paragraph { lines: List<Line> }

// How a line sits in its block.
data Fit {
  indent: Int,
  room: Int,     // the blank columns after it
  measure: Int,  // the width of its column
  follows_blank: Bool,
  starts_block: Bool,
  is_entry: Bool = false,  // whether its block is a list without markers
  runs_on: Bool = false,   // whether it's the rest of an entry in a table
}

pub fn split(blocks: [Block]) -> List<Paragraph> {
  // The paragraphs have all the blocks' lines, in their order.
  claim identical(
    result.flat_map(paragraph => paragraph.lines),
    blocks.flat_map(block => block.lines),
  )

  lines = blocks.flat_map(block => block.lines)
  fits = blocks.flat_map(fits_of)
  drift = drift_of(lines, fits)
  var paragraphs = List<Paragraph>(), start = 0
  while start < lines.size {
    var end = start + 1
    while end < lines.size and not starts_paragraph(lines[start..=end], fits[start..=end], drift) {
      end += 1
    }

    paragraphs.push(Paragraph { lines: lines[start..end] })
    start = end
  }

  paragraphs
}

// A sidebar in which no sentence runs on, such as a list of contents, has an entry on each line.
fn fits_of(block: Block) -> List<Fit> {
  is_entry = block.role is :sidebar and not block.lines.any(wording.could_continue)
  var fits = List.filled_by(block.lines.size, index => Fit { ..fit_of(block, index), is_entry })
  for at in 1..fits.size {
    previous = block.lines[at - 1]
    fits[at].runs_on = (fits[at - 1].runs_on or is_table_row(previous))
      and tables.could_run_on(block.lines[at])
      and (not fits[at].follows_blank or wording.is_open(previous))
  }

  fits
}

// Where a hole pushes a line aside or down, the space that it leaves says nothing.
fn fit_of(block: Block, index: Int) -> Fit {
  row = block.lines[index].row
  span = block.lines[index].span()
  var fit = Fit {
    indent: span.left - block.column.left,
    room: block.column.right - span.right,
    measure: block.column.width(),
    follows_blank: block.has_blank_before(index) and not block.wraps_over_blank(index),
    starts_block: index == 0,
  }

  for hole in block.holes {
    if hole.top - 1 <= row <= hole.bottom + 1 {
      if hole.span.right <= span.left { fit.indent = 0 }
      if hole.span.left >= span.right { fit.room = max(hole.span.left - span.right - 2, 0) }
    }
  }

  fit
}

// How far two lines may be out of line, with neither indented. In extracted text the left edge
// wanders by a place, to one side or to both, which shows in the middle of sentences.
fn drift_of(lines: [Line], fits: [Fit]) -> Int {
  var is_seen = [false; 3], starts_at_one = 0
  for at, fit in fits {
    if at > 0 and wording.is_open(lines[at - 1]) {
      if 0 <= fit.indent < 3 { is_seen[fit.indent] = true }
    } else if fit.indent == 1 {
      starts_at_one += 1
    }
  }

  if is_seen[1] and is_seen[2] { return 2 }
  if is_seen[1] or starts_at_one == 1 { 1 } else { 0 }
}

// Whether the last of `lines` starts a new paragraph. The others are the paragraph so far. The
// surest signs come first, and the shape of the lines only counts if there's none.
fn starts_paragraph(lines: [Line], fits: [Fit], drift: Int) -> Bool {
  require lines.size >= 2, fits.size == lines.size

  last = lines.size - 1
  (previous, line) = (lines[last - 1], lines[last])
  if fits[last].starts_block and broken_capitals.is_finished(previous, line) { return false }
  if starts_after_row(lines, fits) is some(starts) { return starts }
  if wording.plainly_continues(previous, line) { return false }
  if fits[last].follows_blank or fits[last].is_entry or is_table_row(line) { return true }
  if follows_caption(lines, fits) or follows_notice(lines, fits) { return true }

  starts_by_shape(lines, fits, drift)
}

// The answer, if the paragraph so far ends with a row of a table, and that settles it.
fn starts_after_row(lines: [Line], fits: [Fit]) -> Bool? {
  last = lines.size - 1
  (previous, line) = (lines[last - 1], lines[last])
  if is_table_row(previous) {
    // A story of one row has the gaps of a table, and its last column may be a block by itself.
    is_same_row = line.row == previous.row and line.span().left > previous.span().right
    if is_same_row and fits[last - 1].starts_block { return false }
    if is_table_row(line) or not wording.starts_lower(line) { return true }
  }

  if fits[last].runs_on { return false }
  if not fits[last - 1].runs_on { return none }

  row = try fits[..last].find_last_where(fit => not fit.runs_on)
  if ends_entry(lines[row], previous, line) { true } else { none }
}

// Whether `line` is no part of the entry that began in `row` and ran on to `previous`. Prose can
// have a wide gap too, so it has to be another row in the same columns, or go to a different
// column.
fn ends_entry(row: Line, previous: Line, line: Line) -> Bool {
  (channels, gaps) = (wording.wide_gaps(row), wording.wide_gaps(line))
  if wording.dangles(previous) or (wording.starts_lower(line) and not is_table_row(line)) {
    return false
  }

  if gaps.size > 0 {
    return gaps.any(gap => channels.any(channel => channel.overlaps(gap)))
  }

  channels.any(gap => (previous.span().left > gap.left) != (line.span().left > gap.left))
}

// Justification can leave two words as far apart as a table's cells, so those need a figure too.
fn is_table_row(line: Line) -> Bool {
  wording.is_tabular(line)
    and (line.words.size > 2 or line.words.any(word => wording.has_figure(word.text)))
}

// One line in capitals at the foot of a page may be a heading or a signature, but it's no part of
// what follows.
fn follows_caption(lines: [Line], fits: [Fit]) -> Bool {
  [caption, line] = lines else return false
  fits[0].follows_blank
    and headings.is_capitals(caption)
    and headings.heading_size(lines[..1], fits[0].measure) == 1
    and not headings.is_capitals(line)
}

// A notice has no full stop, and may fill its line. Whatever is set below it starts afresh.
fn follows_notice(lines: [Line], fits: [Fit]) -> Bool {
  last = lines.size - 1
  is_below = lines[last].row > lines[last - 1].row + if fits[last].starts_block { 0 } else { 1 }
  is_below and headings.notice_size(lines[..last], fits[last - 1].measure) == last
}

// Whether a list marker, an indent or a short line before it shows that the last line starts one.
fn starts_by_shape(lines: [Line], fits: [Fit], drift: Int) -> Bool {
  last = lines.size - 1
  (previous, line) = (lines[last - 1], lines[last])
  was_open = wording.is_open(previous)
  in_list = wording.starts_list_item(lines[0])

  // The room that would have been left, if the line's first word had gone on the one before.
  spare = fits[last - 1].room - line.words[0].span.width() - 1
  measure = fits[last - 1].measure
  if wording.starts_list_item(line) {
    return in_list or not was_open or previous.last_word().ends_with(":") or spare > measure / 8
  }

  if was_open { return spare > measure / 3 }
  is_indented(fits, in_list, drift) or spare > measure / 8
}

// Whether the last line has a first line's indent. In a list, that's to the left of the others.
fn is_indented(fits: [Fit], in_list: Bool, drift: Int) -> Bool {
  last = fits.size - 1
  step = fits[last].indent - fits[last - 1].indent
  if in_list { return step < -drift }
  step > drift or (last == 1 and min(fits[0].indent, fits[1].indent) > drift and step >= -drift)
}
