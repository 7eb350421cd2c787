// A block is a piece of a page that's read from top to bottom.
import ./drawing { Rule }
import ./geometry { Rect, Span }
import ./legible
import ./source { Line }
import ./wording

// Where in the report a block's text goes.
pub type Section = prose | sidebars | footnotes | removed

pub table Role | section: Section | is_one_paragraph: Bool {
  headline     | :prose           | true
  subheading   | :prose           | true
  body         | :prose           | false
  sidebar      | :sidebars        | false
  footnote     | :footnotes       | true
  jump         | :removed         | true
  header       | :removed         | true
  footer       | :removed         | true
}

// The stories are the headlines, the subheadings and the body.
pub fn Role.is_story(self) -> Bool { @section is :prose }

// Where the lines of two columns aren't level, extraction leaves blank rows inside their sentences.
// `loose` text has some of those, and `double` text has a blank row after every line.
pub type Spacing = close | loose | double

// This many lines on one side of a place are enough to show how its column is spaced there.
pub const spacing_sample = 8

pub data Block {
  lines: List<Line>,
  column: Span,  // The columns that its text was set in, which its own lines may not fill.
  role: Role = :body,
  spacing: Spacing = :close,
  is_in_column: Bool = false,  // whether a channel runs beside it
  stands_alone: Bool = false,  // whether its place shows that it's no part of the text around it
  holes: List<Rect> = [],      // the boxes and insets that its text flows around
  split_after: Int? = none,    // If the user split it off, the id of the last word above the split.

  // Whether it lies across several columns, though a channel runs down its right. A headline over
  // two columns of three does. It `is_in_column` just as a subheading is, and only this shows that
  // it isn't part of one of the columns above or below it.
  spans_gutter: Bool = false,
} where lines.size > 0

// One block of all these lines, or no block if there are none.
pub fn whole(lines: [Line], role: Role) -> List<Block> {
  if lines.is_empty() { return [] }
  [Block { lines, column: source.extent(lines), role, spacing: spacing_of(lines) }]
}

pub fn spacing_of(lines: [Line]) -> Spacing {
  var is_loose = false, has_close_lines = false
  for at in 1..lines.size {
    if source.touches_previous(lines, at) {
      has_close_lines = true
    } else if skips_one_row(lines, at) and is_next_line(lines[at - 1], lines[at]) {
      is_loose = true
    }
  }

  if not is_loose { :close } else if has_close_lines { :loose } else { :double }
}

// A quotation or an address may finish a sentence too, but it's indented or follows a colon.
fn is_next_line(previous: Line, line: Line) -> Bool {
  wording.plainly_continues(previous, line)
    and not previous.last_word().ends_with(":")
    and line.span().left <= previous.span().left + 1
}

fn skips_one_row(lines: [Line], index: Int) -> Bool {
  0 < index < lines.size and lines[index].row == lines[index - 1].row + 2
}

pub fn Block.first_line(self) -> read Line { @lines[0] }

pub fn Block.last_line(self) -> read Line { @lines[@lines.size - 1] }

// Lines `first..end` as a block of their own.
pub fn Block.part(self, first: Int, end: Int, role: Role) -> Block {
  reach = Rect { top: @lines[first].row - 1, bottom: @lines[end - 1].row + 1, span: @column }
  Block {
    lines: @lines[first..end],
    column: @column,
    role,
    spacing: @spacing,
    is_in_column: @is_in_column,
    spans_gutter: @spans_gutter,
    stands_alone: @stands_alone,
    holes: @holes.filter(hole => hole.shares_rows(reach)),
  }
}

// Whether two blocks are parts of one column. The layout gives each column as one block, and every
// `part` that's cut from it keeps its span, while a column beside it has another. One that's higher
// or lower could have the same span by chance, and then counts as the same column.
pub fn Block.shares_column(self, other: Block) -> Bool { @column == other.column }

// How many of the first blocks are parts of one column.
pub fn column_size(blocks: [Block]) -> Int {
  blocks.find_where(block => not block.shares_column(blocks[0])) else blocks.size
}

// Removes the lines from `at` on, as a block that `rejoined` can put back.
pub fn Block.split_off(edit self, at: Int) -> Block {
  require 0 < at < @lines.size

  lines = @lines.split_off(at)

  // Otherwise each short part of a long block would keep room for all that was below it.
  if at < lines.size { @lines.shrink_to_fit() }
  Block { ..self, lines, split_after: @last_word_id() }
}

// Undoes each split whose two sides are still read one after the other. Paragraphs depend on where
// blocks begin, and on all the lines of a sidebar, but a split alone mustn't change them.
pub fn rejoined(take blocks: List<Block>) -> List<Block> {
  var joined = List<Block>()
  for block in take blocks {
    if edit joined.last() is some(above) and block.split_after == above.last_word_id() {
      above.lines.extend(block.lines)
    } else {
      joined.push(block)
    }
  }

  joined
}

fn Block.last_word_id(self) -> Int {
  words = @last_line().words
  words[words.size - 1].id
}

// Whether a hole lies between line `index` and the one before, which explains the blank rows there.
pub fn Block.has_hole_before(self, index: Int) -> Bool {
  0 < index < @lines.size
    and @holes.any(hole => @lines[index - 1].row < hole.top and hole.bottom < @lines[index].row)
}

// Whether there's a blank row before line `index` that no hole explains.
pub fn Block.has_blank_before(self, index: Int) -> Bool {
  index > 0 and not source.touches_previous(@lines, index) and not @has_hole_before(index)
}

// Whether the text wraps to line `index` over a blank row, which is then only the lines' spacing.
pub fn Block.wraps_over_blank(self, index: Int) -> Bool {
  if not skips_one_row(@lines, index) { return false }

  previous = @lines[index - 1]
  is_spacing = match @spacing {
    :double => true
    _ if wording.starts_list_item(@lines[index]) => false
    :close => wording.dangles(previous)
    :loose => wording.is_open(previous) and not previous.last_word().ends_with(":")
  }

  is_spacing and (previous.fills(@column) or @was_forced_down(index))
}

// Whether the first word of line `index` is too long to have gone on the line before.
pub fn Block.was_forced_down(self, index: Int) -> Bool {
  @lines[index - 1].span().right + 1 + @lines[index].words[0].span.width() > @column.right
}

// A rule in the block's column, between line `index` and the one before it, or just over the first.
pub fn Block.rule_before(self, index: Int, rules: [Rule]) -> Rule? {
  row = @lines[index].row
  between =
    drawing.rules_between(rules, if index > 0 { @lines[index - 1].row + 1 } else { row - 2 }, row)
  between.first_where(rule => rule.span.overlaps(@column))
}

pub fn Block.rect(self) -> Rect {
  Rect { top: @first_line().row, bottom: @last_line().row, span: source.extent(@lines) }
}

// Names a block in the report. Pages count from 1, and so do the blocks of each.
pub data Label { page: Int, number: Int }

pub fn Label.text(self) -> Text {
  claim result == legible.number(self)

  "{@page}.{@number}"
}

// The map lists blocks in this order.
pub fn Label.rank(self) -> (Int, Int) { (@page, @number) }

pub data Labeled { label: Label, block: Block }

// Numbers a page's blocks in their order.
pub fn numbered(page: Int, take blocks: List<Block>) -> List<Labeled> {
  var labeled = List<Labeled>()
  for at, block in take blocks {
    labeled.push(Labeled { label: Label { page, number: at + 1 }, block })
  }

  labeled
}
