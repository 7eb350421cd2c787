// A block is a piece of a page that's read from top to bottom.
import ./drawing { Rule }
import ./geometry { Rect, Span }
import ./legible
import ./source { Line }

// Where in the report a block's text goes.
pub type Section = prose | sidebars | footnotes | removed

pub table Role | section: Section | is_one_paragraph: Bool {
  headline     | :prose           | true
  subheading   | :prose           | true
  body         | :prose           | false
  sidebar      | :sidebars        | false
  footnote     | :footnotes       | true
  jump         | :removed         | true
  header       | :removed         | true
  footer       | :removed         | true
}

pub data Block {
  lines: List<Line>,
  column: Span,  // The columns that its text was set in, which its own lines may not fill.
  role: Role = :body,
  is_in_column: Bool = false,  // whether a channel runs beside it
  holes: List<Rect> = [],      // the boxes and insets that its text flows around
} where lines.size > 0

// One block of all these lines, or no block if there are none.
pub fn whole(lines: [Line], role: Role) -> List<Block> {
  if lines.is_empty() { [] } else { [Block { lines, column: source.extent(lines), role }] }
}

pub fn Block.first_line(self) -> read Line { @lines[0] }

pub fn Block.last_line(self) -> read Line { @lines[@lines.size - 1] }

// Lines `first..end` as a block of their own.
pub fn Block.part(self, first: Int, end: Int, role: Role) -> Block {
  Block {
    lines: @lines[first..end],
    column: @column,
    role,
    is_in_column: @is_in_column,
    holes: @holes,
  }
}

// Whether a hole lies between line `index` and the one before, which explains the blank rows there.
pub fn Block.has_hole_before(self, index: Int) -> Bool {
  0 < index < @lines.size
    and @holes.any(hole => @lines[index - 1].row < hole.top and hole.bottom < @lines[index].row)
}

// Whether the author left a blank row before line `index`.
pub fn Block.has_blank_before(self, index: Int) -> Bool {
  index > 0 and not source.touches_previous(@lines, index) and not @has_hole_before(index)
}

// A rule in the block's column, between line `index` and the one before it, or just over the first.
pub fn Block.rule_before(self, index: Int, rules: [Rule]) -> Rule? {
  row = @lines[index].row
  between =
    drawing.rules_between(rules, if index > 0 { @lines[index - 1].row + 1 } else { row - 2 }, row)
  between.first_where(rule => rule.span.overlaps(@column))
}

pub fn Block.rect(self) -> Rect {
  Rect { top: @first_line().row, bottom: @last_line().row, span: source.extent(@lines) }
}

// Names a block in the report. Pages count from 1, and so do the blocks of each.
pub data Label { page: Int, number: Int }

pub fn Label.text(self) -> Text {
  claim result == legible.number(self)

  "{@page}.{@number}"
}

pub data Labeled { label: Label, block: Block }
