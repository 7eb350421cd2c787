// A block is a piece of a page that's read from top to bottom.
import ./geometry { Rect, Span }
import ./source { Line }

pub type Role = body

pub data Block {
  lines: List<Line>,
  column: Span,  // The columns that its text was set in, which its own lines may not fill.
  role: Role = :body,
} where lines.size > 0

pub fn Block.first_line(self) -> read Line { @lines[0] }

pub fn Block.last_line(self) -> read Line { @lines[@lines.size - 1] }

pub fn Block.rect(self) -> Rect {
  Rect { top: @first_line().row, bottom: @last_line().row, span: source.extent(@lines) }
}

// Names a block in the report. Pages count from 1, and so do the blocks of each.
pub data Label { page: Int, number: Int }

pub fn Label.text(self) -> Text { "{@page}.{@number}" }

pub data Labeled { label: Label, block: Block }
