// A block is a piece of a page that's read from top to bottom.
import ./geometry { Span }
import ./source { Line }

pub data Block {
  lines: List<Line>,
  column: Span,  // The columns that its text was set in, which its own lines may not fill.
} where lines.size > 0
