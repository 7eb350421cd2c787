// Places on a page, in character cells counted from 0.

// The columns from `left` up to, but not including, `right`.
pub data Span { left: Int, right: Int }

pub fn Span.width(self) -> Int { @right - @left }

pub fn Span.has(self, column: Int) -> Bool { @left <= column < @right }

pub fn Span.overlaps(self, other: Span) -> Bool { @left < other.right and other.left < @right }

pub fn Span.union(self, other: Span) -> Span {
  Span { left: min(@left, other.left), right: max(@right, other.right) }
}

// The rows from `top` to `bottom`, both included, in some columns.
pub data Rect { top: Int, bottom: Int, span: Span }

pub fn Rect.shares_rows(self, other: Rect) -> Bool { @top <= other.bottom and other.top <= @bottom }
