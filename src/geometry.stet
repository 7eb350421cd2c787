// Places on a page, in character cells and lines that are counted from 0.

// The columns from `left` up to, but not including, `right`.
pub data Span { left: Int, right: Int }

pub fn Span.width(self) -> Int { @right - @left }

pub fn Span.has(self, column: Int) -> Bool { @left <= column < @right }

pub fn Span.overlaps(self, other: Span) -> Bool { @left < other.right and other.left < @right }

pub fn Span.union(self, other: Span) -> Span {
  Span { left: min(@left, other.left), right: max(@right, other.right) }
}

// The rows from `top` to `bottom`, both included, in some columns.
pub data Rect { top: Int, bottom: Int, span: Span }

pub fn Rect.shares_rows(self, other: Rect) -> Bool { @top <= other.bottom and other.top <= @bottom }

// A channel runs through lines `first..end`. `column` is where the text on its right begins.
pub data Channel { column: Int, first: Int, end: Int }

pub fn Channel.height(self) -> Int { @end - @first }

pub fn Channel.has(self, line: Int) -> Bool { @first <= line < @end }

pub fn Channel.middle(self) -> Int { (@first + @end) / 2 }

// What's left of it without some of its lines, which are in order.
pub fn Channel.without(self, lines: [Int]) -> List<Channel> {
  var parts = List<Channel>(), first = @first
  for at in lines {
    parts.push(Channel { ..self, first, end: at })
    first = at + 1
  }

  parts + [Channel { ..self, first }]
}
