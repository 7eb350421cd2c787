// Finds what's drawn on a page, rather than written: boxes, and rules across and down.
import ./geometry { Rect, Span }
import ./vocabulary

const min_rule_width = 3

// A run that's shorter than this could be an entry in a table, such as "---" or a score in stars.
const min_long_rule = 8
const min_long_tally = 12

const min_text_width = 12  // of a line in a column, as against an entry in a table

// A page's rows, with a character for each column.
pub type Grid = List<List<Char>>

pub data Rule { row: Int, span: Span }

// `boxes` and `rules` are in order from the top. A box's edges aren't among the rules.
pub data Drawing { boxes: List<Rect>, rules: List<Rule>, ink: List<List<Bool>> }

pub fn Drawing.is_drawn(self, row: Int, column: Int) -> Bool { @ink[row].get(column) == true }

// The only characters that can ever be part of a drawing.
pub fn is_stroke(c: Char) -> Bool { is_horizontal(c) or c == '|' }

fn is_box_drawing(c: Char) -> Bool { c is '\u{2500}'..='\u{257f}' }

fn is_horizontal(c: Char) -> Bool {
  c is '-' | '=' | '_' | '~' | '*' | '#' | '+' or is_box_drawing(c)
}

// These draw lines, but they also count things.
fn is_tally(c: Char) -> Bool { c is '*' | '#' | '+' }

fn is_text(c: Char) -> Bool { c != ' ' and not is_stroke(c) }

fn is_vertical(c: Char) -> Bool { c is '|' | '+' or is_box_drawing(c) }

// All around the page is blank.
fn cell(grid: Grid, row: Int, column: Int) -> Char {
  cells = grid.get(row) else return ' '
  cells.get(column) else ' '
}

pub fn find(grid: Grid) -> Drawing {
  var drawing = Drawing {
    boxes: [],
    rules: [],
    ink: grid.map(cells => List.filled(cells.size, false)),
  }

  for row, cells in grid {
    for column, c in cells {
      if is_stroke(c)
          and not drawing.is_drawn(row, column)
          and box_at(grid, row, column) is some(box) {
        drawing.add_box(grid, box)
      }
    }

    drawing.add_rules(grid, row)
    for column, c in cells {
      if is_box_drawing(c)
          or (c == '|'
            and joins_vertical(grid, row, column)
            and not is_in_word_pair(grid, row, column)) {
        drawing.ink[row][column] = true
      }
    }
  }

  drawing
}

fn joins_vertical(grid: Grid, row: Int, column: Int) -> Bool {
  carries_line(grid, row - 1, column) or carries_line(grid, row + 1, column)
}

// Whether a line could run down through a cell.
fn carries_line(grid: Grid, row: Int, column: Int) -> Bool {
  c = cell(grid, row, column)
  is_vertical(c) and (c != '+' or is_junction(grid, row, column))
}

// Whether a plus sign is on a line that's drawn across. In "C++", "+-5" or "a + b" it's text.
fn is_junction(grid: Grid, row: Int, column: Int) -> Bool {
  var left = column, right = column + 1
  while is_horizontal(cell(grid, row, left - 1)) and column - left < min_long_rule { left -= 1 }
  while is_horizontal(cell(grid, row, right)) and right - column <= min_long_rule { right += 1 }
  dashes = grid[row][left..right].count(c => c != '+')
  if is_text(cell(grid, row, left - 1)) or is_text(cell(grid, row, right)) {
    dashes >= min_rule_width
  } else {
    dashes > 0 or right - left >= min_rule_width
  }
}

// Whether a bar is one of just two that line up by chance, as in "yes|no" over "am|pm".
fn is_in_word_pair(grid: Grid, row: Int, column: Int) -> Bool {
  top = if cell(grid, row - 1, column) == '|' { row - 1 } else { row }
  [top, top + 1].all(at => cell(grid, at, column) == '|' and letters_beside(grid, at, column) == 2)
    and not [top - 1, top + 2].any(at => carries_line(grid, at, column))
}

// How many of a cell's two sides have a letter or a digit.
fn letters_beside(grid: Grid, row: Int, column: Int) -> Int {
  [column - 1, column + 1].count(at => vocabulary.is_letter_or_digit(cell(grid, row, at)))
}

// A box of stars or hashes has them all around.
fn is_side(c: Char, corner: Char) -> Bool {
  if corner is '*' | '#' { c == corner } else { is_vertical(c) }
}

// The box whose top left corner is here. Its top edge may have a title in it.
fn box_at(grid: Grid, top: Int, left: Int) -> Rect? {
  corner = cell(grid, top, left)
  is_corner = is_side(corner, corner)
    and is_horizontal(corner)
    and is_horizontal(cell(grid, top, left + 1))
    and not is_horizontal(cell(grid, top, left - 1))
    and not is_side(cell(grid, top - 1, left), corner)

  if not is_corner { return none }

  var bottom = top, right = left
  while is_side(cell(grid, bottom + 1, left), corner) { bottom += 1 }
  while is_horizontal(cell(grid, bottom, right + 1)) { right += 1 }
  if bottom - top < 2 or right - left < min_rule_width { return none }
  for row in top..=bottom {
    if not is_side(cell(grid, row, right), corner) { return none }
  }

  // Equal scores in stars, one under another, have no inside.
  if grid[top + 1..bottom].all(cells => cells[left..right].all(is_tally)) { return none }

  Rect { top, bottom, span: Span { left, right: right + 1 } }
}

fn Drawing.add_box(edit self, grid: Grid, box: Rect) {
  left = box.span.left
  right = box.span.right - 1
  for row in box.top..=box.bottom {
    @ink[row][left] = true
    @ink[row][right] = true
  }

  @ink[box.bottom][left..right].fill(true)

  var title_left = left, title_right = right
  while title_left < right and is_horizontal(grid[box.top][title_left]) { title_left += 1 }
  while title_right > title_left and is_horizontal(grid[box.top][title_right - 1]) {
    title_right -= 1
  }

  @ink[box.top][left..title_left].fill(true)
  @ink[box.top][title_right..right].fill(true)
  @boxes.push(box)
}

fn Drawing.add_rules(edit self, grid: Grid, row: Int) {
  is_beside_text = grid[row].any(is_text)
  var left = 0
  while left < grid[row].size {
    var right = left
    while is_horizontal(cell(grid, row, right)) and not @is_drawn(row, right) { right += 1 }
    if right - left >= min_rule_width
        and @is_clear(grid, row, left - 1, -1)
        and @is_clear(grid, row, right, 1)
        and not is_entry(grid, row, Span { left, right }, is_beside_text) {
      @ink[row][left..right].fill(true)
      @rules.push(Rule { row, span: Span { left, right } })
    }

    left = right + 1
  }
}

// Whether no text comes within two cells, which tells a rule from a dash or a blank to fill in.
fn Drawing.is_clear(self, grid: Grid, row: Int, column: Int, direction: Int) -> Bool {
  for at in [column, column + direction] {
    c = cell(grid, row, at)
    if c == '|' or @is_drawn(row, at) { return true }
    if c != ' ' { return false }
  }

  true
}

// Whether a run of strokes could say something, as a score in stars or a dash in a table does. A
// rule that's printed does less harm than a word that's lost, so in doubt it could.
fn is_entry(grid: Grid, row: Int, span: Span, is_beside_text: Bool) -> Bool {
  run = grid[row][span.left..span.right]
  if run.any(is_box_drawing) { return false }
  if not run.all(is_tally) {
    return is_beside_text and run.size < min_long_rule and not is_in_column(grid, row, span.left)
  }

  if not is_beside_text {
    return run.size < min_long_tally and is_under_title(grid, row, span)
  }

  is_in_chart = [row - 1, row + 1].any(near => cell(grid, near, span.left + 1) == run[0])
  run.size < min_long_tally or is_in_chart or not is_in_column(grid, row, span.left)
}

// Whether a column of text begins at `left`, and this row of it has no text.
fn is_in_column(grid: Grid, row: Int, left: Int) -> Bool {
  end = left + min_text_width
  not has_text(grid, row, left, end + 1) and [-3, -2, -1, 1, 2, 3].any(distance => {
    near = row + distance
    has_text(grid, near, end - 1, end + 1) and [left - 1, left, left + 1].any(start => {
      is_text(cell(grid, near, start)) and not has_text(grid, near, start - 2, start)
    })
  })
}

// Whether the text just above is too wide for this to be its underline.
fn is_under_title(grid: Grid, row: Int, span: Span) -> Bool {
  has_text(grid, row - 1, span.left, span.right)
    and (has_text(grid, row - 1, span.left - 3, span.left - 1)
      or has_text(grid, row - 1, span.right + 1, span.right + 3))
}

fn has_text(grid: Grid, row: Int, left: Int, right: Int) -> Bool {
  for column in left..right {
    if is_text(cell(grid, row, column)) { return true }
  }

  false
}

// The rules in rows `top..end`.
pub fn rules_between(rules: [Rule], top: Int, end: Int) -> [Rule] {
  below = rules[rules.partition_point(rule => rule.row < top)..]
  below[..below.partition_point(rule => rule.row < end)]
}

// The boxes whose top edges are in rows `top..end`.
pub fn boxes_starting(boxes: [Rect], top: Int, end: Int) -> [Rect] {
  below = boxes[boxes.partition_point(box => box.top < top)..]
  below[..below.partition_point(box => box.top < end)]
}
