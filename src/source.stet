// Turns text into pages of words, each of which knows where it stands.
import unicode
import ./drawing { Drawing, Grid, Rule }
import ./geometry { Rect, Span }

const tab_stop = 8

// A run of characters between blanks or drawn lines. `id` counts the words from the start of the
// document.
pub data Word { id: Int, text: Str, span: Span }

// Words that share a row, from left to right. A blank row has no Line.
pub data Line { row: Int, words: List<Word> } where words.size > 0

pub data Page { number: Int, lines: List<Line>, boxes: List<Rect>, rules: List<Rule> }

pub type PageLength = Int where it >= 1, "has to be at least 1"

pub fn Line.text(self) -> Text { @words.map(word => word.text).join(" ") }

pub fn Line.first_word(self) -> Str { @words[0].text }

pub fn Line.last_word(self) -> Str { @words[@words.size - 1].text }

pub fn Line.span(self) -> Span { @words[0].span.union(@words[@words.size - 1].span) }

// The number of blank columns between word `index` and the one before it.
pub fn Line.gap_before(self, index: Int) -> Int {
  @words[index].span.left - @words[index - 1].span.right
}

// How many of the line's words start to the left of `column`.
pub fn Line.count_before(self, column: Int) -> Int {
  @words.partition_point(word => word.span.left < column)
}

// Whether there's no blank row between line `index` and the one before it.
pub fn touches_previous(lines: [Line], index: Int) -> Bool {
  0 < index < lines.size and lines[index].row == lines[index - 1].row + 1
}

// The words that start to the left of `column`, and the rest.
pub fn cut_at(lines: [Line], column: Int) -> (List<Line>, List<Line>) {
  var left = List<Line>(), right = List<Line>()
  for line in lines {
    count = line.count_before(column)
    if count > 0 {
      left.push(Line { row: line.row, words: line.words[..count] })
    }

    if count < line.words.size {
      right.push(Line { row: line.row, words: line.words[count..] })
    }
  }

  (left, right)
}

pub fn word_count(lines: [Line]) -> Int { lines.sum(line => line.words.size) }

// How many of the lines are above `row`.
fn count_above(lines: [Line], row: Int) -> Int { lines.partition_point(line => line.row < row) }

// The whole lines that run through a rectangle.
pub fn in_rows(lines: [Line], rect: Rect) -> [Line] {
  lines[count_above(lines, rect.top)..count_above(lines, rect.bottom + 1)]
}

// The words that start inside a rectangle.
pub fn inside(lines: [Line], rect: Rect) -> List<Line> {
  keeping(in_rows(lines, rect), word => rect.span.has(word.span.left))
}

// Removes the words that start inside a rectangle.
pub fn erase(edit lines: List<Line>, rect: Rect) {
  rest = keeping(in_rows(lines, rect), word => not rect.span.has(word.span.left))
  lines.replace_range(count_above(lines, rect.top), count_above(lines, rect.bottom + 1), rest)
}

fn keeping(lines: [Line], is_kept: fn(Word) -> Bool) -> List<Line> {
  lines.filter_map(line => {
    words = line.words.filter(is_kept)
    if words.is_empty() { none } else { Line { row: line.row, words } }
  })
}

// The columns that some lines cover.
pub fn extent(lines: [Line]) -> Span {
  require lines.size > 0

  var span = lines[0].span()
  for line in lines { span = span.union(line.span()) }
  span
}

// A form feed ends a page, and so does reaching `page_length` rows.
pub fn read_pages(text: Str, page_length: PageLength? = none) -> List<Page> {
  var pages = List<Page>(), next_id = 0
  for sheet in text.trim_suffix("\u{c}").split('\u{c}') {
    rows = sheet.lines()
    if page_length is some(length) and rows.size > length {
      for part in rows.chunks(length) { pages.push(read_page(pages.size + 1, part, edit next_id)) }
    } else {
      pages.push(read_page(pages.size + 1, rows, edit next_id))
    }
  }

  pages
}

fn read_page(number: Int, rows: [Str], edit next_id: Int) -> Page {
  drawn = drawing.find(grid_of(rows))
  var lines = List<Line>()
  for row, text in rows {
    words = read_words(text, row, drawn, next_id)
    next_id += words.size
    if words.size > 0 { lines.push(Line { row, words }) }
  }

  Page { number, lines, boxes: drawn.boxes, rules: drawn.rules }
}

fn grid_of(rows: [Str]) -> Grid {
  rows.map(text => {
    var cells = List<Char>()
    for c in text.chars {
      cells.grow_to(column_after(c, cells.size), if c.is_space() { ' ' } else { c })
    }

    cells
  })
}

fn read_words(text: Str, row: Int, drawn: Drawing, first_id: Int) -> List<Word> {
  from text

  var words = List<Word>(), column = 0
  var start = 0, left = 0  // The byte and the column at which the current word began.
  for (at, c) in unicode.char_indices(text) {
    next_column = column_after(c, column)
    if c.is_space() or (drawing.is_stroke(c) and drawn.is_drawn(row, column)) {
      add_word(edit words, first_id, text[start..at], Span { left, right: column })
      start = at + c.utf8_size()
      left = next_column
    }

    column = next_column
  }

  add_word(edit words, first_id, text[start..], Span { left, right: column })
  words
}

fn add_word(edit words: List<Word>, first_id: Int, text: Str, span: Span) {
  from text

  if not text.is_empty() { words.push(Word { id: first_id + words.size, text, span }) }
}

fn column_after(c: Char, column: Int) -> Int {
  if c == '\t' { return (column + 1).round_up(tab_stop) }
  column + if c.is_space() { max(unicode.char_width(c), 1) } else { unicode.char_width(c) }
}
