// Turns text into pages of words, each of which knows where it stands.
import unicode
import ./drawing { Drawing, Grid, Rule }
import ./geometry { Rect, Span }
import ./pieces
import ./promises { words_in, words_on, counts_from }

const tab_stop = 8
const line_ends = ascii_set("\r\n")

// A run of characters between blanks or drawn lines. `id` counts the words from the start of the
// document.
pub data Word { id: Int, text: Str, span: Span }

// Words that share a row, from left to right. A blank row has no Line.
pub data Line { row: Int, words: List<Word> } where words.size > 0

pub data Page { number: Int, lines: List<Line>, boxes: List<Rect>, rules: List<Rule> }

pub type PageLength = Int where it >= 1, "has to be at least 1"

pub fn Line.text(self) -> Text { @words.map(word => word.text).join(" ") }

pub fn Line.first_word(self) -> Str { @words[0].text }

pub fn Line.last_word(self) -> Str { @words[@words.size - 1].text }

pub fn Line.span(self) -> Span { span_of(@words) }

// The columns that some words of one line cover.
pub fn span_of(words: [Word]) -> Span { words[0].span.union(words[words.size - 1].span) }

// The number of blank columns between word `index` and the one before it.
pub fn Line.gap_before(self, index: Int) -> Int {
  @words[index].span.left - @words[index - 1].span.right
}

// The line's words, divided at each gap of `min_gap` blanks or more.
pub fn Line.phrases(self, min_gap: Int) -> List<[Word]> {
  var phrases = List<[Word]>(), first = 0
  for end in 1..=@words.size {
    if end < @words.size and @gap_before(end) < min_gap { continue }
    phrases.push(@words[first..end])
    first = end
  }

  phrases
}

// How many of the line's words start to the left of `column`.
pub fn Line.count_before(self, column: Int) -> Int {
  @words.partition_point(word => word.span.left < column)
}

// Whether the line has text on both sides of `column`.
pub fn Line.is_parted(self, column: Int) -> Bool {
  @words[0].span.left < column <= @words[@words.size - 1].span.left
}

// Whether the line reaches the last third of its column, as even ragged text does.
pub fn Line.fills(self, column: Span) -> Bool { column.right - @span().right < column.width() / 3 }

// Whether there's no blank row between line `index` and the one before it.
pub fn touches_previous(lines: [Line], index: Int) -> Bool {
  0 < index < lines.size and lines[index].row == lines[index - 1].row + 1
}

// The runs of lines that have no blank row between them.
pub fn groups_of(lines: [Line]) -> List<[Line]> {
  var groups = List<[Line]>(), first = 0
  for end in 1..=lines.size {
    if touches_previous(lines, end) { continue }
    groups.push(lines[first..end])
    first = end
  }

  groups
}

// The words that start to the left of `column`, and the rest.
pub fn cut_at(lines: [Line], column: Int) -> (List<Line>, List<Line>) {
  var left = List<Line>(), right = List<Line>()
  for line in lines {
    count = line.count_before(column)
    if count > 0 {
      left.push(Line { row: line.row, words: line.words[..count] })
    }

    if count < line.words.size {
      right.push(Line { row: line.row, words: line.words[count..] })
    }
  }

  (left, right)
}

pub fn word_count(lines: [Line]) -> Int { lines.sum(line => line.words.size) }

// How many of the lines are above `row`.
fn count_above(lines: [Line], row: Int) -> Int { lines.partition_point(line => line.row < row) }

// The whole lines that run through a rectangle.
pub fn in_rows(lines: [Line], rect: Rect) -> [Line] {
  lines[count_above(lines, rect.top)..count_above(lines, rect.bottom + 1)]
}

// The words that start inside a rectangle.
pub fn inside(lines: [Line], rect: Rect) -> List<Line> {
  keeping(in_rows(lines, rect), word => rect.span.has(word.span.left))
}

// Removes the words that start inside a rectangle.
pub fn erase(edit lines: List<Line>, rect: Rect) {
  rest = keeping(in_rows(lines, rect), word => not rect.span.has(word.span.left))
  lines.replace_range(count_above(lines, rect.top), count_above(lines, rect.bottom + 1), rest)
}

fn keeping(lines: [Line], is_kept: fn(Word) -> Bool) -> List<Line> {
  lines.filter_map(line => {
    words = line.words.filter(is_kept)
    if words.is_empty() { none } else { Line { row: line.row, words } }
  })
}

// The columns that some lines cover.
pub fn extent(lines: [Line]) -> Span {
  require lines.size > 0

  var span = lines[0].span()
  for line in lines { span = span.union(line.span()) }
  span
}

// A form feed ends a page, and so does reaching `page_length` rows.
pub fn read_pages(text: Str, page_length: PageLength? = none) -> List<Page> {
  // Apart from what could be a drawn line, the words are the text's, whole and in its order.
  claim pieces.of_words(words_on(result)) == pieces.of_text(text)
  claim counts_from(0, words_on(result))

  var pages = List<Page>(), next_id = 0
  body = text.trim_suffix("\u{c}")
  prove pieces.of_text(body) == pieces.of_text(text) by {
    pieces.empty_has_none(:blanks_and_strokes)
    if body.size < text.size { pieces.around_ascii(text, body.size) }
  }

  proof pieces.by_sheets(body)
  for sheet in body.split('\u{c}') {
    invariant pieces.of_words(words_on(pages))
        + _rest.remaining().flat_map(later => pieces.of_text(later))
      == pieces.of_text(text)

    add_sheet(edit pages, rows_of(sheet), page_length, edit next_id)
  }

  pages
}

// A row ends with an LF and any CRs just before it, or with a CR by itself. The last needs no end.
pub fn rows_of(text: Str) -> List<Str> {
  from text
  claim result.flat_map(row => pieces.of_text(row)) == pieces.of_text(text)
  claim if text.is_empty() { result.is_empty() }

  var rows = List<Str>(), rest = text.trim_prefix("\u{feff}")
  proof pieces.empty_has_none(:blanks_and_strokes)
  prove pieces.of_text(rest) == pieces.of_text(text) by {
    if rest.size < text.size { pieces.around_gap(text, 0, 3, :blanks_and_strokes) }
  }

  while rest.bytes.find_in(line_ends) is some(end) {
    invariant rows.flat_map(row => pieces.of_text(row)) + pieces.of_text(rest)
      == pieces.of_text(text)

    rows.push(rest[..end])
    var next = rest.bytes.skip(end, "\r")
    if rest.get(next) == '\n' {
      next += 1
    } else {
      spec before = rows.flat_map(row => pieces.of_text(row))
      for _ in end + 1..next {
        invariant rows.flat_map(row => pieces.of_text(row)) == before

        rows.push("")
      }
    }

    proof pieces.around_line_ends(rest, end, next)
    rest = rest[next..]
  }

  if not rest.is_empty() { rows.push(rest) }
  rows
}

fn add_sheet(edit pages: List<Page>, rows: [Str], page_length: PageLength?, edit next_id: Int) {
  from rows
  proved require counts_from(0, words_on(pages)) and next_id == words_on(pages).size
  claim counts_from(0, words_on(pages)) and next_id == words_on(pages).size
  claim pieces.of_words(words_on(pages))
    == pieces.of_words(words_on(old pages)) + rows.flat_map(row => pieces.of_text(row))

  var done = 0
  loop {
    invariant counts_from(0, words_on(pages)) and next_id == words_on(pages).size
    invariant pieces.of_words(words_on(pages))
      == pieces.of_words(words_on(old pages)) + rows[..done].flat_map(row => pieces.of_text(row))

    end = done + min(rows.size - done, page_length else rows.size)
    prove rows[..end] == rows[..done] + rows[done..end]
    pages.push(read_page(pages.size + 1, rows[done..end], edit next_id))
    done = end
    if done == rows.size { return }
  }
}

fn read_page(number: Int, rows: [Str], edit next_id: Int) -> Page {
  claim pieces.of_words(words_in(result.lines)) == rows.flat_map(row => pieces.of_text(row))
  claim counts_from(old next_id, words_in(result.lines))
  claim next_id == old next_id + words_in(result.lines).size

  drawn = drawing.find(grid_of(rows))
  var lines = List<Line>()
  for row, text in rows {
    invariant pieces.of_words(words_in(lines)) == rows[..row].flat_map(done => pieces.of_text(done))
    invariant next_id == old next_id + words_in(lines).size

    words = read_words(text, row, drawn, next_id)
    next_id += words.size
    if words.size > 0 { lines.push(Line { row, words }) }
  }

  Page { number, lines, boxes: drawn.boxes, rules: drawn.rules }
}

fn grid_of(rows: [Str]) -> Grid {
  rows.map(text => {
    var cells = List<Char>()
    for c in text.chars {
      cells.grow_to(column_after(c, cells.size), if c.is_space() { ' ' } else { c })
    }

    cells
  })
}

fn read_words(text: Str, row: Int, drawn: Drawing, first_id: Int) -> List<Word> {
  from text
  claim pieces.of_words(result) == pieces.of_text(text)
  claim counts_from(first_id, result)

  // In a row where nothing is drawn, hyphens, stars and the like are kept too.
  claim if drawn.ink.get(row) is some(ink) and not ink.has(true) {
    pieces.with_strokes(result) == pieces.between(text, :blanks)
  }

  spec is_plain = drawn.ink.get(row) is some(ink) and not ink.has(true)
  var words = List<Word>(), column = 0, rest = text
  var start = 0, left = 0  // The byte and the column at which the current word began.
  loop {
    invariant 0 <= start <= text.size - rest.size and rest == text.bytes[text.size - rest.size..]
    invariant pieces.of_words(words) + pieces.of_text(text.bytes[start..]) == pieces.of_text(text)
    invariant if is_plain {
      pieces.with_strokes(words) + pieces.between(text.bytes[start..], :blanks)
        == pieces.between(text, :blanks)
    }

    at = text.size - rest.size
    c = rest.next_char() else break
    end = text.size - rest.size
    next_column = column_after(c, column)
    if c.is_space() or (drawing.is_stroke(c) and drawn.is_drawn(row, column)) {
      proof pieces.after_word(text, start, at, end, Int(c))
      add_word(edit words, first_id, text[start..at], Span { left, right: column })
      start = end
      left = next_column
    }

    column = next_column
  }

  add_word(edit words, first_id, text[start..], Span { left, right: column })
  words
}

fn add_word(edit words: List<Word>, first_id: Int, text: Str, span: Span) {
  from text
  claim pieces.of_words(words) == pieces.of_words(old words) + pieces.of_text(text)
  claim pieces.with_strokes(words) == pieces.with_strokes(old words) + pieces.between(text, :blanks)
  claim if counts_from(first_id, old words) { counts_from(first_id, words) }

  if not text.is_empty() { words.push(Word { id: first_id + words.size, text, span }) }
}

fn column_after(c: Char, column: Int) -> Int {
  if c == '\t' { return (column + 1).round_up(tab_stop) }
  column + if c.is_space() { max(unicode.char_width(c), 1) } else { unicode.char_width(c) }
}
