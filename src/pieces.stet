// What the claims on reading a text mean by its words, and the lemmas that their proofs need.
import ./source { Word }

// What parts one piece of text from the next.
pub type Gaps = blanks | blanks_and_strokes

// Unicode's white space, and the byte order mark.
pub spec fn is_blank(c: Int) -> Bool {
  c is 9..=13 | 0x20 | 0x85 | 0xa0 | 0x1680 | 0x2000..=0x200a | 0x2028 | 0x2029 | 0x202f | 0x205f
    or c is 0x3000 | 0xfeff
}

pub spec fn is_gap(c: Int, gaps: Gaps) -> Bool {
  is_stroke = c == '-'
    or c == '='
    or c == '_'
    or c == '~'
    or c == '*'
    or c == '#'
    or c == '+'
    or c == '|'
    or 0x2500 <= c <= 0x257f
  is_blank(c) or (gaps is :blanks_and_strokes and is_stroke)
}

// The runs of characters between a text's gaps, in order.
pub spec fn between(text: [u8], gaps: Gaps) -> List<List<Int>> {
  opaque
  utf8_chars(text).split_where(c => is_gap(c, gaps)).filter(piece => piece.size > 0)
}

pub spec fn of_text(text: [u8]) -> List<List<Int>> { between(text, :blanks_and_strokes) }

pub spec fn of_words(words: [Word]) -> List<List<Int>> {
  words.flat_map(word => of_text(word.text))
}

pub spec fn with_strokes(words: [Word]) -> List<List<Int>> {
  words.flat_map(word => between(word.text, :blanks))
}

proof fn split_at_gap(a: [Int], gap: Int, b: [Int], gaps: Gaps) {
  require is_gap(gap, gaps)
  decreases a.size
  claim (a + [gap] + b).split_where(c => is_gap(c, gaps))
    == a.split_where(c => is_gap(c, gaps)) + b.split_where(c => is_gap(c, gaps))

  all = a + [gap] + b
  if a.find_where(c => is_gap(c, gaps)) is some(at) {
    prove all.find_where(c => is_gap(c, gaps)) == at
    split_at_gap(a[at + 1..], gap, b, gaps)
  }
}

pub proof fn empty_has_none(gaps: Gaps) { claim between([], gaps) == [] }

// Taking out a gap at bytes `at..end` leaves the pieces on each side of it.
pub proof fn around_gap(text: [u8], at: Int, end: Int, gaps: Gaps) {
  require is_utf8(text), 0 <= at < text.size, text.is_boundary(at), utf8_whole(text[at..], 0)
  require end == at + utf8_width(text[at]), is_gap(utf8_point(text[at..], 0), gaps)
  claim end <= text.size and is_utf8(text[..at]) and is_utf8(text[end..])
  claim between(text, gaps) == between(text[..at], gaps) + between(text[end..], gaps)

  gap = utf8_point(text[at..], 0)
  utf8_chars_cut(text, at)
  utf8_rest(text[at..])
  split_at_gap(utf8_chars(text[..at]), gap, utf8_chars(text[end..]), gaps)
}

pub proof fn around_ascii(text: [u8], at: Int) {
  require is_utf8(text), 0 <= at < text.size, text[at] is '\n' | '\r' | 12
  claim is_utf8(text[..at]) and is_utf8(text[at + 1..])
  claim of_text(text) == of_text(text[..at]) + of_text(text[at + 1..])

  around_gap(text, at, at + 1, :blanks_and_strokes)
}

pub proof fn by_sheets(text: [u8]) {
  require is_utf8(text)
  decreases text.size
  claim text.parts(12).flat_map(sheet => of_text(sheet)) == of_text(text)

  end = text.find_or_end(12)
  if end < text.size {
    around_ascii(text, end)
    by_sheets(text[end + 1..])
  }
}

// Taking out a run of line ends, at bytes `at..end`, leaves the pieces on each side of it.
pub proof fn around_line_ends(text: [u8], at: Int, end: Int) {
  require is_utf8(text), 0 <= at < end <= text.size
  require every index in at..end { text[index] is '\n' | '\r' }
  decreases end - at
  claim of_text(text) == of_text(text[..at]) + of_text(text[end..])

  around_ascii(text, at)
  if at + 1 < end { around_line_ends(text[at + 1..], 0, end - at - 1) }
}

// The character `c`, at bytes `at..end`, ends the word that began at `start`.
pub proof fn after_word(text: [u8], start: Int, at: Int, end: Int, c: Int) {
  require is_utf8(text), 0 <= start <= at < text.size, text.is_boundary(start), text.is_boundary(at)
  require utf8_whole(text[at..], 0),
    c == utf8_point(text[at..], 0),
    end == at + utf8_width(text[at])
  claim end <= text.size
  claim every gaps: Gaps {
    if is_gap(c, gaps) {
      between(text[start..], gaps) == between(text[start..at], gaps) + between(text[end..], gaps)
    }
  }

  rest = text[start..]
  if is_gap(c, :blanks) { around_gap(rest, at - start, end - start, :blanks) }
  if is_gap(c, :blanks_and_strokes) {
    around_gap(rest, at - start, end - start, :blanks_and_strokes)
  }
}
