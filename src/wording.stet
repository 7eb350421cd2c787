// What the words and the spacing of a line suggest about it.
import unicode
import ./geometry { Span }
import ./source { Line }

const sentence_ends = ".!?…。！？؟।"
const closers = "\"')]’”»‘“«」』*†‡⁰¹²³⁴⁵⁶⁷⁸⁹"  // These may follow a full stop.
const openers = "\"'([‘“«"
const bullets = "-*•·‣◦▪■●–"
const abbreviations: List<Text> = ["Mr.", "Mrs.", "Ms.", "Dr.", "Prof.", "Rev.", "e.g.", "i.e."]

const connectives: List<Text> = [
  "a", "an", "and", "at", "by", "for", "of", "or", "the", "to", "with",
]

pub fn is_one_of(c: Char, set: Str) -> Bool {
  for member in set.chars {
    if member == c { return true }
  }

  false
}

// The first character of a word, after any opening quotes and brackets.
pub fn initial(word: Str) -> Char? {
  var rest = unicode.split_prefix_where(word, c => is_one_of(c, openers)).1
  rest.next_char()
}

pub fn is_lower_case(word: Str) -> Bool { initial(word) is some(c) and unicode.is_lower(c) }

pub fn starts_lower(line: Line) -> Bool { is_lower_case(line.first_word()) }

// Looks past closing quotes and footnote marks, as in `done."` and `done.[2]`.
pub fn ends_sentence(word: Str) -> Bool {
  var (rest, _) =
    unicode.split_suffix_where(word, c => { c.is_digit() or c == '[' or is_one_of(c, closers) })

  last = rest.next_back() else return false
  is_decimal = word[word.size - 1].is_digit() and rest.bytes.last() is some(b) and b.is_digit()
  is_one_of(last, sentence_ends)
    and not is_decimal
    and not abbreviations.any(known => known == word)
}

// Whether a line stops in the middle of a sentence.
pub fn is_open(line: Line) -> Bool { not ends_sentence(line.last_word()) }

pub fn ends_with_hyphen(word: Str) -> Bool {
  word.ends_with("-") or word.ends_with("\u{2010}") or word.ends_with("\u{ad}")
}

// Whether a line plainly needs more words, where a title or an entry would only lack a full stop.
pub fn dangles(line: Line) -> Bool {
  word = line.last_word()
  is_connective(word) or is_broken(word)
}

// Whether a word ends with a hyphen, and isn't just a dash or a figure.
pub fn is_broken(word: Str) -> Bool {
  ends_with_hyphen(word) and word.char_list().any(unicode.is_letter)
}

// Whether a capital after this line would be a name in its sentence.
pub fn awaits_name(line: Line) -> Bool { dangles(line) or line.last_word() is "from" | "in" | "on" }

pub fn is_connective(word: Str) -> Bool { connectives.any(known => known == word) }

// Whether a word could introduce a list item, as "-", "12." and "(b)" do.
pub fn is_list_marker(word: Str) -> Bool {
  if word.char_count() == 1 { return bullets.contains(word) }
  label = word.trim_prefix("(").strip_suffix(")") else word.strip_suffix(".") else return false
  if label.size == 1 and label[0].is_letter() { return word.ends_with(")") }
  1 <= label.size <= 3 and label.bytes.all(b => b.is_digit())
}

pub fn starts_list_item(line: Line) -> Bool {
  line.words.size > 1 and is_list_marker(line.first_word())
}

// Whether `line` goes on in lower case with a sentence that `previous` left unfinished.
pub fn plainly_continues(previous: Line, line: Line) -> Bool {
  is_open(previous) and starts_lower(line) and not starts_list_item(line)
}

// Justification spreads its blanks evenly, so that the gaps of a line differ by one at most. This
// is the narrowest gap, by which the others are judged.
pub fn usual_gap(line: Line) -> Int {
  var narrowest = Int.max_value()
  for index in 1..line.words.size { narrowest = min(narrowest, line.gap_before(index)) }
  if line.words.size > 2 { narrowest } else { 1 }
}

// Whether the gap before word `index` is wider than justification or a typist would make it.
pub fn is_wide_gap(line: Line, index: Int, usual: Int) -> Bool {
  gap = line.gap_before(index)
  gap >= usual + 3 or (gap == usual + 2 and not ends_sentence(line.words[index - 1].text))
}

pub fn has_wide_gap(line: Line) -> Bool {
  usual = usual_gap(line)
  for index in 1..line.words.size {
    if is_wide_gap(line, index, usual) { return true }
  }

  false
}

// Whether there's one just before `column`. A line of two words has no usual gap to judge it by.
pub fn has_wide_gap_at(line: Line, column: Int) -> Bool {
  line.is_parted(column)
    and line.words.size > 2
    and is_wide_gap(line, line.count_before(column), usual_gap(line))
}

// The columns of each of a line's wide gaps.
pub fn wide_gaps(line: Line) -> List<Span> {
  usual = usual_gap(line)
  var gaps = List<Span>()
  for index in 1..line.words.size {
    if is_wide_gap(line, index, usual) {
      gaps.push(Span { left: line.words[index - 1].span.right, right: line.words[index].span.left })
    }
  }

  gaps
}

// Whether a line is a row of a table, or of a list of contents with leader dots.
pub fn is_tabular(line: Line) -> Bool {
  usual = usual_gap(line)
  first_cell_end = if starts_list_item(line) { 2 } else { 1 }
  for index in first_cell_end..line.words.size {
    if line.gap_before(index) >= usual + 3 { return true }
  }

  line.words.any(word => word.text.contains("....."))
}

// Whether a line could be the middle of a sentence. In a script without capitals, any line could.
pub fn could_continue(line: Line) -> Bool {
  initial(line.first_word()) is some(c) and unicode.is_letter(c) and not unicode.is_upper(c)
}

// A footnote's mark, as in "roof[2]", is no figure.
pub fn has_figure(word: Str) -> Bool { word.cut('[').0.bytes.any(b => b.is_digit()) }
