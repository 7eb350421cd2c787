// Reads the marks that tie a footnote to the text.
import unicode
import ./source { Line }
import ./wording

const superscripts = "⁰¹²³⁴⁵⁶⁷⁸⁹"

// `name` is the same for "2", "²" and "[2]". An `ambiguous` mark might start a list item or a
// sentence instead.
pub data Mark { name: Text, certainty: Certainty }

pub type Certainty = ambiguous | bracketed | unmistakable

// "2" comes after "1", and "**" after "*".
pub fn Mark.next_name(self) -> Text {
  if is_number(@name) and @name.to_int() is some(number) { "{number + 1}" } else { @name + "*" }
}

// The mark that a line begins with, if some text follows it.
pub fn opening(line: Line) -> Mark? {
  word = line.first_word()
  (symbols, rest) = unicode.split_prefix_where(word, is_symbol)
  if line.words.size == 1 and (symbols.is_empty() or rest.is_empty()) { return none }
  if not symbols.is_empty() {
    certainty: Certainty = if symbols.starts_with("*") { :ambiguous } else { :unmistakable }
    return Mark { name: name_of(symbols), certainty }
  }

  if bracketed_suffix(word) is some(name) and word.size == name.size + 2 {
    return Mark { name, certainty: :bracketed }
  }

  number = word.trim_prefix("(").trim_suffix(")").trim_suffix(".")
  if is_number(number) { Mark { name: number, certainty: :ambiguous } } else { none }
}

// The names of the marks that the text of these lines refers to.
pub fn cited(lines: [Line]) -> Set<Text> {
  var names = Set<Text>()
  for line in lines {
    for index, word in line.words {
      stands_first = index == 0 or line.gap_before(index) >= 2
      if citation(word.text, stands_first) is some(name) { names.add(name) }
    }
  }

  names
}

// The mark at the end of "roof*", "roof.[2]", "roof²," or "roof.2". One that stands first in a
// column is the footnote's own.
fn citation(whole_word: Str, stands_first: Bool) -> Text? {
  word = unicode.split_suffix_where(whole_word, c => wording.is_one_of(c, ".,;:!?)\"”")).0
  if bracketed_suffix(word) is some(name) {
    return if stands_first and word.starts_with("[") { none } else { name }
  }

  (stem, symbols) = unicode.split_suffix_where(word, is_symbol)
  if not symbols.is_empty() {
    return if stem.is_empty() or stem.starts_with("*") { none } else { name_of(symbols) }
  }

  (before, digits) = unicode.split_suffix_where(word, c => c.is_digit())
  if is_number(digits) and before.char_list().any(unicode.is_lower) { digits } else { none }
}

fn is_symbol(c: Char) -> Bool { c is '*' | '†' | '‡' or wording.is_one_of(c, superscripts) }

fn is_number(text: Str) -> Bool { 1 <= text.size <= 3 and text.bytes.all(b => b.is_digit()) }

fn bracketed_suffix(word: Str) -> Str? {
  name = try (try word.strip_suffix("]")).cut_last('[').1
  if is_number(name) { name } else { none }
}

// This form of Unicode has plain digits for superscripts.
fn name_of(symbols: Str) -> Text { unicode.nfkc(symbols) }
