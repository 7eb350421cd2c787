// The evidence for mending a broken word: the words that are known to be whole.
import unicode
import ./spelling_rules

pub type Vocabulary {
  pub readonly words: Set<Text>,
  pub readonly compounds: Set<Text>,  // pairs of words that are known with a hyphen between them
}

pub fn Vocabulary.new(whole_words: [Str]) -> Vocabulary {
  // Nothing is known but what was given, and all of that is.
  claim every known in result.words {
    any word in whole_words { keys(word).has(known) }
  }

  claim every word in whole_words {
    every known in keys(word) { result.words.has(known) }
  }

  Vocabulary {
    words: Set.of(whole_words.flat_map(keys)),
    compounds: Set.of(whole_words.flat_map(compound_keys)),
  }
}

// The soft hyphen and the joiners. They can't be seen inside a word, and don't end it.
fn is_unseen(c: Char) -> Bool { c is '\u{ad}' | '\u{200c}' | '\u{200d}' | '\u{2060}' }

pub fn is_word_char(c: Char) -> Bool { is_letter_or_digit(c) or is_unseen(c) }

pub fn is_letter_or_digit(c: Char) -> Bool {
  unicode.is_letter(c)
    or unicode.is_digit(c)
    or unicode.category(c) is :nonspacing_mark | :spacing_mark
}

// Case, ligatures, unseen characters and how an accent was typed don't make a different word.
pub fn key(word: Str) -> Text {
  if word.bytes.is_ascii() { return word.lower_ascii() }
  unicode.name_key(unicode.nfkc(Text.from_chars(word.char_list().filter(c => not is_unseen(c)))))
}

// The keys of a word's runs of letters and digits.
pub fn keys(word: Str) -> List<Text> {
  claim result == spelling_rules.runs(word.char_list()).map(run => key(Text.from_chars(run)))

  chars = word.char_list()
  chars
    .split_where(c => not is_word_char(c))
    .filter(run => not run.is_empty())
    .map(run => key(Text.from_chars(run)))
}

pub fn is_compound(word: Str) -> Bool { not compound_keys(word).is_empty() }

// The keys of each two runs that have just a hyphen between them.
fn compound_keys(word: Str) -> List<Text> {
  parts = unicode.split_where(word, c => c is '-' | '\u{2010}')
  var found = List<Text>()
  for at in 1..parts.size {
    before = unicode.split_suffix_where(parts[at - 1], is_word_char).1
    after = unicode.split_prefix_where(parts[at], is_word_char).0
    if not before.is_empty() and not after.is_empty() { found.push(key("{before}-{after}")) }
  }

  found
}
