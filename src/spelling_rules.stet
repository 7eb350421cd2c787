// The terms in which claims state rule 3 of NOTES.md. They're written apart from the code that they
// judge, and none of them is ever run.
import unicode
import ./hyphens { Head, Spelling }
import ./reading { Passage }
import ./source { Line, Word }
import ./vocabulary { is_word_char, keys }

// The source's words that make up a word as it's read.
pub spec fn words_of(spelling: Spelling) -> List<Word> {
  spelling.heads.map(head => head.word) + [spelling.tail]
}

// A head is the last word of a line, and its stem lacks only the one hyphen that ends it.
pub spec fn is_line_end_break(head: Head, lines: [Line]) -> Bool {
  lacks_one_hyphen(head.stem, head.word.text)
    and any line in lines { line.words.last() == head.word }
}

pub spec fn lacks_one_hyphen(stem: [u8], word: [u8]) -> Bool {
  word == stem + "-".bytes or word == stem + "\u{2010}".bytes or word == stem + "\u{ad}".bytes
}

pub spec fn with_hyphens(spelling: Spelling) -> List<u8> {
  spelling.heads.flat_map(head => head.word.text.bytes)
}

pub spec fn without_hyphens(spelling: Spelling) -> List<u8> {
  spelling.heads.flat_map(head => head.stem.bytes)
}

// A word's longest runs of letters and digits.
pub spec fn runs(chars: [Char]) -> List<List<Char>> {
  chars.split_where(c => not is_word_char(c)).filter(run => run.size > 0)
}

// Whether `run` is all of the letters and digits that `chars` starts with.
pub spec fn is_first_run(run: [Char], chars: [Char]) -> Bool {
  run.is_prefix_of(chars)
    and (every c in run { is_word_char(c) })
    and (run.size == chars.size or not is_word_char(chars[run.size]))
}

pub spec fn is_last_run(run: [Char], chars: [Char]) -> Bool {
  start = chars.size - run.size
  start >= 0
    and run == chars[start..]
    and (every c in run { is_word_char(c) })
    and (start == 0 or not is_word_char(chars[start - 1]))
}

// "Elsewhere in my document, or in my word list". `known` is the key of a run of letters.
pub spec fn is_vouched_for(known: Text, passages: [Passage], word_list: Str) -> Bool {
  any word: Str {
    is_evidence(word, passages, word_list) and keys(word).has(known)
  }
}

pub spec fn is_evidence(word: Str, passages: [Passage], word_list: Str) -> Bool {
  opaque
  unicode.words(word_list).has(word) or any passage in passages {
    any paragraph in passage.paragraphs { is_whole_in(word, hyphens.spellings(paragraph)) }
  }
}

// A word that ends with a hyphen is only a piece, even if the rest of it was never found.
pub spec fn is_whole_in(word: Str, spelled: [Spelling]) -> Bool {
  not (word.ends_with("-") or word.ends_with("\u{2010}") or word.ends_with("\u{ad}"))
    and any spelling in spelled { spelling.heads.size == 0 and spelling.tail.text == word }
}
