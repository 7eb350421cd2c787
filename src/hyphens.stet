// Mends the words that were broken between lines, where there's evidence for the whole word.
import unicode
import ./legible
import ./paragraphs { Paragraph }
import ./promises { words_in }
import ./source { Word }
import ./spelling_rules { with_hyphens, without_hyphens }
import ./vocabulary { Vocabulary, is_letter_or_digit, is_word_char, key }

// A word as it's read. If it was broken, `heads` are the pieces that ended a line with a hyphen.
pub data Spelling { heads: List<Head>, tail: Word }

pub data Head { word: Word, stem: Str }

// A paragraph's words on one line.
pub fn paragraph_text(paragraph: Paragraph, known: Vocabulary) -> Text {
  // Each word is printed in a way that rule 3 allows, with one blank before the next.
  claim any texts: List<Text> {
    result == texts.join(" ") and are_spelled(texts, spellings(paragraph), known)
  }

  // Apart from hyphens, those are all the characters of its words, in order.
  claim legible.of_text(result) == legible.of_words(words_in(paragraph.lines))

  // A numbered paragraph is made of the same words.
  claim result == word_texts(spellings(paragraph), known).join(" ")

  texts = word_texts(spellings(paragraph), known)
  proof legible.of_joined(texts, " ")
  texts.join(" ")
}

// How each of a paragraph's spellings is printed.
pub fn word_texts(spelled: [Spelling], known: Vocabulary) -> List<Text> {
  claim are_spelled(result, spelled, known)
  claim if every spelling in spelled { has_true_stems(spelling) } {
    result.flat_map(text => legible.of_text(text))
      == legible.of_words(spelled.flat_map(spelling => spelling_rules.words_of(spelling)))
  }

  var texts = List<Text>()
  for at, spelling in spelled { texts.push(spelling.text(known, spelled.get(at + 1)?.tail)) }

  texts
}

spec fn has_true_stems(spelling: Spelling) -> Bool {
  every head in spelling.heads { spelling_rules.lacks_one_hyphen(head.stem, head.word.text) }
}

spec fn are_spelled(texts: [Text], spelled: [Spelling], known: Vocabulary) -> Bool {
  texts.size == spelled.size and every at, text in texts { is_spelled(text, spelled[at], known) }
}

spec fn is_spelled(text: [u8], spelling: Spelling, known: Vocabulary) -> Bool {
  tail = spelling.tail.text.bytes
  is_broken = spelling.heads.size > 0
  text == with_hyphens(spelling) + tail
    or (is_broken and text == without_hyphens(spelling) + tail and spelling.is_known(known))
    or (is_broken
      and text == with_hyphens(spelling) + " ".bytes + tail
      and (tail == "and".bytes or tail == "or".bytes or tail == "to".bytes))
}

pub fn spellings(paragraph: Paragraph) -> List<Spelling> {
  // Each word is in just one spelling, in order, and only a line's last word can be a head.
  claim result.flat_map(spelling => spelling_rules.words_of(spelling)) == words_in(paragraph.lines)
  claim are_broken_at_line_ends(result, paragraph)

  var spelled = List<Spelling>(), heads = List<Head>()
  spelled.reserve(source.word_count(paragraph.lines))
  for at, line in paragraph.lines {
    invariant spelled.flat_map(spelling => spelling_rules.words_of(spelling))
        + heads.map(head => head.word)
      == words_in(paragraph.lines[..at])
    invariant every head in heads { spelling_rules.is_line_end_break(head, paragraph.lines) }

    for index, word in line.words {
      invariant spelled.flat_map(spelling => spelling_rules.words_of(spelling))
          + heads.map(head => head.word)
        == words_in(paragraph.lines[..at]) + line.words[..index]
      invariant index == 0 or at + 1 < paragraph.lines.size or heads.is_empty()
      invariant are_broken_at_line_ends(spelled, paragraph)

      if index == line.words.size - 1
          and paragraph.lines.get(at + 1) is some(next)
          and stem_of(word.text, next.first_word()) is some(stem) {
        heads.push(Head { word, stem })
      } else {
        spelled.push(Spelling { heads: heads.take(), tail: word })
      }
    }
  }

  spelled
}

spec fn are_broken_at_line_ends(spelled: [Spelling], paragraph: Paragraph) -> Bool {
  every spelling in spelled {
    every head in spelling.heads { spelling_rules.is_line_end_break(head, paragraph.lines) }
  }
}

// A line's last word without its hyphen, if it's the start of a word that `next` goes on with.
fn stem_of(word: Str, next: Str) -> Str? {
  from word

  // The word is all there, and what may be removed is one hyphen.
  claim if result is some(stem) { spelling_rules.lacks_one_hyphen(stem, word) }

  (stem, hyphen) = unicode.split_suffix_where(word, c => c is '-' | '\u{2010}' | '\u{ad}')
  if hyphen != "-" and hyphen != "\u{2010}" and hyphen != "\u{ad}" { return none }

  var before = stem, after = next
  if is_letter_or_digit(try before.next_back()) and is_letter_or_digit(try after.next_char()) {
    stem
  } else {
    none
  }
}

// `next` is the word after this one.
fn Spelling.text(self, known: Vocabulary, next: Word?) -> Text {
  claim is_spelled(result, self, known)
  claim if has_true_stems(self) {
    legible.of_text(result) == legible.of_words(spelling_rules.words_of(self))
  }

  // A blank only goes inside it before another compound, and a word that may be mended is.
  claim if next is none or not vocabulary.is_compound(next?.text else "") {
    result == with_hyphens(self) + @tail.text.bytes
      or result == without_hyphens(self) + @tail.text.bytes
  }

  claim if @heads.size > 0 and @is_known(known) and not @needs_hyphens(known) {
    result == without_hyphens(self) + @tail.text.bytes
  }

  if @heads.is_empty() { return @tail.text }

  is_mended = @is_known(known) and not @needs_hyphens(known)
  var text = ""
  proof legible.of_blanks()
  for at, head in @heads {
    invariant if has_true_stems(self) {
      legible.of_text(text) == legible.of_words(@heads[..at].map(done => done.word))
    }

    invariant text
      == if is_mended {
        @heads[..at].flat_map(done => done.stem.bytes)
      } else {
        @heads[..at].flat_map(done => done.word.text.bytes)
      }

    prove if has_true_stems(self) {
      legible.of_text(head.stem) == legible.of_text(head.word.text)
    } by {
      legible.of_two(head.stem, head.word.text.bytes[head.stem.size..])
    }

    proof legible.of_two(text, head.stem)
    proof legible.of_two(text, head.word.text)
    text += if is_mended { head.stem } else { head.word.text }
  }

  proof legible.of_two(text, " ")
  if not is_mended and @is_hanging(next) { text += " " }
  proof legible.of_two(text, @tail.text)
  text + @tail.text
}

// A hyphen can be left hanging on purpose, as in "pre- and post-war". Without the second compound,
// "and", "or" or "to" is the end of a word, as in "direct-or".
fn Spelling.is_hanging(self, next: Word?) -> Bool {
  (@tail.text == "and" or @tail.text == "or" or @tail.text == "to")
    and next is some(word)
    and vocabulary.is_compound(word.text)
}

fn Spelling.is_known(self, known: Vocabulary) -> Bool {
  claim result == known.words.has(key(@core().join("")))

  known.words.has(key(@core().join("")))
}

// Joining "10-" and "20" would make another number, whether or not 1020 is in the text.
fn Spelling.needs_hyphens(self, known: Vocabulary) -> Bool {
  known.compounds.has(key(@core().join("-")))
    or @core().any(piece => piece.char_list().any(unicode.is_digit))
}

// The pieces, without what comes before or after the run of letters that was broken.
fn Spelling.core(self) -> List<Text> {
  claim result.size == @heads.size + 1
  claim if @heads.size > 0 {
    spelling_rules.is_last_run(result[0].char_list(), @heads[0].stem.char_list())
  }

  claim every at in 1..@heads.size { result[at] == @heads[at].stem }
  claim spelling_rules.is_first_run(result[@heads.size].char_list(), @tail.text.char_list())

  var pieces: List<Text> = @heads.map(head => copy head.stem)
  if pieces.size > 0 { pieces[0] = last_run(@heads[0].stem) }
  pieces.push(first_run(@tail.text))
  pieces
}

fn first_run(word: Str) -> Text {
  claim spelling_rules.is_first_run(result.char_list(), word.char_list())

  chars = word.char_list()
  Text.from_chars(chars[..chars.find_where(c => not is_word_char(c)) else chars.size])
}

fn last_run(word: Str) -> Text {
  claim spelling_rules.is_last_run(result.char_list(), word.char_list())

  chars = word.char_list()
  Text.from_chars(chars[1 + (chars.find_last_where(c => not is_word_char(c)) else -1)..])
}
