// Mends the words that were broken between lines, where there's evidence for the whole word.
import unicode
import ./paragraphs { Paragraph }
import ./vocabulary { Vocabulary, is_word_char, key }

// A word as it's read. If it was broken, `heads` are the pieces that ended a line with a hyphen.
pub data Spelling { heads: List<Head>, tail: Str }

pub data Head { stem: Str, hyphen: Str }

// A paragraph's words on one line.
pub fn paragraph_text(paragraph: Paragraph, known: Vocabulary) -> Text {
  spelled = spellings(paragraph)
  List.filled_by(spelled.size, at => spelled[at].text(known, is_hanging(spelled, at))).join(" ")
}

// A hyphen can be left hanging on purpose, as in "pre- and post-war". Without the second compound,
// "and" or "or" is the end of a word, as in "direct-or".
fn is_hanging(spelled: [Spelling], at: Int) -> Bool {
  (spelled[at].tail == "and" or spelled[at].tail == "or")
    and spelled.get(at + 1) is some(next)
    and vocabulary.is_compound(next.tail)
}

pub fn spellings(paragraph: Paragraph) -> List<Spelling> {
  var spelled = List<Spelling>(), heads = List<Head>()
  for at, line in paragraph.lines {
    for word in line.words[..line.words.size - 1] {
      spelled.push(Spelling { heads: heads.take(), tail: word.text })
    }

    last = line.last_word()
    if paragraph.lines.get(at + 1) is some(next)
        and head_of(last, next.first_word()) is some(head) {
      heads.push(head)
    } else {
      spelled.push(Spelling { heads: heads.take(), tail: last })
    }
  }

  spelled
}

// Takes apart a line's last word, if it's the start of a word that `next` goes on with.
fn head_of(word: Str, next: Str) -> Head? {
  from word

  // The word is all there, and what may be removed is one hyphen.
  claim if result is some(head) {
    head.stem.bytes + head.hyphen.bytes == word.bytes and is_hyphen(head.hyphen)
  }

  (stem, hyphen) = unicode.split_suffix_where(word, c => c is '-' | '\u{2010}' | '\u{ad}')
  if not is_hyphen(hyphen) { return none }

  var before = stem, after = next
  if is_word_char(try before.next_back()) and is_word_char(try after.next_char()) {
    Head { stem, hyphen }
  } else {
    none
  }
}

fn is_hyphen(text: Str) -> Bool { text == "-" or text == "\u{2010}" or text == "\u{ad}" }

fn Spelling.text(self, known: Vocabulary, hangs: Bool) -> Text {
  // A word comes out as it was written, unless the joined word is known.
  claim result == @as_written(hangs) or (result == @joined() and known.words.has(@joined_key()))

  if not @heads.is_empty() and @is_mendable(known) { @joined() } else { @as_written(hangs) }
}

// Joining "10-" and "20" would make another number, whether or not 1020 is in the text.
fn Spelling.is_mendable(self, known: Vocabulary) -> Bool {
  known.words.has(@joined_key())
    and not known.compounds.has(key(@core().join("-")))
    and not @core().any(piece => piece.char_list().any(unicode.is_digit))
}

fn Spelling.joined(self) -> Text { @heads.map(head => head.stem).join("") + @tail }

fn Spelling.as_written(self, hangs: Bool) -> Text {
  if @heads.is_empty() { return @tail }

  space = if hangs { " " } else { "" }
  @heads.map(head => "{head.stem}{head.hyphen}").join("") + space + @tail
}

fn Spelling.joined_key(self) -> Text { key(@core().join("")) }

// The pieces, without what comes before or after the run of letters that was broken.
fn Spelling.core(self) -> List<Str> {
  var pieces = @heads.map(head => head.stem)
  if pieces.size > 0 {
    pieces[0] = unicode.split_suffix_where(pieces[0], is_word_char).1
  }

  pieces.push(unicode.split_prefix_where(@tail, is_word_char).0)
  pieces
}
