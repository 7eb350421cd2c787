// What the claims on printing mean by a text's characters, and the lemmas that their proofs need.
import ./block { Label, Section }
import ./numbering { Numbers }
import ./paragraphs { Paragraph }
import ./promises
import ./reading { Passage }
import ./source { Word }
import ./vocabulary { Vocabulary }

// Printing moves blanks and line ends about, and rule 3 is about the hyphens.
pub spec fn is_legible(c: Int) -> Bool {
  c != ' ' and c != '\n' and c != '-' and c != 0x2010 and c != 0xad
}

pub spec fn of_text(text: [u8]) -> List<Int> {
  opaque
  utf8_chars(text).filter(c => is_legible(c))
}

pub spec fn of_words(words: [Word]) -> List<Int> { words.flat_map(word => of_text(word.text)) }

// Each passage of a section, once: its mark or number, and then its words in order.
pub spec fn of_section(
  passages: [Passage],
  section: Section,
  known: Vocabulary,
  numbers: Numbers?,
) -> List<Int> {
  passages.flat_map(passage => if passage.role.section == section {
    of_passage(passage, known, numbers)
  } else {
    []
  })
}

pub spec fn of_passage(passage: Passage, known: Vocabulary, numbers: Numbers?) -> List<Int> {
  of_text(lead(passage)) + of_paragraphs(passage.paragraphs, known, numbers)
}

// What a numbered paragraph has is in the claim on `numbering.paragraph_text`.
pub spec fn of_paragraphs(
  paragraphs: [Paragraph],
  known: Vocabulary,
  numbers: Numbers?,
) -> List<Int> {
  if numbers is some(added) {
    paragraphs.flat_map(paragraph => of_text(numbering.paragraph_text(paragraph, known, added)))
  } else {
    of_words(promises.words_in(paragraphs.flat_map(paragraph => paragraph.lines)))
  }
}

pub spec fn lead(passage: Passage) -> List<u8> {
  match passage.role {
    :headline => "# ".bytes
    :subheading => "## ".bytes
    :body => []
    :sidebar | :footnote | :jump | :header | :footer => {
      label = passage.labels.first() else return []
      "[".bytes + number(label) + "] ".bytes
    }
  }
}

// A block's number, as both the text and the map give it.
pub spec fn number(label: Label) -> List<u8> {
  signed_decimal(label.page) + ".".bytes + signed_decimal(label.number)
}

// A section that has any passages, under its title.
pub spec fn of_titled(
  title: [u8],
  passages: [Passage],
  section: Section,
  known: Vocabulary,
  numbers: Numbers?,
) -> List<Int> {
  if passages.any(passage => passage.role.section == section) {
    of_text("==== ".bytes + title + " ====\n\n".bytes)
      + of_section(passages, section, known, numbers)
  } else {
    []
  }
}

pub spec fn of_text_part(passages: [Passage], known: Vocabulary, numbers: Numbers?) -> List<Int> {
  of_section(passages, :prose, known, numbers)
    + of_titled("Sidebars".bytes, passages, :sidebars, known, numbers)
    + of_titled("Footnotes".bytes, passages, :footnotes, known, numbers)
}

pub proof fn of_two(a: [u8], b: [u8]) {
  require is_utf8(a)
  claim of_text(a + b) == of_text(a) + of_text(b)
}

pub proof fn of_blanks() {
  claim of_text([]) == [] and of_text(" ".bytes) == [] and of_text("\n".bytes) == []
  claim of_text("-".bytes) == []
    and of_text("\u{2010}".bytes) == []
    and of_text("\u{ad}".bytes) == []
}

pub proof fn of_joined(texts: [Text], separator: Str) {
  require separator == "" or separator == " " or separator == "\n"
  decreases texts.size
  claim is_utf8(texts.join(separator))
  claim of_text(texts.join(separator)) == texts.flat_map(text => of_text(text))

  of_blanks()
  if texts.size > 1 {
    front = texts[..texts.size - 1]
    of_joined(front, separator)
  }
}
