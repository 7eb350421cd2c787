// These tests look only at what's printed, for whole documents.
import random
import ./helpers { paragraphs_of, removed_from }
import ./report
import ./typesetter

// Where a column ends with a sentence and a full line, nothing shows whether its paragraph ended.
// So this compares the words and the headlines exactly, but not the breaks between paragraphs.
test "typeset stories come back word for word" {
  issue = typesetter.issue(each(0..150))
  expect paragraphs_of(issue.text, issue.word_list).join(" ") == issue.paragraphs.join(" ")
  expect removed_from(issue.text).size == 2 * (issue.text.count("\u{c}") + 1)
}

test "nearly all typeset paragraphs come back whole" {
  var whole = 0, total = 0
  for seed in 0..40 {
    issue = typesetter.issue(seed)
    restored = paragraphs_of(issue.text, issue.word_list)
    whole += issue.paragraphs.count(paragraph => restored.has(paragraph))
    total += issue.paragraphs.size
  }

  expect 100 * whole >= 95 * total
}

// All that's printed of a document's own text.
fn printed(document: Str) -> Text {
  restored = restore(source.read_pages(document))
  _ = report.part(restored, :map)
  var text = report.part(restored, :text) + report.part(restored, :removed)
  for (role, title) in [
    (Role.sidebar, "==== Sidebars ===="),
    (Role.footnote, "==== Footnotes ===="),
  ] {
    if restored.passages.any(passage => passage.role == role) {
      text = text.replace_first(title, "")
    }
  }

  text
}

fn letters(text: Str) -> List<Char> { text.char_list().filter(unicode.is_letter).sorted() }

test "no letter of any text is lost or added" (document: Text) {
  expect letters(printed(document)) == letters(document)
}

// Each of these sets off one of the layout rules.
const scraps: List<Text> = [
  "\n",
  "\n\n",
  "\u{c}",
  "\t",
  "    ",
  "-\n",
  "|",
  " | ",
  "\n--------\n",
  "日本",
  "\u{301}",
  "\u{200b}",
  "\n+--------+\n| Tea at |\n+--------+\n",
  "\n\nBIG NEWS\n\n",
  "¹",
  "\n\n¹ See it\n",
  "* ",
  "\n1. ",
  "\nContinued on page 2\n",
  "\nContinued from page 1\n",
  "\n\n7\u{c}",
]

test "no letter of a damaged newsletter is lost or added" (seed: u32) {
  var rng = random.new(seed), document = typesetter.issue(seed).text.first_bytes(4000) + ""
  for _ in 0..rng.below(30) {
    at = document.first_bytes(rng.below(document.size + 1)).size
    document.insert(at, scraps[rng.below(scraps.size)])
  }

  expect letters(printed(document)) == letters(document)
}

type Piece = word | capital | broken | sentence_end | gap | line_end | scrap(u8)

// No two words are alike, so there's never evidence for removing a hyphen.
test "each word is printed once, with its hyphen" (pieces: List<Piece>) {
  var document = "", words = List<Text>()
  for index, piece in pieces {
    name = "{index.to_radix(2, 1).replace("0", "o").replace("1", "i")}z"
    word = match piece {
      :word => "q{name}"
      :capital => "Q{name}"
      :broken => "q{name}-"
      :sentence_end => "q{name}."
      :gap | :line_end | :scrap(_) => ""
    }

    if not word.is_empty() { words.push(word) }
    document += word + match piece {
      :word | :capital | :sentence_end => " "
      :gap => "   "
      :broken | :line_end => "\n"
      :scrap(number) => scraps[number % scraps.size] + " "
    }
  }

  text = printed(document)
  for word in words { expect text.count(word) == 1 }
}
