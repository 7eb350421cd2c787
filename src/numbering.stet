// Puts the map's numbers into the text, each where its block begins.
import ./audit
import ./block { Label }
import ./hyphens { Spelling }
import ./paragraphs { Paragraph }
import ./promises
import ./reading { Reading }
import ./vocabulary { Vocabulary }

// Blocks' numbers, by the ids of their first words.
pub type Numbers = Map<Int, Label>

// A numbered paragraph has one blank between each of these and the next.
pub type Item = number(Label) | word(Text)

// The numbers that the report doesn't have anyway, at the start of a passage outside the stories.
pub fn missing_numbers(reading: Reading) -> Numbers {
  claim every passage in reading.passages { promises.shows_its_numbers(passage, result) }

  // Each goes with its own block's first word.
  claim every id, label in result {
    any entry in reading.blocks {
      entry.label == label and entry.block.lines[0].words[0].id == id
    }
  }

  asides = reading.passages.filter_map(passage => {
    if passage.role.is_story() { none } else { passage.labels[0] }
  })

  shown = Set.of(asides)
  var numbers = Map<Int, Label>()
  for entry in reading.blocks {
    if not shown.has(entry.label) { numbers[entry.block.first_line().words[0].id] = entry.label }
  }

  if not audit.shows_every_number_once(reading.passages, numbers) {
    panic("a number was lost or doubled")
  }

  numbers
}

// A paragraph's words on one line, with the numbers of the blocks that begin in it.
pub fn paragraph_text(paragraph: Paragraph, known: Vocabulary, numbers: Numbers) -> Text {
  items_of(paragraph, known, numbers).map(item => item.text()).join(" ")
}

fn Item.text(self) -> Text {
  match self {
    :number(label) => "[{label.text()}]"
    :word(text) => text
  }
}

// The words are mended first, so that a number can't affect a hyphen.
fn items_of(paragraph: Paragraph, known: Vocabulary, numbers: Numbers) -> List<Item> {
  spelled = hyphens.spellings(paragraph)
  texts = hyphens.word_texts(spelled, known)
  var items = List<Item>()
  for at, spelling in spelled { add_word(edit items, spelling, texts[at], numbers) }
  items
}

// A number never goes inside a word, so those of all its pieces come first. But `text` is two words
// if its hyphen is left hanging, as in "pre- and".
fn add_word(edit items: List<Item>, spelling: Spelling, text: Str, numbers: Numbers) {
  for head in spelling.heads {
    if numbers.get(head.word.id) is some(label) { items.push(:number(label)) }
  }

  (first, second) = text.cut(' ')
  if second is not none { items.push(:word(first)) }
  if numbers.get(spelling.tail.id) is some(label) { items.push(:number(label)) }
  items.push(:word(second else first))
}
