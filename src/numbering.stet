// Puts the map's numbers into the text, each where its block begins.
import ./audit
import ./block { Label }
import ./hyphens { Spelling }
import ./legible
import ./paragraphs { Paragraph }
import ./promises { numbers_among, numbers_of_items, words_of_items }
import ./reading { Reading }
import ./spelling_rules
import ./vocabulary { Vocabulary }

// Blocks' numbers, by the ids of their first words.
pub type Numbers = Map<Int, Label>

// A numbered paragraph has one blank between each of these and the next.
pub type Item = number(Label) | word(Text)

// The numbers that the report doesn't have anyway, at the start of a passage outside the stories.
pub fn missing_numbers(reading: Reading) -> Numbers {
  claim every passage in reading.passages { promises.shows_its_numbers(passage, result) }

  // Each goes with its own block's first word.
  claim every id, label in result {
    any entry in reading.blocks {
      entry.label == label and entry.block.lines[0].words[0].id == id
    }
  }

  asides = reading.passages.filter_map(passage => {
    if passage.role.is_story() { none } else { passage.labels[0] }
  })

  shown = Set.of(asides)
  var numbers = Map<Int, Label>()
  for entry in reading.blocks {
    if not shown.has(entry.label) { numbers[entry.block.first_line().words[0].id] = entry.label }
  }

  if not audit.shows_every_number_once(reading.passages, numbers) {
    panic("a number was lost or doubled")
  }

  numbers
}

// A paragraph's words on one line, with the numbers of the blocks that begin in it.
pub fn paragraph_text(paragraph: Paragraph, known: Vocabulary, numbers: Numbers) -> Text {
  // Without its numbers, it's just what's printed without the option, so no number is inside a
  // word. They're the numbers that go with its words, in order.
  claim any items: List<Item> {
    result == items.map(item => item.text()).join(" ")
      and words_of_items(items).join(" ")
        == hyphens.word_texts(hyphens.spellings(paragraph), known).join(" ")
      and numbers_of_items(items) == numbers_among(promises.words_in(paragraph.lines), numbers)
  }

  items_of(paragraph, known, numbers).map(item => item.text()).join(" ")
}

fn Item.text(self) -> Text {
  claim if self is :number(label) { result == "[".bytes + legible.number(label) + "]".bytes }
  claim if self is :word(text) { result == text }

  match self {
    :number(label) => "[{label.text()}]"
    :word(text) => text
  }
}

// The words are mended first, so that a number can't affect a hyphen.
fn items_of(paragraph: Paragraph, known: Vocabulary, numbers: Numbers) -> List<Item> {
  claim words_of_items(result).join(" ")
    == hyphens.word_texts(hyphens.spellings(paragraph), known).join(" ")
  claim numbers_of_items(result) == numbers_among(promises.words_in(paragraph.lines), numbers)

  spelled = hyphens.spellings(paragraph)
  texts = hyphens.word_texts(spelled, known)
  var items = List<Item>()
  for at, spelling in spelled {
    // A text may be two items, so the lists only match once they're joined.
    invariant words_of_items(items).join(" ") == texts[..at].join(" ")
    invariant words_of_items(items).is_empty() == (at == 0)
    invariant numbers_of_items(items)
      == numbers_among(spelled[..at].flat_map(done => spelling_rules.words_of(done)), numbers)

    add_word(edit items, spelling, texts[at], numbers)
  }

  items
}

// A number never goes inside a word, so those of all its pieces come first. But `text` is two words
// if its hyphen is left hanging, as in "pre- and".
fn add_word(edit items: List<Item>, spelling: Spelling, text: Str, numbers: Numbers) {
  claim words_of_items(items).join(" ") == (words_of_items(old items) + [text]).join(" ")
  claim not words_of_items(items).is_empty()
  claim numbers_of_items(items)
    == numbers_of_items(old items) + numbers_among(spelling_rules.words_of(spelling), numbers)

  for at, head in spelling.heads {
    invariant words_of_items(items) == words_of_items(old items)
    invariant numbers_of_items(items)
      == numbers_of_items(old items)
        + numbers_among(spelling.heads[..at].map(done => done.word), numbers)

    if numbers.get(head.word.id) is some(label) { items.push(:number(label)) }
  }

  (first, second) = text.cut(' ')
  if second is not none { items.push(:word(first)) }
  if numbers.get(spelling.tail.id) is some(label) { items.push(:number(label)) }
  items.push(:word(second else first))
}
