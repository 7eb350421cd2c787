// Checks a reading against its source. The layout rules are guesses, and may change freely, since
// no reading gets past this check that has lost, doubled or scrambled any text.
import ./block { Label, Labeled }
import ./reading { Passage }
import ./source { Line, Page, Word }

pub fn source_words(pages: [Page]) -> List<Word> { pages.flat_map(page => words_of(page.lines)) }

pub fn passage_words(passages: [Passage]) -> List<Word> {
  passages.flat_map(passage => words_of(lines_of(passage)))
}

fn words_of(lines: [Line]) -> List<Word> { lines.flat_map(line => line.words) }

fn lines_of(passage: Passage) -> List<Line> {
  passage.paragraphs.flat_map(paragraph => paragraph.lines)
}

pub fn has_every_word_once(pages: [Page], passages: [Passage]) -> Bool {
  claim if result { is_permutation(passage_words(passages), source_words(pages)) }

  passage_words(passages).sorted_by(word => word.id) == source_words(pages)
}

// Whether each block on the map is in just one passage, with its words in their source's order.
pub fn keeps_blocks_in_order(blocks: [Labeled], passages: [Passage]) -> Bool {
  var unread = Map<Label, Int>()
  for index, entry in blocks { unread[entry.label] = index }
  if unread.size != blocks.size { return false }

  for passage in passages {
    var expected = List<Word>()
    for label in passage.labels {
      words = words_of(blocks[unread.swap_remove(label) else return false].block.lines)
      if not words.is_sorted_by(word => word.id) { return false }
      expected.append(words)
    }

    if words_of(lines_of(passage)) != expected { return false }
  }

  unread.is_empty()
}
