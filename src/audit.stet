// Checks a reading against its source. The layout rules are guesses, and may change freely, since
// no reading gets past this check that has lost, doubled or scrambled any text.
import ./block { Label, Labeled }
import ./numbering { Numbers }
import ./promises
import ./reading { Passage }
import ./source { Line, Page, Word }

fn source_words(pages: [Page]) -> List<Word> {
  claim result == promises.words_on(pages)

  pages.flat_map(page => words_of(page.lines))
}

fn passage_words(passages: [Passage]) -> List<Word> {
  claim result == passages.flat_map(passage => promises.words_read(passage))

  passages.flat_map(passage => words_read(passage))
}

fn words_of(lines: [Line]) -> List<Word> {
  claim result == promises.words_in(lines)

  var words = List<Word>()
  words.reserve(source.word_count(lines))
  for line in lines { words.extend(line.words) }
  words
}

fn words_read(passage: Passage) -> List<Word> {
  claim result == promises.words_read(passage)

  passage.paragraphs.flat_map(paragraph => words_of(paragraph.lines))
}

pub fn has_every_word_once(pages: [Page], passages: [Passage]) -> Bool {
  claim if result { promises.has_each_word_once(pages, passages) }

  passage_words(passages).sorted_by(word => word.id) == source_words(pages)
}

// Whether each block on the map is in just one passage, of its own role, with its words in their
// source's order.
pub fn keeps_blocks_in_order(blocks: [Labeled], passages: [Passage]) -> Bool {
  claim if result { promises.keeps_order(blocks, passages) }

  is_numbered_in_order(blocks)
    and passages.flat_map(passage => passage.labels).sorted_by(label => (label.page, label.number))
      == blocks.map(entry => entry.label)
    and blocks.all(entry => words_of(entry.block.lines).is_sorted_by(word => word.id))
    and passages.all(passage => is_its_blocks(passage, blocks))
}

fn is_numbered_in_order(blocks: [Labeled]) -> Bool {
  claim result == promises.is_numbered_in_order(blocks)

  for at in 0..blocks.size {
    if at > 0 and not is_before(blocks[at - 1].label, blocks[at].label) { return false }
  }

  true
}

fn is_before(a: Label, b: Label) -> Bool { (a.page, a.number) < (b.page, b.number) }

fn is_its_blocks(passage: Passage, blocks: [Labeled]) -> Bool {
  claim if result and promises.is_numbered_in_order(blocks) {
    promises.is_its_blocks(passage, blocks)
  }

  var expected = List<Word>()
  for done, label in passage.labels {
    invariant if promises.is_numbered_in_order(blocks) {
      expected == passage.labels[..done].flat_map(earlier => promises.words_under(earlier, blocks))
        and every earlier in passage.labels[..done] {
          promises.role_under(earlier, blocks) == passage.role
        }
    }

    at = blocks.partition_point(entry => is_before(entry.label, label))
    if at == blocks.size or blocks[at].label != label { return false }
    if blocks[at].block.role != passage.role { return false }

    expected.append(words_of(blocks[at].block.lines))
  }

  words_read(passage) == expected
}

// Whether each passage will show all of its blocks' numbers, once each and in order.
pub fn shows_every_number_once(passages: [Passage], numbers: Numbers) -> Bool {
  claim result == every passage in passages { promises.shows_its_numbers(passage, numbers) }

  passages.all(passage => {
    among = words_read(passage).filter_map(word => numbers.get(word.id))
    among == passage.labels[if passage.role.is_story() { 0 } else { 1 }..]
  })
}
