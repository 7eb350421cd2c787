// The terms in which claims state the rules of NOTES.md. They're written apart from the code that
// they judge, and none of them is ever run.
import ./block { Label, Labeled, Role }
import ./numbering { Item, Numbers }
import ./reading { Passage }
import ./source { Line, Page, Word }

pub spec fn words_in(lines: [Line]) -> List<Word> { lines.flat_map(line => line.words) }

pub spec fn words_on(pages: [Page]) -> List<Word> { pages.flat_map(page => words_in(page.lines)) }

pub spec fn words_read(passage: Passage) -> List<Word> {
  words_in(passage.paragraphs.flat_map(paragraph => paragraph.lines))
}

// The words are numbered in the order in which they stand.
pub spec fn counts_from(first: Int, words: [Word]) -> Bool {
  every at, word in words { word.id == first + at }
}

// Rule 1: the passages have each of the pages' words exactly once.
pub spec fn has_each_word_once(pages: [Page], passages: [Passage]) -> Bool {
  is_permutation(passages.flat_map(passage => words_read(passage)), words_on(pages))
}

// Rule 6: no two blocks have the same number, and each page's blocks are together.
pub spec fn is_numbered_in_order(blocks: [Labeled]) -> Bool {
  every later in 0..blocks.size {
    every earlier in 0..later { comes_before(blocks[earlier].label, blocks[later].label) }
  }
}

pub spec fn comes_before(a: Label, b: Label) -> Bool {
  a.page < b.page or (a.page == b.page and a.number < b.number)
}

// Rule 6: each block's number is on just one passage, once, and no other number is.
pub spec fn reads_each_block_once(blocks: [Labeled], passages: [Passage]) -> Bool {
  is_permutation(passages.flat_map(passage => passage.labels), blocks.map(entry => entry.label))
}

// Rules 2 and 6: a passage is the blocks whose numbers it has, one after another, and has their
// role.
pub spec fn is_its_blocks(passage: Passage, blocks: [Labeled]) -> Bool {
  words_read(passage) == passage.labels.flat_map(label => words_under(label, blocks))
    and every label in passage.labels { role_under(label, blocks) == passage.role }
}

pub spec fn role_under(label: Label, blocks: [Labeled]) -> Role? {
  at = blocks.find_where(entry => entry.label == label) else return none
  blocks[at].block.role
}

pub spec fn words_under(label: Label, blocks: [Labeled]) -> List<Word> {
  at = blocks.find_where(entry => entry.label == label) else return []
  words_in(blocks[at].block.lines)
}

// Rule 2: the words are in the order that they had in the document.
pub spec fn is_in_source_order(words: [Word]) -> Bool {
  every at in 1..words.size { words[at - 1].id <= words[at].id }
}

pub spec fn keeps_order(blocks: [Labeled], passages: [Passage]) -> Bool {
  is_numbered_in_order(blocks)
    and reads_each_block_once(blocks, passages)
    and (every entry in blocks { is_in_source_order(words_in(entry.block.lines)) })
    and every passage in passages { is_its_blocks(passage, blocks) }
}

// The numbers that go with some words, in their order.
pub spec fn numbers_among(words: [Word], numbers: Numbers) -> List<Label> {
  words.filter_map(word => numbers.get(word.id))
}

// Rule 8: a passage shows the number of each of its blocks once, in their order. Outside the
// stories, it starts with the first of them anyway.
pub spec fn shows_its_numbers(passage: Passage, numbers: Numbers) -> Bool {
  among = numbers_among(words_read(passage), numbers)
  if passage.role.section is :prose {
    among == passage.labels
  } else {
    passage.labels.size > 0 and among == passage.labels[1..]
  }
}

// A numbered paragraph without its numbers, and its numbers without its words.
pub spec fn words_of_items(items: [Item]) -> List<Text> {
  items.filter_map(item => if item is :word(text) { text } else { none })
}

pub spec fn numbers_of_items(items: [Item]) -> List<Label> {
  items.filter_map(item => if item is :number(label) { label } else { none })
}
