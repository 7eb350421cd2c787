// Puts a document's words in the order in which they're read.
import unicode
import ./audit
import ./block { Block, Label, Labeled, Role }
import ./channels { Guides }
import ./flow
import ./footnotes
import ./headings
import ./hyphens
import ./jumps
import ./layout
import ./marks
import ./paragraphs { Paragraph }
import ./promises
import ./running { Margins }
import ./source { Page }
import ./vocabulary { Vocabulary }

// The text of some blocks, each of which continues the one before it.
pub data Passage { role: Role, labels: List<Label>, paragraphs: List<Paragraph> }

pub data Reading {
  page_count: Int,
  blocks: List<Labeled>,
  passages: List<Passage>,
  vocabulary: Vocabulary,
}

// `word_list` has the words that the user vouches for, with blanks between them.
pub fn restore(pages: [Page], word_list: Str = "") -> Reading {
  // The passages have each of the source's words exactly once, and keep each block in order.
  claim promises.has_each_word_once(pages, result.passages)
  claim promises.keeps_order(result.blocks, result.passages)

  var blocks = labeled_blocks(pages)
  links = jumps.links(blocks)
  jumps.mark_titles(edit blocks, links)
  passages = flow.threads(blocks, links).map(thread => passage_of(blocks, thread))
  if not audit.has_every_word_once(pages, passages) { panic("a word was lost or doubled") }
  if not audit.keeps_blocks_in_order(blocks, passages) { panic("a block was scrambled") }

  vocabulary = gather_vocabulary(passages, word_list)
  Reading { page_count: pages.size, blocks, passages, vocabulary }
}

fn labeled_blocks(pages: [Page]) -> List<Labeled> {
  var labeled = List<Labeled>(), columns = List<List<Int>>()
  for index, page in pages {
    blocks = page_blocks(page, running.margins(pages, index), columns)
    columns.push(layout.last_columns(blocks))
    for at, found in take blocks {
      labeled.push(Labeled { label: Label { page: page.number, number: at + 1 }, block: found })
    }
  }

  labeled
}

// `earlier` has the columns that each page before this one ended in.
fn page_blocks(page: Page, margins: Margins, earlier: [List<Int>]) -> List<Block> {
  from page

  end = page.lines.size - margins.footer
  lines = page.lines[margins.header..end]
  carried = layout.carried_columns(lines, earlier)
  guides = Guides { rules: page.rules, boxes: page.boxes, carried }
  divided = layout.divide_page(lines, guides).flat_map(jumps.separate)

  // Footnotes go first, or one could pass for a heading. But a story in the middle of a block can
  // have notes too, which are only at a block's foot once the next headline has been split off.
  cited = marks.cited(lines)
  headed = headings.separate(footnotes.separate(divided, page.rules, cited))
  block.whole(page.lines[..margins.header], :header)
    + footnotes.separate(headed, page.rules, cited)
    + block.whole(page.lines[end..], :footer)
}

// The pieces of broken words are left out, or they could vouch for each other.
fn gather_vocabulary(passages: [Passage], word_list: Str) -> Vocabulary {
  var whole_words = Set.of(unicode.words(word_list))
  for passage in passages {
    for paragraph in passage.paragraphs {
      for word in hyphens.spellings(paragraph) {
        if word.heads.is_empty() { whole_words.add(word.tail.text) }
      }
    }
  }

  Vocabulary.new(whole_words.keys())
}

// `thread` has indexes in `blocks`.
fn passage_of(blocks: [Labeled], thread: [Int]) -> Passage {
  members = thread.map(index => blocks[index].block)
  role = members[0].role
  Passage {
    role,
    labels: thread.map(index => blocks[index].label),
    paragraphs: if role.is_one_paragraph {
      [Paragraph { lines: members.flat_map(member => member.lines) }]
    } else {
      paragraphs.split(members)
    },
  }
}
