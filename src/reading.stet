// Puts a document's words in the order in which they're read.
import ./arrangement { Arrangement }
import ./audit
import ./block { Block, Label, Labeled, Role }
import ./breaks { Sequel }
import ./broken_capitals { Tracker }
import ./channels { Guides }
import ./drawing { Rule }
import ./evidence
import ./flow
import ./footnotes
import ./headings
import ./hyphens
import ./jumps
import ./layout
import ./long_notes
import ./marks
import ./overhangs
import ./overlines
import ./paragraphs { Paragraph }
import ./promises
import ./running { Margins }
import ./source { Page }
import ./spelling_rules
import ./vocabulary { Vocabulary }
import ./wording

// The text of some blocks, each of which continues the one before it.
pub data Passage { role: Role, labels: List<Label>, paragraphs: List<Paragraph> }

pub data Reading {
  page_count: Int,
  blocks: List<Labeled>,
  passages: List<Passage>,
  vocabulary: Vocabulary,
}

// `word_list` has the words that the user vouches for, with blanks between them, and `fixes` has
// the user's corrections, one on each line.
pub fn restore(pages: [Page], word_list: Str = "", fixes: Str = "") -> Reading {
  from pages
  claim if fixes.is_empty() { succeeds }

  // The passages have each of the source's words exactly once, and keep each block in order.
  claim if succeeds { promises.has_each_word_once(pages, result.passages) }
  claim if succeeds { promises.keeps_order(result.blocks, result.passages) }

  // The evidence for mending is just the word list and the words that aren't broken.
  claim if succeeds {
    every known: Text {
      result.vocabulary.words.has(known)
        == spelling_rules.is_vouched_for(known, result.passages, word_list)
    }
  }

  var arranged = guess(pages)
  arranged.correct(fixes)
  passages = arranged.threads().map(thread => passage_of(arranged.blocks, thread))
  blocks = (take arranged.blocks).sorted_by(entry => entry.label.rank())
  if not audit.has_every_word_once(pages, passages) { panic("a word was lost or doubled") }
  if not audit.keeps_blocks_in_order(blocks, passages) { panic("a block was scrambled") }

  vocabulary = evidence.gather(passages, word_list)
  Reading { page_count: pages.size, blocks, passages, vocabulary }
}

fn guess(pages: [Page]) -> Arrangement {
  var blocks = labeled_blocks(pages)
  links = jumps.links(blocks)
  jumps.mark_titles(edit blocks, links)
  threads = flow.threads(blocks, links)
  Arrangement(blocks, threads)
}

// A page that's been divided along its channels, but not yet at its footnotes and headings.
data Draft { margins: Margins, blocks: List<Block>, cited: Set<Text> }

fn labeled_blocks(pages: [Page]) -> List<Labeled> {
  var labeled = List<Labeled>(), columns = List<List<Int>>(), tracker = Tracker()
  var next = draft_of(pages, 0, columns)
  for index, page in pages {
    draft = next.take() else panic("each page is drafted in turn")
    var blocks = separated(draft.blocks, page.rules, draft.cited, tracker)

    // A page's columns help to divide the next, whose first words show where its long notes are.
    columns.push(layout.last_columns(blocks))
    next = draft_of(pages, index + 1, columns)
    overleaf: Sequel = if next is some(later) { breaks.opening(later.blocks) } else { :unrelated }
    noted = long_notes.separate(draft.blocks, page.rules, draft.cited, overleaf)
    if noted.any(found => found.role is :footnote) {
      blocks = separated(noted, page.rules, draft.cited, tracker)
    }

    blocks = overlines.move_to_front(blocks, overleaf)
    tracker.pass_page(blocks)
    header = block.whole(page.lines[..draft.margins.header], :header)
    footer = block.whole(page.lines.last_items(draft.margins.footer), :footer)
    for at, found in header + blocks + footer {
      labeled.push(Labeled { label: Label { page: page.number, number: at + 1 }, block: found })
    }
  }

  labeled
}

// `earlier` has the columns that each page before this one ended in.
fn draft_of(pages: [Page], index: Int, earlier: [List<Int>]) -> Draft? {
  from pages

  page = try pages.get(index)
  margins = running.margins(pages, index)
  lines = page.lines[margins.header..page.lines.size - margins.footer]
  carried = layout.carried_columns(lines, earlier)
  guides = Guides { rules: page.rules, boxes: page.boxes, carried }
  blocks = layout.divide_page(lines, guides).flat_map(jumps.separate)
  Draft { margins, blocks, cited: marks.cited(lines) }
}

// Footnotes go first, or one could pass for a heading. But a story in the middle of a block can
// have notes too, which are only at a block's foot once the next headline has been split off.
fn separated(blocks: [Block], rules: [Rule], cited: Set<Text>, tracker: Tracker) -> List<Block> {
  from blocks

  headed = headings.separate(footnotes.separate(blocks, rules, cited), tracker)
  overhangs.put_with_stories(footnotes.separate(headed, rules, cited))
}

// `thread` has indexes in `blocks`.
fn passage_of(blocks: [Labeled], thread: [Int]) -> Passage {
  members = block.rejoined(thread.map(index => blocks[index].block))
  role = members[0].role
  Passage {
    role,
    labels: thread.map(index => blocks[index].label),
    paragraphs: if role.is_one_paragraph {
      [Paragraph { lines: members.flat_map(member => member.lines) }]
    } else {
      paragraphs.split(members)
    },
  }
}
