// Puts a document's words in the order in which they're read. This file has the stages in their
// order, and other modules do the work. `restore` guesses at the layout, applies the user's
// corrections, makes the passages, audits them, and gathers the evidence for mending words.
import ./arrangement { Arrangement }
import ./audit
import ./block { Block, Label, Labeled, Role }
import ./breaks { Sequel }
import ./broken_capitals { Tracker }
import ./channels { Guides }
import ./drawing { Rule }
import ./evidence
import ./flow
import ./footnotes
import ./headings
import ./hyphens
import ./jumps
import ./layout
import ./long_notes
import ./marks
import ./overhangs
import ./overlines
import ./paragraphs { Paragraph }
import ./promises
import ./running
import ./source { Page }
import ./spelling_rules
import ./vocabulary { Vocabulary }
import ./wording

// The text of some blocks, each of which continues the one before it.
pub data Passage { role: Role, labels: List<Label>, paragraphs: List<Paragraph> }

pub data Reading {
  page_count: Int,
  blocks: List<Labeled>,
  passages: List<Passage>,
  vocabulary: Vocabulary,
}

// `word_list` has the words that the user vouches for, with blanks between them, and `fixes` has
// the user's corrections, one on each line.
pub fn restore(pages: [Page], word_list: Str = "", fixes: Str = "") -> Reading {
  from pages
  claim if fixes.is_empty() { succeeds }

  // The passages have each of the source's words exactly once, and keep each block in order.
  claim if succeeds { promises.has_each_word_once(pages, result.passages) }
  claim if succeeds { promises.keeps_order(result.blocks, result.passages) }

  // The evidence for mending is just the word list and the words that aren't broken.
  claim if succeeds {
    every known: Text {
      result.vocabulary.words.has(known)
        == spelling_rules.is_vouched_for(known, result.passages, word_list)
    }
  }

  var arranged = guess(pages)
  arranged.correct(fixes)
  passages = arranged.threads().map(thread => passage_of(arranged.blocks, thread))
  blocks = (take arranged.blocks).sorted_by(entry => entry.label.rank())
  if not audit.has_every_word_once(pages, passages) { panic("a word was lost or doubled") }
  if not audit.keeps_blocks_in_order(blocks, passages) { panic("a block was scrambled") }

  vocabulary = evidence.gather_vocabulary(passages, word_list)
  Reading { page_count: pages.size, blocks, passages, vocabulary }
}

// Finds each page's blocks, and then decides which block continues which.
fn guess(pages: [Page]) -> Arrangement {
  var blocks = blocks_of(pages)
  links = jumps.links(blocks)
  jumps.mark_titles(edit blocks, links)
  threads = flow.threads(blocks, links)
  Arrangement(blocks, threads)
}

// Takes each page through the three stages below. The next page is divided before this one is
// finished: it needs the columns that this one ends in, and this one needs its first words.
fn blocks_of(pages: [Page]) -> List<Labeled> {
  var labeled = List<Labeled>(), last_columns = List<List<Int>>(), tracker = Tracker()
  var next = divide(pages, 0, last_columns)
  for index, page in pages {
    draft = next.take() else panic("each page is divided in turn")
    stories = find_stories(draft, draft.blocks, tracker)

    last_columns.push(layout.last_columns(stories))
    next = divide(pages, index + 1, last_columns)

    blocks = finish(draft, stories, tracker, next)
    tracker.pass_page(blocks)
    labeled.append(block.numbered(page.number, blocks))
  }

  labeled
}

// A page that's been divided along its channels, but not yet at its footnotes and headings.
data Draft {
  header: List<Block>,
  blocks: List<Block>,
  footer: List<Block>,
  rules: [Rule],
  cited: Set<Text>,  // the footnote marks in its text
}

// Stage 1 takes off the header and the footer, and divides the rest into columns, sidebars and
// "Continued" lines. `earlier` has the columns that each page before this one ended in.
fn divide(pages: [Page], index: Int, earlier: [List<Int>]) -> Draft? {
  from pages

  page = try pages.get(index)
  margins = running.margins(pages, index)
  lines = page.lines[margins.header..page.lines.size - margins.footer]
  carried = layout.carried_columns(lines, earlier)
  guides = Guides { rules: page.rules, boxes: page.boxes, carried }
  Draft {
    header: block.whole(page.lines[..margins.header], :header),
    blocks: layout.divide_page(lines, guides).flat_map(jumps.separate),
    footer: block.whole(page.lines.last_items(margins.footer), :footer),
    rules: page.rules,
    cited: marks.cited(lines),
  }
}

// Stage 2 splits off the footnotes and the headings, and then moves each column to its own story.
// Footnotes go first, or one could pass for a heading. But a story in the middle of a block can
// have notes too, which are only at a block's foot once the next headline has been split off.
fn find_stories(draft: Draft, blocks: [Block], tracker: Tracker) -> List<Block> {
  from blocks

  noted = footnotes.separate(blocks, draft.rules, draft.cited)
  headed = headings.separate(noted, tracker)
  separated = footnotes.separate(headed, draft.rules, draft.cited)
  overhangs.put_with_stories(separated)
}

// Stage 3 does what depends on whether a sentence could go on overleaf: it splits off the long
// footnotes, and moves bylines and dates to the front of their stories. It returns all of the
// page's blocks, in the order in which they're numbered.
fn finish(
  take draft: Draft,
  take stories: List<Block>,
  tracker: Tracker,
  next: Draft?,
) -> List<Block> {
  from draft, stories

  overleaf: Sequel = if next is some(page) { breaks.opening(page.blocks) } else { :unrelated }
  noted = long_notes.separate(draft.blocks, draft.rules, draft.cited, overleaf)

  // A long note takes in what stage 2 may have read as a heading, so that stage is done again.
  if noted.any(found => found.role is :footnote) { stories = find_stories(draft, noted, tracker) }
  take draft.header + overlines.move_to_front(stories, overleaf) + take draft.footer
}

// `thread` has indexes in `blocks`.
fn passage_of(blocks: [Labeled], thread: [Int]) -> Passage {
  members = block.rejoined(thread.map(index => blocks[index].block))
  role = members[0].role
  Passage {
    role,
    labels: thread.map(index => blocks[index].label),
    paragraphs: if role.is_one_paragraph {
      [Paragraph { lines: members.flat_map(member => member.lines) }]
    } else {
      paragraphs.split(members)
    },
  }
}
