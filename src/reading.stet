// Puts a document's words in the order in which they're read.
import ./block { Label, Labeled, Role }
import ./flow
import ./headings
import ./layout
import ./paragraphs { Paragraph }
import ./source { Page }

// The text of some blocks, each of which continues the one before it.
pub data Passage { role: Role, labels: List<Label>, paragraphs: List<Paragraph> }

pub data Reading { page_count: Int, blocks: List<Labeled>, passages: List<Passage> }

pub fn restore(pages: [Page]) -> Reading {
  var blocks = List<Labeled>()
  for page in pages {
    for index, block in headings.separate(layout.divide(page.lines)) {
      blocks.push(Labeled { label: Label { page: page.number, number: index + 1 }, block })
    }
  }

  passages = flow.threads(blocks).map(thread => passage_of(blocks, thread))
  Reading { page_count: pages.size, blocks, passages }
}

// `thread` has indexes in `blocks`.
fn passage_of(blocks: [Labeled], thread: [Int]) -> Passage {
  members = thread.map(index => blocks[index].block)
  role = members[0].role
  Passage {
    role,
    labels: thread.map(index => blocks[index].label),
    paragraphs: if role.is_one_paragraph {
      members.map(member => Paragraph { lines: member.lines })
    } else {
      paragraphs.split(members)
    },
  }
}
