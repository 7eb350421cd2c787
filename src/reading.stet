// Puts a document's words in the order in which they're read.
import ./layout
import ./paragraphs { Paragraph }
import ./source { Page }

pub data Reading { prose: List<Paragraph> }

pub fn restore(pages: [Page]) -> Reading {
  blocks = pages.flat_map(page => layout.divide(page.lines))
  Reading { prose: paragraphs.split(blocks) }
}
