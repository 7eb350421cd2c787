// Puts a document's words in the order in which they're read.
import ./block { Block }
import ./paragraphs { Paragraph }
import ./source { Page }

pub data Reading { prose: List<Paragraph> }

pub fn restore(pages: [Page]) -> Reading {
  blocks = pages.filter(page => page.lines.size > 0).map(page => {
    Block { lines: page.lines, column: source.extent(page.lines) }
  })

  Reading { prose: paragraphs.split(blocks) }
}
