// Tells the text that stands beside a story from the story itself.
import ./block { Block }
import ./geometry { Rect }
import ./headings
import ./source { Line }

// Some text that's been lifted off the page, and the hole that it left.
pub data Inset { rect: Rect, lines: List<Line> }

// Removes the text of each box that's a sidebar from `lines`. A box around most of the page is only
// a border, and one around a heading with nothing beside it is a headline.
pub fn take_boxed(edit lines: List<Line>, boxes: [Rect]) -> List<Inset> {
  page_words = source.word_count(lines)
  var insets = List<Inset>()
  for box in boxes {
    inside = source.inside(lines, box)
    words = source.word_count(inside)
    if words == 0 or 3 * words > 2 * page_words { continue }

    is_alone = words == source.word_count(source.in_rows(lines, box))
    if is_alone and headings.heading_size(inside, box.span.right) == inside.size { continue }

    source.erase(edit lines, box)
    insets.push(Inset { rect: box, lines: inside })
  }

  insets
}

pub fn marked(take blocks: List<Block>) -> List<Block> {
  for edit member in blocks { member.role = :sidebar }
  blocks
}
