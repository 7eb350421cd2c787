// Divides a page into blocks, along its blank channels.
import ./block { Block }
import ./channels
import ./drawing { Rule }
import ./geometry { Rect }
import ./sidebars { Inset }
import ./source { Line }

// Divides the part of a page that's between its header and its footer. Boxes come last.
pub fn divide_page(take lines: List<Line>, boxes: [Rect], rules: [Rule]) -> List<Block> {
  insets = sidebars.take_boxed(edit lines, boxes)
  divide_around(lines, insets, rules)
}

// `lines` no longer has the insets' words.
fn divide_around(lines: [Line], insets: [Inset], rules: [Rule]) -> List<Block> {
  var blocks = divide(lines, rules)
  for edit member in blocks {
    rect = member.rect()
    for inset in insets {
      if inset.rect.shares_rows(rect) and inset.rect.span.overlaps(rect.span) {
        member.holes.push(inset.rect)
      }
    }
  }

  blocks + insets.flat_map(inset => sidebars.marked(divide(inset.lines, rules)))
}

// The blocks come from the top down, and from left to right where they're side by side.
fn divide(lines: [Line], rules: [Rule]) -> List<Block> {
  bands = channels.tallest(lines, rules)
  if bands.is_empty() { return block.whole(lines, :body) }

  var blocks = List<Block>(), done = 0
  for band in bands {
    blocks.append(divide(lines[done..band.first], rules))
    (left, right) = source.cut_at(lines[band.first..band.end], band.column)
    blocks.append(side_by_side(divide(left, rules), divide(right, rules)))
    done = band.end
  }

  blocks + divide(lines[done..], rules)
}

fn side_by_side(take left: List<Block>, take right: List<Block>) -> List<Block> {
  var blocks = left + right
  for edit member in blocks { member.is_in_column = true }
  blocks
}
