// Divides a page into blocks, along its blank channels.
import ./block { Block }
import ./channels
import ./drawing { Rule }
import ./geometry { Rect }
import ./insets
import ./sidebars { Inset }
import ./source { Line }

// Divides the part of a page that's between its header and its footer. Boxes come last.
pub fn divide_page(take lines: List<Line>, boxes: [Rect], rules: [Rule]) -> List<Block> {
  boxed = sidebars.take_boxed(edit lines, boxes)
  divide_around(lines, boxed, rules).flat_map(found => sidebars.separate_ruled(found, rules))
}

// `lines` no longer has the words that were lifted.
fn divide_around(lines: [Line], lifted: [Inset], rules: [Rule]) -> List<Block> {
  var blocks = divide(lines, rules)
  for edit member in blocks {
    rect = member.rect()
    for inset in lifted {
      if inset.rect.shares_rows(rect) and inset.rect.span.overlaps(rect.span) {
        member.holes.push(inset.rect)
      }
    }
  }

  blocks + lifted.flat_map(inset => sidebars.marked(divide(inset.lines, rules)))
}

// The blocks come from the top down, and from left to right where they're side by side.
fn divide(lines: [Line], rules: [Rule]) -> List<Block> {
  candidates = channels.find(lines, rules)
  bands = channels.choose(lines, candidates)
  if bands.is_empty() { return block.whole(lines, :body) }

  obstacles = insets.find(lines, candidates, bands)
  if obstacles.size > 0 {
    var rest = copy lines
    lifted = sidebars.take_all(edit rest, obstacles)
    return divide_around(rest, lifted, rules)
  }

  var blocks = List<Block>(), done = 0
  for band in bands {
    blocks.append(divide(lines[done..band.first], rules))
    (left, right) = source.cut_at(lines[band.first..band.end], band.column)
    blocks.append(side_by_side(divide(left, rules), divide(right, rules)))
    done = band.end
  }

  blocks + divide(lines[done..], rules)
}

fn side_by_side(take left: List<Block>, take right: List<Block>) -> List<Block> {
  if sidebars.is_margin_column(left, right) {
    left = sidebars.marked(left)
  } else if sidebars.is_margin_column(right, left) {
    right = sidebars.marked(right)
  }

  var blocks = left + right
  for edit member in blocks { member.is_in_column = true }
  blocks
}
