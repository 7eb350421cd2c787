// Divides a page into blocks, along its blank channels.
import ./block { Block }
import ./channels
import ./drawing { Rule }
import ./source { Line }

// The blocks come from the top down, and from left to right where they're side by side.
pub fn divide(lines: [Line], rules: [Rule]) -> List<Block> {
  bands = channels.tallest(lines, rules)
  if bands.is_empty() { return block.whole(lines, :body) }

  var blocks = List<Block>(), done = 0
  for band in bands {
    blocks.append(divide(lines[done..band.first], rules))
    (left, right) = source.cut_at(lines[band.first..band.end], band.column)
    blocks.append(side_by_side(divide(left, rules), divide(right, rules)))
    done = band.end
  }

  blocks + divide(lines[done..], rules)
}

fn side_by_side(take left: List<Block>, take right: List<Block>) -> List<Block> {
  var blocks = left + right
  for edit member in blocks { member.is_in_column = true }
  blocks
}
