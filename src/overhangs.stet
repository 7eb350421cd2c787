// Where a story has more columns than the one below it, its last ones overhang that story. This
// puts each of them with the story that it belongs to.
import ./block { Block }
import ./headings
import ./wording

// A page's blocks, which have been divided at their headings and footnotes, in their new order.
pub fn put_with_stories(take blocks: List<Block>) -> List<Block> {
  for at in 0..blocks.size {
    if blocks[at].role is :headline { move_down(edit blocks, at) }
  }

  blocks
}

// If the story under block `headline` runs up into the columns before it, moves them to its end.
fn move_down(edit blocks: [Block], headline: Int) {
  for first in loose_columns(blocks[..headline], blocks[headline]) {
    size = broken_story_size(blocks[headline..], blocks[first]) else continue
    count = run_size(blocks[first..headline])
    blocks[first..headline + size].rotate_left(count)
    return
  }
}

// The columns just over `headline` that start in lower case, though the one before has ended with a
// full stop.
fn loose_columns(above: [Block], headline: Block) -> List<Int> {
  var loose = List<Int>()
  for at in reverse 1..above.size {
    (previous, block) = (above[at - 1], above[at])
    if not block.is_in_column or not ends_above(block, headline) { break }
    if block.column == previous.column { continue }
    if block.column.left < previous.column.right { break }
    if block.role is :body
        and wording.starts_lower(block.first_line())
        and last_text(above[..at]) is some(text)
        and not wording.is_open(text.last_line()) {
      loose.push(at)
    }
  }

  loose.reversed()
}

// Whether a block ends above the blank row over another.
fn ends_above(block: Block, lower: Block) -> Bool {
  block.last_line().row < lower.first_line().row - 1
}

// The last of a story's text, unless a heading or a "Continued" line comes after that.
fn last_text(blocks: [Block]) -> read Block? {
  last = try blocks.last_where(block => block.role.is_story() or block.role is :jump)
  if last.role is :body { last } else { none }
}

// How many blocks the first story has, if its columns are all to the left of `column` and it breaks
// off in the middle of a sentence.
fn broken_story_size(blocks: [Block], column: Block) -> Int? {
  start = try blocks.find_where(block => block.role is not :headline)
  end = start
    + (blocks[start..].find_where(block => {
      block.role is :headline or block.column.right > column.column.left
    }) else blocks.size - start)

  if blocks.get(end) is some(next) and next.role is :body and ends_above(column, next) {
    return none
  }

  text = try last_text(blocks[..end])
  breaks_off =
    text.is_in_column and wording.is_open(text.last_line()) and not headings.ends_with_notice(text)
  if not breaks_off { return none }
  1 + try blocks[..end].find_last_where(block => block.role is not :sidebar)
}

// How many blocks come before a sidebar or a heading that starts another column.
fn run_size(blocks: [Block]) -> Int {
  for at in 1..blocks.size {
    if blocks[at].role is not :body and blocks[at].column != blocks[at - 1].column { return at }
  }

  blocks.size
}
