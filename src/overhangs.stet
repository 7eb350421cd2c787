// Where a story has more columns than the one below it, its last ones overhang that story. This
// puts each of them with the story that it belongs to.
import ./block { Block }
import ./breaks
import ./headings
import ./wording

// A page's blocks, which have been divided at their headings and footnotes, in their new order.
pub fn put_with_stories(take blocks: List<Block>) -> List<Block> {
  var first = 1
  while first < blocks.size {
    if not blocks[first].shares_column(blocks[first - 1]) { move_up(edit blocks, first) }
    first += 1
  }

  for at in 0..blocks.size {
    if blocks[at].role is :headline { move_down(edit blocks, at) }
  }

  blocks
}

// The gutter before such a column may run down past the next headline and its story, which are then
// read first. If that's so of the column that starts at block `first`, moves it to before them.
fn move_up(edit blocks: List<Block>, first: Int) {
  if not blocks[first].role.is_story() { return }

  headline = next_headline(blocks[..first], blocks[first]) else return
  if has_own_heading(blocks[first..], blocks[..headline]) { return }
  if not is_level(blocks[first], blocks[..headline]) { return }

  end = end_column(edit blocks, first, headline) else return

  // Nothing is beside the headline now, or beside its byline.
  size = block.column_size(blocks[headline..first])
  for edit block in blocks[headline..headline + size] {
    block.is_in_column = false
    if block.role is :subheading { block.role = :headline }
  }

  blocks[headline..end].rotate_right(end - first)
}

// A heading such as a date isn't the column's own, if a sentence runs in under it from `story`.
fn has_own_heading(column: [Block], story: [Block]) -> Bool {
  runs_in = column.get(1) is some(text)
    and wording.starts_lower(text.first_line())
    and breaks.last_text(story) is some(last)
    and wording.is_open(last.last_line())

  column[0].role is not :body and not runs_in
}

// The first headline that's read before `column`, though it's lower than the column's top. One that
// shares a block with a byline or some text has passed for a subheading. But the block may only be
// an ordinary column with a pair of lists in it, so there have to be columns above it or just
// below.
fn next_headline(earlier: [Block], column: Block) -> Int? {
  level = try earlier.find_last_where(block => {
    block.role is not :sidebar and block.first_line().row <= column.first_line().row
  })

  for at in level + 1..earlier.size {
    block = earlier[at]
    is_between_stories = block.role is :subheading
      and block.spans_gutter
      and (not earlier[level].spans_gutter or heads_columns(block, earlier[at + 1..]))
    if block.role is :headline or is_between_stories { return at }
  }

  none
}

// Whether columns begin just under a heading, or under its byline.
fn heads_columns(heading: Block, later: [Block]) -> Bool {
  later.first_items(headings.max_lines_to_columns).any(block => {
    not block.spans_gutter
      and block.first_line().row - heading.last_line().row <= headings.max_rows_to_text
  })
}

// The index after the column that starts at block `first`, if it ends above block `headline`. Lower
// down in its place there may be footnotes or another story, whose text is then split off.
fn end_column(edit blocks: List<Block>, first: Int, headline: Int) -> Int? {
  var end = first
  while blocks.get(end) is some(part)
      and part.shares_column(blocks[first])
      and ends_above(part, blocks[headline]) {
    end += 1
  }

  goes_on = blocks.get(end) is some(next)
    and next.shares_column(blocks[first])
    and next.role is :body | :sidebar
  if not goes_on {
    return if end > first { end } else { none }
  }

  (text, heading) = (blocks[end], blocks[headline].rect())
  at = text.lines.partition_point(line => line.row < heading.top - 1)
  if text.lines[at].row <= heading.bottom + 1 or not text.has_blank_before(at) { return none }

  parts = [text.part(0, at, text.role), text.part(at, text.lines.size, text.role)]
  blocks.replace_range(end, end + 1, parts)
  end + 1
}

// Whether `column` is beside the text of the last story in `earlier`.
fn is_level(column: Block, earlier: [Block]) -> Bool {
  start = earlier.find_last_where(block => block.role is :headline) else 0
  earlier[start..].any(block => block.role is :body and block.rect().shares_rows(column.rect()))
}

// If the story under block `headline` runs up into the columns before it, moves them to its end.
fn move_down(edit blocks: [Block], headline: Int) {
  for first in loose_columns(blocks[..headline], blocks[headline]) {
    size = broken_story_size(blocks[headline..], blocks[first]) else continue
    count = run_size(blocks[first..headline])
    blocks[first..headline + size].rotate_left(count)
    return
  }
}

// The columns just over `headline` that start in lower case, though the one before has ended with a
// full stop.
fn loose_columns(above: [Block], headline: Block) -> List<Int> {
  var loose = List<Int>()
  for at in reverse 1..above.size {
    (previous, block) = (above[at - 1], above[at])
    if not block.is_in_column or not ends_above(block, headline) { break }
    if block.shares_column(previous) { continue }
    if block.column.left < previous.column.right { break }
    if block.role is :body
        and wording.starts_lower(block.first_line())
        and breaks.last_text(above[..at]) is some(text)
        and not wording.is_open(text.last_line()) {
      loose.push(at)
    }
  }

  loose.reversed()
}

// Whether a block ends above the blank row over another.
fn ends_above(block: Block, lower: Block) -> Bool {
  block.last_line().row < lower.first_line().row - 1
}

// How many blocks the first story has, if its columns are all to the left of `column` and it breaks
// off in the middle of a sentence.
fn broken_story_size(blocks: [Block], column: Block) -> Int? {
  var end = try blocks.find_where(block => block.role is not :headline)
  while blocks.get(end) is some(block)
      and block.role is not :headline
      and block.column.right <= column.column.left {
    end += 1
  }

  // With text of its own under that column, the story has no need to run up.
  if blocks.get(end) is some(next) and next.role is :body and ends_above(column, next) {
    return none
  }

  text = try breaks.unfinished_text(blocks[..end])
  if not text.is_in_column { return none }
  1 + try blocks[..end].find_last_where(block => block.role is not :sidebar)
}

// How many blocks come before a sidebar or a heading that starts another column.
fn run_size(blocks: [Block]) -> Int {
  for at in 1..blocks.size {
    if blocks[at].role is not :body and not blocks[at].shares_column(blocks[at - 1]) { return at }
  }

  blocks.size
}
