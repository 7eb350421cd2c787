// Moves the lines that stand over a story's columns, such as a byline or a masthead's date, to the
// front of the story. At the top of a later column they'd be read inside a sentence.
import ./block { Block }
import ./breaks { Sequel }
import ./geometry { Span }
import ./headings
import ./source { Line, touches_previous }
import ./wording

const max_indent = 2  // of a heading that's still at its column's left edge

const periods: List<Text> = [
  "january", "february", "march", "april", "may", "june", "july", "august", "september", "october",
  "november", "december", "spring", "summer", "autumn", "fall", "winter",
]

// Some lines of a block that have no blank row between them. `rest` goes on to the block's end.
data Group { block: read Block, lines: [Line], rest: [Line] }

fn Group.top(self) -> Int { @lines[0].row }

fn Group.last_line(self) -> read Line { @lines[@lines.size - 1] }

fn Group.is_heading(self) -> Bool { @block.role is :headline | :subheading }

// In lower case at the left edge, "by Sam Lee" could also be the next line of a sentence.
fn Group.is_byline(self) -> Bool {
  line = @lines[0]
  word = line.first_word().trim_suffix(":")
  could_go_on = word == "by"
    and line.span().left - @block.column.left <= max_indent
    and (@lines.size > 1
      or not wording.is_open(line)
      or (@block.spacing is :double and line.fills(@block.column)))

  word.equals_no_case_ascii("by") and @lines.size <= 2 and not could_go_on
}

// Whether it reads as part of a paragraph, wherever it stands.
fn Group.is_prose(self) -> Bool {
  @block.role is :body and not @is_byline() and @lines.any(wording.starts_lower)
}

// The first `over` groups of a column could be overlines. `runs_in` says whether a sentence comes
// from the column before to the text under them.
data Column { blocks: [Block], groups: List<Group>, over: Int = 0, runs_in: Bool = false }

fn Column.new(blocks: [Block]) -> Column {
  from blocks

  var groups = List<Group>()
  for block in blocks {
    var first = 0
    for lines in source.groups_of(block.lines) {
      groups.push(Group { block, lines, rest: block.lines[first..] })
      first += lines.size
    }
  }

  Column { blocks, groups }
}

// The row at which its prose begins.
fn Column.text_top(self) -> Int {
  var at = min(@over, @groups.size - 1)
  while at + 1 < @groups.size and is_set_off(@groups[at], @groups[at + 1]) { at += 1 }
  @groups[at].top()
}

// How many of its groups are higher than `row`, with a blank row between.
fn Column.count_above(self, row: Int) -> Int {
  @groups.find_where(group => {
    group.last_line().row >= row - 1 or not group.block.role.is_story()
  }) else @groups.size
}

// A page's blocks, in their new order. `overleaf` is how the next page's text begins.
pub fn move_to_front(take blocks: List<Block>, overleaf: Sequel) -> List<Block> {
  last = blocks.last_where(block => block.role is :body) else return blocks
  could_turn = overleaf.could_take_up_sentence and not wording.is_open(last.last_line())

  // The overlines that are cut from a block make the list longer, so it's changed afterwards.
  var moves = Map<Int, Move>(), bylines = List<Int>(), first = 0
  while first < blocks.size {
    story = first_story(blocks[first..], could_turn)
    end = first + story.sum(column => column.blocks.size)
    if story.any(column => column.runs_in) and is_under_byline(blocks, first) {
      bylines.push(first - 1)
    }

    if rearranged(story) is some(ordered) { moves[first] = Move { end, ordered } }
    first = end
  }

  for at in bylines { blocks[at].stands_alone = true }

  var moved = List<Block>(), done = 0
  for at, block in take blocks {
    if moves.swap_remove(at) is some(move) {
      done = move.end
      moved.append(move.ordered)
    } else if at >= done {
      moved.push(block)
    }
  }

  moved
}

// The blocks that take the place of a story's, which end before index `end`.
data Move { end: Int, ordered: List<Block> }

// A byline that crosses the gutter is in front already, as the block before `first`. It only has to
// be kept out of the first paragraph.
fn is_under_byline(blocks: [Block], first: Int) -> Bool {
  above = blocks.get(first - 1) else return false
  next = blocks[first].first_line()
  above.role is :body
    and not above.is_in_column
    and above.lines.size == 1
    and Group { block: above, lines: above.lines, rest: above.lines }.is_byline()
    and above.last_line().row < next.row - 1
    and not wording.dangles(above.last_line())
    and not wording.starts_lower(next)
}

// Whether a sentence runs from `left` to a line in lower case that's under the overlines of
// `right`.
pub fn hide_sentence(left: [Block], right: [Block]) -> Bool {
  (before, after) = (Column(left), Column(right))
  breaks.unfinished_text(left) is not none
    and lower_case_start(after.groups, after.count_above(before.text_top())) is not none
}

// The first columns, up to one that isn't beside them or has a headline of its own. `could_turn`
// says that a sentence in any of them could go on overleaf.
fn first_story(blocks: [Block], could_turn: Bool) -> List<Column> {
  from blocks

  var done = block.column_size(blocks)
  var story: List<Column> = [Column(blocks[..done])]
  while next_column(story[story.size - 1], blocks[done..], could_turn) is some(next) {
    done += next.blocks.size
    story.push(next)
  }

  story
}

// The column that `later` starts with, if it's to the right of `left` and in the same story.
fn next_column(left: Column, later: [Block], could_turn: Bool) -> Column? {
  from later

  top = left.text_top()
  size = size_beside(later, left.blocks[left.blocks.size - 1], top)
  if size == 0 { return none }

  // A sentence that goes on in lower case shows just where the column's text begins.
  column = Column(later[..size])
  higher = column.count_above(top)
  ending = breaks.unfinished_text(left.blocks)
  if ending is not none and lower_case_start(column.groups, higher) is some(over) {
    return Column { ..column, over, runs_in: true }
  }

  // What's wholly above the story is an overline, like a date beyond its columns, unless it's text.
  if higher == column.groups.size {
    return if has_text(column.groups) { none } else { Column { ..column, over: higher } }
  }

  // Otherwise only its place on the row, or its words, can tell an overline from the column's own.
  runs_in = ending is some(last) and breaks.is_cut_off(last, last.lines.size - 1, :overline)

  // A sentence that's plainly unfinished has to go on here, if it can go nowhere else.
  must_run_in =
    not could_turn and ending is some(last) and plainly_leads_to(last, column.groups[higher])
  over = count_overlines(column.groups, higher, runs_in, must_run_in)
  if column.groups[over].is_heading() { none } else { Column { ..column, over, runs_in } }
}

// How many of the first blocks are the column to the right of the one that ends with `foot`, and
// whose prose begins at row `top`. An overline may have been divided from its column, whose text
// then comes next.
fn size_beside(blocks: [Block], foot: Block, top: Int) -> Int {
  var size = 0
  while blocks.get(size) is some(next)
      and next.is_in_column
      and next.column.left >= foot.column.right
      and next.first_line().row <= foot.last_line().row
      and (size == 0 or blocks[size - 1].last_line().row < top - 1) {
    size += block.column_size(blocks[size..])
  }

  size
}

fn has_text(groups: [Group]) -> Bool {
  groups.any(group => group.is_prose() or not wording.is_open(group.last_line()))
}

// Whether `text` is plainly unfinished, and `next` could be the rest of its sentence.
fn plainly_leads_to(text: Block, next: Group) -> Bool {
  wording.awaits_name(text.last_line()) and next.lines.size > 1 and not starts_afresh(next.lines[0])
}

// How many of a column's first `higher` groups aren't its own. No heading is, if a sentence
// `must_run_in`. But in spaced text, or with a stop, what looks like one may be its next line.
fn count_overlines(groups: [Group], higher: Int, runs_in: Bool, must_run_in: Bool) -> Int {
  text = source.extent(groups[higher..].flat_map(group => group.lines))
  groups[..higher].find_where(group => {
    belongs_over(group, text, runs_in)
      and not (must_run_in and group.is_heading() and wording.is_open(group.last_line()))
  }) else higher
}

// Whether a line starts with a word that only has a capital at the start of a sentence.
fn starts_afresh(line: Line) -> Bool {
  word = line.first_word().lower_ascii()
  wording.is_connective(word) or word is "it" | "we" | "our" | "this" | "there"
}

// The group that takes up a sentence in lower case, if it has only the `higher` ones above it.
fn lower_case_start(groups: [Group], higher: Int) -> Int? {
  at = try groups.first_items(higher + 1).find_where(group => {
    wording.starts_lower(group.lines[0]) and not group.is_byline()
  })

  if at > 0 and wraps_to(groups[at - 1], groups[at]) { none } else { at }
}

// Whether a group is no paragraph of prose, nor the start of the one in `next`.
fn is_set_off(group: Group, next: Group) -> Bool {
  group.block.role.is_story() and not group.is_prose() and not wraps_to(group, next)
}

// Whether the blank row under a group is only the spacing of a column that isn't closely set.
fn wraps_to(group: Group, next: Group) -> Bool {
  if group.is_heading() or group.is_byline() { return false }

  line = group.last_line()
  below = next.rest.first_items(block.spacing_sample)
  text = source.extent(below)
  is_close = touches_previous(below, 1) and block.spacing_of(below) is :close
  is_at_edge = line.span().left - text.left <= max(text.width() / 4, max_indent)
  wording.dangles(line)
    or (wording.is_open(line) and next.top() == line.row + 2 and is_at_edge and not is_close)
}

// Whether a group could be the heading or the first paragraph of the column that covers `text`.
// Those are at its left edge or in its middle, and a headline may be over the next gutter too.
fn belongs_over(group: Group, text: Span, runs_in: Bool) -> Bool {
  if group.is_byline() or (runs_in and is_date(group)) { return false }

  span = source.extent(group.lines)
  (indent, room) = (span.left - text.left, text.right - span.right)
  is_over_gutter = span.left <= text.right + max_indent and room < -max_indent
  group.is_prose()
    or indent <= max_indent
    or (indent - room).abs() <= text.width() / 4
    or (group.block.role is :headline and (is_over_gutter or not runs_in))
}

// Whether it's a heading that ends as "March 2024" does.
fn is_date(group: Group) -> Bool {
  [.., period, year] = group.last_line().words else return false
  group.is_heading()
    and year.text.to_u64() is not none
    and periods.has(period.text.trim_suffix(",").lower_ascii())
}

// A story's blocks with the overlines first, if a sentence runs between two of its columns and a
// column but the first has any.
fn rearranged(story: [Column]) -> List<Block>? {
  if story.all(column => column.over == 0) { return none }

  at = try story.find_where(column => column.runs_in)
  top = min(story[at - 1].text_top(), story[at].groups[story[at].over].top())
  var overlines = List<Block>(), text = List<Block>()
  for index, column in story {
    count = if index == 0 {
      column.count_above(min(top, column.text_top()))
    } else if column.runs_in {
      column.over
    } else {
      min(column.count_above(top), column.over)
    }

    (upper, lower) = cut(column.blocks, column.groups[..count].sum(group => group.lines.size))
    overlines.append(upper)
    text.append(lower)
  }

  overlines + text
}

// A column's first `count` lines, and the rest, which is measured again without them.
fn cut(blocks: [Block], count: Int) -> (List<Block>, List<Block>) {
  var upper = List<Block>(), lower = List<Block>(), wanted = count
  for block in blocks {
    at = min(wanted, block.lines.size)
    wanted -= at
    if at > 0 {
      upper.push(Block { ..block.part(0, at, block.role), stands_alone: true })
    }

    if at < block.lines.size { lower.push(block.part(at, block.lines.size, block.role)) }
  }

  if count > 0 and block.whole(lower.flat_map(part => part.lines), :body) is [text] {
    for edit part in lower { (part.column, part.spacing) = (text.column, text.spacing) }
  }

  (upper, lower)
}
