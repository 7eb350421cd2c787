// The order in which a document's blocks are read, as the user's corrections change it.
import ./block { Label, Labeled, Role }
import ./correction_rules { moved_by, taken_along, without }
import ./corrections { Correction, Problem, Refusal }
import ./source

// A block is known by its index, which never changes. Its place is where that is in `order`.
pub data Arrangement {
  blocks: List<Labeled>,
  order: List<Int>,       // A passage that's not in the stories may be anywhere in this.
  is_joined: List<Bool>,  // for each block, whether it continues the one in the place before
}

// `threads` has every block's index, as `flow.threads` gives them.
pub fn Arrangement.new(take blocks: List<Labeled>, threads: [List<Int>]) -> Arrangement {
  var is_joined = List.filled(blocks.size, true)
  for thread in threads { is_joined[thread[0]] = false }
  Arrangement { blocks, order: threads.flatten(), is_joined }
}

// The stories in their order, and then the other passages by their first blocks' numbers.
pub fn Arrangement.threads(self) -> List<List<Int>> {
  var stories = List<List<Int>>(), others = List<List<Int>>()
  for at, index in @order {
    if @is_joined[index] { continue }
    edit threads = if @role(index).is_story() { stories } else { others }
    threads.push(@order[at..@passage_end(at)])
  }

  stories + others.sorted_by(thread => @blocks[thread[0]].label.rank())
}

// `fixes` has a correction on each line.
pub fn Arrangement.correct(edit self, fixes: Str) {
  claim if fixes.is_empty() { succeeds and identical(self, old self) }

  for at, line in source.rows_of(fixes) {
    {
      if corrections.parse(line) is some(correction) { @apply(correction) }
    } catch problem {
      fail Refusal { line_number: at + 1, problem }
    }
  }
}

fn Arrangement.apply(edit self, correction: Correction) {
  claim correction_rules.keeps_numbers(old @blocks, @blocks)
  claim correction_rules.changes_role_only_by_is(old @blocks, @blocks, correction)
  claim correction_rules.loses_lines_only_by_splits(old @blocks, @blocks, correction)

  // The blocks that it doesn't move keep their order.
  claim without(@order, moved_by(correction, old self))
    == without(old @order, moved_by(correction, old self))

  index = @index_of(correction.label)
  match correction.change {
    :becomes(role) => @set_role(index, role)
    :continues(none) => @is_joined[index] = false
    :continues(some(other)) => @join(index, @index_of(other))
    :follows(none) => @put_after(index, none)
    :follows(some(other)) => @put_after(index, @index_of(other))
    :splits(line) => @split(index, line)
  }
}

fn Arrangement.set_role(edit self, index: Int, role: Role) {
  claim without(@order, [index]) == without(old @order, [index])

  if role == @role(index) { return }

  at = @place_of(index)
  stays = @role(index).is_story() and role.is_story()
  if stays or not @is_joined[index] { @divide_before(at + 1) }
  if not stays {
    to = if role.is_story() { @entrance(@blocks[index].label, role) } else { @order.size }
    @divide_before(to)
    @move(at, at + 1, to)
  }

  @is_joined[index] = false
  @blocks[index].block.role = role
}

// The place for a block that enters the stories.
fn Arrangement.entrance(self, label: Label, role: Role) -> Int {
  nearest = @order
      .filter(index => @role(index).is_story() and @blocks[index].label.rank() < label.rank())
      .max_by(index => @blocks[index].label.rank())
    else return 0

  if role is :body { @passage_end(@place_of(nearest)) } else { @place_of(nearest) + 1 }
}

fn Arrangement.join(edit self, index: Int, other: Int) {
  claim if (old @order).find(index) is some(first) {
    moved = taken_along(old self, first, :body)
    without(@order, moved) == without(old @order, moved)
  }

  if @role(index) != @role(other) { fail Problem.different_roles(@role(index), @role(other)) }

  first = @place_of(index)
  end = @passage_end(first)
  @refuse_if_among(other, first, end)
  @divide_before(@place_of(other) + 1)
  @move(first, end, @place_of(other) + 1)
  @is_joined[index] = true
}

// With no `other`, the block goes to the very start.
fn Arrangement.put_after(edit self, index: Int, other: Int?) {
  claim if (old @order).find(index) is some(first) {
    moved = taken_along(old self, first, (old self).role(index))
    without(@order, moved) == without(old @order, moved)
  }

  @refuse_unless_story(index)
  first = @place_of(index)
  var end = first + 1, to = 0
  while end < @order.size and (@is_joined[@order[end]] or heads(@role(index), @role(@order[end]))) {
    end += 1
  }

  @is_joined[index] = false
  if other is some(leader) {
    @refuse_unless_story(leader)
    @refuse_if_among(leader, first, end)
    to = @passage_end(@place_of(leader))
  }

  @move(first, end, to)
}

// Whether a block that's moved takes along the later passages of a role.
fn heads(role: Role, later: Role) -> Bool {
  match role {
    :headline => later is not :headline
    :subheading => later is not :headline | :subheading
    else => false
  }
}

// `line` counts from 1 on the block's page, as the map's do.
fn Arrangement.split(edit self, index: Int, line: Int) {
  label = @blocks[index].label
  at = @blocks[index].block.lines.partition_point(above => above.row + 1 < line)
  if at == 0 or at == @blocks[index].block.lines.size { fail Problem.empty_part(label) }

  number = @blocks.count(entry => entry.label.page == label.page) + 1
  lower = @blocks[index].block.split_off(at)
  @order.insert(@place_of(index) + 1, @blocks.size)
  @blocks.push(Labeled { label: Label { page: label.page, number }, block: lower })
  @is_joined.push(true)
}

fn Arrangement.refuse_unless_story(self, index: Int) {
  if not @role(index).is_story() {
    fail Problem.not_in_stories(@blocks[index].label, @role(index))
  }
}

fn Arrangement.refuse_if_among(self, index: Int, first: Int, end: Int) {
  if first <= @place_of(index) < end { fail Problem.moves_too(@blocks[index].label) }
}

// Moves the blocks in places `first..end` to just before the one that's now in place `to`.
fn Arrangement.move(edit self, first: Int, end: Int, to: Int) {
  require 0 <= first < end <= @order.size, 0 <= to <= first or end <= to <= @order.size
  claim without(@order, (old @order)[first..end]) == without(old @order, (old @order)[first..end])

  moved = @order[first..end]
  at = if to <= first { to } else { to - moved.size }
  rest = @order[..first] + @order[end..]
  proof correction_rules.around_moved(@order[..first], moved, @order[end..])
  proof correction_rules.around_moved(rest[..at], moved, rest[at..])
  @order = rest[..at] + moved + rest[at..]
}

fn Arrangement.divide_before(edit self, at: Int) {
  if at < @order.size { @is_joined[@order[at]] = false }
}

// The place after the last block of the passage that's at place `at`.
fn Arrangement.passage_end(self, at: Int) -> Int {
  var end = at + 1
  while end < @order.size and @is_joined[@order[end]] { end += 1 }
  end
}

fn Arrangement.role(self, index: Int) -> Role { @blocks[index].block.role }

fn Arrangement.index_of(self, label: Label) -> Int {
  @blocks.find_where(entry => entry.label == label) else fail Problem.unknown_block(label)
}

fn Arrangement.place_of(self, index: Int) -> Int {
  @order.find(index) else panic("each block has a place")
}
