// The terms in which claims state rule 7 of NOTES.md. They're written apart from the code that they
// judge, and none of them is ever run.
import ./arrangement { Arrangement }
import ./block { Labeled, Role }
import ./corrections { Correction }

pub spec fn keeps_numbers(before: [Labeled], after: [Labeled]) -> Bool {
  after.size >= before.size and every at, entry in before { after[at].label == entry.label }
}

pub spec fn changes_role_only_by_is(
  before: [Labeled],
  after: [Labeled],
  correction: Correction,
) -> Bool {
  after.size >= before.size and every at, entry in before {
    after[at].block.role == entry.block.role
      or (entry.label == correction.label
        and correction.change is :becomes(role)
        and after[at].block.role == role)
  }
}

// The lines that a block loses are its last, and they're the new block.
pub spec fn loses_lines_only_by_splits(
  before: [Labeled],
  after: [Labeled],
  correction: Correction,
) -> Bool {
  after.size >= before.size and every at, entry in before {
    after[at].block.lines == entry.block.lines
      or (entry.label == correction.label
        and correction.change is :splits(_)
        and after.size == before.size + 1
        and after[at].block.lines + after[before.size].block.lines == entry.block.lines)
  }
}

pub spec fn without(order: [Int], moved: [Int]) -> List<Int> {
  order.filter(index => not moved.has(index))
}

pub proof fn around_moved(front: [Int], moved: [Int], back: [Int]) {
  claim without(front + moved + back, moved) == without(front + back, moved)

  prove without(moved, moved) == []
}

// The blocks that a correction may move, or else the one that it makes.
pub spec fn moved_by(correction: Correction, before: Arrangement) -> List<Int> {
  index = before.blocks.find_where(entry => entry.label == correction.label) else return []
  first = before.order.find(index) else return []
  role = before.blocks[index].block.role
  match correction.change {
    :becomes(next) => if is_in_stories(role) and is_in_stories(next) { [] } else { [index] }
    :continues(none) => []
    :continues(some(_)) => taken_along(before, first, :body)
    :follows(_) => taken_along(before, first, role)
    :splits(_) => [before.blocks.size]
  }
}

spec fn is_in_stories(role: Role) -> Bool { role is :headline | :subheading | :body }

// The block in place `first`, the rest of its passage, and what a block of `role` heads.
pub spec fn taken_along(before: Arrangement, first: Int, role: Role) -> List<Int> {
  if not (0 <= first < before.order.size) { return [] }

  later = before.order[first + 1..]
  count = later.find_where(index => is_left_behind(before, index, role)) else later.size
  before.order[first..first + 1 + count]
}

pub spec fn is_left_behind(before: Arrangement, index: Int, role: Role) -> Bool {
  next = before.blocks.get(index)?.block.role
  before.is_joined.get(index) == false and match role {
    :headline => next == :headline
    :subheading => next == :headline or next == :subheading
    else => true
  }
}
