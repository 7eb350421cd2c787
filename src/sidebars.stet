// Tells the text that stands beside a story from the story itself.
import ./block { Block }
import ./breaks
import ./broken_capitals
import ./drawing { Rule }
import ./geometry { Rect, Span }
import ./headings
import ./overlines
import ./source { Line }
import ./wording

const min_sidebar_lines = 3

// A lower box than this only has most of the words because the page is nearly empty.
const min_border_height = 12

// Some text that's been lifted off the page, and the hole that it left.
pub data Inset { rect: Rect, lines: List<Line> }

// Removes the text of each box that's a sidebar from `lines`. A box around most of the page is only
// a border, and one around a heading with nothing beside it is a headline.
pub fn take_boxed(edit lines: List<Line>, boxes: [Rect]) -> List<Inset> {
  page_words = source.word_count(lines)
  var insets = List<Inset>()
  for box in boxes {
    inside = source.inside(lines, box)
    words = source.word_count(inside)
    is_border = words == page_words
      or (3 * words > 2 * page_words and box.bottom - box.top >= min_border_height)

    if words == 0 or is_border { continue }

    is_alone = words == source.word_count(source.in_rows(lines, box))
    if is_alone and headings.heading_size(inside, box.span.right) == inside.size { continue }

    source.erase(edit lines, box)
    insets.push(Inset { rect: box, lines: inside })
  }

  insets
}

pub fn marked(take blocks: List<Block>) -> List<Block> {
  for edit member in blocks { member.role = :sidebar }
  blocks
}

// Removes the text of each rectangle from `lines`.
pub fn take_all(edit lines: List<Line>, rects: [Rect]) -> List<Inset> {
  var insets = List<Inset>()
  for rect in rects {
    insets.push(Inset { rect, lines: source.inside(lines, rect) })
    source.erase(edit lines, rect)
  }

  insets
}

// Whether one side of a channel is a sidebar to the other. It has to be much narrower than the
// other's main column, and have no sentence that runs into it or out of it.
pub fn is_margin_column(side: [Block], other: [Block]) -> Bool {
  [only] = side else return false
  main = other.max_by(member => source.word_count(member.lines)) else return false
  only.lines.size >= min_sidebar_lines
    and main.lines.size >= min_sidebar_lines
    and 3 * only.column.width() <= 2 * main.column.width()
    and not wording.starts_lower(only.first_line())
    and not (wording.is_open(only.last_line()) and wording.could_continue(only.last_line()))
    and not broken_capitals.ends(only.last_line())
    and not finishes_word_of(only, main)
    and not (main.column.left < only.column.left and overlines.hide_sentence([main], side))
}

// Whether `side` finishes a word in capitals from the column before, which may have notes below it.
fn finishes_word_of(side: Block, main: Block) -> Bool {
  if side.column.left < main.column.left { return false }
  for at, line in main.lines {
    is_at_foot = not source.touches_previous(main.lines, at + 1)
    if is_at_foot and broken_capitals.is_finished(line, side.first_line()) { return true }
  }

  false
}

// Splits off the text between two matching rules, where a sentence stops at one and goes on after
// the other.
pub fn separate_ruled(block: Block, rules: [Rule]) -> List<Block> {
  lines = block.lines
  var parts = List<Block>(), done = 0
  var opening: (Int, Span)? = none  // the line below the latest rule to interrupt a sentence
  for at in 1..lines.size {
    rule = block.rule_before(at, rules) else continue
    if opening is some((first, span))
        and span == rule.span
        and (wording.starts_lower(lines[at]) or wording.awaits_name(lines[first - 1])) {
      parts.push(block.part(done, first, block.role))
      parts.push(block.part(first, at, :sidebar))
      done = at
      opening = none
    } else if breaks.is_cut_off(block, at - 1, :rule) {
      opening = (at, rule.span)
    }
  }

  parts + [block.part(done, lines.size, block.role)]
}
