// Follows a word in capitals that's broken at the end of a column or a page. The line that finishes
// it looks just like a heading.
import unicode
import ./block { Block }
import ./geometry { Span }
import ./jumps
import ./source { Line }
import ./vocabulary { is_letter_or_digit }
import ./wording

pub fn ends(line: Line) -> Bool {
  var word = line.last_word()
  if not wording.ends_with_hyphen(word) { return false }

  _ = word.next_back()
  has_only_capitals(unicode.split_suffix_where(word, is_letter_or_digit).1)
}

pub fn is_finished(previous: Line, line: Line) -> Bool { ends(previous) and could_finish(line) }

pub fn could_finish(line: Line) -> Bool {
  var word = line.first_word()
  word.next_char() is some(c) and is_letter_or_digit(c) and has_only_capitals(line.text())
}

fn has_only_capitals(text: Str) -> Bool {
  chars = text.char_list()
  chars.any(unicode.is_upper) and not chars.any(unicode.is_lower)
}

// How the blocks so far have ended.
pub type Tracker {
  is_broken: Bool = false,
  column: Span? = none,      // of the last text, if that's on this page
  has_jumped: Bool = false,  // whether a broken word is waiting for "Continued from page 1"
}

pub fn Tracker.new() -> Tracker { Tracker {} }

// Whether a block's first line finishes the word. One that's under the last text starts a story.
pub fn Tracker.is_finished_by(self, next: Block) -> Bool {
  is_under = @column is some(last) and next.column != last and next.column.left < last.right
  @is_broken and not is_under and could_finish(next.first_line())
}

pub fn Tracker.pass(edit self, block: Block) {
  if block.role.section is :prose {
    @is_broken = ends(block.last_line())
    @column = block.column
  } else if block.role is :jump and jumps.parse(block.first_line()) is some(jump) {
    was_waiting = @is_broken or @has_jumped
    self = match jump {
      :onward(_) => Tracker { has_jumped: was_waiting }
      :back(_) => Tracker { is_broken: was_waiting }
    }
  }
}

pub fn Tracker.pass_page(edit self, blocks: [Block]) {
  for block in blocks { @pass(block) }
  @column = none
}
