// Whether some text breaks off, and whether the text after it could take the sentence up.
//
// There are three degrees. A line with no full stop is open (`wording.is_open`). A block that ends
// so `breaks_off`, unless that's a notice, and text in lower case may then finish it. A capital
// proves less, since it may be a name or a fresh start, so there the line has to be `is_cut_off`.
import unicode
import ./block { Block }
import ./broken_capitals
import ./headings
import ./notices
import ./source { Line }
import ./wording

// A notice is complete without a full stop.
pub fn breaks_off(block: Block) -> Bool {
  wording.is_open(block.last_line())
    and not (block.role is :body and headings.ends_with_notice(block))
}

// The last of a story's text, unless a heading or a "Continued" line comes after that.
pub fn last_text(blocks: [Block]) -> read Block? {
  last = try blocks.last_where(block => block.role.is_story() or block.role is :jump)
  if last.role is :body { last } else { none }
}

// That text, if it breaks off.
pub fn unfinished_text(blocks: [Block]) -> read Block? {
  text = try last_text(blocks)
  if breaks_off(text) { text } else { none }
}

// What a sentence has to get past, if it's to go on.
pub type Interruption = heading | overline | footnote | rule

// Whether line `at` stops in the middle of a sentence. Either its words show that, or it ran out of
// room and isn't one of the things that fill a line and need no full stop. Which of those to rule
// out depends on the interruption, so the four tests differ.
pub fn is_cut_off(block: Block, at: Int, interruption: Interruption) -> Bool {
  line = block.lines[at]
  if not wording.is_open(line) { return false }

  is_full = line.fills(block.column)
  match interruption {
    // A story may end with a signature or a list. Words alone aren't enough here, since a mistake
    // would take a column from another story.
    :heading => is_full and is_column_of_lines(block) and ends_as_prose(line)

    // A story that's complete may end with a signature or an address.
    :overline => wording.awaits_name(line) or (is_full and ends_with_plain_word(line))

    // What's over a note may be a title or a notice.
    :footnote => wording.awaits_name(line) or (is_full and not is_title_or_notice(block, at))

    // The rule may only underline a title, which doesn't start in lower case.
    :rule => wording.could_continue(line) or (is_full and not headings.is_title_case(line))
  }
}

fn is_column_of_lines(block: Block) -> Bool { block.is_in_column and block.lines.size > 1 }

fn ends_as_prose(line: Line) -> Bool {
  not wording.is_tabular(line) and wording.is_lower_case(line.last_word())
}

fn ends_with_plain_word(line: Line) -> Bool {
  not headings.is_title_case(line)
    and line.last_word().trim_suffix(",").char_list().all(unicode.is_letter)
}

// A line of names looks like a title too, but a sentence runs into it.
fn is_title_or_notice(block: Block, at: Int) -> Bool {
  is_in_sentence = source.touches_previous(block.lines, at) and wording.is_open(block.lines[at - 1])
  notices.is_notice(block.lines[at..=at])
    or (not is_in_sentence and headings.is_title_case(block.lines[at]))
}

// How the text after a column begins. A `capital` may start a sentence or be a name in one, and
// a line that's `all_capitals` may be a heading or the end of a broken word.
pub table Sequel | could_take_up_sentence: Bool {
  lower_case     | true
  capital        | true
  all_capitals   | false
  unrelated      | false
}

// How the text of some blocks begins. A sentence can go on under a heading, but not with a name.
pub fn opening(blocks: [Block]) -> Sequel {
  at = blocks.find_where(found => found.role is :body) else return :unrelated
  text = blocks[at]
  size = headings.heading_size(text.lines, text.column.right)
  line = text.lines.get(size)
    else blocks[at + 1..].first_where(found => found.role is :body)?.first_line()
    else return :unrelated

  if wording.starts_lower(line) { return :lower_case }
  if size == 0 { return :capital }
  if broken_capitals.could_finish(text.first_line()) { :all_capitals } else { :unrelated }
}
