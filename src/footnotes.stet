// Splits footnotes off the text above them.
import ./block { Block }
import ./drawing { Rule }
import ./marks { Mark }
import ./source { Line }
import ./wording

// Makes a block of each footnote in a page's blocks. `cited` has the marks in the page's text.
pub fn separate(blocks: [Block], rules: [Rule], cited: Set<Text>) -> List<Block> {
  from blocks

  var separated = List<Block>()
  for index, block in blocks {
    if block.role is not :body {
      separated.push(block)
      continue
    }

    start = notes_start(block, rules, cited, is_below_text(blocks, index))
    if start > 0 { separated.push(block.part(0, start, :body)) }
    separated.append(split_notes(block, start, (_, at) => starts_note(block, at, cited)))
  }

  separated
}

pub fn is_below_text(blocks: [Block], index: Int) -> Bool {
  not blocks[index].is_in_column and index > 0 and blocks[index - 1].role is :body
}

// The line at which a block's footnotes begin, or its size if it has none. They're among the last
// groups of lines, each of which starts with a mark.
pub fn notes_start(block: Block, rules: [Rule], cited: Set<Text>, is_below_text: Bool) -> Int {
  var start = block.lines.size
  for at in reverse 0..block.lines.size {
    mark = marks.opening(block.lines[at])
    if not starts_group(block, at, rules) {
      if mark is some(found) and found.certainty is :unmistakable { start = at }
      continue
    }

    if is_note(block, at, rules, cited, is_below_text) { start = at }
    if mark is none { break }
  }

  start
}

pub fn starts_group(block: Block, at: Int, rules: [Rule]) -> Bool {
  at == 0 or block.has_blank_before(at) or separator_before(block, at, rules) is not none
}

// Whether the group of lines that starts at line `at` reads as a footnote, or as the rest of one.
pub fn is_note(
  block: Block,
  at: Int,
  rules: [Rule],
  cited: Set<Text>,
  is_below_text: Bool,
) -> Bool {
  line = block.lines[at]
  rule = separator_before(block, at, rules)

  // At the top of a column, a number is more likely to start a sentence.
  is_set_apart = at > 0 or is_below_text
  mark = marks.opening(line)
    else return is_set_apart
      and wording.starts_lower(line)
      and rule is some(short)
      and 3 * short.span.width() <= 2 * block.column.width()

  is_cited = cited.has(mark.name)
  could_be_note = match mark.certainty {
    :unmistakable => true
    :bracketed => is_cited or rule is not none
    :ambiguous if rule is none => is_cited and is_set_apart
    :ambiguous => is_cited or (is_set_apart and not line.first_word().ends_with("."))
  }

  could_be_note and not (mark.certainty is :ambiguous and repeats_mark(block.lines[at + 1..], mark))
}

// The rule above line `at`, unless it underlines a heading.
fn separator_before(block: Block, at: Int, rules: [Rule]) -> Rule? {
  rule = try block.rule_before(at, rules)
  is_underline = at > 0
    and rule.row == block.lines[at - 1].row + 1
    and wording.is_open(block.lines[at - 1])
    and (rule.span.width() - block.lines[at - 1].span().width()).abs() <= 4

  if is_underline { none } else { rule }
}

// Bullets are all alike, and footnote marks aren't.
fn repeats_mark(later: [Line], mark: Mark) -> Bool {
  later.any(line => marks.opening(line) == mark)
}

// `is_next` is given the first line of a note, and a later line that might start the next.
pub fn split_notes(block: Block, start: Int, is_next: fn(Int, Int) -> Bool) -> List<Block> {
  from block

  var notes = List<Block>(), first = start
  for at in start + 1..=block.lines.size {
    if at == block.lines.size or is_next(first, at) {
      notes.push(block.part(first, at, :footnote))
      first = at
    }
  }

  notes
}

// A line of a footnote may begin with a number too, but then a sentence runs into it.
pub fn starts_note(block: Block, at: Int, cited: Set<Text>) -> Bool {
  mark = marks.opening(block.lines[at]) else return false
  mark.certainty is not :ambiguous
    or cited.has(mark.name)
    or block.has_blank_before(at)
    or not wording.is_open(block.lines[at - 1])
}
