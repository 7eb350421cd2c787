// Splits footnotes off the text above them.
import ./block { Block }
import ./drawing { Rule }
import ./marks { Mark }
import ./source { Line }
import ./wording

// Makes a block of each footnote in a page's blocks. `cited` has the marks in the page's text.
pub fn separate(blocks: [Block], rules: [Rule], cited: Set<Text>) -> List<Block> {
  from blocks

  var separated = List<Block>()
  for index, block in blocks {
    if block.role is not :body {
      separated.push(block)
      continue
    }

    is_below_text = not block.is_in_column and index > 0 and blocks[index - 1].role is :body
    start = notes_start(block, rules, cited, is_below_text)
    if start > 0 { separated.push(block.part(0, start, :body)) }
    separated.append(split_notes(block, start, cited))
  }

  separated
}

// The line at which a block's footnotes begin, or its size if it has none. They're among the last
// groups of lines, each of which starts with a mark.
fn notes_start(block: Block, rules: [Rule], cited: Set<Text>, is_below_text: Bool) -> Int {
  var start = block.lines.size
  for at in reverse 0..block.lines.size {
    line = block.lines[at]
    mark = marks.opening(line)
    rule = separator_before(block, at, rules)
    if at > 0 and not block.has_blank_before(at) and rule is none {
      if mark is some(found) and found.certainty is :unmistakable { start = at }
      continue
    }

    // At the top of a column, a number is more likely to start a sentence.
    is_set_apart = at > 0 or is_below_text
    found = mark else {
      is_carried_over = is_set_apart
        and wording.starts_lower(line)
        and rule is some(short)
        and 3 * short.span.width() <= 2 * block.column.width()

      return if is_carried_over { at } else { start }
    }

    is_cited = cited.has(found.name)
    is_note = match found.certainty {
      :unmistakable => true
      :bracketed => is_cited or rule is not none
      :ambiguous if repeats_mark(block.lines[at + 1..], found) => false
      :ambiguous if rule is none => is_cited and is_set_apart
      :ambiguous => is_cited or (is_set_apart and not line.first_word().ends_with("."))
    }

    if is_note { start = at }
  }

  start
}

// The rule above line `at`, unless it underlines a heading.
fn separator_before(block: Block, at: Int, rules: [Rule]) -> Rule? {
  rule = try block.rule_before(at, rules)
  is_underline = at > 0
    and rule.row == block.lines[at - 1].row + 1
    and wording.is_open(block.lines[at - 1])
    and (rule.span.width() - block.lines[at - 1].span().width()).abs() <= 4

  if is_underline { none } else { rule }
}

// Bullets are all alike, and footnote marks aren't.
fn repeats_mark(later: [Line], mark: Mark) -> Bool {
  later.any(line => marks.opening(line) == mark)
}

fn split_notes(block: Block, start: Int, cited: Set<Text>) -> List<Block> {
  from block

  var notes = List<Block>(), first = start
  for at in start + 1..=block.lines.size {
    if at == block.lines.size or starts_note(block, at, cited) {
      notes.push(block.part(first, at, :footnote))
      first = at
    }
  }

  notes
}

// A line of a footnote may begin with a number too, but then a sentence runs into it.
fn starts_note(block: Block, at: Int, cited: Set<Text>) -> Bool {
  mark = marks.opening(block.lines[at]) else return false
  mark.certainty is not :ambiguous
    or cited.has(mark.name)
    or block.has_blank_before(at)
    or not wording.is_open(block.lines[at - 1])
}
