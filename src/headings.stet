// Recognizes headlines and subheadings. Plain text has no type sizes, so this goes by capitals,
// punctuation and blank rows.
import unicode
import ./block { Block }
import ./broken_capitals { Tracker }
import ./jumps
import ./notices
import ./source { Line, touches_previous }
import ./wording

const max_heading_lines = 3
pub const max_rows_to_text = 5  // from a headline down to the text that it heads

// A byline or a second headline may come between a headline and its columns.
pub const max_lines_to_columns = 4

const max_headline_gap = 3  // between two words of one headline

// How many of the first lines make up a heading, or 0. `right` is the edge of their column.
pub fn heading_size(lines: [Line], right: Int) -> Int {
  claim 0 <= result <= lines.size

  size = display_size(lines, right)
  if not notices.is_notice(lines[..size]) { return size }

  is_headed = size > 1 and is_title_case(lines[0]) and stands_out(lines[0], lines[1], right)
  if is_headed { 1 } else { 0 }
}

// How many of the first lines are a notice, or 0.
pub fn notice_size(lines: [Line], right: Int) -> Int {
  size = display_size(lines, right)
  if heading_size(lines, right) == 0 { size } else { 0 }
}

pub fn ends_with_notice(block: Block) -> Bool {
  for at in max(block.lines.size - max_heading_lines, 0)..block.lines.size {
    if (at == 0 or block.has_blank_before(at))
        and at + notice_size(block.lines[at..], block.column.right) == block.lines.size {
      return true
    }
  }

  false
}

// How many of the first lines are set off as a heading is, which a notice is too.
pub fn display_size(lines: [Line], right: Int) -> Int {
  claim 0 <= result <= lines.size

  first = lines.first() else return 0
  if not could_start_heading(first) { return 0 }

  // A heading is a whole group of lines between blank rows, or else stands out from what follows.
  var group = 1, styled = 0
  while group <= max_heading_lines and touches_previous(lines, group) { group += 1 }
  while styled < min(group, lines.size) and has_style_of(first, lines[styled]) { styled += 1 }
  if styled > max_heading_lines { return 0 }
  if styled == group and can_end_heading(lines[styled - 1], "?!") { return styled }
  if 0 < styled < min(group, lines.size) and stands_out(lines[styled - 1], lines[styled], right) {
    return styled
  }

  is_plain_heading = group <= min(2, lines.size)
    and lines[..group].all(line => can_end_heading(line, "") and not wording.is_tabular(line))
    and not wording.dangles(lines[group - 1])
    and not (lines.get(group) is some(next) and (wording.starts_lower(next) or is_capitals(next)))

  if is_plain_heading { group } else { 0 }
}

fn could_start_heading(line: Line) -> Bool {
  first = wording.initial(line.first_word()) else return false
  (first.is_digit() or (unicode.is_letter(first) and not unicode.is_lower(first)))
    and not line.first_word().equals_no_case_ascii("by")
    and line.words.any(word => word.text.char_list().any(unicode.is_letter))
    and (is_capitals(line) or not (wording.starts_list_item(line) or wording.is_tabular(line)))
}

// `allowed` has the punctuation that this kind of heading may end with.
fn can_end_heading(line: Line, allowed: Str) -> Bool {
  var word = line.last_word()
  last = word.next_back() else return false
  wording.is_one_of(last, allowed)
    or (wording.is_open(line)
      and not wording.is_one_of(last, ",;:")
      and not wording.ends_with_hyphen(line.last_word()))
}

fn has_style_of(first: Line, line: Line) -> Bool {
  if is_capitals(first) { is_capitals(line) } else { is_title_case(line) }
}

// Whether a heading ends with `last`, though `next` follows without a blank row.
fn stands_out(last: Line, next: Line, right: Int) -> Bool {
  stops_short = last.span().right + 1 + next.words[0].span.width() <= right
  can_end_heading(last, "?!")
    and not wording.starts_lower(next)
    and (is_capitals(last) or stops_short)
}

pub fn is_capitals(line: Line) -> Bool {
  var capitals = 0
  for word in line.words {
    for c in word.text.chars {
      if unicode.is_lower(c) { return false }
      if unicode.is_upper(c) { capitals += 1 }
    }
  }

  capitals >= 3
}

// Only short words, such as "of" and "the", may be in lower case.
pub fn is_title_case(line: Line) -> Bool {
  if not could_start_heading(line) { return false }
  for index, word in line.words {
    is_lower =
      wording.initial(word.text) is some(c) and not c.is_digit() and not unicode.is_upper(c)
    if is_lower and (word.text.size > 4 or index == line.words.size - 1) { return false }
  }

  true
}

// Large type can come out with gaps as wide as a gutter. Two headings side by side would have
// narrower gaps inside them than between them.
pub fn is_spread(line: Line) -> Bool {
  if line.words.size < 3 { return false }
  for index in 1..line.words.size {
    if not (2 <= line.gap_before(index) <= max_headline_gap) { return false }
  }

  true
}

// Makes a block of each heading in a page's blocks, and starts one at a notice that interrupts a
// sentence. `earlier` has passed the pages before.
pub fn separate(blocks: [Block], earlier: Tracker) -> List<Block> {
  var separated = List<Block>(), tracker = earlier
  for index, block in blocks {
    if block.role is :body {
      next = blocks[index + 1..].first_where(later => later.role is :body | :jump)
      heads_next = next is some(text)
        and could_head(block, text)
        and not is_interrupted(block, blocks[index + 1])
      separated.append(split_at_headings(block, heads_next, tracker.is_finished_by(block)))
    } else {
      separated.push(block)
    }

    tracker.pass(block)
  }

  separated
}

// A sidebar that was split off the same column came in the middle of a sentence.
fn is_interrupted(block: Block, next: Block) -> Bool {
  next.role is :sidebar and next.shares_column(block)
}

fn could_head(block: Block, next: Block) -> Bool {
  if next.role is :jump and jumps.parse(next.first_line()) is some(:onward(_)) { return false }
  if is_stranded_heading(block, next) { return true }

  // The last of some columns doesn't head what's under them all, and may go on beyond them.
  if next.spans_gutter and not block.spans_gutter { return false }
  0 < next.first_line().row - block.last_line().row <= max_rows_to_text
    and (not wording.starts_lower(next.first_line()) or is_title_case(block.last_line()))
}

// Capitals at the foot of a column head the next one, if that starts a paragraph. Before another
// heading, they're more likely a signature.
fn is_stranded_heading(block: Block, next: Block) -> Bool {
  next.role is :body
    and next.column.left >= block.column.right
    and is_capitals(block.last_line())
    and not wording.starts_lower(next.first_line())
    and not is_capitals(next.first_line())
    and heading_size(next.lines, next.column.right) == 0
}

fn changes_to_capitals(previous: Line, line: Line) -> Bool {
  is_capitals(line) and not is_capitals(previous) and not wording.is_open(previous)
}

// Whether lines `first..end` only look like a heading because a hole or the spacing sets them
// apart.
pub fn is_in_paragraph(block: Block, first: Int, end: Int) -> Bool {
  is_plain = not is_title_case(block.lines[first])
  if not block.wraps_over_blank(end) { return is_plain and block.has_hole_before(end) }

  runs_in = block.wraps_over_blank(first) and wording.is_open(block.lines[first - 1])
  runs_out = wording.starts_lower(block.lines[end]) and (is_plain or block.spacing is :double)
  runs_in or runs_out or (is_plain and block.was_forced_down(end))
}

// Whether line `at` starts a notice under a sentence that has to go on somewhere else.
fn is_interrupting_notice(block: Block, at: Int) -> Bool {
  if not block.has_blank_before(at) or not wording.is_open(block.lines[at - 1]) { return false }

  end = at + notice_size(block.lines[at..], block.column.right)
  could_be_its_end =
    block.wraps_over_blank(at) and (block.spacing is not :close or end == block.lines.size)
  end > at and not could_be_its_end and not notices.is_notice(block.lines[at - 1..at])
}

// A heading needs text below it, so the last lines can only be one if `heads_next`.
fn split_at_headings(block: Block, heads_next: Bool, starts_in_word: Bool) -> List<Block> {
  lines = block.lines
  var parts = List<Block>(), done = 0, at = if starts_in_word { 1 } else { 0 }
  while at < lines.size {
    if at > done and is_interrupting_notice(block, at) {
      parts.push(block.part(done, at, :body))
      done = at
    }

    may_start =
      at == done or block.has_blank_before(at) or changes_to_capitals(lines[at - 1], lines[at])
    end = at + if may_start { heading_size(lines[at..], block.column.right) } else { 0 }
    if end == at or is_in_paragraph(block, at, end) or (end == lines.size and not heads_next) {
      at += 1
      continue
    }

    if at > done { parts.push(block.part(done, at, :body)) }
    is_wide = not block.is_in_column or (at == 0 and end == lines.size)
    parts.push(block.part(at, end, if is_wide { :headline } else { :subheading }))
    done = end
    at = end
  }

  if done < lines.size { parts.push(block.part(done, lines.size, :body)) }
  parts
}
