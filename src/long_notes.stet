// Splits off the footnotes that break into a sentence. That sentence goes on in the next column or
// overleaf, so all that's below them is theirs, even paragraphs that have no mark, unless another
// story starts there.
import ./block { Block }
import ./breaks { Sequel }
import ./broken_capitals
import ./drawing { Rule }
import ./footnotes
import ./headings
import ./jumps
import ./marks { Mark }
import ./notices
import ./source { Line }
import ./wording

// `cited` has the marks in the page's text, and `overleaf` is how the next page's text begins.
pub fn separate(blocks: [Block], rules: [Rule], cited: Set<Text>, overleaf: Sequel) -> List<Block> {
  from blocks

  var separated = List<Block>()
  for index, block in blocks {
    start = if block.role is :body {
      first_note(blocks, index, rules, cited, overleaf)
    } else {
      none
    }

    first = start else {
      separated.push(block)
      continue
    }

    end = next_story(block, first) else block.lines.size
    notes = block.part(first, end, :footnote)
    if first > 0 { separated.push(block.part(0, first, :body)) }
    separated.append(footnotes.split_notes(notes, 0, (note, at) => {
      footnotes.starts_note(notes, at, cited)
        and is_next_note(notes.lines[note], notes.lines[at], cited)
    }))

    if end < block.lines.size { separated.push(block.part(end, block.lines.size, :body)) }
  }

  separated
}

// The first heading in capitals below line `first` that has text under it. Any other kind of
// heading could be a line of a note.
fn next_story(block: Block, first: Int) -> Int? {
  for at in first + 1..block.lines.size {
    if block.has_blank_before(at)
        and headings.is_capitals(block.lines[at])
        and 0
          < headings.heading_size(block.lines[at..], block.column.right)
          < block.lines.size - at {
      return at
    }
  }

  none
}

// The line of block `index` at which the footnotes begin, if they break into a sentence.
fn first_note(
  blocks: [Block],
  index: Int,
  rules: [Rule],
  cited: Set<Text>,
  overleaf: Sequel,
) -> Int? {
  block = blocks[index]
  tops = notes_under_text(block, rules, cited, footnotes.is_below_text(blocks, index))
  if tops.is_empty() { return none }

  next = sequel(blocks, index, rules, cited, overleaf)
  var first: Int? = none, foot = text_end(blocks, index, rules, cited)
  var seen = foot, has_more_text = false  // Lines `seen..foot` have been searched for more text.
  for top in reverse tops {
    if top < seen {
      has_more_text = has_more_text or resumes_between(block, top, seen, foot)
      seen = top
    }

    host = if top > 0 {
      block
    } else {
      blocks[..index].last_where(found => found.role is :body) else break
    }

    above = if top > 0 { top - 1 } else { host.lines.size - 1 }

    // Lower case in the next column has to finish some sentence, and that's the one above the note
    // unless what's below the note is cut off too.
    is_only_open =
      next is :lower_case and not (top < foot and breaks.is_cut_off(block, foot - 1, :footnote))
    could_go_on = next.could_take_up_sentence
      or (next is :all_capitals and broken_capitals.ends(host.lines[above]))
    is_plainly_cut = could_go_on and breaks.is_cut_off(host, above, :footnote) and not has_more_text
    if wording.is_open(host.lines[above]) and (is_only_open or is_plainly_cut) {
      first = top
      foot = top
      seen = top
      has_more_text = false
    }
  }

  first
}

// The lines that start a footnote, apart from those that are straight under another.
fn notes_under_text(
  block: Block,
  rules: [Rule],
  cited: Set<Text>,
  is_below_text: Bool,
) -> List<Int> {
  var tops = List<Int>(), is_in_note = false
  for at, line in block.lines {
    mark = marks.opening(line)
    is_note = if footnotes.starts_group(block, at, rules)
        and not is_spaced_figure(block, at, mark) {
      footnotes.is_note(block, at, rules, cited, is_below_text)
    } else {
      is_in_note
        or (mark is some(found) and found.certainty is :unmistakable and cited.has(found.name))
    }

    if is_note and not is_in_note { tops.push(at) }
    is_in_note = is_note
  }

  tops
}

// Where lines are spaced out, a number after a blank row may be in the middle of a sentence.
fn is_spaced_figure(block: Block, at: Int, mark: Mark?) -> Bool {
  mark?.certainty == :ambiguous and block.spacing is not :close and block.wraps_over_blank(at)
}

// How many of a block's lines are above the notes that each have a mark.
fn text_end(blocks: [Block], index: Int, rules: [Rule], cited: Set<Text>) -> Int {
  footnotes.notes_start(blocks[index], rules, cited, footnotes.is_below_text(blocks, index))
}

// Whether the text may take up again in lines `first..end`, with the rest of a sentence or with a
// heading. The text's last line is just before `foot`.
fn resumes_between(block: Block, first: Int, end: Int, foot: Int) -> Bool {
  if wording.starts_lower(block.lines[first]) { return true }
  for at in first + 1..end {
    if not block.has_blank_before(at) or wording.is_open(block.lines[at - 1]) { continue }
    size = headings.heading_size(block.lines[at..], block.column.right)
    if wording.starts_lower(block.lines[at]) or 0 < size < foot - at { return true }
  }

  false
}

fn sequel(
  blocks: [Block],
  index: Int,
  rules: [Rule],
  cited: Set<Text>,
  overleaf: Sequel,
) -> Sequel {
  later = blocks[index + 1..]
  next = later.first_where(found => found.role is :body | :jump) else return overleaf
  if next.role is :jump and jumps.parse(next.first_line()) is some(:onward(_)) {
    return if overleaf is :lower_case { :lower_case } else { :capital }
  }

  if next.column.left >= blocks[index].column.right or breaks.opening(later) is :lower_case {
    return breaks.opening(later)
  }

  // Another story is below this one, which can still go on overleaf if the other has ended.
  last = blocks.find_last_where(found => found.role is :body) else panic("this block is one")
  has_ended = blocks[last].lines.get(text_end(blocks, last, rules, cited) - 1) is some(line)
    and not wording.is_open(line)

  if has_ended and overleaf is :lower_case { :lower_case } else { :unrelated }
}

// A note's later paragraph may begin with a number or a bullet. That only starts another note if
// the page cites it, or if it's the next in the same series.
fn is_next_note(note: Line, line: Line, cited: Set<Text>) -> Bool {
  (some(current), some(mark)) = (marks.opening(note), marks.opening(line)) else return true
  mark.certainty is not :ambiguous
    or (cited.has(mark.name) and mark.name != current.name)
    or (current.certainty is :ambiguous and mark.name == current.next_name())
}
