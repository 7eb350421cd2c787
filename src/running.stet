// Finds running headers and footers: lines at the edge of a page that nearby pages repeat, or that
// give the page's number.
import unicode
import ./jumps
import ./marks
import ./source { Line, Page, Word, touches_previous }
import ./wording

const max_margin_lines = 3

// Left and right pages may have different headers, so a header's twin can be two pages away.
const max_page_distance = 2

// Between the fields of a header, such as its title and its page number. Two blanks may only be
// justification, or a typist's habit.
const min_field_gap = 3

const roman_units: List<Text> = ["", "i", "ii", "iii", "iv", "v", "vi", "vii", "viii", "ix"]

type Edge = top | bottom

// How many of a page's lines are its header, and how many are its footer.
pub data Margins { header: Int, footer: Int }

// A line from the same edge of the page that's `distance` pages later.
data Neighbor { line: read Line, distance: Int }

pub fn margins(pages: [Page], index: Int) -> Margins {
  // No line is in both.
  claim result.header >= 0 and result.footer >= 0
  claim result.header + result.footer <= pages[index].lines.size

  header = margin_size(pages, index, :top)
  footer = margin_size(pages, index, :bottom)
  Margins { header, footer: min(footer, pages[index].lines.size - header) }
}

fn margin_size(pages: [Page], index: Int, edge: Edge) -> Int {
  claim 0 <= result <= pages[index].lines.size

  page = pages[index]
  lines = page.lines
  nearby = neighbors(pages, index, edge)
  var running = 0
  while running < min(max_margin_lines, lines.size)
      and is_running(page, inward(lines, edge, running), nearby)
      and not is_footnote(lines[inward(lines, edge, running)], page) {
    running += 1
  }

  // A blank row shows where the margin ends.
  for size in reverse 1..=running {
    below = if edge is :top { size } else { lines.size - size }
    if size < lines.size and not touches_previous(lines, below) { return size }
  }

  if running > 0 and is_unmistakable(page, inward(lines, edge, 0), nearby) { 1 } else { 0 }
}

// The index of the line that's `depth` lines in from an edge.
fn inward(lines: [Line], edge: Edge, depth: Int) -> Int {
  if edge is :top { depth } else { lines.size - 1 - depth }
}

fn neighbors(pages: [Page], index: Int, edge: Edge) -> List<Neighbor> {
  var found = List<Neighbor>()
  for distance in -max_page_distance..=max_page_distance {
    if distance != 0 and pages.get(index + distance) is some(page) {
      for depth in 0..min(max_margin_lines, page.lines.size) {
        found.push(Neighbor { line: page.lines[inward(page.lines, edge, depth)], distance })
      }
    }
  }

  found
}

fn is_running(page: Page, at: Int, nearby: [Neighbor]) -> Bool {
  line = page.lines[at]
  if jumps.parse(line) is not none { return false }
  if nearby.any(other => repeats(line, other) or is_renumbered(line, other)) { return true }
  if labels_its_page(page, at, nearby) { return true }
  if line.words.size == 1 and is_page_sized(line.first_word()) { return true }
  number = outer_number(line) else return false
  (page.number > 1 and number == page.number)
    or nearby.any(other => outer_number(other.line) == number + other.distance)
}

// "1 Ibid." and "2 Ibid." would pass for a footer with a page number.
fn is_footnote(line: Line, page: Page) -> Bool {
  marks.opening(line) is some(mark)
    and line.phrases(min_field_gap).size == 1
    and marks.cited(page.lines).has(mark.name)
}

// With no blank row to set it apart, a line needs more than one chance repeat.
fn is_unmistakable(page: Page, at: Int, nearby: [Neighbor]) -> Bool {
  line = page.lines[at]
  twins = nearby.filter(other => repeats(line, other))
  labels_its_page(page, at, nearby)
    or twins.any(other => numbers(other.line) != numbers(line))
    or (twins.size >= 2 and line.words.size >= 2 and not wording.starts_lower(line))
}

// Whether two lines have the same words in any order, apart from a page number that has moved on.
fn repeats(line: Line, other: Neighbor) -> Bool {
  if line.words.size != other.line.words.size or names(line) != names(other.line) { return false }
  theirs = Set.of(numbers(other.line))
  numbers(line).all(number => theirs.has(number) or theirs.has(number + other.distance))
}

// The same, where the page number isn't a word of plain digits, as in "3/8", "p.3" or "iii".
fn is_renumbered(line: Line, other: Neighbor) -> Bool {
  [ours] = words_not_in(line, other.line) else return false
  [theirs] = words_not_in(other.line, line) else return false
  if ours == line.first_word() and wording.starts_list_item(line) { return false }
  if roman_value(ours) is some(number) { return roman_value(theirs) == number + other.distance }

  (before, our_rest) = split_at_change(ours, theirs)
  (our_digits, after) = unicode.split_prefix_where(our_rest, c => c.is_digit())
  their_digits = theirs[before.size..].strip_suffix(after) else return false
  not is_decimal(ours)
    and number_in(our_digits) is some(number)
    and number_in(their_digits) == number + other.distance
}

fn words_not_in(line: Line, other: Line) -> List<Str> {
  from line

  theirs = Set.of(other.words.map(word => word.text))
  line.words.map(word => word.text).filter(text => not theirs.has(text))
}

// Splits `word` where it first differs from `other`, or at the start of the digits around there.
fn split_at_change(word: Str, other: Str) -> (Str, Str) {
  from word

  var shared = 0
  while shared < word.size and other.get(shared) == word[shared] { shared += 1 }
  before = unicode.split_suffix_where(word.first_bytes(shared), c => c.is_digit()).0
  (before, word[before.size..])
}

// A price, a time or a section's number, such as "£2.50", "10:30" or "1.2".
fn is_decimal(word: Str) -> Bool {
  for at in 2..word.size {
    if word[at - 2].is_digit() and word[at - 1] is '.' | ',' | ':' and word[at].is_digit() {
      return true
    }
  }

  false
}

// Front matter is numbered in lower case, and doesn't reach "xl".
fn roman_value(word: Str) -> Int? {
  (tens, units) = unicode.split_prefix_where(word, c => c == 'x')
  10 * tens.size + try roman_units.find_where(known => known == units)
}

fn names(line: Line) -> List<Text> {
  line.words
    .filter(word => number_in(word.text) is none)
    .map(word => unicode.lower(word.text))
    .sorted()
}

fn numbers(line: Line) -> List<Int> { line.words.filter_map(word => number_in(word.text)) }

// Reads "3", "-3-" or "[3]". A longer number than any page's counts as a name.
fn number_in(word: Str) -> Int? {
  digits = unicode.trim_where(word, c => wording.is_one_of(c, "-–—[]()"))
  if digits.size <= 9 { digits.parse_digits(10) } else { none }
}

// A number alone on a line is taken for the page's, unless it could be a year.
fn is_page_sized(word: Str) -> Bool { number_in(word) is some(number) and number < 1000 }

// A number that stands by itself at either end of a line.
fn outer_number(line: Line) -> Int? {
  parts = line.phrases(min_field_gap)
  lone_number(parts[parts.size - 1]) else lone_number(parts[0])
}

fn lone_number(phrase: [Word]) -> Int? {
  [word] = phrase else return none
  number_in(word.text)
}

// The text may refer to "page 3" too. So that's only a label if its line stands alone, or if the
// number is this page's, by its place in the file or by the labels on the pages nearby.
fn labels_its_page(page: Page, at: Int, nearby: [Neighbor]) -> Bool {
  stands_alone = not touches_previous(page.lines, at) and not touches_previous(page.lines, at + 1)
  page.lines[at].phrases(min_field_gap).any(is_page_label)
    or named_pages(page.lines[at]).any(number => {
      stands_alone
        or number == page.number
        or nearby.any(other => named_pages(other.line).has(number + other.distance))
    })
}

fn named_pages(line: Line) -> List<Int> {
  line.phrases(min_field_gap).filter_map(phrase => {
    [word, number] = phrase else return none
    if word.text.equals_no_case_ascii("page") { number_in(number.text) } else { none }
  })
}

// "Page 3 of 8" or "- 3 -".
fn is_page_label(phrase: [Word]) -> Bool {
  match phrase {
    [word, number, joint, _] if joint.text == "of" => {
      word.text.equals_no_case_ascii("page") and number_in(number.text) is not none
    }
    [before, number, after] => {
      before.text == after.text and "-–—".contains(before.text) and is_page_sized(number.text)
    }
    else => false
  }
}
