// Holds what's printed against the document that it came from, as a reader with both on paper
// would. It knows only the form of the report, and shares no code with the program.
import unicode

// The three parts of a report.
pub data Printout { text: Text, removed: Text, map: Text }

// A line of the map. Its lines and columns count from 1, and include both ends.
data Listed {
  page: Int,
  number: Int,
  role: Text,
  lines: (Int, Int),
  columns: (Int, Int),
  continues: Text?,
}

fn Listed.label(self) -> Text { "{@page}.{@number}" }

fn Listed.is_removed(self) -> Bool { @role == "header" or @role == "footer" or @role == "jump" }

fn Listed.is_cited(self) -> Bool {
  @continues is none and (@is_removed() or @role == "sidebar" or @role == "footnote")
}

fn Listed.has(self, cell: Cell) -> Bool {
  @lines.0 <= cell.line <= @lines.1 and @columns.0 <= cell.column <= @columns.1
}

data Cell { line: Int, column: Int, char: Char }

// What's wrong with a printout, or none.
pub fn fault(document: Str, printout: Printout, is_corrected: Bool = false) -> Text? {
  blocks = listed(printout.map)
  sheets = document.trim_suffix("\u{c}").split('\u{c}').list()
  character_fault(sheets, printout, blocks)
    else numbering_fault(printout.map, sheets.size, blocks)
    else order_fault(sheets, printout, blocks)
    else if is_corrected { none } else { backward_link(blocks) }
}

// Only a correction makes a block continue one that's later in the map.
fn backward_link(blocks: [Listed]) -> Text? {
  for at, block in blocks {
    if block.continues is some(label) and not blocks[..at].any(other => other.label() == label) {
      return "{block.label()} continues {label}, which isn't before it"
    }
  }

  none
}

// Rule 1: every letter, figure, stop and symbol is printed once, and nothing else is but the labels
// and titles that the map calls for. What could be a drawn line or a hyphen is never added.
fn character_fault(sheets: [Str], printout: Printout, blocks: [Listed]) -> Text? {
  var expected = sheets.map(sheet => sheet.trim_prefix("\u{feff}")).join("")
  if blocks.any(block => block.role == "sidebar") { expected += "==== Sidebars ====" }
  if blocks.any(block => block.role == "footnote") { expected += "==== Footnotes ====" }
  for block in blocks {
    if block.is_cited() { expected += "[{block.label()}]" }
    if block.role == "headline" and block.continues is none { expected += "#" }
    if block.role == "subheading" and block.continues is none { expected += "##" }
  }

  var surplus = Map<Char, Int>()
  for c in (printout.text + printout.removed).chars { surplus.get_or_insert(c, 0) += 1 }
  for c in expected.chars { surplus.get_or_insert(c, 0) -= 1 }
  for c, count in surplus {
    if count > 0 and not c.is_space() { return "'{c}' was added" }
    if count < 0 and must_be_printed(c) { return "'{c}' was lost" }
  }

  none
}

fn must_be_printed(c: Char) -> Bool {
  not c.is_space()
    and c is not '-' | '\u{2010}' | '\u{ad}'
    and c is not '=' | '_' | '~' | '*' | '#' | '+' | '|' | '\u{2500}'..='\u{257f}'
}

// Rule 6: each page's blocks count from 1, and each number is in its sketch just once.
fn numbering_fault(map: Str, page_count: Int, blocks: [Listed]) -> Text? {
  pages = map.split_text("Page ").list()[1..]
  if pages.size != page_count { return "the map has {pages.size} pages" }
  for index, page in pages {
    numbers = blocks.filter(block => block.page == index + 1).map(block => block.number)
    sketched = page.split('[').list()[1..].filter_map(rest => {
      unicode.split_prefix_where(rest, c => c.is_digit()).0.to_int()
    })

    if numbers != List.filled_by(numbers.size, at => at + 1) or sketched.sorted() != numbers {
      return "page {index + 1} lists {numbers} and sketches {sketched}"
    }
  }

  none
}

// Rules 2 and 6: all that's on a page is in some block of its map. What's inside a block is printed
// in its order, straight after the block that it continues, or else after its own number.
fn order_fault(sheets: [Str], printout: Printout, blocks: [Listed]) -> Text? {
  text = visible(printout.text)
  removed = visible(printout.removed)
  var contents_of = Map<Text, List<Text>>()
  for index, sheet in sheets {
    on_page = blocks.filter(block => block.page == index + 1)
    var contents: List<List<Text>> = List.filled(on_page.size, [""])
    for cell in cells(sheet) {
      // Where one block flows around another, the map doesn't say which has a character.
      owners = on_page.count(block => block.has(cell))
      if owners == 0 { return "no block of page {index + 1} has {cell}" }
      for at, block in on_page {
        if not block.has(cell) { continue }
        edit pieces = contents[at]
        if owners > 1 { pieces.push("") } else { pieces[pieces.size - 1].push_char(cell.char) }
      }
    }

    for at, block in on_page { contents_of[block.label()] = contents[at] }
  }

  for block in blocks {
    lead = if block.continues is some(label) {
      if not blocks.any(other => other.label() == label and other.role == block.role) {
        return "{block.label()} continues {label}, which isn't a block of its role"
      }

      contents_of[label].last() else panic("a block has a piece")
    } else if block.is_cited() {
      "[{block.label()}]"
    } else {
      ""
    }

    printed = if block.is_removed() { removed } else { text }
    if not has_in_order(printed, lead, contents_of[block.label()]) {
      return "{block.label()} isn't printed as the map has it"
    }
  }

  none
}

fn has_in_order(printed: Str, lead: Str, pieces: [Text]) -> Bool {
  var rest = printed.cut_text(lead + pieces[0]).1 else return false
  for piece in pieces[1..] { rest = rest.cut_text(piece).1 else return false }
  true
}

fn is_visible(c: Char) -> Bool { must_be_printed(c) and unicode.char_width(c) > 0 }

fn visible(text: Str) -> Text { Text.from_chars(text.char_list().filter(is_visible)) }

fn cells(sheet: Str) -> List<Cell> {
  var found = List<Cell>(), line = 1, column = 1
  var text = copy sheet
  while text.contains("\r\n") { text = text.replace("\r\n", "\n") }
  for char in text.replace("\r", "\n").chars {
    if is_visible(char) { found.push(Cell { line, column, char }) }
    if char == '\n' { line += 1 }
    column = match char {
      '\n' => 1
      '\t' => column.round_up(8) + 1
      else => column + max(unicode.char_width(char), if char.is_space() { 1 } else { 0 })
    }
  }

  found
}

fn listed(map: Str) -> List<Listed> {
  map.lines().filter_map(line => {
    words = line.words().list()
    [label, role, "lines", lines, "columns", columns, ..] = words else return none
    (page, number) = pair(label, ".")
    continues: Text? = words.get(7)
    Listed { page, number, role, lines: pair(lines, "-"), columns: pair(columns, "-"), continues }
  })
}

fn pair(text: Str, separator: Str) -> (Int, Int) {
  numbers = text.split_text(separator).map(part => part.to_int() else panic("not a number"))
  (numbers[0], numbers[1])
}

const sample = "BIG NEWS\n\nIt cost £40\nin all.¹\n\n¹ Or so.\n\n- 1 -"

test "the proofreader finds each kind of slip" {
  right = Printout {
    text: "# BIG NEWS\n\nIt cost £40 in all.¹\n\n==== Footnotes ====\n\n[1.3] ¹ Or so.\n",
    removed: "[1.4] - 1 -\n",
    map: """
      Page 1
        [1.]
        [2..]
        [3.]
        [4]

        1.1  headline  lines 1-1  columns 1-8
        1.2  body      lines 3-4  columns 1-11
        1.3  footnote  lines 6-6  columns 1-8
        1.4  footer    lines 8-8  columns 1-5
      """,
  }

  expect fault(sample, right) == none
  (was, now) = each(
    ("£40", "40"),
    ("£40", "£400"),
    ("£40", "£40*"),
    ("It cost £40 in all.¹", "in all.¹ It cost £40"),
    ("[1.3]", "[3.1]"),
    ("[2..]", "[...]"),
    ("[2..]", "[2..] [2]"),
    ("lines 3-4", "lines 3-3"),
    ("columns 1-11", "columns 1-11  continues 1.3"),
  )

  wrong = Printout { ..right, text: right.text.replace(was, now), map: right.map.replace(was, now) }
  expect fault(sample, wrong) is not none
}
