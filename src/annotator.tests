// Writes the blocks' numbers into a finished report, as a reader with a pencil would, from the
// words of README.md and NOTES.md. It's a slow model for numbering.stet, and shares no code with
// it.
import ./block { Section }
import ./reading { Reading }

const titles: List<(Section, Text)> = [
  (:prose, ""),
  (:sidebars, "==== Sidebars ===="),
  (:footnotes, "==== Footnotes ===="),
  (:removed, "==== Removed headers and footers ===="),
]

// A report, and how many of its bytes have been read.
data Finger { report: Str, at: Int = 0 }

// Moves past any blanks and then `expected`, and returns where that began.
fn Finger.pass(edit self, expected: Str) -> Int {
  while @report.get(@at) == ' ' or @report.get(@at) == '\n' { @at += 1 }
  start = @at
  if @report[start..].starts_with(expected) {
    @at += expected.size
    return start
  }

  for hyphen in ["-", "\u{2010}", "\u{ad}"] {
    if expected.strip_suffix(hyphen) is some(stem) and @report[start..].starts_with(stem) {
      @at += stem.size
      return start
    }
  }

  panic("the report doesn't go on with {expected}")
}

// `report` is the whole report on `restored`, without --numbers.
pub fn numbered(report: Str, restored: Reading) -> Text {
  var written = "", copied = 0
  for (place, number) in places(report, restored) {
    var start = place
    while start > 0 and report[start - 1] is not ' ' | '\n' { start -= 1 }
    written += "{report[copied..start]}{number} "
    copied = start
  }

  written + report[copied..]
}

// Where the text of each block begins, unless its number is there already.
fn places(report: Str, restored: Reading) -> List<(Int, Text)> {
  var finger = Finger { report }, found = List<(Int, Text)>()
  for (section, title) in titles {
    passages = restored.passages.filter(passage => passage.role.section == section)
    if not passages.is_empty() { _ = finger.pass(title) }
    for passage in passages {
      if passage.role is :headline { _ = finger.pass("# ") }
      if passage.role is :subheading { _ = finger.pass("## ") }
      for index, label in passage.labels {
        number = "[{label.page}.{label.number}]"
        is_there = index == 0 and section is not :prose
        if is_there { _ = finger.pass(number) }

        entry =
          restored.blocks.first_where(listed => listed.label == label) else panic("not listed")
        for at, word in entry.block.lines.flat_map(line => line.words) {
          place = finger.pass(word.text)
          if at == 0 and not is_there { found.push((place, number)) }
        }
      }
    }
  }

  found
}
