import ./helpers { fault_in, reading_of }
import ./report
import ./typesetter { Extras }

fn numbered(document: Str, word_list: Str = "", fixes: Str = "") -> Text {
  restored = reading_of(document, word_list, fixes)
  report.part(restored, :text, missing_numbers(restored))
}

test "a block that begins inside a word has its number in front of the whole word" {
  hyphen = each("-", "\u{2010}", "\u{ad}")
  document = "We told the commit{hyphen}\n\u{c}tee about it."
  expect numbered(document, "committee") == "[1.1] We told the [2.1] committee about it.\n"
  expect numbered(document) == "[1.1] We told the [2.1] commit{hyphen}tee about it.\n"
}

test "all the blocks that begin in one word have their numbers in front of it, in order" {
  fixes = "1.1 splits at line 3\n1.1 splits at line 2\n"
  expect numbered("com-\nmit-\ntee.", "committee", fixes) == "[1.1] [1.3] [1.2] committee.\n"
  expect numbered("com-\nmit-\ntee.", "committee", "1.1 is sidebar\n{fixes}")
    == "==== Sidebars ====\n\n[1.1] [1.3] [1.2] committee.\n"
}

test "a number comes after a hanging hyphen, and doesn't stop one from hanging" {
  expect numbered("We like pre-\n\u{c}and post-war homes.")
    == "[1.1] We like pre- [2.1] and post-war homes.\n"
  expect numbered("We like pre-\nand\n\u{c}post-war homes.")
    == "[1.1] We like pre- and [2.1] post-war homes.\n"
  expect numbered("We like mid-\n\u{c}term-\n\u{c}or year-end fairs.")
    == "[1.1] We like [2.1] mid-term- [3.1] or year-end fairs.\n"
  expect numbered("We like the direct-\n\u{c}or co-writing it.", "director")
    == "[1.1] We like the [2.1] director co-writing it.\n"
}

test "a dash at the end of a block keeps no number from its place" {
  expect numbered("We like it -\n\u{c}and so do they.")
    == "[1.1] We like it - [2.1] and so do they.\n"
}

test "a heading of two blocks has one mark and both numbers" {
  expect numbered("BIG\nNEWS\n\nAll is well.", fixes: "1.1 splits at line 2")
    == "# [1.1] BIG [1.3] NEWS\n\n[1.2] All is well.\n"
}

expect numbered("") == ""

// The corrections that make each line of a document a block.
fn splits_at_every_line(document: Str) -> Text {
  var fixes = ""
  for entry in reading_of(document).blocks {
    for line in reverse entry.block.lines[1..] {
      fixes += "{entry.label.text()} splits at line {line.row + 1}\n"
    }
  }

  fixes
}

test "the numbers are where the model has them, even if each line of a newsletter is a block" {
  extras = Extras { has_sidebars: true, has_footnotes: true, has_jumps: true }
  issue = typesetter.issue(each(0..20), extras)
  document = issue.text.first_bytes(3000)
  expect fault_in(document, each(issue.word_list[..], ""), splits_at_every_line(document)) == none
}

table Scrap   | text: Str {
  head        | "re-\n"
  soft_head   | "re\u{ad}\n"
  tail        | "sign "
  line        | "sign.\n"
  conjunction | "and "
  lone_or     | "or\n"
  compound    | "post-war "
  dash        | "-\n"
  capitals    | "FORBID-\n"
  lookalike   | "[1.2] "
  blank_row   | "\n"
  page_end    | "\u{c}"
}

test "the numbers match the model among broken words and hanging hyphens" (scraps: List<Scrap>) {
  document = scraps.map(scrap => scrap.text).join("")
  expect fault_in(document, each("resign reresign reand", ""), splits_at_every_line(document))
    == none
}
