import ./helpers { reading_of }
import ./report

const two_stories = """
  SPORT

  The first team won all of       Bowls
  its games in April, and is
  now top of the league.          The green opens in May, and
                                  new members are welcome.

  NEWS FROM THE COUNCIL AND FROM ITS COMMITTEES

  The council met on Monday and   Bins will be emptied a day
  voted to mend the old bridge.   late in the week of Easter.
  """

const gazette: [u8] = embed "../example/gazette.txt"

// The passages in their order, each as its blocks' numbers.
fn outline(document: Str, fixes: Str) -> Text {
  passages = reading_of(document, fixes: fixes).passages
  passages.map(passage => passage.labels.map(label => label.text()).join("+")).join(" ")
}

// The same for the example newsletter, without the headers and footers that it starts with.
fn gazette_outline(fixes: Str) -> Text {
  passages = outline(gazette.utf8_lossy(), fixes)
  passages.words().filter(passage => passage is not "1.1" | "1.7" | "2.1" | "2.7").join(" ")
}

fn text_of(document: Str, fixes: Str) -> Text {
  report.part(reading_of(document, fixes: fixes), :text)
}

expect outline(two_stories, "") == "1.1 1.2 1.3 1.4 1.5 1.6+1.7"
expect gazette_outline("") == "1.2 1.3+1.5+2.2+2.3 2.4 2.5+2.6 1.4 1.6"

test "the role that a block already has changes nothing" {
  expect gazette_outline("1.5 is body\n1.6 is sidebar") == gazette_outline("")
}

test "a block that stays in the stories divides its passage" {
  expect gazette_outline("1.5 is subheading") == "1.2 1.3 1.5 2.2+2.3 2.4 2.5+2.6 1.4 1.6"
  expect gazette_outline("2.4 is body") == gazette_outline("")
}

test "a passage closes over a block that leaves it, which is printed by its number" {
  expect gazette_outline("1.5 is sidebar") == "1.2 1.3+2.2+2.3 2.4 2.5+2.6 1.4 1.5 1.6"
  expect gazette_outline("1.3 is sidebar") == "1.2 1.5+2.2+2.3 2.4 2.5+2.6 1.3 1.4 1.6"
  expect gazette_outline("2.4 is jump") == "1.2 1.3+1.5+2.2+2.3 2.5+2.6 1.4 1.6 2.4"
}

test "a heading enters after the nearest story block, and body after that one's passage" {
  expect gazette_outline("1.6 is subheading") == "1.2 1.3+1.5 1.6 2.2+2.3 2.4 2.5+2.6 1.4"
  expect gazette_outline("1.6 is body") == "1.2 1.3+1.5+2.2+2.3 1.6 2.4 2.5+2.6 1.4"
  expect outline(gazette.utf8_lossy(), "2.1 is headline").starts_with("1.2 1.3+1.5 2.1 2.2+2.3")
  expect outline(gazette.utf8_lossy(), "1.1 is body").starts_with("1.1 1.2 1.3+")
}

test "a word that's no longer broken off is mended only on evidence" {
  document = "The plans go to the commit-\n\u{c}Spring\n\u{c}tee in May.\n\nThe committee meets."
  expect text_of(document, "2.1 is header").starts_with("The plans go to the committee in May.")
  expect text_of(document.replace("committee", "council"), "2.1 is header")
    .starts_with("The plans go to the commit-tee in May.")
}

test "the first line that can't be carried out is the one that's refused" {
  ending = each("\n", "\r\n", "\r")
  fixes = ["\u{feff}# Fixes", "", "1.1 is body", "1.8 is body", "what?"].join(ending)
  expect outline(two_stories, fixes) fails Refusal {
    line_number: 4,
    problem: :unknown_block(Label { page: 1, number: 8 }),
  }
}

// Why the example newsletter can't be corrected so, or none.
fn problem_with(fixes: Str) -> Problem? {
  _ = gazette_outline(fixes) catch refusal { return refusal.problem }
  none
}

test "a block takes the rest of its passage, and what it displaces comes next" {
  expect gazette_outline("2.5 continues 1.5") == "1.2 1.3+1.5+2.5+2.6 2.2+2.3 2.4 1.4 1.6"
  expect gazette_outline("2.2 continues 2.5") == "1.2 1.3+1.5 2.4 2.5+2.2+2.3 2.6 1.4 1.6"
  expect gazette_outline("2.3 continues 1.3") == "1.2 1.3+2.3 1.5+2.2 2.4 2.5+2.6 1.4 1.6"
  expect gazette_outline("2.2 continues 1.5") == gazette_outline("")
}

test "continuing nothing only divides" {
  expect gazette_outline("2.2 continues nothing") == "1.2 1.3+1.5 2.2+2.3 2.4 2.5+2.6 1.4 1.6"
  expect gazette_outline("2.5 continues nothing") == gazette_outline("")
}

test "passages outside the stories can be joined, and are printed by their first blocks" {
  document = gazette.utf8_lossy()
  expect outline(document, "1.1 continues 2.1").ends_with(" 1.4 1.6 1.7 2.1+1.1 2.7")
  expect text_of(document, "1.4 is sidebar\n1.4 continues 1.6").ends_with(
    "[1.6] DIARY\n\n5 April: Hall opens\n\n1 June: Summer fair\n\n¹ The roof alone took a year.\n"
  )
}

test "a block can't continue one of another role, or one that would move with it" {
  expect problem_with("1.5 continues 1.6") == :different_roles(:body, :sidebar)
  expect problem_with("1.1 continues 1.7") == :different_roles(:header, :footer)
  expect problem_with("1.5 continues 1.5") == :moves_too(Label { page: 1, number: 5 })
  expect problem_with("1.5 continues 2.3") == :moves_too(Label { page: 2, number: 3 })
  expect problem_with("1.5 continues 3.1") == :unknown_block(Label { page: 3, number: 1 })
}

test "the end of a word is no evidence once it's joined to its start" {
  document = "It was a re-\ncover, not a pre-\n\u{c}NEWS\n\nAll is well.\n\u{c}recover of any kind."
  expect text_of(document, "3.1 continues nothing").starts_with("It was a recover, not a pre-\n")
  expect text_of(document, "3.1 continues nothing\n3.1 continues 1.1")
    .starts_with("It was a re-cover, not a pre-recover of any kind.")
}

test "body takes the rest of its passage to after another's whole passage" {
  expect gazette_outline("2.2 follows 2.5") == "1.2 1.3+1.5 2.4 2.5+2.6 2.2+2.3 1.4 1.6"
  expect gazette_outline("2.6 follows 1.3") == "1.2 1.3+1.5+2.2+2.3 2.6 2.4 2.5 1.4 1.6"
  expect gazette_outline("2.2 follows 1.3") == gazette_outline("2.2 continues nothing")
  expect gazette_outline("2.3 follows nothing") == "2.3 1.2 1.3+1.5+2.2 2.4 2.5+2.6 1.4 1.6"
}

test "a subheading takes all up to the next heading, and a headline up to the next headline" {
  expect outline(two_stories, "1.3 follows nothing") == "1.3 1.4 1.1 1.2 1.5 1.6+1.7"
  expect outline(two_stories, "1.1 follows 1.6") == "1.5 1.6+1.7 1.1 1.2 1.3 1.4"
  expect outline(two_stories, "1.1 is subheading\n1.1 follows 1.4") == "1.3 1.4 1.1 1.2 1.5 1.6+1.7"
  expect outline(two_stories, "1.5 follows 1.1") == "1.1 1.5 1.6+1.7 1.2 1.3 1.4"
}

test "a heading in two blocks takes its text along" {
  expect outline(two_stories, "1.2 is headline\n1.2 continues 1.1\n1.1 follows 1.6")
    == "1.5 1.6+1.7 1.1+1.2 1.3 1.4"
}

test "only a story block can follow, and only another that stays behind" {
  sidebar = Problem.not_in_stories(Label { page: 1, number: 6 }, :sidebar)
  expect problem_with(each("1.6 follows 1.3", "1.3 follows 1.6", "1.6 follows nothing")) == sidebar
  expect problem_with("{each("1.2", "1.3", "2.3")} follows 2.3")
    == :moves_too(Label { page: 2, number: 3 })
}

test "a new block has its page's next number, and comes straight after the old one" {
  expect gazette_outline("1.3 splits at line 12\n1.3 splits at line 7\n2.5 splits at line 9")
    == "1.2 1.3+1.9+1.8+1.5+2.2+2.3 2.4 2.5+2.8+2.6 1.4 1.6"
  expect gazette_outline("1.6 splits at line 11\n1.8 splits at line 12\n1.8 is footnote")
    == "1.2 1.3+1.5+2.2+2.3 2.4 2.5+2.6 1.4 1.6+1.9 1.8"
}

test "a new block is last in its page's list, so that's where it enters the stories from" {
  expect gazette_outline("1.3 splits at line 12\n1.8 is jump\n1.8 is subheading")
    == "1.2 1.3+1.5 1.8 2.2+2.3 2.4 2.5+2.6 1.4 1.6"
}

test "a split has to leave words on both sides" {
  expect problem_with("1.3 splits at line {each(0, 1, 5, 14, 999)}")
    == :empty_part(Label { page: 1, number: 3 })
  expect problem_with("1.3 splits at line {each(6, 11, 13)}") == none
}

test "a split alone leaves the text as it was" {
  document = gazette.utf8_lossy()
  fixes = each(
    "1.3 splits at line {each(6..=13)}",
    "1.5 splits at line {each(6..=15)}",
    "1.6 splits at line {each(11, 12)}",
  )

  expect text_of(document, fixes) == text_of(document, "")
}

test "a split keeps a blank row after a full line, and a sidebar's sentence" {
  document = """
    The hall is open again at last.

    Tickets are sold at the door.

    +----------------------+
    | Ring the clerk if it |
    | rains, or ask for    |
    | Margaret Hill or for |
    | John Hill instead.   |
    +----------------------+
    """

  expect text_of(document, each("1.1 splits at line 3", "1.2 splits at line 8")) == """
    The hall is open again at last.

    Tickets are sold at the door.

    ==== Sidebars ====

    [1.2] Ring the clerk if it rains, or ask for Margaret Hill or for John Hill instead.

    """
}

test "a sentence closes over a caption with blank rows around it" {
  document = """
    The hall was opened last week by

    (the hall, as it was in 1910).

    Margaret Hill, who cut the tape.
    """

  expect text_of(document, "1.1 splits at line 3\n1.2 splits at line 5\n1.2 is sidebar")
    .starts_with("The hall was opened last week by Margaret Hill, who cut the tape.\n")
}
