import ./helpers { each_turn, paragraphs_of, run_together, side_by_side }

test "a headline that spans the columns needs no blank row" {
  page = """
    Village hall opens again at long last
    The hall is mended      will open again
    at long last and        on Friday.
    """

  expect paragraphs_of(page) == [
    "# Village hall opens again at long last",
    "The hall is mended at long last and will open again on Friday.",
  ]
}

test "a subheading stays in its column, even after the next column has ended" {
  page = """
    The hall is mended      will be sold at
    at long last.           the door.

    Getting in

    There are two hundred
    tickets, and they
    """

  expect paragraphs_of(page) == [
    "The hall is mended at long last.",
    "## Getting in",
    "There are two hundred tickets, and they will be sold at the door.",
  ]
}

test "a heading can have two lines, and a byline isn't part of it" {
  page = """
    A GREAT DAY FOR
    THE VILLAGE!
    By Jane Smith
    The hall is mended at long last, and opens soon.
    """

  expect paragraphs_of(page) == [
    "# A GREAT DAY FOR THE VILLAGE!",
    "By Jane Smith",
    "The hall is mended at long last, and opens soon.",
  ]
}

test "names, a signature and the first line of a paragraph aren't headings" {
  page = """
    Mrs Jones and Mr Smith of the Parish
    Council were both there on the day.

    The next meeting is to be held in the
    \u{c}hall.

    Jane Smith
    """

  expect not paragraphs_of(page).any(paragraph => paragraph.starts_with("#"))
}

test "a paragraph's first line at the foot of a column isn't a headline" {
  page = """
    The hall is mended      will be sold at
    at long last.           the door.

    Tickets for the day

    Summer fair is back

    The fair is to be held on the green in June.
    """

  expect paragraphs_of(page)[1] == "Tickets for the day will be sold at the door."
}

test "a headline with wide spaces isn't cut at the gutter" {
  page = """
               VILLAGE  HALL  OPENS  AGAIN

    The hall is mended at     will open again on the
    long last and so it       first Friday in June.
    """

  expect paragraphs_of(page)[0] == "# VILLAGE HALL OPENS AGAIN"
}

test "a headline comes out whole, however it's spaced and wherever it stands" {
  headline = each("VILLAGE HALL OPENS AGAIN", "A Good Year for Roses")
  page = """
    {" ".repeat(each(0..30))}{headline.replace(" ", " ".repeat(each(1..=3)))}

    The hall is mended at     will open again on the
    long last and so it       first Friday in June.
    """

  expect paragraphs_of(page) == [
    "# {headline}",
    "The hall is mended at long last and so it will open again on the first Friday in June.",
  ]
}

test "a heading that fills its column may come before lower case" {
  heading = each("OUR NEW VILLAGE WEBSITE", "Our New Village Website")
  expect paragraphs_of("{heading}\n\nashby.example now has all\nof our news.")[0] == "# {heading}"
}

test "a heading at the foot of a column isn't run into its text" {
  page = """
    The hall is mended at      The fair is to be held
    long last, and opens.      on the green in June,
                               and all are welcome to
    SUMMER FAIR RETURNS        come along.
    """

  expect paragraphs_of(page)[1] == "## SUMMER FAIR RETURNS"
}

test "stories read the same, wherever the column ends" {
  galley = """
    The hall is mended at
    long last, and it will
    open again on Friday.

    SUMMER FAIR RETURNS

    The fair is to be held
    on the green in June.

    NEWS FROM THE SCHOOL
    The children have won a
    prize for the garden
    that they made last year.
    """

  lines = galley.lines()
  at = each(2..lines.size - 1)
  (left, right) = (lines[..at], lines[if lines[at].is_empty() { at + 1 } else { at }..])
  rows = List.filled_by(
    lines.size,
    row => (left.get(row) else "").pad_end(30) + (right.get(row) else ""),
  )
  expect paragraphs_of(rows.join("\n")).join(" ").replace("##", "#")
    == paragraphs_of(galley).join(" ")
}

test "capitals at the foot of a page aren't run into the text overleaf" {
  expect paragraphs_of(
    "It is so, and that is all.\n\nSUMMER FAIR RETURNS\n\u{c}The fair is in June."
  ) == ["It is so, and that is all.", "SUMMER FAIR RETURNS", "The fair is in June."]
}

test "a short notice isn't a heading" {
  page = """
    The club met on Monday and agreed     To book a stall, please write
    the plan for the summer fair, to      to fair@ashby.example.org
    be held in July.
                                          Dues for the year are now due,
    For tickets, ring Margaret Hill       and may be left with the clerk
    in the evening on 01632 960123        or sent in the post.

    The hall will be shut in August
    for a new floor.
    """

  expect paragraphs_of(page) == [
    "The club met on Monday and agreed the plan for the summer fair, to be held in July.",
    "For tickets, ring Margaret Hill in the evening on 01632 960123",
    "The hall will be shut in August for a new floor.",
    "To book a stall, please write to fair@ashby.example.org",
    "Dues for the year are now due, and may be left with the clerk or sent in the post.",
  ]
}

const in_columns =
  "The fair is to be held on     and there will be stalls\nthe green in the summer,      for all."

const fair_story =
  "The fair is to be held on the green in the summer, and there will be stalls for all."

fn each_contact() -> Text {
  each(
    "01632 960123",
    "960123",
    "(555) 010-2026",
    "555-1234",
    "+44 20 7946 0123",
    "01 23 45 67 89",
    "jo@ashby.example",
    "www.ashby.example",
    "https://ashby.example/fair/",
    "(ashby.example)",
  )
}

test "a notice is a paragraph of its own, wherever it stands and however it ends" {
  lead = each(
    "For tickets and stalls, please try ",
    "Call us on ",
    "Tel: ",
    "For tickets, try\nthe clerk on ",
  )
  notice = lead + each_contact()
  (before, story_before) = each(("", ""), ("It is so.", "It is so."), (in_columns, fair_story))
  (after, story_after) = each(("Do come.", "Do come."), (in_columns, fair_story))
  expect paragraphs_of("{before}\n\n{notice}\n\n{after}")
    == [story_before, run_together(notice), story_after].filter(text => not text.is_empty())
}

test "a notice can end a sentence from the page before, or be passed over by one" {
  contact = each_contact()
  expect paragraphs_of("For tickets, please ask\u{c}Jo or the clerk on {contact}\n\nDo come.")
    == ["For tickets, please ask Jo or the clerk on {contact}", "Do come."]

  notice = "For tickets and for stalls, please try {contact}"
  story = in_columns.replace("for all.", "for all who ask for one")
  printed = paragraphs_of("{story}\n\n{notice}{each("", "\n\nDo come.")}\u{c}by the end of May.")
  expect printed[0].ends_with("for all who ask for one by the end of May.") and printed[1] == notice
}

test "a heading may end with a year or a figure, and a styled one with an address" {
  heading = each(
    "Our plans for 2027",
    "Our plans for 2026-2027",
    "Our plans for 2026–27",
    "Our plans for year 7 2026 - 2027",
    "Accounts to 2027-03-31",
    "Appeal passes £250,000",
    "Changes to route 101",
    "BOX OFFICE {each_contact()}",
    "Find the Box Office at {each_contact()}",
  )

  expect paragraphs_of("It is so.\n\n{heading}\n\nDo come.")[1] == "# {heading}"
}

test "a heading stays over its notice" {
  expect paragraphs_of("Summer Fair\nCall us on 01632 960123\n\nDo come.")
    == ["# Summer Fair", "Call us on 01632 960123", "Do come."]
}

test "a notice before a heading doesn't take the next column's text" {
  left =
    "The hall is mended at last.\n\nPhotos are at ashby.example\n\nSUMMER FAIR\n\nIt is in June."
  page = side_by_side(
    left,
    "Stalls are free to all who\nask for one by the end of\nMay, or soon after.",
    32,
  )
  expect paragraphs_of(page)[1..3] == ["Photos are at ashby.example", "## SUMMER FAIR"]
}

test "a heading doesn't start in the middle of a word" {
  page = """
    The notice on the door of the    DEN ON THE GRASS AT ALL
    hall says that BALL GAMES        TIMES, and the council says
    AND CYCLING ARE FORBID-          that it means it.
    """

  expect paragraphs_of(page) == [
    "The notice on the door of the hall says that BALL GAMES AND CYCLING ARE FORBID-DEN ON THE GRASS AT ALL TIMES, and the council says that it means it.",
  ]
}

test "a word in capitals is whole, however it's broken over a column or a page" {
  word = "FORBIDDEN"
  at = each(1, 3, 7)
  start = "The notice on the door of the\nhall says¹ that BALL GAMES ARE\n{each("", "AT ALL TIMES STRICTLY ")}"
  note = each("", "\n\n¹ It is new.", "\n\n¹ It is new.\n\nThe old one fell off.")
  rest = each(
    " ON THE GRASS AT ALL\nTIMES, and the council says\nthat it means it.",
    " ON THE GRASS\nAND IN THE CAR PARK\n\nThe council means it.",
    "\n\nThe council says that it means\nit, and will be watching.",
    " ON THE\nGRASS AT ALL\nTIMES.",
  )

  (word_list, hyphen) = each(("", "-"), ("forbidden", ""))
  document = each_turn("{start}{word[..at]}-{note}", word[at..] + rest)
  expected = "{start}{word[..at]}{hyphen}{word[at..]}{rest}".split_text("\n\n").map(run_together)
  printed = paragraphs_of(document, word_list)
  expect printed.split_where(line => line == "==== Footnotes ====")[0] == expected
}

test "capitals are still a heading after any other ending, or below a broken word" {
  fair = "SUMMER FAIR RETURNS TO THE GREEN\n\nThe fair is to be held in June."
  start = "The notice on the door of the\nhall says that games are all"
  document = each(
    each_turn("{start}\n{each("forbid-", "FORBIDDEN", "FORBIDDEN -", "FORBIDDEN.")}", fair),
    "{side_by_side(start, "to be played elsewhere, and\nthat they are FORBID-", 31)}\n\n{fair}",
    "{start}\nFORBID-\nContinued on page 3\u{c}{fair}",
  )

  expect paragraphs_of(document).any(line => line.ends_with("# SUMMER FAIR RETURNS TO THE GREEN"))
}
