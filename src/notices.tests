import ./helpers { paragraphs_of, run_together, side_by_side }

test "a short notice isn't a heading" {
  page = """
    The club met on Monday and agreed     To book a stall, please write
    the plan for the summer fair, to      to fair@ashby.example.org
    be held in July.
                                          Dues for the year are now due,
    For tickets, ring Margaret Hill       and may be left with the clerk
    in the evening on 01632 960123        or sent in the post.

    The hall will be shut in August
    for a new floor.
    """

  expect paragraphs_of(page) == [
    "The club met on Monday and agreed the plan for the summer fair, to be held in July.",
    "For tickets, ring Margaret Hill in the evening on 01632 960123",
    "The hall will be shut in August for a new floor.",
    "To book a stall, please write to fair@ashby.example.org",
    "Dues for the year are now due, and may be left with the clerk or sent in the post.",
  ]
}

const in_columns =
  "The fair is to be held on     and there will be stalls\nthe green in the summer,      for all."

const fair_story =
  "The fair is to be held on the green in the summer, and there will be stalls for all."

fn each_contact() -> Text {
  each(
    "01632 960123",
    "960123",
    "(555) 010-2026",
    "555-1234",
    "+44 20 7946 0123",
    "01 23 45 67 89",
    "jo@ashby.example",
    "www.ashby.example",
    "https://ashby.example/fair/",
    "(ashby.example)",
  )
}

test "a notice is a paragraph of its own, wherever it stands and however it ends" {
  lead = each(
    "For tickets and stalls, please try ",
    "Call us on ",
    "Tel: ",
    "For tickets, try\nthe clerk on ",
  )
  notice = lead + each_contact()
  (before, story_before) = each(("", ""), ("It is so.", "It is so."), (in_columns, fair_story))
  (after, story_after) = each(("Do come.", "Do come."), (in_columns, fair_story))
  expect paragraphs_of("{before}\n\n{notice}\n\n{after}")
    == [story_before, run_together(notice), story_after].filter(text => not text.is_empty())
}

test "a notice can end a sentence from the page before, or be passed over by one" {
  contact = each_contact()
  expect paragraphs_of("For tickets, please ask\u{c}Jo or the clerk on {contact}\n\nDo come.")
    == ["For tickets, please ask Jo or the clerk on {contact}", "Do come."]

  notice = "For tickets and for stalls, please try {contact}"
  story = in_columns.replace("for all.", "for all who ask for one")
  printed = paragraphs_of("{story}\n\n{notice}{each("", "\n\nDo come.")}\u{c}by the end of May.")
  expect printed[0].ends_with("for all who ask for one by the end of May.") and printed[1] == notice
}

test "a heading may end with a year or a figure, and a styled one with an address" {
  heading = each(
    "Our plans for 2027",
    "Our plans for 2026-2027",
    "Our plans for 2026–27",
    "Our plans for year 7 2026 - 2027",
    "Accounts to 2027-03-31",
    "Appeal passes £250,000",
    "Changes to route 101",
    "BOX OFFICE {each_contact()}",
    "Find the Box Office at {each_contact()}",
  )

  expect paragraphs_of("It is so.\n\n{heading}\n\nDo come.")[1] == "# {heading}"
}

test "a heading stays over its notice" {
  expect paragraphs_of("Summer Fair\nCall us on 01632 960123\n\nDo come.")
    == ["# Summer Fair", "Call us on 01632 960123", "Do come."]
}

test "a notice before a heading doesn't take the next column's text" {
  left =
    "The hall is mended at last.\n\nPhotos are at ashby.example\n\nSUMMER FAIR\n\nIt is in June."
  page = side_by_side(
    left,
    "Stalls are free to all who\nask for one by the end of\nMay, or soon after.",
    32,
  )
  expect paragraphs_of(page)[1..3] == ["Photos are at ashby.example", "## SUMMER FAIR"]
}
