import ./helpers {
  expect_reading, fault_in, paragraphs_of, run_together, set_in_columns, side_by_side,
}

test "a masthead's date comes before the story" {
  page = """
    THE ASHBY GAZETTE

    Issue 12                                           March 2024

    The old mill stood empty for      Sam Lee. It opened in May,
    forty years, until a trust        and the wheel now turns on
    was set up to save it by          Sundays.
    """

  expect paragraphs_of(page) == [
    "# THE ASHBY GAZETTE",
    "## Issue 12",
    "## March 2024",
    "The old mill stood empty for forty years, until a trust was set up to save it by Sam Lee. It opened in May, and the wheel now turns on Sundays.",
  ]
}

test "a byline that's set to the right comes before the story" {
  page = """
                      THE OLD MILL TURNS AGAIN

                                         By Jane Smith

    The old mill stood empty for      was opened to visitors in
    forty years, until a trust        May, and the wheel turns on
    was set up to save it. It         Sundays.
    """

  expect paragraphs_of(page) == [
    "# THE OLD MILL TURNS AGAIN",
    "By Jane Smith",
    "The old mill stood empty for forty years, until a trust was set up to save it. It was opened to visitors in May, and the wheel turns on Sundays.",
  ]
}

// In two columns or in three, a sentence runs from the first to the second, in lower case or with a
// name.
fn each_story() -> Text {
  each(
    """
      The old mill stood empty for
      forty years, until a trust
      was set up to save it. It
      was opened to visitors in
      the spring, when the wheel
      turned again at long last.
      Tea is served in the yard,
      and the flour is on sale in
      the shop by the church gate.
      """,
    """
      The old mill stood empty for
      forty years, until a trust
      was set up to save it by
      Sam Lee and some friends of
      his, who opened it up last
      Friday, when the wheel was
      set turning again. Tea is
      served in the yard, and the
      flour is on sale in the shop.
      """,
  )
}

// `text`, over one of the later columns: at its right edge, or else `indent` places in.
fn over_column(text: Str, count: Int, indent: Int) -> Text {
  " ".repeat(34 * each(1..count) + each(indent, 28 - text.size)) + text
}

test "a byline comes before the story, over whichever column it stands" {
  (story, count) = (each_story(), each(2, 3))
  byline = each("By Jane Smith", "by Jane Smith", "BY JANE SMITH", "By Jane Smith, our editor.")

  // At the left edge of double-spaced text, "by Jane Smith" is just the next line.
  (line_end, indent) = each(("\n", 0), ("\n", 3), ("\n\n", 3))
  columns = set_in_columns(story, count).replace("\n", line_end)
  gap = each("\n\n", "\n\n\n")
  expect_reading("THE MILL\n\n{over_column(byline, count, indent)}{gap}{columns}", [
    "# THE MILL",
    byline,
    story,
  ])
}

test "a byline is a paragraph, wherever it stands under its headline" {
  story = each_story()
  byline = "{each("\n", "\n\n")}{" ".repeat(each(0..50))}By Jane Smith"
  expect_reading("{" ".repeat(18)}THE OLD MILL TURNS AGAIN{byline}\n\n{set_in_columns(story, 2)}", [
    "# THE OLD MILL TURNS AGAIN",
    byline,
    story,
  ])
}

test "the lines over a story come from left to right, with their marks" {
  (story, count) = (each_story(), each(2, 3))
  (left, left_mark) = each(("Issue 12", "# "), ("By Jane Smith", ""), ("It is free.", ""))
  (right, right_mark) = each(("March 2024", "# "), ("SPRING", "# "), ("By Sam Lee", ""))
  masthead = left + over_column(right, count, 3)[left.size..]
  page = "THE GAZETTE\n\n{masthead}\n\n{set_in_columns(story, count)}"

  // A heading that's alone over two of three columns is their headline, and has one mark.
  printed = paragraphs_of(page).map(line => line.replace("## ", "# "))
  expect printed == ["# THE GAZETTE", left_mark + left, right_mark + right, run_together(story)]
  expect fault_in(page) == none
}

test "a masthead may have two rows" {
  story = each_story()
  masthead = side_by_side("Issue 12\nFree to every home", "March 2024\n Price 50p", 51)
  expect_reading("{masthead}\n\n{set_in_columns(story, 2)}", [
    "## Issue 12",
    "## Free to every home",
    "## March 2024 Price 50p",
    story,
  ])
}

test "a heading isn't its column's own if the sentence before has nowhere else to go" {
  left = "The old mill stood empty for\nforty years, until a trust\nwas set up to save it by"
  right = "Sam Lee. It opened in May,\nand the wheel now turns on\nSundays."
  page =
    side_by_side("Issue 12\n\n{left}", "{" ".repeat(each(0..16))}Spring Edition\n\n{right}", 34)
  expect_reading(page, ["## Issue 12", "## Spring Edition", "{left} {right}"])
}

test "a date may be beyond the last column, and have a byline under it" {
  story = each_story()
  masthead = "Issue 12".pad_end(each(34, 50, 66, 80)) + "March 2024"
  page = "{masthead}\n\n{" ".repeat(40)}By Jane Smith\n\n{set_in_columns(story, 2)}"
  printed = paragraphs_of(page).map(line => "{line.trim_chars("#").trim()}")
  expect printed[0] == "Issue 12" and printed[3..] == [run_together(story)]
  expect printed[1..3].sorted() == ["By Jane Smith", "March 2024"]
}

test "a sentence runs into the next column past a footnote and a byline" {
  left = "The old mill stood empty¹ for\nforty years, until a trust\nwas set up to save it. It\n\n¹ Or nearly so."
  page = side_by_side("\n\n{left}", "By Jane Smith\n\nwas opened to visitors in\nthe spring.", 34)
  expect paragraphs_of(page)[..2] == [
    "By Jane Smith",
    "The old mill stood empty¹ for forty years, until a trust was set up to save it. It was opened to visitors in the spring.",
  ]
}

test "a narrow last column isn't a sidebar for having a byline over it" {
  left = "The old mill stood empty for\nforty years, until a trust\nwas set up to save it. It"
  page = side_by_side("\n\n{left}", "By Jane Smith\n\nwas opened to\nus all in May.", 34)
  expect_reading(page, ["By Jane Smith", "{left} was opened to us all in May."])
}

test "a story stays under its own heading, however the one beside it ends" {
  (ending, overleaf) = each(
    ("was set up to save it all.", ""),
    ("was set up: see ashby.example", ""),
    ("was set up, and it was then", "opened to all."),
    ("was set up to save it by", "the end of May."),
    ("was set up to save it by", ""),
  )

  mill = "The old mill stood empty for\nforty years, until a trust\n{ending}"
  start = if overleaf.is_empty() { "The fete is" } else { each("The fete is", "Stalls open") }
  fete = "{start} on Friday in the\nhall, and all are welcome.\nPlease bring a bag."
  page = side_by_side("THE MILL\n\n{mill}", "{" ".repeat(each(0, 10))}THE FETE\n\n{fete}", 34)
  expect_reading("{page}\u{c}{overleaf}", ["## THE MILL", "{mill} {overleaf}", "## THE FETE", fete])
}

test "the first lines of two columns aren't read across, though a blank row is under both" {
  (left, right) = each(
    ("The mill is open.\n\nIt was saved at last by", "Sam Lee.\n\nThe wheel turns on Sundays."),
    ("The mill is open.\n\nIt was saved, and then it", "was mended.\n\niPads show how it works."),
    (
      "The old mill was saved by Sam\n\nLee, who gave it back last",
      "Friday, and now the great wheel\n\nturns again on Sundays.",
    ),
  )

  printed = paragraphs_of(side_by_side(left, right, 34)).join(" ")
  expect printed.replace("## ", "") == run_together("{left} {right}")
}
