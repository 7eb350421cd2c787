// Stories that are one under another come back whole, each under its own headline.
import ./helpers {
  expect_reading, fault_in, paragraphs_of, run_together, set_in_columns, side_by_side,
}

// In two columns or in three, each column of these stories starts a sentence.
const fete = """
  The fete is on Friday in the
  hall, and all are welcome.
  Please bring a bag or a box.
  There will be cakes, games
  and a band from the school.
  Stalls are free to everyone.
  You may book one for the day
  or for half of it, by asking
  at the shop in Church Lane.
  """

const mill = """
  The old mill stood empty for
  forty years, until a sale.
  It was then given a new roof.
  Visitors first came in May.
  The wheel turns on Sundays,
  if the river is high enough.
  """

test "a story that ends with a web address takes no column from the story below" {
  page = """
    THE SUMMER FETE IS BACK ON THE GREEN THIS YEAR

    The fete is on Friday in the      Stalls may be booked with
    hall, and all are welcome.        the secretary, or on line at
    Please bring a bag.               www.ashbyfete.org.uk/stalls

    THE OLD MILL TURNS AGAIN AFTER FORTY YEARS

    The old mill stood empty for      It was opened to visitors in
    forty years, until a trust        May, and the wheel turns on
    was set up to save it.            Sundays.
    """

  expect paragraphs_of(page) == [
    "# THE SUMMER FETE IS BACK ON THE GREEN THIS YEAR",
    "The fete is on Friday in the hall, and all are welcome. Please bring a bag. Stalls may be booked with the secretary, or on line at www.ashbyfete.org.uk/stalls",
    "# THE OLD MILL TURNS AGAIN AFTER FORTY YEARS",
    "The old mill stood empty for forty years, until a trust was set up to save it. It was opened to visitors in May, and the wheel turns on Sundays.",
  ]
}

test "a story keeps its columns, however the one above it ends" {
  ending = each(
    "at www.ashbyfete.org.uk/stalls",
    "by mail to jo@ashbyfete.org.uk",
    "Jo, who says „Kommt alle her.“",
    "Jo, who says »Kommt alle her.«",
    "at the shop, or else the school",
    "at the shop (but not too late)",
    "at the shop in Church Lane.",
  )

  upper = fete.replace("at the shop in Church Lane.", ending)
  headline = each("THE OLD MILL TURNS AGAIN AFTER FORTY YEARS", "THE MILL", "The Mill")
  margin = " ".repeat(each(0, 36))

  (upper_count, lower_count) = (each(2, 3), each(2, 3))
  (above, below) = (set_in_columns(upper, upper_count), set_in_columns(mill, lower_count))
  expect_reading("FETE\n\n{above}\n\n{margin}{headline}\n\n{below}", [
    "# FETE",
    upper,
    "# {headline}",
    mill,
  ])
}

test "a story that plainly breaks off may go on with a name, past a headline" {
  (ending, joint) = each(("at the shop, or else of the", " "), ("at the shop, or ask any non-", ""))
  upper = fete.replace("at the shop in Church Lane.", ending)
  (first, rest) = (mill.lines()[..3].join("\n"), mill.lines()[3..].join("\n"))
  expect_reading("{set_in_columns(upper, 2)}\n\nTHE MILL\n\n{set_in_columns(mill, 2)}", [
    upper + joint + rest,
    "# THE MILL",
    first,
  ])
}

// In two columns or in three, a sentence runs from each column of this story to the next.
const key = """
  The key to the hall has been
  missing since the whist drive
  that was held at Christmas by
  the friends of the school, so
  please hand it in at the shop,
  where no one will ask you how
  you came by it or why it took
  you until now to look in the
  pockets of your winter coat.
  """

test "a short headline parts two stories that share a gutter" {
  page = """
    HALL

    The hall is mended      will open again
    at long last and        on Friday.

                            Summer Fair

    The fair is to be       green, on the first
    held on the village     Saturday in June.
    """

  expect paragraphs_of(page) == [
    "# HALL",
    "The hall is mended at long last and will open again on Friday.",
    "# Summer Fair",
    "The fair is to be held on the village green, on the first Saturday in June.",
  ]
}

test "a short headline that starts with a sum, or is a question, parts two stories" {
  page = """
    FETE ON FRIDAY

    The fete is on Friday in the      Stalls may be booked with
    hall, and all are welcome.        the secretary, who is in the
    Please bring a bag.               office on Mondays.

    £5,000 FOR THE MILL

    The old mill stood empty for      It was opened to visitors in
    forty years, until a trust        May, and the wheel turns on
    was set up to save it.            Sundays.

    Who has the key?

    The key to the hall has been      Please hand it in at the shop,
    missing since the whist drive     where no questions at all will
    that was held at Christmas.       be asked.
    """

  expect paragraphs_of(page) == [
    "# FETE ON FRIDAY",
    "The fete is on Friday in the hall, and all are welcome. Please bring a bag. Stalls may be booked with the secretary, who is in the office on Mondays.",
    "# £5,000 FOR THE MILL",
    "The old mill stood empty for forty years, until a trust was set up to save it. It was opened to visitors in May, and the wheel turns on Sundays.",
    "# Who has the key?",
    "The key to the hall has been missing since the whist drive that was held at Christmas. Please hand it in at the shop, where no questions at all will be asked.",
  ]
}

fn each_loud_line() -> Text {
  each(
    "£5,000 FOR THE MILL",
    "BY THE OLD MILL STREAM",
    "MILL SOLD TO LEE & CO.",
    "...AND FINALLY:",
    "CASH FOR THE MILL",
    "Who saved the mill?",
    "Mill saved!",
    "£5,000 is raised for the mill in just one day!",
  )
}

test "a line in capitals, a question or an exclamation heads the columns below it" {
  headline = each_loud_line()
  margin = " ".repeat(each(0, 37))
  (upper, lower) = each((fete, mill), (key, mill), (fete, key), (key, key))
  above = set_in_columns(upper, each(2, 3))
  below = set_in_columns(lower, each(2, 3), pitch: each(34, 38))
  expect_reading("{above}\n\n{margin}{headline}\n\n{below}", [upper, "# {headline}", lower])
}

test "a loud line is a headline after a story with no full stop, and over a byline or subheadings" {
  headline = each_loud_line()
  upper = fete.replace("at the shop in Church Lane.", "at www.ashbyfete.org.uk/stalls")
  start = "{set_in_columns(upper, 2)}\n\n{headline}\n\n"
  byline = each("By Jane Smith", "BY JANE SMITH")
  expect_reading("{start}{byline}\n\n{set_in_columns(key, 2)}", [
    upper,
    "# {headline}",
    byline,
    key,
  ])
  expect_reading(start + side_by_side("THE MILL\n\n{mill}", "THE KEY\n\n{key}", 34), [
    upper,
    "# {headline}",
    "## THE MILL",
    mill,
    "## THE KEY",
    key,
  ])
}

test "a notice between two stories parts them, and stays a paragraph" {
  notice = each("Call us on 01632 960123", "See www.ashby.example!", "Do ring 01632 960123!")
  expect_reading("{set_in_columns(fete, 2)}\n\n{notice}\n\n{set_in_columns(key, 2)}", [
    fete,
    notice,
    key,
  ])
}

// The story is set in two columns, with the line and its blank rows across both.
test "a line that a sentence runs past doesn't part the columns" {
  line = each("£5,000 FOR THE MILL", "Who saved the mill?")
  (start, rest) = (key.lines()[..3].join("\n"), key.lines()[3..].join("\n"))
  (top_left, low_left, top_right, low_right) = each(
    (start, rest, mill, mill),
    (mill, start, rest, mill),
    (mill, mill, start, rest),
    (start, rest, start, rest),
  )

  above = side_by_side(top_left, top_right, 34)
  below = side_by_side(low_left, low_right, 34)
  expect paragraphs_of("{above}\n\n{line}\n\n{below}").join(" ")
    == run_together([top_left, line, low_left, top_right, low_right].join(" "))
}

test "a question inside a column doesn't part the columns" {
  left = "{mill}\n\nWho has the key?\n\n{key}"
  box = "+--------+\n| Tea at |\n| four.  |\n+--------+\n"
  right = each(mill, "{mill}\n{box}{mill}", "{fete}\n{mill}")
  expect paragraphs_of(side_by_side(left, right, 34))[1] == "Who has the key?"
}

test "a short headline parts a story of one row from the next" {
  page = """
    The supper will be held      on the first Friday in       May.

    Library opens late again

    The library will stay        Members asked for the        pleased that the council
    open until eight on          change in a survey last      has now found the money
    Thursdays from now on.       autumn, and they are         to pay for it.
    """

  expect paragraphs_of(page) == [
    "The supper will be held on the first Friday in May.",
    "# Library opens late again",
    "The library will stay open until eight on Thursdays from now on. Members asked for the change in a survey last autumn, and they are pleased that the council has now found the money to pay for it.",
  ]
}

// The lines of a story, one for each column.
fn each_row(count: Int) -> Text {
  if count == 2 {
    each(
      "The supper will be held\non the first Friday in May.",
      "The supper is to be held on\nFriday in the village hall.",
      "The supper is on Friday.\nAll of you are welcome.",
      "The supper will be on Fri-\nday in the village hall.",
    )
  } else {
    each(
      "The supper will be held\non the first Friday in\nMay.",
      "The supper will be held\non the very first Fri-\nday in May.",
      "The supper will be on Fri-\nday, at the home of Sam\nLee in Church Lane.",
    )
  }
}

test "a headline parts two stories, though either has only one row" {
  headline = each("Library opens late again", "THE MILL", "£5,000 FOR THE MILL", "Who saved it?")
  margin = " ".repeat(each(0, 37))
  count = each(2, 3)
  library =
    "The library is now open\nuntil eight o'clock{if count == 2 { " " } else { "\n" }}on Fridays."
  (upper, lower) = (each_row(count), each(key, library))
  (start, first) = each(("", List<Text>()), ("SUPPER\n\n", ["# SUPPER"]))
  page =
    "{start}{set_in_columns(upper, count)}\n\n{margin}{headline}\n\n" + set_in_columns(lower, count)

  expect paragraphs_of(page, "friday")
    == first + [upper.replace("-\n", ""), "# {headline}", lower].map(run_together)
  expect fault_in(page) == none
}

test "two headlines, one under the other, part a story of one row from the next" {
  row = each_row(2)
  page = "{set_in_columns(row, 2)}\n\nVILLAGE NEWS\n\nThe Lost Key\n\n{set_in_columns(key, 2)}"
  expect paragraphs_of(page, "friday")
    == [row.replace("-\n", ""), "# VILLAGE NEWS", "# The Lost Key", key].map(run_together)
}

test "the second line of a double-spaced column isn't a headline" {
  right = "and so we all thank Jane\nSmith and the Ashby Band!\n{mill}"
  page = side_by_side("Thanks\n\n{key}", right, 34).replace("\n", "\n\n")
  expect paragraphs_of(page).any(line => line.contains("thank Jane Smith and the Ashby Band!"))
}
