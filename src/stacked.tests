// Stories that are one under another come back whole, each under its own headline.
import ./helpers { fault_in, paragraphs_of, run_together, set_in_columns }

// In two columns or in three, each column of these stories starts a sentence.
const fete = """
  The fete is on Friday in the
  hall, and all are welcome.
  Please bring a bag or a box.
  There will be cakes, games
  and a band from the school.
  Stalls are free to everyone.
  You may book one for the day
  or for half of it, by asking
  at the shop in Church Lane.
  """

const mill = """
  The old mill stood empty for
  forty years, until a sale.
  It was then given a new roof.
  Visitors first came in May.
  The wheel turns on Sundays,
  if the river is high enough.
  """

// Expects each part as a paragraph of the text, in this order.
fn expect_reading(document: Str, parts: [Text]) {
  expect paragraphs_of(document) == parts.map(run_together)
  expect fault_in(document) == none
}

test "a story keeps its columns, however the one above it ends" {
  ending = each(
    "at www.ashbyfete.org.uk/stalls",
    "by mail to jo@ashbyfete.org.uk",
    "Jo, who says „Kommt alle her.“",
    "Jo, who says »Kommt alle her.«",
    "at the shop, or else the school",
    "at the shop (but not too late)",
    "at the shop in Church Lane.",
  )

  upper = fete.replace("at the shop in Church Lane.", ending)
  headline = each("THE OLD MILL TURNS AGAIN AFTER FORTY YEARS", "THE MILL", "The Mill")
  margin = " ".repeat(each(0, 36))

  // A third column with nothing under it would be beside the headline, and not above it.
  (upper_count, lower_count) = each((2, 2), (2, 3), (3, 3))
  (above, below) = (set_in_columns(upper, upper_count), set_in_columns(mill, lower_count))
  expect_reading("FETE\n\n{above}\n\n{margin}{headline}\n\n{below}", [
    "# FETE",
    upper,
    "# {headline}",
    mill,
  ])
}

test "a story that plainly breaks off may go on with a name, past a headline" {
  (ending, joint) = each(("at the shop, or else of the", " "), ("at the shop, or ask any non-", ""))
  upper = fete.replace("at the shop in Church Lane.", ending)
  (first, rest) = (mill.lines()[..3].join("\n"), mill.lines()[3..].join("\n"))
  expect_reading("{set_in_columns(upper, 2)}\n\nTHE MILL\n\n{set_in_columns(mill, 2)}", [
    upper + joint + rest,
    "# THE MILL",
    first,
  ])
}
