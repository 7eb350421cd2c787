// A column that has nothing of the next story under it is read with the story that it belongs to.
import ./helpers {
  expect_reading, fault_in, map_of, paragraphs_of, run_together, set_in_columns, side_by_side,
}

test "a story runs up into a last column, past its headline in capitals" {
  page = """
    THE SUMMER FETE IS BACK ON THE GREEN THIS YEAR

    The fete is on Friday in the      Stalls may be booked with         wheel turns on Sundays, if
    hall, and all are welcome.        the secretary, who is in the      the river is high enough to
    Please bring a bag.               office on Mondays.                drive it.

    THE OLD MILL TURNS AGAIN

    The old mill stood empty for      It was opened to visitors in
    forty years, until a trust        May, with a new roof and new
    was set up to save it.            floors, and now its great
    """

  expect paragraphs_of(page) == [
    "# THE SUMMER FETE IS BACK ON THE GREEN THIS YEAR",
    "The fete is on Friday in the hall, and all are welcome. Please bring a bag. Stalls may be booked with the secretary, who is in the office on Mondays.",
    "# THE OLD MILL TURNS AGAIN",
    "The old mill stood empty for forty years, until a trust was set up to save it. It was opened to visitors in May, with a new roof and new floors, and now its great wheel turns on Sundays, if the river is high enough to drive it.",
  ]
}

// Each three lines of these are a column.
const fete = """
  The fete is on Friday in the
  hall, and all are welcome.
  Please bring a bag or a box.
  Stalls may be booked with
  the secretary, who is in the
  office on Monday mornings.
  """

const mill = """
  The old mill stood empty for
  forty years, until a trust
  was set up to save it. It
  was opened to visitors in
  May, with a new roof and new
  floors, and a new mill wheel.
  """

const wheel = """
  that turns on Sundays, when
  the river is high enough to
  drive it, and grinds flour.
  """

const tea_room = """
  The tea room is open all day
  long, and sells cakes that
  are made at home by members.
  """

fn each_headline() -> Text {
  each(
    "THE OLD MILL TURNS AGAIN",
    "The Old Mill Turns Again",
    "The old mill turns again",
    "The old mill turns again, after forty years",
    "The old mill turns again, after forty years in which it stood empty by the river",
    "£5,000 FOR THE MILL",
    "Who saved the mill?",
  )
}

fn set_by_threes(story: Str) -> Text { set_in_columns(story, story.lines().size / 3) }

fn stack(upper: Str, headline: Str, lower: Str) -> Text {
  "FETE\n\n{set_by_threes(upper)}\n\n{headline}\n\n{set_by_threes(lower)}"
}

test "last columns finish the story below that breaks off, whatever its headline is" {
  headline = each_headline()
  (start, rest) = (mill.trim_suffix("."), each(wheel, "{wheel}\n{tea_room}"))
  later: List<Text> = each([], ["# TEA", fete])
  more = if later.is_empty() { "" } else { "\n\nTEA\n\n{set_by_threes(fete)}" }
  parts: List<Text> = ["# FETE", fete, "# {headline}", "{start} {rest}"]
  expect_reading(stack("{fete}\n{rest}", headline, start) + more, parts + later)
}

test "last columns finish the story below, past the footnotes of either story" {
  headline = each_headline()
  start = mill.trim_suffix(".")
  note = "\n\n{" ".repeat(34)}¹ So we are told"
  (upper_note, lower_note) = each((note, ""), ("", note))
  page = "{set_by_threes("{fete}\n{wheel}")}{upper_note}\n\n{headline}\n\n{set_by_threes(start)}"
  expect paragraphs_of(page + lower_note)[..4]
    == [fete, "# {headline}", "{start} {wheel}", "==== Footnotes ===="].map(run_together)
}

test "a column in lower case stays in its story if the one below has a column under it" {
  upper = "{fete.replace("Monday mornings.", "Mondays at 9 a.m.")}\nor soon after, if\nthe bus is late, as\nit often is."
  start = "{tea_room}\n{tea_room}\n{tea_room.trim_suffix(".")}"
  headline = each_headline()
  expect_reading(stack(upper, headline, start), ["# FETE", upper, "# {headline}", start])
}

test "a third column is read before a headline in lower case" {
  page = """
    THE SUMMER FETE IS BACK ON THE GREEN THIS YEAR, WITH MORE STALLS THAN IT HAS EVER HAD BEFORE

    The fete is on Friday in the      booked with the secretary,        office on Mondays, and will
    hall, and all are welcome.        who is always glad to hear        take your money. Please bring
    Stalls and tables may be          from you. She is in the           a bag for what you buy.

    The old mill turns again

    The old mill stood empty for      It was opened to visitors in
    forty years, until a trust        May, and the wheel turns on
    was set up to save it.            Sundays.
    """

  expect paragraphs_of(page) == [
    "# THE SUMMER FETE IS BACK ON THE GREEN THIS YEAR, WITH MORE STALLS THAN IT HAS EVER HAD BEFORE",
    "The fete is on Friday in the hall, and all are welcome. Stalls and tables may be booked with the secretary, who is always glad to hear from you. She is in the office on Mondays, and will take your money. Please bring a bag for what you buy.",
    "# The old mill turns again",
    "The old mill stood empty for forty years, until a trust was set up to save it. It was opened to visitors in May, and the wheel turns on Sundays.",
  ]
}

test "a third column that starts with a capital is read before a headline in title case" {
  page = """
    THE SUMMER FETE IS BACK ON THE GREEN THIS YEAR, WITH MORE STALLS THAN IT HAS EVER HAD BEFORE

    The fete is on Friday in the      booked with the secretary,        The office opens on Mondays,
    hall, and all are welcome.        who is always glad to hear        to take your money. Please
    Stalls and tables may be          from anyone who can help us.      bring a bag for what you buy.

    The Old Mill Turns Again

    The old mill stood empty for      It was opened to visitors in
    forty years, until a trust        May, and the wheel turns on
    was set up to save it.            Sundays.
    """

  expect paragraphs_of(page) == [
    "# THE SUMMER FETE IS BACK ON THE GREEN THIS YEAR, WITH MORE STALLS THAN IT HAS EVER HAD BEFORE",
    "The fete is on Friday in the hall, and all are welcome. Stalls and tables may be booked with the secretary, who is always glad to hear from anyone who can help us. The office opens on Mondays, to take your money. Please bring a bag for what you buy.",
    "# The Old Mill Turns Again",
    "The old mill stood empty for forty years, until a trust was set up to save it. It was opened to visitors in May, and the wheel turns on Sundays.",
  ]
}

// A story of three or four columns, into each of which a sentence may run.
fn each_wide_story() -> Text {
  run_on = "{fete.trim_suffix(".")}\n{wheel}"
  each(
    "{fete}\n{tea_room}",
    run_on,
    "{run_on}\n{tea_room}",
    "{fete}\n{tea_room.trim_suffix(".")}\n{wheel}",
  )
}

test "last columns stay with the story above, whatever the next headline is" {
  (upper, headline) = (each_wide_story(), each_headline())
  lower = each(mill, mill.trim_suffix("."), "{mill}\n{tea_room}")
  expect_reading(stack(upper, headline, lower), ["# FETE", upper, "# {headline}", lower])
}

test "the case of a narrower story's headline changes nothing else in the text or the map" {
  (upper, headline) = (each_wide_story(), "The old mill turns again")
  byline = each("", "\n\nBy Jane Smith")
  (quiet, loud) =
    (stack(upper, headline + byline, mill), stack(upper, headline.upper_ascii() + byline, mill))
  expect paragraphs_of(quiet)
    == paragraphs_of(loud).map(line => line.replace(headline.upper_ascii(), headline))
  expect map_of(quiet) == map_of(loud)
}

test "each of three stories keeps its columns, though each is narrower than the last" {
  (upper, middle) = ("{fete}\n{mill}", "{mill}\n{tea_room}")
  (first, second) = (each_headline(), each("Stalls", "STALLS"))
  expect_reading("{stack(upper, first, middle)}\n\n{second}\n\n{set_by_threes(fete)}", [
    "# FETE",
    upper,
    "# {first}",
    middle,
    "# {second}",
    fete,
  ])
}

test "each of three stories keeps its columns, though the middle one is the narrowest" {
  upper = each_wide_story()
  lower = "{tea_room}\n{fete}"
  (first, second) = (each("The mill", "THE MILL"), each("Stalls", "STALLS", "Who has a stall?"))
  expect_reading("{stack(upper, first, mill)}\n\n{second}\n\n{set_by_threes(lower)}", [
    "# FETE",
    upper,
    "# {first}",
    mill,
    "# {second}",
    lower,
  ])
}

test "a third column stays above, while a fourth finishes the story below" {
  (upper, headline, start) = ("{fete}\n{tea_room}", each_headline(), mill.trim_suffix("."))
  expect_reading(stack("{upper}\n{wheel}", headline, start), [
    "# FETE",
    upper,
    "# {headline}",
    "{start} {wheel}",
  ])
}

test "a third column in lower case stays above, if the story below has ended" {
  upper = "{fete}\n{wheel}"
  headline = each_headline()
  expect paragraphs_of(stack(upper, headline, mill)).join(" ")
    == run_together("# FETE {upper} # {headline} {mill}")
}

test "a paragraph that starts at the foot of the second column runs on into the third" {
  second = "Stalls may be booked now.\n\nThe mill has a great wheel"
  upper = "{tea_room}\n{second}\n{wheel}"
  headline = each_headline()
  expect_reading(stack(upper, headline, mill), [
    "# FETE",
    "{tea_room} Stalls may be booked now.",
    "The mill has a great wheel {wheel}",
    "# {headline}",
    mill,
  ])
}

test "a story of one row keeps its last column, and so does one over a single wide column" {
  row = "The supper will be held\non the first Friday in May.\nAll of you are welcome to it."
  wide = "The old mill stood empty for forty years, until a trust was\nset up to save it."
  (upper, lower, count) = each((row, mill, 2), ("{fete.trim_suffix(".")}\n{wheel}", wide, 1))
  headline = each("THE MILL", "The mill")
  page = "{set_in_columns(upper, 3)}\n\n{headline}\n\n{set_in_columns(lower, count)}"
  expect_reading(page, [upper, "# {headline}", lower])
}

// The two stories, with a third column that starts level with the first.
fn beside_stories(headline: Str, column: Str) -> Text {
  side_by_side("{set_by_threes(fete)}\n\n{headline}\n\n{set_by_threes(mill)}", column, 68)
}

test "a third column stays above, though another story is under it" {
  headline = each("THE MILL", "The mill")
  expect_reading(beside_stories(headline, "{tea_room}\n\nStalls\n\n{fete}"), [
    "{fete} {tea_room}",
    "# {headline}",
    mill,
    "## Stalls",
    fete,
  ])
}

test "a third column stays above, though a footnote or a paragraph is at the foot of the page" {
  headline = each("THE MILL", "The mill")
  foot = each("¹ So we are told.", "Printed in Ashby, by Sam.")
  page = beside_stories(headline, "{tea_room}{"\n".repeat(9)}{foot}")
  expect paragraphs_of(page)[..2] == [run_together("{fete} {tea_room}"), "# {headline}"]
  expect fault_in(page) == none
}

test "a column with its own heading is read after both stories, and so is one beside both" {
  (column, parts): (Text, List<Text>) = each(
    (
      "Teas\nThe tea room is open all day\nlong, and sells cakes.",
      ["## Teas", "The tea room is open all day long, and sells cakes."],
    ),
    ("{tea_room}\n{fete}", ["{tea_room} {fete}"]),
  )

  expect paragraphs_of(beside_stories("The mill", column)).join(" ")
    == run_together("{fete} # The mill {mill} {parts.join(" ")}")
}

test "a sidebar beside the story above is still a sidebar" {
  expect_reading(beside_stories("The mill", "Jane Smithson\nSam Lee\nAnn Ford"), [
    fete,
    "# The mill",
    mill,
    "==== Sidebars ====",
    "[1.6] Jane Smithson",
    "Sam Lee",
    "Ann Ford",
  ])
}

test "a subheading in a first column doesn't take a short second column in front of it" {
  lists = each("", "\n\nteas and cakes    games for all\nbooks and toys    plants to buy.")
  page = side_by_side("{fete}{lists}\n\nThe Mill\n\n{mill}", tea_room, 36)
  expect paragraphs_of(page).join(" ").ends_with(run_together("## The Mill {mill} {tea_room}"))
}
