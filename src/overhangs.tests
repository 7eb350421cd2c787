// A column that has nothing of the next story under it is read with the story that it belongs to.
import ./helpers { fault_in, paragraphs_of, run_together, set_in_columns, side_by_side }

test "a story runs up into a last column, past its headline in capitals" {
  page = """
    THE SUMMER FETE IS BACK ON THE GREEN THIS YEAR

    The fete is on Friday in the      Stalls may be booked with         wheel turns on Sundays, if
    hall, and all are welcome.        the secretary, who is in the      the river is high enough to
    Please bring a bag.               office on Mondays.                drive it.

    THE OLD MILL TURNS AGAIN

    The old mill stood empty for      It was opened to visitors in
    forty years, until a trust        May, with a new roof and new
    was set up to save it.            floors, and now its great
    """

  expect paragraphs_of(page) == [
    "# THE SUMMER FETE IS BACK ON THE GREEN THIS YEAR",
    "The fete is on Friday in the hall, and all are welcome. Please bring a bag. Stalls may be booked with the secretary, who is in the office on Mondays.",
    "# THE OLD MILL TURNS AGAIN",
    "The old mill stood empty for forty years, until a trust was set up to save it. It was opened to visitors in May, with a new roof and new floors, and now its great wheel turns on Sundays, if the river is high enough to drive it.",
  ]
}

// Each three lines of these are a column.
const fete = """
  The fete is on Friday in the
  hall, and all are welcome.
  Please bring a bag or a box.
  Stalls may be booked with
  the secretary, who is in the
  office on Monday mornings.
  """

const mill = """
  The old mill stood empty for
  forty years, until a trust
  was set up to save it. It
  was opened to visitors in
  May, with a new roof and new
  floors, and a new mill wheel.
  """

const wheel = """
  that turns on Sundays, when
  the river is high enough to
  drive it, and grinds flour.
  """

const tea_room = """
  The tea room is open all day
  long, and sells cakes that
  are made at home by members.
  """

fn each_headline() -> Text {
  each(
    "THE OLD MILL TURNS AGAIN",
    "The Old Mill Turns Again",
    "The old mill turns again",
    "The old mill turns again, after forty years",
    "The old mill turns again, after forty years in which it stood empty by the river",
    "£5,000 FOR THE MILL",
    "Who saved the mill?",
  )
}

fn set_by_threes(story: Str) -> Text { set_in_columns(story, story.lines().size / 3) }

fn stack(upper: Str, headline: Str, lower: Str) -> Text {
  "FETE\n\n{set_by_threes(upper)}\n\n{headline}\n\n{set_by_threes(lower)}"
}

// Expects each part as a paragraph of the text, in this order.
fn expect_reading(document: Str, parts: [Text]) {
  expect paragraphs_of(document) == parts.map(run_together)
  expect fault_in(document) == none
}

test "last columns finish the story below that breaks off, whatever its headline is" {
  headline = each_headline()
  (start, rest) = (mill.trim_suffix("."), each(wheel, "{wheel}\n{tea_room}"))
  later: List<Text> = each([], ["# TEA", fete])
  more = if later.is_empty() { "" } else { "\n\nTEA\n\n{set_by_threes(fete)}" }
  parts: List<Text> = ["# FETE", fete, "# {headline}", "{start} {rest}"]
  expect_reading(stack("{fete}\n{rest}", headline, start) + more, parts + later)
}

test "they do so past the footnotes of either story" {
  headline = each_headline()
  start = mill.trim_suffix(".")
  note = "\n\n{" ".repeat(34)}¹ So we are told"
  (upper_note, lower_note) = each((note, ""), ("", note))
  page = "{set_by_threes("{fete}\n{wheel}")}{upper_note}\n\n{headline}\n\n{set_by_threes(start)}"
  expect paragraphs_of(page + lower_note)[..4]
    == [fete, "# {headline}", "{start} {wheel}", "==== Footnotes ===="].map(run_together)
}

test "a column in lower case stays in its story if the one below has a column under it" {
  upper = "{fete.replace("Monday mornings.", "Mondays at 9 a.m.")}\nor soon after, if\nthe bus is late, as\nit often is."
  start = "{tea_room}\n{tea_room}\n{tea_room.trim_suffix(".")}"
  headline = each_headline()
  expect_reading(stack(upper, headline, start), ["# FETE", upper, "# {headline}", start])
}

test "a third column is read before a headline in lower case" {
  page = """
    THE SUMMER FETE IS BACK ON THE GREEN THIS YEAR, WITH MORE STALLS THAN IT HAS EVER HAD BEFORE

    The fete is on Friday in the      booked with the secretary,        office on Mondays, and will
    hall, and all are welcome.        who is always glad to hear        take your money. Please bring
    Stalls and tables may be          from you. She is in the           a bag for what you buy.

    The old mill turns again

    The old mill stood empty for      It was opened to visitors in
    forty years, until a trust        May, and the wheel turns on
    was set up to save it.            Sundays.
    """

  expect paragraphs_of(page) == [
    "# THE SUMMER FETE IS BACK ON THE GREEN THIS YEAR, WITH MORE STALLS THAN IT HAS EVER HAD BEFORE",
    "The fete is on Friday in the hall, and all are welcome. Stalls and tables may be booked with the secretary, who is always glad to hear from you. She is in the office on Mondays, and will take your money. Please bring a bag for what you buy.",
    "# The old mill turns again",
    "The old mill stood empty for forty years, until a trust was set up to save it. It was opened to visitors in May, and the wheel turns on Sundays.",
  ]
}

test "so is one that starts with a capital, before a headline in title case" {
  page = """
    THE SUMMER FETE IS BACK ON THE GREEN THIS YEAR, WITH MORE STALLS THAN IT HAS EVER HAD BEFORE

    The fete is on Friday in the      booked with the secretary,        The office opens on Mondays,
    hall, and all are welcome.        who is always glad to hear        to take your money. Please
    Stalls and tables may be          from anyone who can help us.      bring a bag for what you buy.

    The Old Mill Turns Again

    The old mill stood empty for      It was opened to visitors in
    forty years, until a trust        May, and the wheel turns on
    was set up to save it.            Sundays.
    """

  expect paragraphs_of(page) == [
    "# THE SUMMER FETE IS BACK ON THE GREEN THIS YEAR, WITH MORE STALLS THAN IT HAS EVER HAD BEFORE",
    "The fete is on Friday in the hall, and all are welcome. Stalls and tables may be booked with the secretary, who is always glad to hear from anyone who can help us. The office opens on Mondays, to take your money. Please bring a bag for what you buy.",
    "# The Old Mill Turns Again",
    "The old mill stood empty for forty years, until a trust was set up to save it. It was opened to visitors in May, and the wheel turns on Sundays.",
  ]
}
