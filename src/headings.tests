import ./helpers { paragraphs_of }

test "a headline that spans the columns needs no blank row" {
  page = """
    Village hall opens again at long last
    The hall is mended      will open again
    at long last and        on Friday.
    """

  expect paragraphs_of(page) == [
    "# Village hall opens again at long last",
    "The hall is mended at long last and will open again on Friday.",
  ]
}

test "a subheading stays in its column, even after the next column has ended" {
  page = """
    The hall is mended      will be sold at
    at long last.           the door.

    Getting in

    There are two hundred
    tickets, and they
    """

  expect paragraphs_of(page) == [
    "The hall is mended at long last.",
    "## Getting in",
    "There are two hundred tickets, and they will be sold at the door.",
  ]
}

test "a heading can have two lines, and a byline isn't part of it" {
  page = """
    A GREAT DAY FOR
    THE VILLAGE!
    By Jane Smith
    The hall is mended at long last, and opens soon.
    """

  expect paragraphs_of(page) == [
    "# A GREAT DAY FOR THE VILLAGE!",
    "By Jane Smith",
    "The hall is mended at long last, and opens soon.",
  ]
}

test "names, a signature and the first line of a paragraph aren't headings" {
  page = """
    Mrs Jones and Mr Smith of the Parish
    Council were both there on the day.

    The next meeting is to be held in the
    \u{c}hall.

    Jane Smith
    """

  expect not paragraphs_of(page).any(paragraph => paragraph.starts_with("#"))
}

test "a paragraph's first line at the foot of a column isn't a headline" {
  page = """
    The hall is mended      will be sold at
    at long last.           the door.

    Tickets for the day

    Summer fair is back

    The fair is to be held on the green in June.
    """

  expect paragraphs_of(page)[1] == "Tickets for the day will be sold at the door."
}

test "a headline with wide spaces isn't cut at the gutter" {
  page = """
               VILLAGE  HALL  OPENS  AGAIN

    The hall is mended at     will open again on the
    long last and so it       first Friday in June.
    """

  expect paragraphs_of(page)[0] == "# VILLAGE HALL OPENS AGAIN"
}

test "a headline comes out whole, however it's spaced and wherever it stands" {
  headline = each("VILLAGE HALL OPENS AGAIN", "A Good Year for Roses")
  page = """
    {" ".repeat(each(0..30))}{headline.replace(" ", " ".repeat(each(1..=3)))}

    The hall is mended at     will open again on the
    long last and so it       first Friday in June.
    """

  expect paragraphs_of(page) == [
    "# {headline}",
    "The hall is mended at long last and so it will open again on the first Friday in June.",
  ]
}

test "a heading that fills its column may come before lower case" {
  heading = each("OUR NEW VILLAGE WEBSITE", "Our New Village Website")
  expect paragraphs_of("{heading}\n\nashby.example now has all\nof our news.")[0] == "# {heading}"
}

test "a heading at the foot of a column isn't run into its text" {
  page = """
    The hall is mended at      The fair is to be held
    long last, and opens.      on the green in June,
                               and all are welcome to
    SUMMER FAIR RETURNS        come along.
    """

  expect paragraphs_of(page)[1] == "## SUMMER FAIR RETURNS"
}

test "stories read the same, wherever the column ends" {
  galley = """
    The hall is mended at
    long last, and it will
    open again on Friday.

    SUMMER FAIR RETURNS

    The fair is to be held
    on the green in June.

    NEWS FROM THE SCHOOL
    The children have won a
    prize for the garden
    that they made last year.
    """

  lines = galley.lines()
  at = each(2..lines.size - 1)
  (left, right) = (lines[..at], lines[if lines[at].is_empty() { at + 1 } else { at }..])
  rows = List.filled_by(
    lines.size,
    row => (left.get(row) else "").pad_end(30) + (right.get(row) else ""),
  )
  expect paragraphs_of(rows.join("\n")).join(" ").replace("##", "#")
    == paragraphs_of(galley).join(" ")
}

test "capitals at the foot of a page aren't run into the text overleaf" {
  expect paragraphs_of(
    "It is so, and that is all.\n\nSUMMER FAIR RETURNS\n\u{c}The fair is in June."
  ) == ["It is so, and that is all.", "SUMMER FAIR RETURNS", "The fair is in June."]
}
