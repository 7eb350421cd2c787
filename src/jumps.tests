import ./helpers { paragraphs_of, removed_from }

test "stories are followed to the pages that they jump to" {
  document = """
    HALL                     FAIR
    The hall is mended at    The fair is to be held
    last, and opens soon.    on the green, on the
    (Continued on page 13)     continued on page 12
    \u{c}Fair, continued from page 11
    first Saturday in June.

    LETTERS
    We have had none at all.
    \u{c}THE HALL
    Continued from page 11
    Tickets cost a pound each.
    """

  expect paragraphs_of(document) == [
    "## HALL",
    "The hall is mended at last, and opens soon. Tickets cost a pound each.",
    "## FAIR",
    "The fair is to be held on the green, on the first Saturday in June.",
    "# LETTERS",
    "We have had none at all.",
  ]

  expect removed_from(document) == [
    "[1.3] (Continued on page 13)",
    "[1.6] continued on page 12",
    "[2.1] Fair, continued from page 11",
    "[3.1] THE HALL",
    "[3.2] Continued from page 11",
  ]
}

test "a story that jumps is finished before the stories that are between its parts" {
  document = """
    MILL TO OPEN

    The old mill stood empty for forty years, and now its wheel
    Continued on page 2

    FETE ON FRIDAY

    The fete is on Friday in the hall, and all are welcome.
    \u{c}LIBRARY HOURS

    The library will stay open until eight on Thursdays.

    Continued from page 1

    turns on Sundays, when the river is high enough to drive it.
    """

  expect paragraphs_of(document) == [
    "# MILL TO OPEN",
    "The old mill stood empty for forty years, and now its wheel turns on Sundays, when the river is high enough to drive it.",
    "# FETE ON FRIDAY",
    "The fete is on Friday in the hall, and all are welcome.",
    "# LIBRARY HOURS",
    "The library will stay open until eight on Thursdays.",
  ]
}

test "one jump inside another isn't mistaken for it" {
  document = [
    "The hall is\nContinued on page 4",
    "The fair is\nContinued on page 3",
    "Continued from page 2\nin June.",
    "Continued from page 1\nmended.",
  ].join("\u{c}")

  expect paragraphs_of(document) == ["The hall is mended.", "The fair is in June."]
}

test "a story is picked up without a line that refers back" {
  document = "The hall is\nContinued on page 3\u{c}We had no letters.\u{c}mended at last."
  expect paragraphs_of(document) == ["The hall is mended at last.", "We had no letters."]
}

test "text from a page that's missing keeps its title" {
  document = "We had no\nletters.\n\nTHE HALL\nContinued from page 7\nIt is mended."
  expect paragraphs_of(document) == ["We had no letters.", "# THE HALL", "It is mended."]
}

test "a sentence about a page isn't a jump" {
  page = each("The debate continued on page 4.", "The tale was\ncontinued on page 4.")
  expect removed_from(page).is_empty()
}

test "a story isn't given another story's ending" {
  document = """
    HALL                     FAIR
    The hall is mended at    The fair is to be held
    last, and it opens on    on the green, on the
    Continued on page 2      Continued on page 2
    \u{c}Fair, continued from page 1
    first Saturday in June.

    Hall, continued from page 1
    Friday at seven.
    """

  expect paragraphs_of(document)[1]
    == "The hall is mended at last, and it opens on Friday at seven."
  expect paragraphs_of("We had no letters.\n\nContinued from page 8\nby six wickets.")
    == ["We had no letters.", "by six wickets."]
}

test "each story gets its own ending, in whatever order the endings are printed" {
  names: List<Text> = ["Hall", "Fair", "School"]
  starts = names.map(name => "News of the {name}\n\nWe begin with our {name}.\nContinued on page 2")
  form = each(
    "X, continued from page 1",
    "The X (continued from page 1)",
    "The X\n\nContinued from page 1",
  )
  var endings = names.map(name => "{form.replace("X", name)}\nWe end with our {name}.")
  endings.swap(0, each(0..3))
  endings.swap(1, each(1..3))
  endings.insert(each(0..=3), "Continued from page 9\nThis has no start.")

  printed = paragraphs_of("{starts.join("\n\n")}\u{c}{endings.join("\n\n")}")
  expect printed
    == names.flat_map(name => [
      "# News of the {name}",
      "We begin with our {name}. We end with our {name}.",
    ]) + ["This has no start."]
}
