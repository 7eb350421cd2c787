import ./helpers { paragraphs_of }

test "a blank row, an indent or a short last line ends a paragraph" {
  page = """
    The hall opens again on Friday.
    Tickets are sold at the door.

    The roof was mended in January.
      The floor comes next, once we
    have money.
    Thanks go to all of the people
    who helped.
    """

  expect paragraphs_of(page) == [
    "The hall opens again on Friday. Tickets are sold at the door.",
    "The roof was mended in January.",
    "The floor comes next, once we have money.",
    "Thanks go to all of the people who helped.",
  ]
}

test "a sentence goes on over blank rows and a new page" {
  expect paragraphs_of("The hall opens\n\n\nagain on the next\n\u{c}  Friday in June.")
    == ["The hall opens again on the next Friday in June."]
}

test "each list item and table row stands alone" {
  page = """
    Please bring all of the following:
    1. A torch that you have tested.
       Spare batteries help as well.
    2. Boots
    Entry for one adult          £4.00
    Entry for one child          £2.00
    """

  expect paragraphs_of(page) == [
    "Please bring all of the following:",
    "1. A torch that you have tested. Spare batteries help as well.",
    "2. Boots",
    "Entry for one adult £4.00",
    "Entry for one child £2.00",
  ]
}

test "a bullet's second line stays with it, and a row keeps its score in stars" {
  page = """
    WHAT TO BRING

    Everyone who comes on the walk will need:
    - boots, since the path by the river is
      muddy at this time of year
    - a packed lunch

    Cakes are scored as follows.

    Lemon sponge      ****
    Fruit loaf        ***
    """

  expect paragraphs_of(page) == [
    "# WHAT TO BRING",
    "Everyone who comes on the walk will need:",
    "- boots, since the path by the river is muddy at this time of year",
    "- a packed lunch",
    "Cakes are scored as follows.",
    "Lemon sponge ****",
    "Fruit loaf ***",
  ]
}

test "a dash that happens to start a line doesn't start a list" {
  expect paragraphs_of("The hall was built in a year\n- or so they say - by hand.").size == 1
}

test "a line that strays by a place isn't indented, unless the story's paragraphs all start so" {
  expect paragraphs_of("The hall opens on Friday.\n Tickets are at the door.").size == 1
  expect paragraphs_of(
    " The hall is to be opened\non Friday next, at seven.\n Tickets are at the door."
  ) == ["The hall is to be opened on Friday next, at seven.", "Tickets are at the door."]
}

test "a blank row in the middle of a sentence ends nothing, even before a name" {
  lines: List<Text> = [
    "The hall is mended at last, and it",
    "will be opened again on the first",
    "Friday in June by our own Bishop",
    "Jones, who is to bring some Anglo-",
    "Saxon coins with him for all of us",
    "to see.",
  ]

  expect paragraphs_of(lines.join("\n\n")) == paragraphs_of(lines.join("\n"))

  ending = each("the", "Anglo-", "Anglo\u{2010}")
  expect paragraphs_of("We were all shown {ending}\n\nSaxon coins.").size == 1
}

test "a blank row still parts entries and headings that have no full stop" {
  entries: List<Text> = ["Coffee morning in the hall, 10:30,", "Film night for all ages, 7:30"]
  expect paragraphs_of(entries.join("\n\n")) == entries

  loose = "The hall is mended at long last\n\nand it will open again\non Friday."
  expect paragraphs_of("{loose}\n\nSummer fair needs stalls\n\nIt is in June.")[1]
    == "# Summer fair needs stalls"
}

test "text that's set off in lower case doesn't change the blank rows elsewhere" {
  page = "Tickets can be had from ashby.example\n\nThe hall opens again on Friday, at last."
  aside = each(
    "You can find all of the others listed at\n\n    ",
    "All of the others are listed on this page:\n\n",
  )
  expect paragraphs_of("{page}\n\n{aside}ashby.example")[..2] == paragraphs_of(page)
}

test "a blank row still counts before a list item, and after a row of dashes" {
  page = each(
    "You may hire the hall or\nthe kitchen for a day; and\n\n(b) the green.",
    "Sign your name here: -----\n\nThank you all.",
  )
  expect paragraphs_of(page).size == 2
}

test "a number that happens to start a double-spaced line doesn't start a list" {
  page =
    "You may hire the hall if you\n\nhave done two things, which are\n\n(1) to book and (2) to pay."
  expect paragraphs_of(page).size == 1
}
