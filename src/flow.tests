import ./helpers { paragraphs_of, side_by_side }

test "a paragraph is rejoined across columns and pages" {
  document = """
    The hall is mended      will open again on
    at long last and        Friday, when all of
    \u{c}the village is to be    Tickets are sold at
    there.                  the door.
    """

  expect paragraphs_of(document) == [
    "The hall is mended at long last and will open again on Friday, when all of the village is to be there.",
    "Tickets are sold at the door.",
  ]
}

test "a sentence is finished past another story" {
  rest = each("will", "Fred")
  page = """
    The hall is mended      {rest} can open it up
    at long last and        on Friday. Tickets
                            are sold at the door
    SUMMER FAIR             or in the shop, and
    The fair is in June.    they cost a pound.
    """

  expect paragraphs_of(page) == [
    "The hall is mended at long last and {rest} can open it up on Friday. Tickets are sold at the door or in the shop, and they cost a pound.",
    "## SUMMER FAIR",
    "The fair is in June.",
  ]
}

test "a story goes on overleaf, past the story below it" {
  document = """
    The hall is mended      will open again on
    at long last and        Friday, when all of

    A SUMMER FAIR ON THE VILLAGE GREEN

    The fair is in June.
    \u{c}the village is to be there.
    """

  expect paragraphs_of(document) == [
    "The hall is mended at long last and will open again on Friday, when all of the village is to be there.",
    "# A SUMMER FAIR ON THE VILLAGE GREEN",
    "The fair is in June.",
  ]
}

test "a signature doesn't take the next story's text" {
  page = """
    The hall is mended      Stalls are free to
    and opens soon.         all who ask for one
    Jane Smith              by the end of May,
                            and there will be a
    SUMMER FAIR             band to play to us
    The fair is in June.    after dark.
    """

  expect paragraphs_of(page)[..2]
    == ["The hall is mended and opens soon. Jane Smith", "## SUMMER FAIR"]
}

test "a story's last lines keep the columns of the page before" {
  page = "The hall is mended     will open again on\nat long last and       Friday, when all of\n"
  start = "The hall is mended at long last and will open again on Friday, when all of"
  expect paragraphs_of("{page}\u{c}us go to the vil-      lage hall.", "village")
    == ["{start} us go to the village hall."]
  expect paragraphs_of("{page}\u{c}us  will  be  there,   door.\nqueuing  up  at  the")
    == ["{start} us will be there, queuing up at the door."]
}

test "a name finishes a sentence past a heading that doesn't span its column" {
  fair = "The fair is in June,\nand all are welcome.\n".repeat(4)
  left = "The hall is mended at\nlong last, and our own\n\nSUMMER FAIR\n{fair}"
  right = "\n".repeat(each(0, 9)) + "Fred can open it up\non Friday at seven,\nif all goes well."
  expect paragraphs_of(side_by_side(left, right, 28))[0]
    == "The hall is mended at long last, and our own Fred can open it up on Friday at seven, if all goes well."
}
