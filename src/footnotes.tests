import ./helpers { paragraphs_of, removed_from }

test "a footnote that the text cites doesn't interrupt it" {
  (citation, mark) =
    each(("*  ", "*  "), ("[1]", "[1]"), ("¹  ", "1  "), ("1  ", "1. "), ("†  ", "†  "))
  page = """
    The hall's new roof{citation}     will open again on
    is on at last, and it      Friday.

    {mark} Paid for with a
    grant from the county.
    """

  expect paragraphs_of(page) == [
    "The hall's new roof{citation.trim()} is on at last, and it will open again on Friday.",
    "==== Footnotes ====",
    "[1.2] {mark.trim()} Paid for with a grant from the county.",
  ]
}

test "footnotes under a rule are listed one by one, and may run over the page" {
  document = """
    The hall is mended at long last, and it will open
    ________
    1 It had been closed for about
    20 years.
    2 The grant came from the county, which
    \u{c}again on Friday, when all of us will be there.

    ________
    paid for the floor as well.
    """

  expect paragraphs_of(document) == [
    "The hall is mended at long last, and it will open again on Friday, when all of us will be there.",
    "==== Footnotes ====",
    "[1.2] 1 It had been closed for about 20 years.",
    "[1.3] 2 The grant came from the county, which paid for the floor as well.",
  ]
}

test "a footnote that's repeated overleaf isn't a running footer" {
  document = "It is so.¹\n\n1 Ibid.\u{c}So is this.²\n\n2 Ibid."
  expect removed_from(document).is_empty()
  expect paragraphs_of(document).last_items(2) == ["[1.2] 1 Ibid.", "[2.2] 2 Ibid."]
}

test "lists and sentences that start with a number aren't footnotes" {
  page = each(
    "Please bring:\n\n1. A torch\n2. Boots",
    "Bring these*:\n\n* A torch\n* Boots",
    "To bring\n--------\n1) A torch\n2) Boots",
    "It was a fine day.\n\n200 people came.",
  )

  expect not paragraphs_of(page).has("==== Footnotes ====")
}

const bridge_story = "The council met on Monday and voted to mend the bridge.¹ The treasurer said that all of the money would come from the reserve, and that work would start in June."

const bridge_note =
  "[1.2] ¹ The vote was six to two. Two members were away, and sent their apologies."

test "a footnote of two paragraphs stays out of a sentence that goes on in the next column" {
  page = """
    The council met on Monday and     money would come from the
    voted to mend the bridge.¹ The    reserve, and that work would
    treasurer said that all of the    start in June. The road will
                                      stay open while it goes on,
    ----------                        and the buses will run as
    ¹ The vote was six to two.        they do now, though they may
                                      be a few minutes late at the
    Two members were away, and        busiest times of the day.
    sent their apologies.
    """

  expect paragraphs_of(page) == [
    "{bridge_story} The road will stay open while it goes on, and the buses will run as they do now, though they may be a few minutes late at the busiest times of the day.",
    "==== Footnotes ====",
    bridge_note,
  ]
}

test "a footnote of two paragraphs stays out of a sentence that goes on overleaf" {
  document = """
    The council met on Monday and voted to mend
    the bridge.¹ The treasurer said that all of the

    ¹ The vote was six to two.

    Two members were away, and sent their
    apologies.
    \u{c}money would come from the reserve, and that
    work would start in June.
    """

  expect paragraphs_of(document) == [bridge_story, "==== Footnotes ====", bridge_note]
}
