import ./helpers { paragraphs_of, removed_from }

test "a footnote that the text cites doesn't interrupt it" {
  (citation, mark) =
    each(("*  ", "*  "), ("[1]", "[1]"), ("¹  ", "1  "), ("1  ", "1. "), ("†  ", "†  "))
  page = """
    The hall's new roof{citation}     will open again on
    is on at last, and it      Friday.

    {mark} Paid for with a
    grant from the county.
    """

  expect paragraphs_of(page) == [
    "The hall's new roof{citation.trim()} is on at last, and it will open again on Friday.",
    "==== Footnotes ====",
    "[1.2] {mark.trim()} Paid for with a grant from the county.",
  ]
}

test "footnotes under a rule are listed one by one, and may run over the page" {
  document = """
    The hall is mended at long last, and it will open
    ________
    1 It had been closed for about
    20 years.
    2 The grant came from the county, which
    \u{c}again on Friday, when all of us will be there.

    ________
    paid for the floor as well.
    """

  expect paragraphs_of(document) == [
    "The hall is mended at long last, and it will open again on Friday, when all of us will be there.",
    "==== Footnotes ====",
    "[1.2] 1 It had been closed for about 20 years.",
    "[1.3] 2 The grant came from the county, which paid for the floor as well.",
  ]
}

test "a footnote that's repeated overleaf isn't a running footer" {
  document = "It is so.¹\n\n1 Ibid.\u{c}So is this.²\n\n2 Ibid."
  expect removed_from(document).is_empty()
  expect paragraphs_of(document).last_items(2) == ["[1.2] 1 Ibid.", "[2.2] 2 Ibid."]
}

test "lists and sentences that start with a number aren't footnotes" {
  page = each(
    "Please bring:\n\n1. A torch\n2. Boots",
    "Bring these*:\n\n* A torch\n* Boots",
    "To bring\n--------\n1) A torch\n2) Boots",
    "It was a fine day.\n\n200 people came.",
  )

  expect not paragraphs_of(page).has("==== Footnotes ====")
}
