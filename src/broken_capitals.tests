import ./helpers { each_turn, paragraphs_of, run_together, side_by_side }

test "a heading doesn't start in the middle of a word" {
  page = """
    The notice on the door of the    DEN ON THE GRASS AT ALL
    hall says that BALL GAMES        TIMES, and the council says
    AND CYCLING ARE FORBID-          that it means it.
    """

  expect paragraphs_of(page) == [
    "The notice on the door of the hall says that BALL GAMES AND CYCLING ARE FORBID-DEN ON THE GRASS AT ALL TIMES, and the council says that it means it.",
  ]
}

test "a word in capitals is whole, however it's broken over a column or a page" {
  word = "FORBIDDEN"
  at = each(1, 3, 7)
  start = "The notice on the door of the\nhall says¹ that BALL GAMES ARE\n{each("", "AT ALL TIMES STRICTLY ")}"
  note = each("", "\n\n¹ It is new.", "\n\n¹ It is new.\n\nThe old one fell off.")
  rest = each(
    " ON THE GRASS AT ALL\nTIMES, and the council says\nthat it means it.",
    " ON THE GRASS\nAND IN THE CAR PARK\n\nThe council means it.",
    "\n\nThe council says that it means\nit, and will be watching.",
    " ON THE\nGRASS AT ALL\nTIMES.",
  )

  (word_list, hyphen) = each(("", "-"), ("forbidden", ""))
  document = each_turn("{start}{word[..at]}-{note}", word[at..] + rest)
  expected = "{start}{word[..at]}{hyphen}{word[at..]}{rest}".split_text("\n\n").map(run_together)
  printed = paragraphs_of(document, word_list)
  expect printed.split_where(line => line == "==== Footnotes ====")[0] == expected
}

test "capitals are a heading unless they come straight after a broken word in capitals" {
  fair = "SUMMER FAIR RETURNS TO THE GREEN\n\nThe fair is to be held in June."
  start = "The notice on the door of the\nhall says that games are all"
  document = each(
    each_turn("{start}\n{each("forbid-", "FORBIDDEN", "FORBIDDEN -", "FORBIDDEN.")}", fair),
    "{side_by_side(start, "to be played elsewhere, and\nthat they are FORBID-", 31)}\n\n{fair}",
    "{start}\nFORBID-\nContinued on page 3\u{c}{fair}",
  )

  expect paragraphs_of(document).any(line => line.ends_with("# SUMMER FAIR RETURNS TO THE GREEN"))
}
