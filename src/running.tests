import ./helpers { paragraphs_of, removed_from }

test "headers and footers are listed, and don't interrupt a paragraph" {
  document = """
    The Gazette        March 2024

    The hall is mended at last and

    Printed by Smith      11
    \u{c}March 2024        The Gazette

    will open again on Friday.

    12      Printed by Smith
    """

  expect paragraphs_of(document) == ["The hall is mended at last and will open again on Friday."]
  expect removed_from(document) == [
    "[1.1] The Gazette March 2024",
    "[1.3] Printed by Smith 11",
    "[2.1] March 2024 The Gazette",
    "[2.3] 12 Printed by Smith",
  ]
}

test "a page number needs no twin" {
  footer = each("7", "- 7 -", "-7-", "Page 7", "Page 7 of 9")
  expect removed_from("The hall is mended.\n\n   {footer}") == ["[1.2] {footer}"]
}

test "headers with different titles are known by their numbers" {
  expect removed_from("Sport     14\n\nWe won.\u{c}15     Letters\n\nDear Sir.")
    == ["[1.1] Sport 14", "[2.1] 15 Letters"]
}

test "a header that touches the text is removed if its number moves on" {
  expect removed_from("Gazette 1\nWe won.\u{c}Gazette 2\nDear Sir.")
    == ["[1.1] Gazette 1", "[2.1] Gazette 2"]
}

test "text that happens to repeat, or to end in a number, stays" {
  document = each(
    "We met twice last\nyear.\u{c}We will meet next\nyear.",
    "One.\nTwo.\nThree.\nFour.\u{c}One.\nTwo.\nThree.\nFour.",
    "We won.\n\nFinal score 4\u{c}We lost.\n\nFinal score 9",
    "2024\n\nIt was a good year.",
    "Tea.\n\nPrice £2.50\u{c}Cake.\n\nPrice £3.50",
    "Rule 1.1\n\nBe kind.\u{c}Rule 1.2\n\nBe fair.",
    "Did we win?\n\n1. Yes\u{c}Did they?\n\n2. Yes",
    "It was built in\n1998.\u{c}It fell down in\n1999.",
  )

  expect removed_from(document).is_empty()
}

test "a reference to another page isn't a footer" {
  page = each(
    """
      The hall is mended at      more about the fair
      long last, and it will     in the diary, which
      open soon. There is        is printed in full on
      much to do. You can read   page 4
      """,
    "IN THIS ISSUE\n\nLetters      Page 2\nSport        Page 4",
    "The story of the hall is long.\nThis list, continued from page 1,\nhas all of the names.",
  )

  expect removed_from(page) == []
}

test "only the header and footer are removed, wherever a page's text refers to other pages" {
  (header, footer) = each(
    ("", ""),
    ("Gazette     Page 1\n", ""),
    ("Gazette     Page 11\n\n", ""),
    ("", "\n\nPage 11"),
    ("", "\nPage 11 of 20"),
    ("", "\n\n1"),
  )

  form = each("Letters      Page N", "page N       has the letters", "page N", "Page N")
  references = List.filled_by(each(1..=4), at => form.replace("N", "{at + 2}"))
  story: List<Text> = ["The hall is mended at last,", "and you can read all about it."]
  at = each(0..=2)
  body = (story[..at] + references + story[at..]).join("\n")

  removed = removed_from(header + body + footer).map(line => "{line.cut(' ').1 else ""}")
  expect removed.join(" ") == (header + footer).words().list().join(" ")
}

test "a label that touches the text is known by the next page's" {
  expect removed_from("Sport     Page 14\nWe won.\u{c}Letters     Page 15\nDear Sir.")
    == ["[1.1] Sport Page 14", "[2.1] Letters Page 15"]
}

test "a footer like 1/2 doesn't end up inside a sentence" {
  expect paragraphs_of("The hall is mended and\n\n1/2\u{c}will open on Friday.\n\n2/2")
    == ["The hall is mended and will open on Friday."]
}

test "a line that recurs apart from its page number is removed, however that's written" {
  form = each(
    "N",
    "N/12",
    "Page N.",
    "Page N/12",
    "Page N, Gazette",
    "Gazette p.N",
    "AN",
    "2-N",
    "- N -",
  )
  numbers = each("1 2 3", "9 10 11", "08 09 10", "iii iv v", "viii ix x").words().list()
  is_roman = numbers[0].to_int() is none
  labels =
    numbers.map(number => form.replace("N", if is_roman { " {number} " } else { "{number}" }))

  is_header = each(true, false)
  story: List<Text> = ["The hall is mended and", "will open on Friday, at", "seven."]
  document = List
    .filled_by(3, at => {
      if is_header { "{labels[at]}\n\n{story[at]}" } else { "{story[at]}\n\n{labels[at]}" }
    })
    .join("\u{c}")

  expect paragraphs_of(document) == [story.join(" ")]
  expect removed_from(document).size == 3
}
