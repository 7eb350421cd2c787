import ./helpers { paragraphs_of }

test "a quotation set across the gutter is a sidebar" {
  page = """
    The hall is mended at long    cake that the Scouts have
    last, and it will open on     baked for the day. There
    Friday, when                             will be a band
    the vicar is     "The best hall in       to play to us
    to cut the red   all of the county"      in the evening
    ribbon with a    Jo                      and perhaps a
    pair of shears                           dance as well,
    from the shed. The tea is     if enough of you are still
    free to all, and so is the    on your feet by that time.
    """

  expect paragraphs_of(page)[..2] == [
    "The hall is mended at long last, and it will open on Friday, when the vicar is to cut the red ribbon with a pair of shears from the shed. The tea is free to all, and so is the cake that the Scouts have baked for the day. There will be a band to play to us in the evening and perhaps a dance as well, if enough of you are still on your feet by that time.",
    "==== Sidebars ====",
  ]
  expect paragraphs_of(page)[2..].join(" ") == "[1.3] \"The best hall in all of the county\" Jo"
}

test "a pull quote at the foot of two columns doesn't shuffle them" {
  top = """
    The council met on Monday night and     the bridge would be shut for most of
    voted to mend the old bridge at Mill    the summer, and that the buses would
    Lane, which has been in a poor state    have to go round by the high road to
    since the floods of last autumn. The    reach the school and the shops. Some
    clerk told the members that the work    of the members thought that this was
    """

  foot = each(
    """
      would be paid for out of                            too long, and asked for a
      the reserve, and that he      "We have waited       second estimate from the
      had found a firm to do it     long enough for       other firm in the town
      in June. He warned that       our bridge."          before the next meeting.
      """,
    """
      would be paid for out of      "We have waited       too long, and asked for a
      the reserve, and that he      long enough for       second estimate from the
      had found a firm to do it     our bridge."          other firm in the town
      in June. He warned that                             before the next meeting.
      """,
  )

  expect paragraphs_of("{top}\n{foot}\n") == [
    "The council met on Monday night and voted to mend the old bridge at Mill Lane, which has been in a poor state since the floods of last autumn. The clerk told the members that the work would be paid for out of the reserve, and that he had found a firm to do it in June. He warned that the bridge would be shut for most of the summer, and that the buses would have to go round by the high road to reach the school and the shops. Some of the members thought that this was too long, and asked for a second estimate from the other firm in the town before the next meeting.",
    "==== Sidebars ====",
    "[1.3] \"We have waited long enough for our bridge.\"",
  ]
}

const bridge_words = """
  The council met on Monday night and voted to mend the old bridge at Mill Lane, which has been in
  a poor state since the floods of last autumn, and the clerk told the members that the work would
  be paid for out of the reserve, and that he had found a firm to do it in June, but he warned that
  the bridge would be shut for most of the summer, and that the buses would have to go round by the
  high road to reach the school and the shops, which some of the members thought was too long,
  """

// Fills columns 36 wide with words, around the rows of `quote`, which is across the gutter after
// column `host`. The last column is `shortfall` rows short. Returns the page and its story.
fn around_quote(
  quote: [Text],
  above: Int,
  below: Int,
  count: Int,
  host: Int,
  shortfall: Int,
) -> (Text, Text) {
  words = "{bridge_words} ".repeat(4).words().map(word => "{word}")
  var rows: List<Text> = List.filled(above + quote.size + below, ""), used = 0
  for column in 0..count {
    for row in 0..rows.size - if column == count - 1 { shortfall } else { 0 } {
      is_beside = above <= row < above + quote.size and host <= column <= host + 1
      var line = copy words[used]
      used += 1
      while line.size + 1 + words[used].size <= if is_beside { 24 } else { 36 } {
        line += " {words[used]}"
        used += 1
      }

      left = 40 * column + if is_beside and column > host { 12 } else { 0 }
      rows[row] = rows[row].pad_end(left) + line
      if is_beside and column == host {
        rows[row] = rows[row].pad_end(left + 30) + quote[row - above]
      }
    }
  }

  (rows.join("\n"), words[..used].join(" "))
}

test "columns read the same around a pull quote, however low it's set" {
  lines: List<Text> = each(
    ["\"We have waited", "long enough for", "our bridge.\""],
    ["\"Mend it now!\""],
    ["\"We", "have all waited", "long enough for", "the council to", "act.\""],
  )

  quote: List<Text> = List.filled(each(0, 1), "") + lines + List.filled(each(0, 1), "")
  (count, host) = each((2, 0), (3, 0), (3, 1))
  (page, story) = around_quote(quote, each(2, 5), each(0..=2), count, host, each(0, 1))
  headline = "SUMMER FAIR RETURNS TO THE GREEN AT LONG LAST ".repeat(count - 1)
  printed = paragraphs_of(page + each("", "\n\n{headline}\n\nDo come."))
  expect printed[0] == story
  expect printed[printed.size - 2] == "==== Sidebars ===="
  expect printed[printed.size - 1].ends_with("] {lines.join(" ")}")
}

test "what's straight under two columns isn't always a pull quote" {
  columns = """
    The council met on Monday night and     the bridge would be shut for most of
    voted to mend the old bridge at Mill    the summer, and that the buses would
    Lane, though the clerk warned that      have to go round by the high road.
    """

  foot = each(
    "The Gazette                   Spring Number of 2027           Price One Pound",
    "Monday                        Coffee in the hall       free\nFriday                        Film night for all       members only",
    "and  so  we  must  ask  everyone  affected  to  allow  more  time  than  usual.",
  )

  expect not paragraphs_of("{columns}\n{foot}").has("==== Sidebars ====")
}

test "the rest of a middle column isn't a pull quote, after lines that are indented" {
  page = """
    The hall is mended at long    Bring:                        on the green, and will end
    last, and it will open on     Tea       a flask or two      at six, when the band is to
    Friday, when the vicar is     Cake      as much as you      play for us. Tickets are on
    to cut the ribbon. All of     The fair will follow it on    sale at the shop, and also
    us are invited, so please     the first Saturday in June    at the door on the day.
    """

  expect not paragraphs_of(page).has("==== Sidebars ====")
}
