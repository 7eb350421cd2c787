import ./helpers { paragraphs_of }

test "text flows around a box, which is printed apart" {
  page = """
    The hall is mended at last, and is    is free, and so is the
    to open on     +-----------------+    cake that the Scouts
    Friday, when   | DIARY           |    have baked for the day.
    Mrs Jones      | Tea is at four, |
    cuts the       | in the garden.  |    Do come along, and bring
    ribbon. Tea    +-----------------+    all of your friends too.
    """

  expect paragraphs_of(page) == [
    "The hall is mended at last, and is to open on Friday, when Mrs Jones cuts the ribbon. Tea is free, and so is the cake that the Scouts have baked for the day.",
    "Do come along, and bring all of your friends too.",
    "==== Sidebars ====",
    "[1.3] DIARY",
    "Tea is at four, in the garden.",
  ]
}

test "a box across the columns interrupts neither" {
  page = """
    The hall is mended      the door or in the
    and will open on        village shop. Ask
    ┌────────────────────────────────────────┐
    │ Don't forget the fair on the 3rd June. │
    └────────────────────────────────────────┘
    Friday next. There      Mrs Jones if you
    will be tickets at      would like a lift.
    """

  expect paragraphs_of(page) == [
    "The hall is mended and will open on Friday next. There will be tickets at the door or in the village shop. Ask Mrs Jones if you would like a lift.",
    "==== Sidebars ====",
    "[1.3] Don't forget the fair on the 3rd June.",
  ]
}

test "a border around the page or the masthead makes no sidebar" {
  page = """
    +----------------------------+
    |       +-------------+      |
    |       | THE GAZETTE |      |
    |       +-------------+      |
    | The hall is mended at last |
    | and will open on Friday.   |
    +----------------------------+
    """

  expect paragraphs_of(page)
    == ["# THE GAZETTE", "The hall is mended at last and will open on Friday."]
}

test "a narrow column that stands by itself is a sidebar" {
  document = """
    INSIDE          The hall is mended at long last, and it
    The hall        will open again on Friday, when Mrs Jones
    Summer fair     is to cut the ribbon. Tea is free, and so
    Your letters    is the cake that the Scouts have baked
    \u{c}for the day.
    """

  expect paragraphs_of(document)[..3] == [
    "The hall is mended at long last, and it will open again on Friday, when Mrs Jones is to cut the ribbon. Tea is free, and so is the cake that the Scouts have baked for the day.",
    "==== Sidebars ====",
    "[1.1] INSIDE",
  ]
}

test "a narrow column that runs into the next is part of the story" {
  page = """
    The hall is     will open again on Friday, when Mrs Jones
    mended at       is to cut the ribbon. Tea is free, and so
    last, and it    is the cake that the Scouts have baked.
    """

  expect paragraphs_of(page).size == 1
}

test "a quotation set across the gutter is a sidebar" {
  page = """
    The hall is mended at long    cake that the Scouts have
    last, and it will open on     baked for the day. There
    Friday, when                             will be a band
    the vicar is     "The best hall in       to play to us
    to cut the red   all of the county"      in the evening
    ribbon with a    Jo                      and perhaps a
    pair of shears                           dance as well,
    from the shed. The tea is     if enough of you are still
    free to all, and so is the    on your feet by that time.
    """

  expect paragraphs_of(page)[..2] == [
    "The hall is mended at long last, and it will open on Friday, when the vicar is to cut the red ribbon with a pair of shears from the shed. The tea is free to all, and so is the cake that the Scouts have baked for the day. There will be a band to play to us in the evening and perhaps a dance as well, if enough of you are still on your feet by that time.",
    "==== Sidebars ====",
  ]
  expect paragraphs_of(page)[2..].join(" ") == "[1.3] \"The best hall in all of the county\" Jo"
}

test "text between two rules is a sidebar if it interrupts a sentence" {
  page = """
    The hall is mended at
    last, and it will open
    ----------------------
    Tea is at four.
    ----------------------
    on Friday.
    """

  expect paragraphs_of(page) == [
    "The hall is mended at last, and it will open on Friday.",
    "==== Sidebars ====",
    "[1.2] Tea is at four.",
  ]
}

test "a sidebar's rules may be shorter than the lines of the sentence that it interrupts" {
  page = """
    The old mill stood empty for forty years, until a trust was
    ----------------------------------------
    Tours start at two, and take an hour.
    ----------------------------------------
    set up to save it. It was opened to visitors in May.
    """

  expect paragraphs_of(page) == [
    "The old mill stood empty for forty years, until a trust was set up to save it. It was opened to visitors in May.",
    "==== Sidebars ====",
    "[1.2] Tours start at two, and take an hour.",
  ]
}

test "the middle column of a story between two others isn't a sidebar" {
  page = """
    The hall is mended at long    on Friday, when the vicar is
    last, and it will open up     to cut the big red ribbon.

    The fair is to     the first of June,    for all who ask
    be held on the     and there will be     for one by the
    green again on     a stall set aside     end of May.

    The school has won a prize    which the children planted
    for its vegetable garden,     out by themselves last year.
    """

  expect not paragraphs_of(page).has("==== Sidebars ====")
}

test "a narrow column on the right is a sidebar too" {
  document = """
    The hall is mended at long last, and it      INSIDE
    will open again on Friday, when Mrs Jones    The hall
    is to cut the ribbon. Tea is free, and so    Summer fair
    is the cake that the Scouts have baked       Your letters
    \u{c}for the day.
    """

  expect paragraphs_of(document)[0].ends_with("have baked for the day.")
  expect paragraphs_of(document)[1..3] == ["==== Sidebars ====", "[1.2] INSIDE"]
}

test "a ruled sidebar may interrupt a line that starts with a capital" {
  page = """
    The hall will open on
    ----------------------
    Tea is at four.
    ----------------------
    Friday, at seven or so.
    """

  expect paragraphs_of(page)[0] == "The hall will open on Friday, at seven or so."
}

test "a sidebar of any style is lifted out of any line of a sentence" {
  lines: List<Text> = [
    "The hall is now mended",
    "and it will be open on",
    "Friday, when our vicar",
    "is to show some Anglo-",
    "Saxon coins to any who",
    "come.",
  ]

  rule = "-".repeat(22)
  sidebar = each(
    "{rule}\nTea is at four.\n{rule}",
    "{rule}\n| Tea is at          |\n| four.              |\n{rule}",
    "+--------------------+\n| Tea is at four.    |\n+--------------------+",
  )

  at = each(1..lines.size)
  printed = paragraphs_of("{lines[..at].join("\n")}\n{sidebar}\n{lines[at..].join("\n")}")
  expect printed
    == paragraphs_of(lines.join("\n")) + ["==== Sidebars ====", "[1.2] Tea is at four."]
}

test "the text between two underlined headings isn't a sidebar" {
  page = """
    The Hall and the Green
    ----------------------
    Both are open again.

    Where to Read the Rest
    ----------------------
    www.ashby.example
    """

  expect not paragraphs_of(page).has("==== Sidebars ====")
}

test "a pull quote at the foot of two columns doesn't shuffle them" {
  top = """
    The council met on Monday night and     the bridge would be shut for most of
    voted to mend the old bridge at Mill    the summer, and that the buses would
    Lane, which has been in a poor state    have to go round by the high road to
    since the floods of last autumn. The    reach the school and the shops. Some
    clerk told the members that the work    of the members thought that this was
    """

  foot = each(
    """
      would be paid for out of                            too long, and asked for a
      the reserve, and that he      "We have waited       second estimate from the
      had found a firm to do it     long enough for       other firm in the town
      in June. He warned that       our bridge."          before the next meeting.
      """,
    """
      would be paid for out of      "We have waited       too long, and asked for a
      the reserve, and that he      long enough for       second estimate from the
      had found a firm to do it     our bridge."          other firm in the town
      in June. He warned that                             before the next meeting.
      """,
  )

  expect paragraphs_of("{top}\n{foot}\n") == [
    "The council met on Monday night and voted to mend the old bridge at Mill Lane, which has been in a poor state since the floods of last autumn. The clerk told the members that the work would be paid for out of the reserve, and that he had found a firm to do it in June. He warned that the bridge would be shut for most of the summer, and that the buses would have to go round by the high road to reach the school and the shops. Some of the members thought that this was too long, and asked for a second estimate from the other firm in the town before the next meeting.",
    "==== Sidebars ====",
    "[1.3] \"We have waited long enough for our bridge.\"",
  ]
}

const bridge_words = """
  The council met on Monday night and voted to mend the old bridge at Mill Lane, which has been in
  a poor state since the floods of last autumn, and the clerk told the members that the work would
  be paid for out of the reserve, and that he had found a firm to do it in June, but he warned that
  the bridge would be shut for most of the summer, and that the buses would have to go round by the
  high road to reach the school and the shops, which some of the members thought was too long,
  """

// Fills columns 36 wide with words, around the rows of `quote`, which is across the gutter after
// column `host`. The last column is `shortfall` rows short. Returns the page and its story.
fn around_quote(
  quote: [Text],
  above: Int,
  below: Int,
  count: Int,
  host: Int,
  shortfall: Int,
) -> (Text, Text) {
  words = "{bridge_words} ".repeat(4).words().map(word => "{word}")
  var rows: List<Text> = List.filled(above + quote.size + below, ""), used = 0
  for column in 0..count {
    for row in 0..rows.size - if column == count - 1 { shortfall } else { 0 } {
      is_beside = above <= row < above + quote.size and host <= column <= host + 1
      var line = copy words[used]
      used += 1
      while line.size + 1 + words[used].size <= if is_beside { 24 } else { 36 } {
        line += " {words[used]}"
        used += 1
      }

      left = 40 * column + if is_beside and column > host { 12 } else { 0 }
      rows[row] = rows[row].pad_end(left) + line
      if is_beside and column == host {
        rows[row] = rows[row].pad_end(left + 30) + quote[row - above]
      }
    }
  }

  (rows.join("\n"), words[..used].join(" "))
}

test "columns read the same around a pull quote, however low it's set" {
  lines: List<Text> = each(
    ["\"We have waited", "long enough for", "our bridge.\""],
    ["\"Mend it now!\""],
    ["\"We", "have all waited", "long enough for", "the council to", "act.\""],
  )

  quote: List<Text> = List.filled(each(0, 1), "") + lines + List.filled(each(0, 1), "")
  (count, host) = each((2, 0), (3, 0), (3, 1))
  (page, story) = around_quote(quote, each(2, 5), each(0..=2), count, host, each(0, 1))
  headline = "SUMMER FAIR RETURNS TO THE GREEN AT LONG LAST ".repeat(count - 1)
  printed = paragraphs_of(page + each("", "\n\n{headline}\n\nDo come."))
  expect printed[0] == story
  expect printed[printed.size - 2] == "==== Sidebars ===="
  expect printed[printed.size - 1].ends_with("] {lines.join(" ")}")
}

test "what's straight under two columns isn't always a pull quote" {
  columns = """
    The council met on Monday night and     the bridge would be shut for most of
    voted to mend the old bridge at Mill    the summer, and that the buses would
    Lane, though the clerk warned that      have to go round by the high road.
    """

  foot = each(
    "The Gazette                   Spring Number of 2027           Price One Pound",
    "Monday                        Coffee in the hall       free\nFriday                        Film night for all       members only",
    "and  so  we  must  ask  everyone  affected  to  allow  more  time  than  usual.",
  )

  expect not paragraphs_of("{columns}\n{foot}").has("==== Sidebars ====")
}

test "the rest of a middle column isn't a pull quote, after lines that are indented" {
  page = """
    The hall is mended at long    Bring:                        on the green, and will end
    last, and it will open on     Tea       a flask or two      at six, when the band is to
    Friday, when the vicar is     Cake      as much as you      play for us. Tickets are on
    to cut the ribbon. All of     The fair will follow it on    sale at the shop, and also
    us are invited, so please     the first Saturday in June    at the door on the day.
    """

  expect not paragraphs_of(page).has("==== Sidebars ====")
}
