import ./helpers { each_turn, paragraphs_of, run_together, side_by_side }

const bridge_story = "The council met on Monday and voted to mend the bridge.¹ The treasurer said that all of the money would come from the reserve, and that work would start in June."

const bridge_note =
  "[1.2] ¹ The vote was six to two. Two members were away, and sent their apologies."

test "a footnote of two paragraphs stays out of a sentence that goes on in the next column" {
  page = """
    The council met on Monday and     money would come from the
    voted to mend the bridge.¹ The    reserve, and that work would
    treasurer said that all of the    start in June. The road will
                                      stay open while it goes on,
    ----------                        and the buses will run as
    ¹ The vote was six to two.        they do now, though they may
                                      be a few minutes late at the
    Two members were away, and        busiest times of the day.
    sent their apologies.
    """

  expect paragraphs_of(page) == [
    "{bridge_story} The road will stay open while it goes on, and the buses will run as they do now, though they may be a few minutes late at the busiest times of the day.",
    "==== Footnotes ====",
    bridge_note,
  ]
}

test "a footnote of two paragraphs stays out of a sentence that goes on overleaf" {
  document = """
    The council met on Monday and voted to mend
    the bridge.¹ The treasurer said that all of the

    ¹ The vote was six to two.

    Two members were away, and sent their
    apologies.
    \u{c}money would come from the reserve, and that
    work would start in June.
    """

  expect paragraphs_of(document) == [bridge_story, "==== Footnotes ====", bridge_note]
}

// The footnotes that are printed, without their numbers on the map.
fn notes_in(printed: [Text]) -> List<Text> {
  at = printed.find("==== Footnotes ====") else return []
  printed[at + 1..].map(line => "{line.cut(' ').1 else ""}")
}

test "a sentence is whole wherever its column ends, whatever the footnotes below it hold" {
  lines = """
    The council met on Monday and
    voted to mend our bridge¹ with
    the money that was left to the
    Ashby Trust† by the late Helen
    Marsh, who had lived beside it
    for years and had often asked
    for it to be made safe to use.
    """.lines()

  more = each(
    "Two members were away, and\nsent their apologies.",
    "Two were away.\n\nBoth of them wrote to us.",
    "20 people were there to see.",
    "The minutes are on our site at\nwww.ashby.example/council/june",
  )

  first = "{each("¹", "[1]", "1")} The vote was six to two.\n\n{more}"
  notes: List<Text> = each([first], [first, "† It is a charity."], ["† It is a charity.", first])
  at = each(2, 3, 4, 5)
  left = "{lines[..at].join("\n")}\n{each("\n", "______\n")}{notes.join("\n\n")}"
  printed = paragraphs_of(each_turn(left, lines[at..].join("\n")))
  expect printed[..2] == [lines.join(" "), "==== Footnotes ===="]
  expect notes_in(printed) == notes.map(note => run_together(note))
}

test "what looks like a heading or a list is part of a footnote that breaks into a sentence" {
  more = each(
    "Members Who Were Away\n\nJo and Tom wrote to us.",
    "See also the minutes\n\nThey are in the library.",
    "The choices were these:\n\n1. To mend it\n2. To shut it",
    "www.ashby.example has more.",
  )

  note = "¹ The vote was six to two.\n\n{more}"
  left = "The council met on Monday¹ and\nagreed to spend all of the\n\n{note}"
  printed = paragraphs_of(each_turn(left, "money that it has on mending\nthe bridge at Mill Lane."))
  expect printed[0].contains("all of the money") and printed.size == 3
  expect notes_in(printed) == [run_together(note)]
}

test "a paragraph below a note stays in the text, unless the note broke into a sentence" {
  (above, below, next) = each(
    ("agreed to mend the old bridge.", "The hall is to be shut in May.", "We hope"),
    ("agreed to mend the old bridge.", "The hall is to be shut, and so", "we hope"),
    ("so says Jo", "The hall is to be shut in May.", "We hope"),
    ("so says Jo", "The hall is to be shut, and so", "we hope"),
    ("agreed to spend all of the", "money that it has on the road.", "We hope"),
    ("agreed to spend all of the", "money that it has, and so now", "we hope"),
  )

  left = "The council met on Monday¹ and\n{above}\n\n¹ The vote was six to two.\n\n{below}"
  printed =
    paragraphs_of(each_turn(left, "{next} that the fair can\nbe held on the village green."))
  expect notes_in(printed) == []
}

test "a paragraph below a note stays in the text if the broken sentence never goes on" {
  page = "The council met¹ and spent all of the\n\n¹ It was late.\n\nThe hall is shut."
  expect notes_in(paragraphs_of(page + each("", "\u{c}SUMMER FAIR\n\nIt is in June."))) == []
}

test "a long footnote may run under both columns" {
  document = """
    The council met on Monday and     the bridge at Mill Lane, and
    voted by six to two¹ to mend      to pay for it with all of the

    ¹ The chairman was in the room at the time, but he didn't vote.

    Two members were away.
    \u{c}money in the reserve.
    """

  printed = paragraphs_of(document)
  expect printed[0].ends_with("with all of the money in the reserve.")
  expect notes_in(printed)
    == ["¹ The chairman was in the room at the time, but he didn't vote. Two members were away."]
}

test "a story under a heading in capitals is no part of the note above it" {
  note = "¹ The vote was six to two.{each("", "\n\nTwo members were away.")}"
  left = "The council met on Monday¹ and\nagreed to spend all of the\n\n{note}\n\nSUMMER FAIR\n\nIt is in June."
  right = "money that it has on mending\nthe bridge at Mill Lane."
  printed = paragraphs_of(each(side_by_side(left, right, 36), "{left}\u{c}{right}"))
  expect printed[0].contains("all of the money") and printed[1].ends_with("# SUMMER FAIR")
  expect printed[2] == "It is in June." and notes_in(printed) == [run_together(note)]
}
