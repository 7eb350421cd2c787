import ./helpers { paragraphs_of }

test "text flows around a box, which is printed apart" {
  page = """
    The hall is mended at last, and is    is free, and so is the
    to open on     +-----------------+    cake that the Scouts
    Friday, when   | DIARY           |    have baked for the day.
    Mrs Jones      | Tea is at four, |
    cuts the       | in the garden.  |    Do come along, and bring
    ribbon. Tea    +-----------------+    all of your friends too.
    """

  expect paragraphs_of(page) == [
    "The hall is mended at last, and is to open on Friday, when Mrs Jones cuts the ribbon. Tea is free, and so is the cake that the Scouts have baked for the day.",
    "Do come along, and bring all of your friends too.",
    "==== Sidebars ====",
    "[1.3] DIARY",
    "Tea is at four, in the garden.",
  ]
}

test "a box across the columns interrupts neither" {
  page = """
    The hall is mended      the door or in the
    and will open on        village shop. Ask
    ┌────────────────────────────────────────┐
    │ Don't forget the fair on the 3rd June. │
    └────────────────────────────────────────┘
    Friday next. There      Mrs Jones if you
    will be tickets at      would like a lift.
    """

  expect paragraphs_of(page) == [
    "The hall is mended and will open on Friday next. There will be tickets at the door or in the village shop. Ask Mrs Jones if you would like a lift.",
    "==== Sidebars ====",
    "[1.3] Don't forget the fair on the 3rd June.",
  ]
}

test "a border around the page or the masthead makes no sidebar" {
  page = """
    +----------------------------+
    |       +-------------+      |
    |       | THE GAZETTE |      |
    |       +-------------+      |
    | The hall is mended at last |
    | and will open on Friday.   |
    +----------------------------+
    """

  expect paragraphs_of(page)
    == ["# THE GAZETTE", "The hall is mended at last and will open on Friday."]
}

test "a narrow column that stands by itself is a sidebar" {
  document = """
    INSIDE          The hall is mended at long last, and it
    The hall        will open again on Friday, when Mrs Jones
    Summer fair     is to cut the ribbon. Tea is free, and so
    Your letters    is the cake that the Scouts have baked
    \u{c}for the day.
    """

  expect paragraphs_of(document)[..3] == [
    "The hall is mended at long last, and it will open again on Friday, when Mrs Jones is to cut the ribbon. Tea is free, and so is the cake that the Scouts have baked for the day.",
    "==== Sidebars ====",
    "[1.1] INSIDE",
  ]
}

test "a narrow column that runs into the next is part of the story" {
  page = """
    The hall is     will open again on Friday, when Mrs Jones
    mended at       is to cut the ribbon. Tea is free, and so
    last, and it    is the cake that the Scouts have baked.
    """

  expect paragraphs_of(page).size == 1
}

test "text between two rules is a sidebar if it interrupts a sentence" {
  page = """
    The hall is mended at
    last, and it will open
    ----------------------
    Tea is at four.
    ----------------------
    on Friday.
    """

  expect paragraphs_of(page) == [
    "The hall is mended at last, and it will open on Friday.",
    "==== Sidebars ====",
    "[1.2] Tea is at four.",
  ]
}

test "a sidebar's rules may be shorter than the lines of the sentence that it interrupts" {
  page = """
    The old mill stood empty for forty years, until a trust was
    ----------------------------------------
    Tours start at two, and take an hour.
    ----------------------------------------
    set up to save it. It was opened to visitors in May.
    """

  expect paragraphs_of(page) == [
    "The old mill stood empty for forty years, until a trust was set up to save it. It was opened to visitors in May.",
    "==== Sidebars ====",
    "[1.2] Tours start at two, and take an hour.",
  ]
}

test "the middle column of a story between two others isn't a sidebar" {
  page = """
    The hall is mended at long    on Friday, when the vicar is
    last, and it will open up     to cut the big red ribbon.

    The fair is to     the first of June,    for all who ask
    be held on the     and there will be     for one by the
    green again on     a stall set aside     end of May.

    The school has won a prize    which the children planted
    for its vegetable garden,     out by themselves last year.
    """

  expect not paragraphs_of(page).has("==== Sidebars ====")
}

test "a narrow column on the right is a sidebar" {
  document = """
    The hall is mended at long last, and it      INSIDE
    will open again on Friday, when Mrs Jones    The hall
    is to cut the ribbon. Tea is free, and so    Summer fair
    is the cake that the Scouts have baked       Your letters
    \u{c}for the day.
    """

  expect paragraphs_of(document)[0].ends_with("have baked for the day.")
  expect paragraphs_of(document)[1..3] == ["==== Sidebars ====", "[1.2] INSIDE"]
}

test "a ruled sidebar may interrupt a line that starts with a capital" {
  page = """
    The hall will open on
    ----------------------
    Tea is at four.
    ----------------------
    Friday, at seven or so.
    """

  expect paragraphs_of(page)[0] == "The hall will open on Friday, at seven or so."
}

test "a sidebar of any style is lifted out of any line of a sentence" {
  lines: List<Text> = [
    "The hall is now mended",
    "and it will be open on",
    "Friday, when our vicar",
    "is to show some Anglo-",
    "Saxon coins to any who",
    "come.",
  ]

  rule = "-".repeat(22)
  sidebar = each(
    "{rule}\nTea is at four.\n{rule}",
    "{rule}\n| Tea is at          |\n| four.              |\n{rule}",
    "+--------------------+\n| Tea is at four.    |\n+--------------------+",
  )

  at = each(1..lines.size)
  printed = paragraphs_of("{lines[..at].join("\n")}\n{sidebar}\n{lines[at..].join("\n")}")
  expect printed
    == paragraphs_of(lines.join("\n")) + ["==== Sidebars ====", "[1.2] Tea is at four."]
}

test "the text between two underlined headings isn't a sidebar" {
  page = """
    The Hall and the Green
    ----------------------
    Both are open again.

    Where to Read the Rest
    ----------------------
    www.ashby.example
    """

  expect not paragraphs_of(page).has("==== Sidebars ====")
}
