import ./helpers { paragraphs_of }

test "text flows around a box, which is printed apart" {
  page = """
    The hall is mended at last, and is    is free, and so is the
    to open on     +-----------------+    cake that the Scouts
    Friday, when   | DIARY           |    have baked for the day.
    Mrs Jones      | Tea is at four, |
    cuts the       | in the garden.  |    Do come along, and bring
    ribbon. Tea    +-----------------+    all of your friends too.
    """

  expect paragraphs_of(page) == [
    "The hall is mended at last, and is to open on Friday, when Mrs Jones cuts the ribbon. Tea is free, and so is the cake that the Scouts have baked for the day.",
    "Do come along, and bring all of your friends too.",
    "==== Sidebars ====",
    "[1.3] DIARY",
    "Tea is at four, in the garden.",
  ]
}

test "a box across the columns interrupts neither" {
  page = """
    The hall is mended      the door or in the
    and will open on        village shop. Ask
    ┌────────────────────────────────────────┐
    │ Don't forget the fair on the 3rd June. │
    └────────────────────────────────────────┘
    Friday next. There      Mrs Jones if you
    will be tickets at      would like a lift.
    """

  expect paragraphs_of(page) == [
    "The hall is mended and will open on Friday next. There will be tickets at the door or in the village shop. Ask Mrs Jones if you would like a lift.",
    "==== Sidebars ====",
    "[1.3] Don't forget the fair on the 3rd June.",
  ]
}

test "a border around the page or the masthead makes no sidebar" {
  page = """
    +----------------------------+
    |       +-------------+      |
    |       | THE GAZETTE |      |
    |       +-------------+      |
    | The hall is mended at last |
    | and will open on Friday.   |
    +----------------------------+
    """

  expect paragraphs_of(page)
    == ["# THE GAZETTE", "The hall is mended at last and will open on Friday."]
}
