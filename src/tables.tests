// A table keeps its rows, and prose isn't taken for one. lists.tests has stories beside lists.
import ./helpers { fault_in, paragraphs_of, run_together, side_by_side }

test "rows in lower case are a table, and a stretched line of two words isn't" {
  expect paragraphs_of("green tea     2.00\ncoffee        2.50\nAll are served hot.")
    == ["green tea 2.00", "coffee 2.50", "All are served hot."]
  expect paragraphs_of("We thank  all  of  the\nAshby      Bellringers\nfor their help.").size == 1
}

test "a diary and a set of accounts keep their rows when an entry runs on" {
  diary = """
    DIARY

    Monday 4 March      Parish council meets in the hall, and all
                        are welcome to attend.
    Tuesday 5 March     Whist drive at the Bell.
    Friday 8 March      Fete on the green.
    """

  expect paragraphs_of(diary) == [
    "# DIARY",
    "Monday 4 March Parish council meets in the hall, and all are welcome to attend.",
    "Tuesday 5 March Whist drive at the Bell.",
    "Friday 8 March Fete on the green.",
  ]

  accounts = """
    ACCOUNTS

    Hire of the hall for the      120.00     100.00
    whist drive
    Printing of posters            45.50      40.00
    Tea and cakes                  12.00      10.00
    """

  expect paragraphs_of(accounts) == [
    "# ACCOUNTS",
    "Hire of the hall for the 120.00 100.00 whist drive",
    "Printing of posters 45.50 40.00",
    "Tea and cakes 12.00 10.00",
  ]
}

// The cells of each row, and the place at which each column starts.
data Sheet { rows: List<List<Text>>, starts: List<Int> }

fn each_sheet() -> Sheet {
  each(
    Sheet {
      rows: [
        ["Monday 4 March", "Parish council meets in the hall."],
        ["Tuesday 5 March", "Whist drive at the Bell."],
        ["Friday 8 March", "Fete on the green."],
      ],
      starts: [0, 24],
    },
    Sheet {
      rows: [
        ["Hire of the village hall", " 20.00", " 10.00"],
        ["Printing of posters", "145.50", "140.00"],
        ["Tea and cakes", " 12.00", "  9.00"],
      ],
      starts: [0, 30, 52],
    },
    Sheet {
      rows: [
        ["tickets for one adult", "4.00"],
        ["tickets for one child", "2.00"],
        ["a family of four", "9.00"],
      ],
      starts: [0, 30],
    },
    Sheet {
      rows: [
        ["Chairman", "Mrs Jane Smith of Mill Lane"],
        ["Hall secretary", "Mr Sam Lee"],
        ["Tree warden", "Miss Margaret Hill"],
      ],
      starts: [0, 24],
    },
  )
}

fn Sheet.line(self, cells: [Text]) -> Text {
  var line = ""
  for index, cell in cells { line = line.pad_end(@starts[index]) + cell }
  line
}

// The lines of each row, with those that it runs on to.
fn each_entries(sheet: Sheet) -> List<Text> {
  margin = " ".repeat(sheet.starts[each(0..sheet.starts.size)])
  rest = each("\n{margin}as it was last year", "\n{margin}(to be agreed by\n{margin}the council).")
  sheet.rows.map(cells => sheet.line(cells) + each("", rest))
}

test "each row of a table is a paragraph, whichever entries run on" {
  entries = each_entries(each_sheet())[..each(2, 3)]
  table = entries.join(each("\n", "\n\n"))
  expect paragraphs_of(table) == entries.map(run_together)
  expect fault_in(table) == none
}

const prose = """
  The old mill stood empty for
  forty years, until a trust
  was set up to save it. It was
  opened to visitors in May, and
  the wheel turns on Sundays.
  """

test "the text under a table isn't part of its last row" {
  entries = each_entries(each_sheet())
  sentence = "All of these were agreed at the meeting of the parish council in January."
  expect paragraphs_of("{entries.join("\n")}\n{sentence}") == entries.map(run_together) + [sentence]
}

test "a table keeps its rows beside a column of prose" {
  entries: List<Text> = [
    "Monday 4 March      Council meets, and all\n                    are welcome.",
    "Tuesday 5 March     Whist drive in the bar\n                    of the Bell.",
    "Friday 8 March      Fete on the green.",
  ]

  table = entries.join("\n")
  printed = paragraphs_of(each(side_by_side(prose, table, 36), side_by_side(table, prose, 48)))
  expect entries.all(entry => printed.any(line => line.ends_with(run_together(entry))))
  expect printed.any(line => line.contains(run_together(prose)))
}

// Without its lines in lower case, each of these pages would be a table.
test "prose isn't taken for a table, though its lines beside a short column start with capitals" {
  top = each(
    "The old mill was saved by\nSam Lee and his friends, and",
    "The old mill was saved last\nFriday by a new trust, and",
    "The old mill has been saved.\nIt has a new roof now, and",
    "The mill is saved.\nIt has a new roof now, and",
    "Mill News\nIt has a new roof now, and",
  )

  (ending, right) = each(
    ("they are open to us all on", "Sundays in May."),
    ("they are open to us all on", "Sundays in May.\nDo come."),
    ("they are open to us all by", "June 2027.\nRing 960123."),
    ("they are open to all of us.", "All are welcome.\nDo come."),
  )

  left = "{top}\n{each("", "the wheel turns again, so\n")}{ending}"
  printed = paragraphs_of(side_by_side(left, right, 34)).join(" ")
  expect printed.replace("## ", "") == run_together("{left} {right}")
}

test "prose beside a list of contents isn't taken for a table" {
  contents =
    each("In this issue\nThe summer fete\nYour letters", "The summer fete 2\nThe mill 3\nLetters 4")
  story = "The old mill was saved by the\nAshby Trust, which bought it last\nMay, and mended the roof so that\nthe wheel can turn again."
  page = each(side_by_side(contents, story, 22), side_by_side(story, contents, 40))
  expect paragraphs_of(page)[0] == run_together(story)
}

test "a short story that starts with a subheading isn't taken for a table" {
  (left, right) = each(
    (
      "HISTORY\n\nThe old mill was saved last",
      "Friday, and it is now open\nto all of us on most days.\nDo come.",
    ),
    (
      "HISTORY\n\nThe old mill was saved by Sam\nLee, and it is now open to us\non most days.",
      "Opening Hours\n\nThe doors are open from ten on\nSundays.",
    ),
  )

  printed = paragraphs_of(side_by_side(left, right, 34)).join(" ")
  expect printed.replace("## ", "") == run_together("{left} {right}")
}

test "a wide gap in prose doesn't make a table of the lines below it" {
  page = each(
    "The mill has not been         mended\nsince it was sold, against the\nwishes         of the last miller.",
    "The mill has not been         mended\nsince it was sold for a small sum\n        to Mrs Margaret Hill\nSmith of Church Lane.",
    "3.2,      Contributor\nshall promptly modify\ncopies    Contributor\nmakes available.",
  )

  expect paragraphs_of(page) == [run_together(page)]
}

test "a table in lower case keeps its rows" {
  page = """
    Mon     closed all day for the bank holiday
    Tue     open from nine until five
    Wed     open from nine until one.
    """

  expect paragraphs_of(page) == [
    "Mon closed all day for the bank holiday",
    "Tue open from nine until five",
    "Wed open from nine until one.",
  ]
}

test "a table keeps its rows when a sum is on an entry's last line" {
  page = """
    ACCOUNTS

    Hire of the hall for the
    whist drive                   120.00
    Printing of posters and
    leaflets                       45.50
    Tea and cakes                  12.00
    """

  expect paragraphs_of(page) == [
    "# ACCOUNTS",
    "Hire of the hall for the whist drive 120.00",
    "Printing of posters and leaflets 45.50",
    "Tea and cakes 12.00",
  ]
}

test "a table in lower case keeps its rows under a heading of its own" {
  rows = "Mon     closed all day\nTue     open from nine\nWed     open until one."
  heading = each("Day     Hours", "        HOURS\n", "        Opening hours in May\n")
  printed = paragraphs_of("{heading}\n{rows}")
  expect rows.lines().all(row => printed.any(line => line.ends_with(run_together(row))))
}

test "a table in lower case keeps its rows over or under a paragraph as narrow as its entries" {
  rows: List<Text> = ["tickets for one adult        4.00", "tickets for one child        2.00"]
  paragraph = "These are the prices for\nthe coming year."
  parts: List<Text> = each([paragraph, rows.join("\n")], [rows.join("\n"), paragraph])
  printed = paragraphs_of(parts.join("\n\n")).join("\n")
  expect rows.all(row => printed.contains(run_together(row)))
}

test "accounts that run on or end with a full stop keep their rows under a narrow paragraph" {
  rows: List<Text> = [
    "hire of the hall for the\nwhist drive                   20.00",
    "printing of posters           45.50",
    "tea and cakes{each(" ", ".")}                12.00",
  ]

  paragraph = "These are the sums for\nthe year that has gone{each(".", ":")}\n\n"
  ending = each("", "\n\nAsk the clerk if you\nwant to know more.")
  printed = paragraphs_of(paragraph + rows.join("\n") + ending).join("\n")
  expect rows.all(row => printed.contains(run_together(row)))
}

test "accounts with a row of headings keep their rows over a narrow paragraph" {
  rows: List<Text> = ["tickets for one adult        4.00", "tickets for one child        2.00"]
  page = "Item                         Cost\n{rows.join("\n")}\n\nAsk the clerk if you\nwant to know more."
  expect rows.all(row => paragraphs_of(page).any(line => line.ends_with(run_together(row))))
}
