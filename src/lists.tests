// A story beside a list comes back whole, however narrow the list is.
import ./helpers { fault_in, paragraphs_of, run_together, side_by_side }

test "a story isn't read across into a narrow list at its right" {
  page = """
    THE OLD MILL TURNS AGAIN AFTER FORTY YEARS

    The old mill stood empty for forty          TRUSTEES
    years, until a trust was set up to save
    it. It was opened to visitors in May,       Jane Smith
    and the wheel turns on Sundays, when the    Sam Lee
    river is high enough to drive it. The       Ann Ford
    tea room is open all day long, and sells    Tom Hay
    cakes that are made with its flour, and
    jam from the village. Volunteers are
    always welcome, and need no experience.
    """

  expect paragraphs_of(page) == [
    "# THE OLD MILL TURNS AGAIN AFTER FORTY YEARS",
    "The old mill stood empty for forty years, until a trust was set up to save it. It was opened to visitors in May, and the wheel turns on Sundays, when the river is high enough to drive it. The tea room is open all day long, and sells cakes that are made with its flour, and jam from the village. Volunteers are always welcome, and need no experience.",
    "==== Sidebars ====",
    "[1.3] TRUSTEES",
    "Jane Smith",
    "Sam Lee",
    "Ann Ford",
    "Tom Hay",
  ]
}

test "a story isn't read across into a narrow list at its left" {
  page = """
    THE OLD MILL TURNS AGAIN AFTER FORTY YEARS

    CONTENTS        The old mill stood empty for forty
                    years, until a trust was set up to save
    Fete     2      it. It was opened to visitors in May,
    Diary    3      and the wheel turns on Sundays, when the
    Letters  4      river is high enough to drive it. The
                    tea room is open all day long, and sells
                    cakes that are made with its flour, and
                    jam from the village. Volunteers are
                    always welcome, and need no experience.
    """

  expect paragraphs_of(page) == [
    "# THE OLD MILL TURNS AGAIN AFTER FORTY YEARS",
    "The old mill stood empty for forty years, until a trust was set up to save it. It was opened to visitors in May, and the wheel turns on Sundays, when the river is high enough to drive it. The tea room is open all day long, and sells cakes that are made with its flour, and jam from the village. Volunteers are always welcome, and need no experience.",
    "==== Sidebars ====",
    "[1.2] CONTENTS",
    "Fete 2",
    "Diary 3",
    "Letters 4",
  ]
}

test "a story's second column isn't read across into a narrow list" {
  page = """
    THE OLD MILL TURNS AGAIN AFTER FORTY YEARS

    The old mill stood empty for    tea room is open all day        Tea 50p
    forty years, until a trust      long, and sells cakes that      Cake £1
    was set up to save it. It       are made with its flour, and    Soup £2
    was opened to visitors in       jam from the village.           Roll 80p
    May, and the wheel turns on     Volunteers are always
    Sundays, when the river is      welcome, and need no
    high enough to drive it. The    experience.
    """

  expect paragraphs_of(page) == [
    "# THE OLD MILL TURNS AGAIN AFTER FORTY YEARS",
    "The old mill stood empty for forty years, until a trust was set up to save it. It was opened to visitors in May, and the wheel turns on Sundays, when the river is high enough to drive it. The tea room is open all day long, and sells cakes that are made with its flour, and jam from the village. Volunteers are always welcome, and need no experience.",
    "==== Sidebars ====",
    "[1.4] Tea 50p",
    "Cake £1",
    "Soup £2",
    "Roll 80p",
  ]
}

// In one column or in two, each column has a whole sentence that takes more than one line.
const ragged = """
  The old mill stood empty for
  forty years, until a trust
  was set up to save it. It
  was opened to visitors in
  the spring, and its wheel
  turns when the river is high
  enough to drive it. The tea
  room is open all day long,
  and sells cakes that are
  made with its flour. Helpers
  are always welcome, and they
  need no experience.
  """

const justified = """
  The old mill stood empty for
  forty  years,  until a trust
  was  set  up  to save it. It
  was  opened  to  visitors in
  the  spring,  and  its wheel
  turns when the river is high
  enough  to drive it. The tea
  room  is  open all day long,
  and  sells  cakes  that  are
  made with its flour. Helpers
  are always welcome, and they
  need no experience.
  """

fn each_list() -> Text {
  each(
    "Jo\nSam\nAnn\nTom",
    "TRUSTEES\n\nJane Smith\nSam Lee\nAnn Ford",
    "TRUSTEES\n\nJane Smithson\nSam Lee\nAnn Ford",
    "Fete     2\nDiary    3\nLetters  4",
    "Tea     50p\nCake     £1\nSoup     £2",
    "1910\n1952\n1970\n1984\n2010\n2024",
  )
}

fn width_of(text: Str) -> Int { text.lines().map(line => line.char_count()).max() else 0 }

// Sets some columns from left to right, with `gutter` blanks after the longest line of each.
fn set_out(columns: [Text], gutter: Int) -> Text {
  var page = copy columns[0]
  for column in columns[1..] { page = side_by_side(page, column, width_of(page) + gutter) }
  page
}

test "a story is whole and a list is a sidebar, whatever the list's width and place" {
  (story, list) = (each(ragged, justified), each_list())
  var columns = story.lines().chunks(each(12, 6)).map(lines => lines.join("\n"))
  columns.insert(each(0..=columns.size), each("", "\n") + list)
  page = set_out(columns, each(3, 6))

  printed = paragraphs_of(page)
  expect printed[..2] == [run_together(story), "==== Sidebars ===="]
  expect printed[2..]
      .map(entry => if entry.starts_with("[") { entry[6..] } else { entry[..] })
      .join("\n")
    == list.lines().filter(line => not line.is_empty()).map(run_together).join("\n")
  expect fault_in(page) == none
}

test "two blanks are enough to part a long list from a story" {
  list = "1910\n1952\n1970\n1984\n2010\n2024"
  story = each(ragged, justified)
  expect paragraphs_of(set_out(each([story, list], [list, story]), 2))[0] == run_together(story)
}

test "one sentence parts a story from a list, though it has a stop inside or is double-spaced" {
  story = "The mill opens at 10 a.m. on\nmost days, if the river is\nhigh enough to drive it."
  page = set_out([story, "Jo\nSam\nAnn"], 4).replace("\n", each("\n", "\n\n"))
  expect paragraphs_of(page)[..2] == [run_together(story), "==== Sidebars ===="]
}

// Each has two lines running that start in lower case, and no sentence that takes more than a line.
fn each_table() -> Text {
  each(
    "Mon     closed for Easter\nTue     open from nine\nWed     open until one.",
    "Mon     Closed all day.\nTue     open from nine\nWed     open until one.",
    "tickets for one adult     4.00\ntickets for one child     2.00\na family of four          9.00",
  )
}

test "a table in lower case keeps its rows beside a story" {
  table = each_table()
  printed = paragraphs_of(set_out(each([ragged, table], [table, ragged]), 6)).join("\n")
  expect printed.contains(run_together(ragged))
  expect table.lines().all(row => printed.contains(run_together(row)))
}
