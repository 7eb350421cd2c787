// A story beside a list comes back whole, however narrow the list is, and a table keeps its rows.
import ./helpers { paragraphs_of }

test "a story isn't read across into a narrow list at its right" {
  page = """
    THE OLD MILL TURNS AGAIN AFTER FORTY YEARS

    The old mill stood empty for forty          TRUSTEES
    years, until a trust was set up to save
    it. It was opened to visitors in May,       Jane Smith
    and the wheel turns on Sundays, when the    Sam Lee
    river is high enough to drive it. The       Ann Ford
    tea room is open all day long, and sells    Tom Hay
    cakes that are made with its flour, and
    jam from the village. Volunteers are
    always welcome, and need no experience.
    """

  expect paragraphs_of(page) == [
    "# THE OLD MILL TURNS AGAIN AFTER FORTY YEARS",
    "The old mill stood empty for forty years, until a trust was set up to save it. It was opened to visitors in May, and the wheel turns on Sundays, when the river is high enough to drive it. The tea room is open all day long, and sells cakes that are made with its flour, and jam from the village. Volunteers are always welcome, and need no experience.",
    "==== Sidebars ====",
    "[1.3] TRUSTEES",
    "Jane Smith",
    "Sam Lee",
    "Ann Ford",
    "Tom Hay",
  ]
}

test "nor into one at its left" {
  page = """
    THE OLD MILL TURNS AGAIN AFTER FORTY YEARS

    CONTENTS        The old mill stood empty for forty
                    years, until a trust was set up to save
    Fete     2      it. It was opened to visitors in May,
    Diary    3      and the wheel turns on Sundays, when the
    Letters  4      river is high enough to drive it. The
                    tea room is open all day long, and sells
                    cakes that are made with its flour, and
                    jam from the village. Volunteers are
                    always welcome, and need no experience.
    """

  expect paragraphs_of(page) == [
    "# THE OLD MILL TURNS AGAIN AFTER FORTY YEARS",
    "The old mill stood empty for forty years, until a trust was set up to save it. It was opened to visitors in May, and the wheel turns on Sundays, when the river is high enough to drive it. The tea room is open all day long, and sells cakes that are made with its flour, and jam from the village. Volunteers are always welcome, and need no experience.",
    "==== Sidebars ====",
    "[1.2] CONTENTS",
    "Fete 2",
    "Diary 3",
    "Letters 4",
  ]
}

test "nor is its second column" {
  page = """
    THE OLD MILL TURNS AGAIN AFTER FORTY YEARS

    The old mill stood empty for    tea room is open all day        Tea 50p
    forty years, until a trust      long, and sells cakes that      Cake £1
    was set up to save it. It       are made with its flour, and    Soup £2
    was opened to visitors in       jam from the village.           Roll 80p
    May, and the wheel turns on     Volunteers are always
    Sundays, when the river is      welcome, and need no
    high enough to drive it. The    experience.
    """

  expect paragraphs_of(page) == [
    "# THE OLD MILL TURNS AGAIN AFTER FORTY YEARS",
    "The old mill stood empty for forty years, until a trust was set up to save it. It was opened to visitors in May, and the wheel turns on Sundays, when the river is high enough to drive it. The tea room is open all day long, and sells cakes that are made with its flour, and jam from the village. Volunteers are always welcome, and need no experience.",
    "==== Sidebars ====",
    "[1.4] Tea 50p",
    "Cake £1",
    "Soup £2",
    "Roll 80p",
  ]
}

test "a table in lower case keeps its rows" {
  page = """
    Mon     closed all day for the bank holiday
    Tue     open from nine until five
    Wed     open from nine until one.
    """

  expect paragraphs_of(page) == [
    "Mon closed all day for the bank holiday",
    "Tue open from nine until five",
    "Wed open from nine until one.",
  ]
}

test "so does one with a sum on an entry's last line" {
  page = """
    ACCOUNTS

    Hire of the hall for the
    whist drive                   120.00
    Printing of posters and
    leaflets                       45.50
    Tea and cakes                  12.00
    """

  expect paragraphs_of(page) == [
    "# ACCOUNTS",
    "Hire of the hall for the whist drive 120.00",
    "Printing of posters and leaflets 45.50",
    "Tea and cakes 12.00",
  ]
}
