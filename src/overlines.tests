import ./helpers { paragraphs_of }

test "a masthead's date comes before the story" {
  page = """
    THE ASHBY GAZETTE

    Issue 12                                           March 2024

    The old mill stood empty for      Sam Lee. It opened in May,
    forty years, until a trust        and the wheel now turns on
    was set up to save it by          Sundays.
    """

  expect paragraphs_of(page) == [
    "# THE ASHBY GAZETTE",
    "## Issue 12",
    "## March 2024",
    "The old mill stood empty for forty years, until a trust was set up to save it by Sam Lee. It opened in May, and the wheel now turns on Sundays.",
  ]
}

test "a byline that's set to the right comes before the story" {
  page = """
                      THE OLD MILL TURNS AGAIN

                                         By Jane Smith

    The old mill stood empty for      was opened to visitors in
    forty years, until a trust        May, and the wheel turns on
    was set up to save it. It         Sundays.
    """

  expect paragraphs_of(page) == [
    "# THE OLD MILL TURNS AGAIN",
    "By Jane Smith",
    "The old mill stood empty for forty years, until a trust was set up to save it. It was opened to visitors in May, and the wheel turns on Sundays.",
  ]
}
