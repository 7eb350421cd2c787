// A column that has nothing of the next story under it is read with the story that it belongs to.
import ./helpers { paragraphs_of }

test "a story runs up into a last column, past its headline in capitals" {
  page = """
    THE SUMMER FETE IS BACK ON THE GREEN THIS YEAR

    The fete is on Friday in the      Stalls may be booked with         wheel turns on Sundays, if
    hall, and all are welcome.        the secretary, who is in the      the river is high enough to
    Please bring a bag.               office on Mondays.                drive it.

    THE OLD MILL TURNS AGAIN

    The old mill stood empty for      It was opened to visitors in
    forty years, until a trust        May, with a new roof and new
    was set up to save it.            floors, and now its great
    """

  expect paragraphs_of(page) == [
    "# THE SUMMER FETE IS BACK ON THE GREEN THIS YEAR",
    "The fete is on Friday in the hall, and all are welcome. Please bring a bag. Stalls may be booked with the secretary, who is in the office on Mondays.",
    "# THE OLD MILL TURNS AGAIN",
    "The old mill stood empty for forty years, until a trust was set up to save it. It was opened to visitors in May, with a new roof and new floors, and now its great wheel turns on Sundays, if the river is high enough to drive it.",
  ]
}
