import ./helpers { map_of }

test "the map draws and lists each page's blocks" {
  page = """
    This opening runs over both of the columns.

    The hall is mended      will open again on
    at long last and        Friday next.
    """

  expect map_of("{page}\u{c}\u{c}A") == """
    Page 1
      [1..................]
      [2......]   [3......]

      1.1  body  lines 1-1  columns 1-43
      1.2  body  lines 3-4  columns 1-18   continues 1.1
      1.3  body  lines 3-4  columns 25-42  continues 1.2

    Page 2 is blank

    Page 3
      [1]

      3.1  body  lines 1-1  columns 1-1  continues 1.3

    """
}

test "no number is drawn over another, however wide the page" {
  page = """
    the hall is now    will open on    and the band is
    mended at last     the day that    booked to play

    {"and so on ".repeat(120)}
    """

  expect map_of(page).lines()[1] == "  [1][2][3]"
}
