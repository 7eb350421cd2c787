// Each block's lines, with a slash between them.
fn blocks_of(page: Str) -> List<Text> {
  divide(source.read_pages(page)[0].lines, Guides { rules: [] })
    .map(block => { block.lines.map(line => line.text()).join("/") })
}

test "columns are divided, and a blank row in all of them doesn't end them" {
  page = """
    The hall is      will open on     and the band
    now mended.      Friday next.     is booked.

    Its new roof     Tea is free      Do come.
    """

  expect blocks_of(page) == [
    "The hall is/now mended./Its new roof",
    "will open on/Friday next./Tea is free",
    "and the band/is booked./Do come.",
  ]
}

test "wide text keeps its short lines, above and below the columns" {
  page = """
    This opening runs over both of the
    columns.

    The hall is        will open on
    mended and         Friday next.

    Note:
    this closing runs over them as well.
    """

  expect blocks_of(page) == [
    "This opening runs over both of the/columns.",
    "The hall is/mended and",
    "will open on/Friday next.",
    "Note:/this closing runs over them as well.",
  ]
}

test "a column stays whole beside a line that spans the others" {
  page = """
    one goes on      two is here     three is here
    and on and       and it ends.    and it ends.
    on down the      A line over two of the columns
    page to its      four is here    five is here
    very end.        and it ends.    and it ends.
    """

  expect blocks_of(page).map(block => "{block.cut(' ').0}")
    == ["one", "two", "three", "A", "four", "five"]
}

test "justified columns with a narrow gutter are divided" {
  page = """
    The  hall  on the  for  the  rest of
    green has  a  new  the  year, and we
    roof  at last and  hope  that all of
    the  floor is  to  you will come  to
    be  mended in the  see  it  when the
    spring.  It  will  doors open on the
    then be  in   use  first day of May.
    """

  expect blocks_of(page).size == 2
}

test "one long line doesn't close a channel" {
  page = """
    The hall is       will open on
    mended and so now Friday next
    the doors         at seven.
    """

  expect blocks_of(page)
    == ["The hall is/mended and so now/the doors", "will open on/Friday next/at seven."]
}

test "columns on alternate rows are divided" {
  page = "the left side goes on\n                          the right side goes on\n".repeat(6)
  expect blocks_of(page).size == 2
}

test "a story's last word can be alone in its column" {
  expect blocks_of("The hall is now     Friday.\nmended and will\nopen again on")
    == ["The hall is now/mended and will/open again on", "Friday."]
}

test "a river, a list and a table aren't columns" {
  river = """
    The  hall  on the  green has a new
    roof  at last and  the floor is to
    be mended  in the  spring, we hope.
    """

  list = """
    1.    bring a torch that you have
          tested the night before
    2.    wear boots and a warm coat
    """

  prices = """
    tickets for one adult       4.00
    tickets for one child       2.00
    """

  diary = """
    Monday 9 March      Coffee morning in the hall
    Tuesday 10 March    Film night for all ages
    """

  expect blocks_of(each(river, list, prices, diary)).size == 1
}

test "a list in the second column, or a marker at the end of a line, doesn't move the gutter" {
  page = """
    The hall is to have    1.  a new floor of oak
    all of these,   (b)    2.  a stage that we can
    by the end of June:        take down again
    """

  expect blocks_of(page)[0] == "The hall is to have/all of these, (b)/by the end of June:"
  expect blocks_of(page).size == 2
}

test "a few justified lines are columns if their gaps are too uneven for one line" {
  page = """
    The   hall   on   the  will be in use for the
    green   has   a   new  rest of the year, as we
    roof at last, and  it  had hoped.
    """

  expect blocks_of(page).size == 2
}

test "a river in the middle column doesn't win over the gutters beside it" {
  page = """
    versions  of  the  new  be similar  in  spirit  address  new  problems
    village hall rule book  to     the     present  or concerns as they do
    from  time  to   time.  version,    but    may  come  up  from time to
    Such new versions will  differ  in  detail  to  time.
    """

  expect blocks_of(page).size == 3
}
