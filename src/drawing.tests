import ./helpers { paragraphs_of }
import ./source

test "a box is found in any style, and its title is kept" {
  box = each(
    "+- Tea -+\n| at 4. |\n+-------+",
    "┌─ Tea ─┐\n│ at 4. │\n└───────┘",
    "╔══Tea══╗\n║at 4.  ║\n╚═══════╝",
    "** Tea **\n* at 4. *\n*********",
  )

  expect source.read_pages(box)[0].boxes
    == [Rect { top: 0, bottom: 2, span: Span { left: 0, right: 9 } }]
  expect paragraphs_of(box) == ["Tea at 4."]
}

test "marks within the text aren't drawings" {
  text = "Wait --- a|b or C++ | **** and Name: ______ here."
  expect paragraphs_of(text) == [text]
  expect paragraphs_of("*****\n* one\n* two") == ["* one", "* two"]
}

test "a rule down the gutter and an underline are left out" {
  page = """
    The hall opens
    ==============
    The hall is mended | will open again
    at long last and   | on Friday.
    """

  expect paragraphs_of(page)
    == ["# The hall opens", "The hall is mended at long last and will open again on Friday."]
}

test "a rule across the columns ends them" {
  page = """
    The hall is mended    It will open again
    at long last, too.    on Friday.
    ----------------------------------------
    The fair is to be     It is on the first
    held on the green.    Saturday in June.
    """

  expect paragraphs_of(page).join(" ").contains("on Friday. The fair")
}
