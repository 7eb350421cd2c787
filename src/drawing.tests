import ./helpers { paragraphs_of, run_together }
import ./source

test "a box is found in any style, and its title is kept" {
  box = each(
    "+- Tea -+\n| at 4. |\n+-------+",
    "┌─ Tea ─┐\n│ at 4. │\n└───────┘",
    "╔══Tea══╗\n║at 4.  ║\n╚═══════╝",
    "** Tea **\n* at 4. *\n*********",
  )

  expect source.read_pages(box)[0].boxes
    == [Rect { top: 0, bottom: 2, span: Span { left: 0, right: 9 } }]
  expect paragraphs_of(box) == ["Tea at 4."]
}

test "marks within the text aren't drawings" {
  text = "Wait --- a|b or C++ | **** and Name: ______ here."
  expect paragraphs_of(text) == [text]
  expect paragraphs_of("*****\n* one\n* two") == ["* one", "* two"]
}

test "a rule down the gutter and an underline are left out" {
  page = """
    The hall opens
    ==============
    The hall is mended | will open again
    at long last and   | on Friday.
    """

  expect paragraphs_of(page)
    == ["# The hall opens", "The hall is mended at long last and will open again on Friday."]
}

test "a rule across the columns ends them" {
  page = """
    The hall is mended    It will open again
    at long last, too.    on Friday.
    ----------------------------------------
    The fair is to be     It is on the first
    held on the green.    Saturday in June.
    """

  expect paragraphs_of(page).join(" ").contains("on Friday. The fair")
}

test "an entry in a table isn't a rule, whatever it's made of" {
  entry = each("***", "****", "#####", "+++", "---", "===", "~~~", "___", "#".repeat(20))
  expect paragraphs_of("The Hall      {entry}") == ["The Hall {entry}"]

  table = """
    The venue     Score
    The Hall      {entry}
    The Swan      {entry}
    The Green     {entry}
    All of them were visited in the spring of this year.
    """

  expect paragraphs_of(table)[1..4] == ["Hall", "Swan", "Green"].map(name => "The {name} {entry}")
}

test "a score is kept before its text, in a ruled table and under a title" {
  expect paragraphs_of("****   The Hall") == ["**** The Hall"]
  expect paragraphs_of("| The Hall | **** |\n| The Swan | ***  |").join(" ")
    == "The Hall **** The Swan ***"
  expect paragraphs_of("The Third Man\n****").join(" ") == "The Third Man ****"
  expect paragraphs_of("Hall\n****") == ["Hall"]
}

test "the bars of a chart are kept under a wide title" {
  bar = "#".repeat(14)
  chart = "The day     Number of visitors\nOn Monday   {bar}\nOn Friday   {bar}#"
  expect paragraphs_of(chart).join(" ").ends_with("On Monday {bar} On Friday {bar}#")
}

test "a rule in one column is left out, with text beside it in the other" {
  rule = each("---", "_____", "==========", "*".repeat(18)).pad_end(18)
  page = each(
    """
      The hall is mended      will open again on
      at long last, too.      Friday, when all of
      {rule}      Ashby is to be
      It has a roof, and      there.
      """,
    """
      The hall is mended      will open again on
      at long last, too.      Friday, when all of
      It has a roof, and      {rule}
                              Ashby is to be there.
      """,
  )

  expect paragraphs_of(page).join(" ")
    == "The hall is mended at long last, too. It has a roof, and will open again on Friday, when all of Ashby is to be there."
}

test "a sign that's part of a word is kept, whatever is drawn around it" {
  sign = each("-", "+", "=", "_", "~", "*", "#").repeat(each(1..=3))
  word = each("{sign}5.0", "5.0{sign}", "a{sign}b", "{sign}Tea{sign}")
  cell = word.pad_end(9)
  row = each("{cell}", "On Monday     {cell}", "| {cell} |", "we say it is {cell} | and so they do")
  edge = each("", "+-----------+", "-".repeat(30))
  printed = paragraphs_of("{edge}\n{row}\n{row}\n{row}\n{edge}").join(" ")
  expect printed.count(word) == 3
}

test "two bars that line up inside words are part of them" {
  page = "Where the form says yes|no please cross one out,\nand where it offers  am|pm please circle one.\n"
  expect paragraphs_of(page) == [
    "Where the form says yes|no please cross one out, and where it offers am|pm please circle one.",
  ]
}

test "stacked bars are kept just when there are two, each between letters or digits" {
  joined: List<Text> = ["yes|no", "am1|2", "thé|été", "the\u{301}|e", " 日|本", "ДА1|НЕТ"]
  ruled: List<Text> = ["yes| no", "ye |no", "ye.|no", "yes|(no)", "yes│no"]
  rows = List.filled_by(each(2, 3), at => each(if at == 2 { joined[..1] } else { joined + ruled }))
  above = each("", "so it is\n", "one+two\n", "---+---\n", "───┬───\n")
  is_kept = rows.size == 2
    and rows.all(row => joined.has(row))
    and not above.contains("-")
    and not above.contains("┬")

  page = source.read_pages(above + rows.join("\n"))[0]
  bars = page.lines.sum(line => line.text().count("|"))
  expect bars == if is_kept { 2 } else { 0 }
}

test "a rule with no blanks beside it still parts two columns" {
  page = "The hall is mended|will open again\nat long last and a|on Friday, when\nnew door is put in|we will be there."
  expect paragraphs_of(page).join(" ").count("|") == 0
}

test "a bar is kept over C++" {
  page = "Please choose yes|no on the form if you would like to\ncome and study C++ in the hall on Mondays.\n"
  expect paragraphs_of(page) == [
    "Please choose yes|no on the form if you would like to come and study C++ in the hall on Mondays.",
  ]
}

test "no word costs another a character, wherever they stand" {
  word = each("yes|no", "yes | no", "|x", "(a|b)")
  other = each("C++", "A+++", "+44", "18+", "one+two", "(+)", "+/-", "+-5", "C++--so", "+", "++")
  (line, next) = ("we do say {word} here", "{"o".repeat(each(4..16))} {other} there")
  page =
    each("{line}\n{next}", "{next}\n{line}", "{next}\n{line}\n{next}", "{line}\n{next}\n{line}")

  expect paragraphs_of(page).join(" ") == run_together(page)
}

test "a word with a plus sign doesn't cost a pair of words their bars" {
  other = "{"o".repeat(each(5..12))} {each("C++", "A+++", "+", "+/-")} there"
  pair = "we do say yes|no here\nand we say am|pm too"
  page = each("{other}\n{pair}", "{pair}\n{other}")
  expect paragraphs_of(page).join(" ") == run_together(page)
}

test "a single bar is still drawn where it meets a rule" {
  rule = each("-----+-----", "=====+=====", "+++++++++++", "     +-----", "Tea--+--Jam")
  page = each("{rule}\nHall | Swan", "Hall | Swan\n{rule}")
  expect not paragraphs_of(page).join(" ").has('|')
}
