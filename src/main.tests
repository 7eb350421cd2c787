// These tests run the real main on a simulated machine.
import server/scenarios { CommandResult, run_command, start_command, write_file }

const gazette: [u8] = embed "../example/gazette.txt"
const gazette_words: [u8] = embed "../example/words.txt"
const gazette_report: [u8] = embed "../example/gazette.out"
const readme: [u8] = embed "../README.md"

fn with_tool(scene: fn()) {
  scenarios.run(main, autostart: false, files: [("in", "Hello   there.\n")], scene)
}

test "reads a file or standard input" with scenarios {
  with_tool(() => {
    expect run_command("in --only text") == CommandResult { stdout: "Hello there.\n" }
    expect run_command(each("--only text", "- --only text"), input: "Hi.")
      == CommandResult { stdout: "Hi.\n" }
  })
}

test "the report has the text and then the map" with scenarios {
  with_tool(() => {
    map = "Page 1\n  [1....]\n\n  1.1  body  lines 1-1  columns 1-14\n"
    expect run_command("in --only map").stdout == map
    expect run_command("in").stdout == "Hello there.\n\n==== Map ====\n\n{map}"
    expect run_command("", input: "").stdout == "==== Map ====\n\nPage 1 is blank\n"
  })
}

test "the example newsletter" with scenarios {
  with_tool(() => {
    write_file("gazette", gazette)
    write_file("words", gazette_words)
    expect run_command("gazette --words words")
      == CommandResult { stdout: gazette_report.utf8_lossy() }
    expect run_command("gazette --only removed").stdout.lines().size == 4
  })
}

test "README.md's first page gives the report that it shows" with scenarios {
  // The page and the report are the first two blocks between fences.
  parts = readme.utf8_lossy().split_text("```\n").map(part => "{part}")
  with_tool(() => {
    write_file("news.txt", parts[1])
    expect run_command("news.txt") == CommandResult { stdout: parts[3] }
  })
}

test "pages can be counted off by lines" with scenarios {
  with_tool(() => {
    input = "The hall is\n\n- 1 -\nmended.\n\n- 2 -\n"
    expect run_command("--page-lines 3 --only text", input: input).stdout == "The hall is mended.\n"
  })
}

test "pages that are counted off by lines have their own footers and maps" with scenarios {
  input = """
    The hall is to be shut for the whole
    of August, while the floor is

    - 1 -
    sanded and sealed by the same firm
    that mended the roof.

    - 2 -

    """

  stdout = """
    The hall is to be shut for the whole of August, while the floor is sanded and sealed by the same firm that mended the roof.

    ==== Removed headers and footers ====

    [1.2] - 1 -
    [2.2] - 2 -

    ==== Map ====

    Page 1
      [1...............]
      [2]

      1.1  body    lines 1-2  columns 1-36
      1.2  footer  lines 4-4  columns 1-5

    Page 2
      [1..............]
      [2]

      2.1  body    lines 1-2  columns 1-34  continues 1.1
      2.2  footer  lines 4-4  columns 1-5

    """

  with_tool(() => {
    expect run_command("--page-lines 4", input: input) == CommandResult { stdout }
  })
}

test "word lists add evidence" with scenarios {
  with_tool(() => {
    write_file("first", "committee")
    write_file("second", "\u{feff}village\n")
    input = "a commit-\ntee in a vil-\nlage"
    expect run_command("--only text", input: input).stdout == "a commit-tee in a vil-lage\n"
    expect run_command("--only text -w first --words second", input: input).stdout
      == "a committee in a village\n"
    expect run_command("in -w third").exit_code == 2
  })
}

test "word lists don't remove a hyphen that one of them spells, or one in a number" with scenarios {
  page = """
    The commit-
    tee has asked the vil-
    lage to re-
    cover the chairs, and some 10-
    20 volun-
    teers will do it.

    """

  stdout = "The committee has asked the village to re-cover the chairs, and some 10-20 volun-teers will do it.\n"
  with_tool(() => {
    write_file("hall.txt", page)
    write_file("first.txt", "committee\nrecover\n1020\n")
    write_file("second.txt", "Village\nre-cover\n")
    expect run_command("hall.txt --only text -w first.txt --words second.txt")
      == CommandResult { stdout }
  })
}

test "input that can't be read exits with 2" with scenarios {
  with_tool(() => {
    expect run_command("x")
      == CommandResult { exit_code: 2, stderr: "unpick: \"x\": no such file or folder\n" }

    write_file("latin", concat(["fine\ncaf", [0xe9]]))
    expect run_command("latin")
      == CommandResult { exit_code: 2, stderr: "unpick: \"latin\": line 2 isn't UTF-8\n" }
    expect run_command("in --page-lines 0").exit_code == 2
  })
}

test "a reader that goes away ends the tool with 141" with scenarios {
  with_tool(() => {
    process = start_command("in")
    process.close_output()
    expect process.wait_for_exit(1m) == 141
  })
}

test "a file with only CR between its lines is read down its columns" with scenarios {
  with_tool(() => {
    input = "The council met on Monday and     money would come from the\rvoted to mend the bridge. The     reserve, and that work would\rtreasurer said that all of the    start in June.\r"
    expect run_command("--only text", input: input).stdout
      == "The council met on Monday and voted to mend the bridge. The treasurer said that all of the money would come from the reserve, and that work would start in June.\n"
  })
}

test "every count of lines goes by the same line ends" with scenarios {
  with_tool(() => {
    ending = each("\r", "\r\n", "\r\r\r\n")
    input = "The hall is\n\n- 1 -\nmended.\n\n- 2 -\n"
    expect run_command("--page-lines 3", input: input.replace("\n", ending))
      == run_command("--page-lines 3", input: input)

    write_file("latin", concat(["fine{ending}{ending}", [0xe9], ending]))
    expect run_command("latin").stderr == "unpick: \"latin\": line 3 isn't UTF-8\n"
  })
}

fn run_fixed(input: Str, fixes: Str, options: Str = "") -> CommandResult {
  write_file("fixes.txt", fixes)
  run_command("--fixes fixes.txt {options}", input: input)
}

fn refused(reason: Str) -> CommandResult {
  CommandResult { exit_code: 2, stderr: "unpick: \"fixes.txt\": {reason}\n" }
}

test "a file with no corrections changes nothing" with scenarios {
  with_tool(() => {
    input = gazette.utf8_lossy()
    expect run_fixed(input, each("", "\n# Nothing yet\n")) == run_command("", input: input)
  })
}

test "corrections that can't be read are refused as a word list is" with scenarios {
  with_tool(() => {
    write_file("latin", concat(["# fine\n# caf", [0xe9]]))
    name = each("missing", "latin")
    expect run_command("in --fixes {name}") == run_command("in --words {name}")
    expect run_command("in --fixes {name}").exit_code == 2
  })
}

test "a refusal gives the file, the line and the reason" with scenarios {
  with_tool(() => {
    expect run_fixed("Hi.", "\n1.2 is body") == refused("line 2: the map has no block 1.2")
    expect run_fixed("Hi.", "1.1 is caption") == refused(
      "line 1: \"caption\" isn't a role: use headline, subheading, body, sidebar, footnote, jump, header or footer"
    )
    expect run_fixed("Hi.", "1.1 is footer\n1.1 follows nothing")
      == refused("line 2: block 1.1 is a footer, so it isn't in the stories")
    expect run_fixed("Hi.", "1.1 splits at line 2")
      == refused("line 1: one part of block 1.1 would have no words")
    expect run_fixed("Hi.", "Hi.").stderr.contains("line 1: expected a correction like")
  })
}

test "chapter titles that were taken for headers become headlines" with scenarios {
  input = """
    Chapter 1

    The mill was built in 1790, and it ground corn for the whole
    valley.
    \u{c}Chapter 2

    The flood of 1912 took away the wheel and most of the lower
    floor.

    """

  fixes = "1.1 is headline\n2.1 is headline\n"
  stdout = """
    # Chapter 1

    The mill was built in 1790, and it ground corn for the whole valley.

    # Chapter 2

    The flood of 1912 took away the wheel and most of the lower floor.

    ==== Map ====

    Page 1
      [1.]
      [2...........................]

      1.1  headline  lines 1-1  columns 1-9
      1.2  body      lines 3-4  columns 1-60

    Page 2
      [1.]
      [2..........................]

      2.1  headline  lines 1-1  columns 1-9
      2.2  body      lines 3-4  columns 1-59

    """

  with_tool(() => { expect run_fixed(input, fixes) == CommandResult { stdout } })
}

test "a headline that's missed over three columns and an opening paragraph gets its mark"
    with scenarios {
  input = """
    THE OLD MILL TURNS AGAIN AFTER FORTY YEARS OF STANDING EMPTY BY THE RIVER

    A trust has saved the last mill on the river, and
    you can now go inside.

    The old mill stood empty for      was opened to visitors in         room is open all day long,
    forty years, until a trust        May, and the wheel turns on       and sells cakes that are made
    was set up to save it. It         Sundays. The trust's new tea      with its flour.

    """

  stdout = """
    # THE OLD MILL TURNS AGAIN AFTER FORTY YEARS OF STANDING EMPTY BY THE RIVER

    A trust has saved the last mill on the river, and you can now go inside.

    The old mill stood empty for forty years, until a trust was set up to save it. It was opened to visitors in May, and the wheel turns on Sundays. The trust's new tea room is open all day long, and sells cakes that are made with its flour.

    """

  with_tool(() => {
    expect run_fixed(input, "1.1 is headline\n", "--only text") == CommandResult { stdout }
  })
}

const hall_floor = """
  and so the hall will be shut for the whole of August while the
  floor is laid.

  SUMMER FAIR

  The fair is on the first Saturday in June, and it opens at ten
  on the green.
  \u{c}NEW FLOOR FOR THE HALL

  The trustees have found dry rot under the stage. They say that
  the work cannot wait for another year,

  """

const sport_and_news = """
  SPORT

  The first team won all of       Bowls
  its games in April, and is
  now top of the league.          The green opens in May, and
                                  new members are welcome.

  NEWS FROM THE COUNCIL AND FROM ITS COMMITTEES

  The council met on Monday and   Bins will be emptied a day
  voted to mend the old bridge.   late in the week of Easter.

  """

test "corrections that make a circle are refused" with scenarios {
  with_tool(() => {
    fixes = "# These two make a circle.\n1.1 continues 2.2\n2.2 continues 1.1\n"
    expect run_fixed(hall_floor, fixes) == refused("line 3: block 1.1 would itself be moved")
  })
}

test "body can't continue a subheading" with scenarios {
  with_tool(() => {
    expect run_fixed(sport_and_news, "1.4 continues 1.3\n")
      == refused("line 1: a body block can't continue a subheading block")
  })
}

test "a story that ends on an earlier page is put together, and put first" with scenarios {
  fixes = "1.1 continues 2.2\n2.1 follows nothing\n"
  stdout = """
    # NEW FLOOR FOR THE HALL

    The trustees have found dry rot under the stage. They say that the work cannot wait for another year, and so the hall will be shut for the whole of August while the floor is laid.

    # SUMMER FAIR

    The fair is on the first Saturday in June, and it opens at ten on the green.

    ==== Map ====

    Page 1
      [1............................]
      [2..]
      [3............................]

      1.1  body      lines 1-2  columns 1-62  continues 2.2
      1.2  headline  lines 4-4  columns 1-11
      1.3  body      lines 6-7  columns 1-62

    Page 2
      [1........]
      [2............................]

      2.1  headline  lines 1-1  columns 1-22
      2.2  body      lines 3-4  columns 1-62

    """

  with_tool(() => {
    expect run_fixed(hall_floor, fixes) == CommandResult { stdout }
  })
}

test "a headline takes its subheadings along" with scenarios {
  fixes = "1.7 continues nothing\n1.1 follows 1.7\n"
  stdout = """
    # NEWS FROM THE COUNCIL AND FROM ITS COMMITTEES

    The council met on Monday and voted to mend the old bridge.

    Bins will be emptied a day late in the week of Easter.

    # SPORT

    The first team won all of its games in April, and is now top of the league.

    ## Bowls

    The green opens in May, and new members are welcome.

    """

  with_tool(() => {
    expect run_fixed(sport_and_news, fixes, "--only text") == CommandResult { stdout }
  })
}

test "a letter is put together, with its signature, and the page's edges are removed"
    with scenarios {
  input = """
    Parish News                                                                      Spring 2026


                           From the Vicar's Desk
    Dear friends,                                           The churchyard working party meets on the
                                                            first Saturday of each month. Please bring
    As I write, the first daffodils are showing along the   gloves and, if you have one, a rake.
    churchyard wall, and it is hard to believe that only
    a month ago we were clearing snow from the path.        Our thanks go to Margaret and John Hill,
    Lent gives us all a chance to slow down and to take     who have looked after the flowers for twenty
    stock of what matters most to us.                       years and are now stepping down.

    This year our Lent lunches will be held in the hall     With every blessing,
    on Wednesdays. Soup and bread will be served, and
    all donations will go to the food bank in town.         Rev. Susan Clarke


    Services in April                                       Coffee Morning
    • 5 April: Easter Day, 10am                             Join us every Thursday from ten until noon in
    • 12 April: Morning Prayer, 10am                        the hall. There is always home-made cake, and
    • 19 April: Family service with baptism,                a book stall once a month. Everyone is wel-
      followed by lunch                                     come, and lifts can be arranged.
    • 26 April: Holy Communion, 8am


    www.stmarys.example.org                                                                    1

    """

  fixes = """
    # The letter runs across the top of the page.
    1.6 follows 1.3
    1.7 is body
    1.7 follows 1.6

    # The header and the footer
    1.1 is header
    1.5 splits at line 26
    1.10 is footer
    1.9 splits at line 24
    1.11 is footer

    """

  stdout = """
    # From the Vicar's Desk

    Dear friends,

    As I write, the first daffodils are showing along the churchyard wall, and it is hard to believe that only a month ago we were clearing snow from the path. Lent gives us all a chance to slow down and to take stock of what matters most to us.

    This year our Lent lunches will be held in the hall on Wednesdays. Soup and bread will be served, and all donations will go to the food bank in town.

    The churchyard working party meets on the first Saturday of each month. Please bring gloves and, if you have one, a rake.

    Our thanks go to Margaret and John Hill, who have looked after the flowers for twenty years and are now stepping down.

    With every blessing,

    Rev. Susan Clarke

    ## Services in April

    • 5 April: Easter Day, 10am

    • 12 April: Morning Prayer, 10am

    • 19 April: Family service with baptism, followed by lunch

    • 26 April: Holy Communion, 8am

    ## Coffee Morning

    Join us every Thursday from ten until noon in the hall. There is always home-made cake, and a book stall once a month. Everyone is wel-come, and lifts can be arranged.

    """

  with_tool(() => {
    expect run_fixed(input, fixes, "--only text") == CommandResult { stdout }
  })
}

test "a jump line is freed from the word that it interrupts" with scenarios {
  input = """
    COUNCIL APPROVES NEW BRIDGE

    The council voted on Tuesday    half. The plans go next to
    to replace the footbridge,      the roads and paths commit-
    and the county is to pay for    See BRIDGE, page 2
    \u{c}LIBRARY HOURS CHANGE

    The library committee says that it will now stay open until
    eight on Thursdays.

    BRIDGE, FROM PAGE 1

    tee, which meets in May and is expected to pass them without
    any change.

    """

  fixes = "1.3 splits at line 5\n1.4 is jump\n2.3 is jump\n"
  stdout = """
    # COUNCIL APPROVES NEW BRIDGE

    The council voted on Tuesday to replace the footbridge, and the county is to pay for half. The plans go next to the roads and paths committee, which meets in May and is expected to pass them without any change.

    # LIBRARY HOURS CHANGE

    The library committee says that it will now stay open until eight on Thursdays.

    ==== Removed headers and footers ====

    [1.4] See BRIDGE, page 2
    [2.3] BRIDGE, FROM PAGE 1

    ==== Map ====

    Page 1
      [1..........]
      [2...........]  [3..........]
      [............]  [4......]

      1.1  headline  lines 1-1  columns 1-27
      1.2  body      lines 3-5  columns 1-28
      1.3  body      lines 3-4  columns 33-59  continues 1.2
      1.4  jump      lines 5-5  columns 33-50

    Page 2
      [1.......]
      [2..........................]
      [3......]
      [4...........................]

      2.1  headline  lines 1-1  columns 1-20
      2.2  body      lines 3-4  columns 1-59
      2.3  jump      lines 6-6  columns 1-19
      2.4  body      lines 8-9  columns 1-60  continues 1.3

    """

  with_tool(() => { expect run_fixed(input, fixes) == CommandResult { stdout } })
}

const captioned_mill = """
  The old mill stood empty for     was opened to visitors in
  forty years, until a trust       May, and the wheel turns on
  was set up to save it. It        Sundays.
  The mill in 1910, by Sam Lee

  """

test "a caption is freed from the sentence that it interrupts" with scenarios {
  fixes = "1.1 splits at line 4\n1.3 is sidebar\n"
  stdout = """
    The old mill stood empty for forty years, until a trust was set up to save it. It was opened to visitors in May, and the wheel turns on Sundays.

    ==== Sidebars ====

    [1.3] The mill in 1910, by Sam Lee

    ==== Map ====

    Page 1
      [1...........]  [2..........]
      [3...........]

      1.1  body     lines 1-3  columns 1-28
      1.2  body     lines 1-3  columns 34-60  continues 1.1
      1.3  sidebar  lines 4-4  columns 1-28

    """

  with_tool(() => {
    expect run_fixed(captioned_mill, fixes) == CommandResult { stdout }
  })
}

test "a number comes after a heading's mark, or in the running text, and the map is as it was"
    with scenarios {
  input = """
                      THE OLD MILL TURNS AGAIN

    The old mill stood empty for     was opened to visitors in
    forty years, until a trust       May, and the wheel turns on
    was set up to save it. It        Sundays.

    """

  text = """
    # [1.1] THE OLD MILL TURNS AGAIN

    [1.2] The old mill stood empty for forty years, until a trust was set up to save it. It [1.3] was opened to visitors in May, and the wheel turns on Sundays.

    """

  map = """
    Page 1
               [1.........]
      [2...........]  [3..........]

      1.1  headline  lines 1-1  columns 19-42
      1.2  body      lines 3-5  columns 1-28
      1.3  body      lines 3-5  columns 34-60  continues 1.2

    """

  with_tool(() => {
    expect run_command("--numbers", input: input)
      == CommandResult { stdout: "{text}\n==== Map ====\n\n{map}" }
    expect run_command("--numbers --only map", input: input) == CommandResult { stdout: map }
  })
}

test "a block of several paragraphs, a sidebar and a footnote each have their number once"
    with scenarios {
  stdout = """
    # [1.2] VILLAGE HALL TO OPEN AGAIN AT LAST

    [1.3] The village hall is to open again after two years of repairs.¹ The committee has thanked all the volun-teers who gave up their weekends to paint it.

    The first event is a supper for everyone, on [1.5] Friday at seven. The committee hopes that the well-known Ashby Band will play.

    Tickets are free, and can [2.2] be had from the shop. Volun-teers are asked to call as [2.3] soon as they can, and to bring a dish for the supper.

    # [2.4] Summer fair needs stalls

    [2.5] The fair returns to the green in June. If you can run a [2.6] bookstall, or a game for the children, tell Jane Smith.

    ==== Sidebars ====

    [1.6] DIARY

    5 April: Hall opens

    1 June: Summer fair

    ==== Footnotes ====

    [1.4] ¹ The roof alone took a year.

    """

  with_tool(() => {
    expect run_command("--numbers --only text", input: gazette.utf8_lossy())
      == CommandResult { stdout }
  })
}

test "a block that starts a paragraph or a subheading has its number there" with scenarios {
  input = """
      The choir took first place       The choir now goes on to
    at the regional festival,        the final in June.
    ahead of choirs from nine
    other schools. Their director    NEW LIBRARY HOURS
    thanked all of the parents
    who drove.                         The library will stay open
                                     until eight on Thursdays.

    """

  stdout = """
    [1.1] The choir took first place at the regional festival, ahead of choirs from nine other schools. Their director thanked all of the parents who drove.

    [1.2] The choir now goes on to the final in June.

    ## [1.3] NEW LIBRARY HOURS

    [1.4] The library will stay open until eight on Thursdays.

    """

  with_tool(() => {
    expect run_command("--numbers --only text", input: input) == CommandResult { stdout }
  })
}

test "a split's new block shows its number" with scenarios {
  split = """
    [1.1] The old mill stood empty for forty years, until a trust was set up to save it. It [1.3] The mill in 1910, by Sam Lee [1.2] was opened to visitors in May, and the wheel turns on Sundays.

    """

  set_apart = """
    [1.1] The old mill stood empty for forty years, until a trust was set up to save it. It [1.2] was opened to visitors in May, and the wheel turns on Sundays.

    ==== Sidebars ====

    [1.3] The mill in 1910, by Sam Lee

    """

  (fixes, stdout) =
    each(("1.1 splits at line 4\n", split), ("1.1 splits at line 4\n1.3 is sidebar\n", set_apart))
  with_tool(() => {
    expect run_fixed(captioned_mill, fixes, "--numbers --only text") == CommandResult { stdout }
  })
}

test "a later block of a removed line has its number" with scenarios {
  stdout = """
    [1.1] The Ashby Gazette March 2024
    [1.7] 1 [2.7] 2
    [2.1] The Ashby Gazette March 2024

    """

  with_tool(() => {
    expect run_fixed(gazette.utf8_lossy(), "2.7 continues 1.7\n", "--numbers --only removed")
      == CommandResult { stdout }
    expect run_fixed(gazette.utf8_lossy(), "2.7 continues 1.7\n", "--numbers").stdout
      .contains(stdout)
  })
}

test "what only looks like a block's number is printed as it is" with scenarios {
  input = """
    Under rule [1.2] of the club     the treasurer by the end of
    a member who wants to hire       the month, and pay a deposit
    the hall must first write to     of ten pounds.

    """

  stdout = """
    [1.1] Under rule [1.2] of the club a member who wants to hire the hall must first write to [1.2] the treasurer by the end of the month, and pay a deposit of ten pounds.

    """

  with_tool(() => {
    expect run_command("--numbers --only text", input: input) == CommandResult { stdout }
  })
}

test "--numbers takes no value, and is in the help" with scenarios {
  with_tool(() => {
    expect run_command("--numbers in --only text")
      == CommandResult { stdout: "[1.1] Hello there.\n" }
    expect run_command("--numbers=yes in").exit_code == 2
    expect run_command("--help").stdout.contains("\n  --numbers  ")
  })
}
