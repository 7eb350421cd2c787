# Reviews

## 2027-01-07, of 29d460f
I tried some 90 hand-made pages (stories one under another, mastheads, bylines, tables, boxes, footnotes, jumps, odd hyphens, the same page twice), and seven licences set in one to four columns by `pr` and `groff`. I also tried the program's own report as input, a link, a folder, bad UTF-8 and a full disk. On 12,000 damaged documents with random corrections, nothing panicked, a split alone never changed the text, and `--numbers` only added each number once. Nineteen awkward files of up to 3.5 MB each took under 2 seconds.

I found no fault in `--numbers` or `--fixes`. The five bugs are in the reading. Each exits with 0 and gives no warning, and none needs an option.

### Bugs, worst first
**1. A story that ends with a web or e-mail address takes a column from the story below it.**

```
THE SUMMER FETE IS BACK ON THE GREEN THIS YEAR

The fete is on Friday in the      Stalls may be booked with
hall, and all are welcome.        the secretary, or on line at
Please bring a bag.               www.ashbyfete.org.uk/stalls

THE OLD MILL TURNS AGAIN AFTER FORTY YEARS

The old mill stood empty for      It was opened to visitors in
forty years, until a trust        May, and the wheel turns on
was set up to save it.            Sundays.
```

- Right: "It was opened to visitors…" comes after "…to save it.", under the mill's headline, which spans both columns (rule 4). It does if the address has a full stop after it.
- Got: `…on line at www.ashbyfete.org.uk/stalls It was opened to visitors in May, and the wheel turns on Sundays.` under the fete's headline, so the mill's story loses half its text. The map says that 1.6 continues 1.3.

**2. One long line, beside a blank row of the next column, shuffles both columns.**

```
The old mill stood empty for      was opened to visitors in
forty years, until a trust        May, and the wheel turns on
saved it. You can read at         Sundays, if the river is up.
www.ashbymilltrust.org.uk/history
how the roof was mended, and      The tea room is open all day
how the wheel was made. It        long, and sells cakes.
```

- Right: all of the left column, and then the right (rules 4 and 5). README.md's limits allow for "the odd long line", and this one is read rightly if the right column has text on its row.
- Got: `…You can read at was opened to visitors in May, and the wheel turns on Sundays, if the river is up. www.ashbymilltrust.org.uk/history how the roof was mended, and how the wheel was made. It The tea room is open…`. The GPL, set in three columns by `groff` and `pr`, is torn at a web address too.

**3. A masthead's date or a byline, set to the right over two columns, lands in the middle of the story.**

```
THE ASHBY GAZETTE

Issue 12                                           March 2024

The old mill stood empty for      Sam Lee. It opened in May,
forty years, until a trust        and the wheel now turns on
was set up to save it by          Sundays.
```

- Right: "Issue 12" and "March 2024" come before the story, and "…to save it by Sam Lee." is whole (rule 5).
- Got: `…to save it by`, then `## March 2024`, then `Sam Lee. It opened…`.

```
                  THE OLD MILL TURNS AGAIN

                                     By Jane Smith

The old mill stood empty for      was opened to visitors in
forty years, until a trust        May, and the wheel turns on
was set up to save it. It         Sundays.
```

- Right: the byline is outside the sentence "It was opened…" (rule 5).
- Got: `…to save it. It By Jane Smith was opened to visitors…`.

**4. A story loses its headline if that's at the top of the page, and is repeated over "Continued from page 1".** `<FF>` is a form feed.

```
MILL TO OPEN

The old mill stood empty for forty years, and the wheel turns
Continued on page 2
<FF>MILL TO OPEN

Continued from page 1

on Sundays, when the river is high enough to drive it.
```

- Right: `# MILL TO OPEN` heads the story. NOTES.md removes the title that's repeated, and not the first one. Its rule for running headers fits these lines too, but no owner would want a lead story with no headline.
- Got: both are listed as removed, and the text has no headline. It's the same under a real running header: `[1.1] The Ashby Gazette March 2024 MILL TO OPEN`.

**5. A blank is put after a line-end hyphen that has a stop or a symbol beside it.**

```
The mill was bought by a U.S.-
based firm. Tickets cost £5-
£10 at the door.
```

- Right: `U.S.-based` and `£5-£10`. NOTES.md says that a hyphen that stays joins its pieces with no space, unless it hangs before "and", "or" or "to".
- Got: `U.S.- based` and `£5- £10`. Likewise `50%- owned` and `anti- "fracking"`.

### For the owner to decide
These follow NOTES.md or README.md, but could hurt a user. I saw each of them.

- **An address can be changed.** `jo-` over `anne@example.org` becomes `joanne@example.org` if "Joanne" is anywhere in the document, since only the letters around the hyphen are looked up. So does `example.org/my-` `self`, and `well-to-` `do` becomes `well-todo` if "todo" is known.
- **Half a word can be evidence.** If `inter-` is parted from `national`, as by `continues nothing`, that half mends `na-` `tional` elsewhere. README.md admits it, but NOTES.md says that a piece is no evidence.
- **Ordinary text can become a footnote.** `2 cups of flour` and `1 cup of milk`, under "Ingredients" and a rule that's much longer than that word, go to the footnotes as one line. So does a last paragraph that starts "2 rooms are…", if the page has `200 m²`.
- **A footnote can swallow a story** that's below it under a heading in title case, and a real heading in capitals is joined to a broken word before it: `FORBID-THE SUMMER FETE`.
- **Two short lists side by side are read across, as a table.** CHURCH SERVICES beside BIN COLLECTIONS gives one headline, and `Sunday 8am Communion Monday Green bins`. But a boxed table with cells in lower case is read down: `Printing of posters paid by the council`, which was said of the hall's hire.
- **Columns with a drawn line but no blanks between them are read across,** as in `empty for│was opened`, though the line shows where they part.
- **Real text can be listed as a header or a footer,** and `--only text` then drops it silently: "Tickets from the shop." at the foot of two pages, a total of `450` alone at the foot, "Chapter 1", or the first row of columns on a page that's there three times.
- **Three bars that line up by chance are lost,** and aren't listed as removed. `|x|` over `|y|` over `|z|` gives `x`, `y` and `z`.
- **A correction can go astray with no warning.** Of two `--fixes` files, the first isn't even opened. And once a heading is added to the page, an old `1.2 is sidebar` moves another block.

## 2027-01-07, a second look, of 64ccfc0
The code is as it was for the review above, so its five bugs are still open. I tried some 100 pages of other kinds: short headlines with odd first or last words, stories that jump twice or side by side, headings at a jump, diaries and accounts, footnotes in a dozen styles, boxes in ten, and French, German and Japanese. Of 3,000 settings of known prose in one to three columns, ragged and justified, 2,997 came back word for word, and the other three first differ at a wrong heading mark. Twelve awkward kinds of file, of up to 4.6 MB, took about 5 seconds at most. Nothing panicked, and I didn't try corrections again.

All ten bugs are in the reading. Each exits with 0 and gives no warning, and none needs an option. `<FF>` is a form feed.

### Bugs, worst first
**6. Two stories are shuffled if the second's short headline starts with "£" or "By", ends with "CO.", or is a question.**

```
FETE ON FRIDAY

The fete is on Friday in the      Stalls may be booked with
hall, and all are welcome.        the secretary, who is in the
Please bring a bag.               office on Mondays.

£5,000 FOR THE MILL

The old mill stood empty for      It was opened to visitors in
forty years, until a trust        May, and the wheel turns on
was set up to save it.            Sundays.
```

- Right: all of the fete's story, and then the mill's under its headline (rules 4 and 5), as with `CASH FOR THE MILL`.
- Got: `…bring a bag.`, `£5,000 FOR THE MILL` as a paragraph, and then `…set up to save it. Stalls may be booked…`. It's the same with `BY THE OLD MILL STREAM`, `MILL SOLD TO LEE & CO.` and `Who saved the mill?`.

**7. A diary or a set of accounts is taken apart if one entry runs to a second line.**

```
DIARY

Monday 4 March      Parish council meets in the hall, and all
                    are welcome to attend.
Tuesday 5 March     Whist drive at the Bell.
Friday 8 March      Fete on the green.
```

- Right: each date is with its event, as it is if the first entry fits on one line. NOTES.md makes each table row a paragraph.
- Got: three events with no dates, and the three dates in a sidebar at the end of the text.

```
ACCOUNTS

Hire of the hall for the      120.00     100.00
whist drive
Printing of posters            45.50      40.00
Tea and cakes                  12.00      10.00
```

- Right: each item is with its sums.
- Got: `Hire of the hall for the whist drive Printing of posters Tea and cakes`, and then the three rows of sums.

**8. A story that starts with a word like "iPads" or "eBay" is moved into an earlier one.**

```
WHAT TO BRING

- boots
- a packed lunch

BINS

The bins are emptied on Monday.
<FF>TABLETS FOR THE SCHOOL

iPads have been given to every class.
```

- Right: the last line stays under its headline. The list is complete, and has no sentence to finish.
- Got: `- a packed lunch iPads have been given to every class.`, and `# TABLETS FOR THE SCHOOL` with nothing under it. A letter that ends "With every good wish, John" takes the next story too.

**9. Footnotes are removed as footers if three blanks or a tab follow the mark, and the numbers keep step with the pages.**

```
The mill opened in May.[1]

----------
[1]   Parish records.
<FF>The school opened in 1870.[2]

----------
[2]   The school's log book.
```

- Right: both are footnotes, since each is cited, has a mark and is under a rule. With one blank after the mark they're kept.
- Got: both are listed as removed, so `--only text` drops them. A lone note 2 on page 2 is removed too.

**10. The rest of a story goes under another story's headline, if it starts with a subheading after "Continued from page 1".**

```
MILL TO OPEN

The old mill stood empty for forty years.
Continued on page 2

FETE ON FRIDAY

The fete is on Friday in the hall.
<FF>Continued from page 1

OPENING HOURS                     The tea room is open all day
                                  long, and sells cakes that
The mill is open on Sundays,      are made with its flour, and
when the river is high.           jam from the village.
```

- Right: page 2 comes after "…forty years.", as it does with no heading. NOTES.md says that the "Continued" line heads all the columns below.
- Got: `## OPENING HOURS` and its text are part of the fete's story. Both "Continued" lines are removed, so nothing in the text shows where they belong. The jump is lost too if the title is repeated under that line, and not over it.

**11. "Continued on page 2", at the left margin under two columns, puts page 2 before the second column.**

```
The old mill stood empty for      was opened to visitors in
forty years, until a trust        May, and the wheel turns on
was set up to save it. It         Sundays, when the river is

Continued on page 2
<FF>Continued from page 1

high enough to drive it.
```

- Right: `It was opened…when the river is high enough to drive it.` (rule 5), as when the line is at the right.
- Got: `…to save it. It high enough to drive it.`, and then `was opened to visitors…` as a paragraph.

**12. A footnote stays inside a sentence if it's cited after a year or a word in capitals.**

```
The old mill has stood empty since the last miller died, which
was in 1970.1 Then a trust was set up to save it. It was opened
to visitors in May, and there is a tea room there. The wheel

1 So says his son.
<FF>turns on Sundays.
```

- Right: the page cites the note, so it's a footnote and "The wheel turns on Sundays." is whole (rule 5), as with `June.1`.
- Got: `…The wheel`, `1 So says his son.` and `turns on Sundays.` as three paragraphs. `1970.1` could be a decimal, but it's the same with `BBC.1`, with `June (1).` and a note `(1)`, and for the first note of `June.¹,²`.

**13. A box that has no `+` or `*` at its corners is read into the middle of a sentence.**

```
The old mill stood empty for      --------------------------
forty years, until a trust        | Classes are on Monday  |
was set up to save it. It         | and all of the year.   |
was opened in May, and the        --------------------------
wheel turns on Sundays, when      the river is high enough.
```

- Right: text in a box is a sidebar, and "when the river is high enough" is whole (rule 5). README.md only rules out a box that's cut between columns.
- Got: `…on Sundays, when Classes are on Monday and all of the year.`, and then `the river is high enough.` It's the same for a box of `_` and `|`, for corners of `.` and `'`, and for a box with `+` corners that has one bar a place out of line, or a word in its bottom edge.

**14. In a document of two pages, a running header with no blank row under it lands in a sentence.**

```
The Ashby Gazette, March 2024
The old mill stood empty for forty years, until a trust was set
up to save it. It was opened to visitors in May, and the wheel
<FF>The Ashby Gazette, March 2024
turns on Sundays, when the river is high enough to drive it.
```

- Right: both lines are removed (rule 5). NOTES.md only asks that a header recurs within two pages.
- Got: a headline, and `…and the wheel The Ashby Gazette, March 2024 turns on Sundays…`.

**15. A single bar is lost if there's a plus sign above or below it.**

```
Choose yes|no on the form
Learn to C++ in a week
```

- Right: `yes|no` (rules 1 and 3). NOTES.md only counts a bar as drawn if it lines up with another, or is in a box.
- Got: `Choose yes no on the form`, and the bar isn't listed as removed.

Bug 1 above has another trigger: a story that ends with a German quotation, as in `„…endlich wieder dreht.“`, also takes the second column of the story below it.

### For the owner to decide
These follow NOTES.md or README.md, or could be meant, but could hurt a user. I saw each of them.

- **Any heading over "Continued from page 1" is removed,** even `NO PARKING ON THE GREEN` over the rest of `MILL TO OPEN`. NOTES.md only says so of a repeated title.
- **Common spellings of a jump aren't followed,** so the story stays in two parts: `(continued on p.2)`, `Continued on page 3…`, `Continued on page 3 →`, and `(continued on page 3)` at the end of a line of text.
- **A footer of four lines** loses only its "Page 1". The other three stay in the text, on every page.
- **A score or a sign can vanish,** and isn't listed as removed: `****` with a blank row above and below it, and a box-drawing dash, so that `─5` becomes `5` and `1914─1918` becomes `1914 1918`.
- **A table with longer entries is read down.** Three rows like `Chairman of the Council` and `Mrs Jane Smith of Mill Lane` give all the posts and then all the names. But two verses of a poem side by side are read across.
- **A paragraph of two lines with no full stop becomes a headline,** even one of 25 words.
- **A footnote stays inside a sentence** if its mark is `§`, touches its first word, or is alone on the row above, even under a rule.
- **A line end always becomes a blank,** except after a hyphen: `mill— and`, `and/ or`, and in the middle of a Japanese sentence.
