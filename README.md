# unpick

`unpick` is a command that turns pages of text in columns back into prose that you can read straight through. Text that's been extracted from a newsletter, as by `pdftotext -layout`, keeps its layout, so each line jumps from one column to the next. `unpick` reads the columns in order, rejoins paragraphs across columns and pages, and mends broken words. It sets sidebars, footnotes and running headers apart, and prints a map of what it did.

It's proved, or checked on every run, that none of the words that it reads is lost or doubled, and that a hyphen only goes if the whole word is known. The order of the reading is a guess from spacing, capitals and punctuation, and is only tested. [What you can rely on](#what-you-can-rely-on) has the details. The guess has its [limits](#limits), and you can [correct it](#correcting-the-reading).

## Running it
Save this page as news.txt:

```
THE OLD MILL TURNS AGAIN

The old mill stood empty for      tors in May. The wheel turns
forty years, until a trust        on Sundays, and visitors can
saved it and let in visi-         buy its flour.

                          - 1 -
```

Then build the program, which writes tmp/main, and run it on the page:

    stet build
    tmp/main news.txt

It prints the story, the page number that it took out, and the map:

```
# THE OLD MILL TURNS AGAIN

The old mill stood empty for forty years, until a trust saved it and let in visitors in May. The wheel turns on Sundays, and visitors can buy its flour.

==== Removed headers and footers ====

[1.4] - 1 -

==== Map ====

Page 1
  [1.........]
  [2...........]   [3...........]
               [4]

  1.1  headline  lines 1-1  columns 1-24
  1.2  body      lines 3-5  columns 1-28
  1.3  body      lines 3-5  columns 35-62  continues 1.2
  1.4  footer    lines 7-7  columns 27-31
```

`visi-` and `tors` were joined because "visitors" is elsewhere on the page. To get just the story, add `--only text`.

The input is plain UTF-8, with LF, CR LF or CR between lines and a form feed between pages. Colour codes and overstruck letters throw the columns out, so remove them first. With no file, or `-`, the program reads standard input.

| Option | What it does |
|-|-|
| `-w`, `--words FILE` | Reads a list of words that may be mended, one on each line. It can be repeated. |
| `--fixes FILE` | Reads [corrections](#correcting-the-reading), one on each line. Only one such file is read. |
| `--numbers` | Prints each block's number on the map where [its text begins](#numbers-in-the-text). |
| `--only text`, `removed` or `map` | Prints just that part of the report. |
| `--page-lines N` | Starts a new page every N lines too, for text without form feeds. |

It exits with 2 for a wrong option, input that can't be read or a correction that can't be carried out, with 3 if the output can't be written, and with 141 if its reader has gone, as after `| head`.

## The report
The report has three parts. For a fuller one, [example/gazette.out](example/gazette.out) is what this prints for [a newsletter of two pages](example/gazette.txt):

    tmp/main example/gazette.txt --words example/words.txt

1. **The text** has a paragraph on each line. `#` marks a headline, and `##` a heading inside a column. Sidebars and footnotes come after the stories, each with its number on the map, such as `[1.4]` for block 4 of page 1.
2. **Removed headers and footers** are listed with their numbers too.
3. **The map** sketches each page, and says what each block is, where it is and which block it continues. A *block* is a piece of a page that's read from top to bottom, such as a headline or a column.

### Numbers in the text
With `--numbers`, every block's number is printed once, in front of its first word, in the text or the removed list. It comes after a heading's mark, and stands in the running text where a block begins inside a paragraph. Nothing else changes, and the map is the same.

A number never cuts a word in two. If block 1.3 begins with the `tee` of `commit-` `tee`, the text has `[1.3] committee`.

Anything in your document that looks like a block's number, such as `rule [1.2]`, is printed as it is, and **the two can't be told apart.** If in doubt, look at the map.

## Correcting the reading
Where a guess is wrong, put corrections in a file, and give it to `--fixes`. This page has a caption under its first column:

```
The old mill stood empty for     was opened to visitors in
forty years, until a trust       May, and the wheel turns on
was set up to save it. It        Sundays.
The mill in 1910, by Sam Lee
```

The caption is read as part of the sentence. `tmp/main mill.txt --numbers` shows that it's the end of block 1.1, and the map says that's line 4:

```
[1.1] The old mill stood empty for forty years, until a trust was set up to save it. It The mill in 1910, by Sam Lee [1.2] was opened to visitors in May, and the wheel turns on Sundays.

==== Map ====

Page 1
  [1...........]  [2..........]

  1.1  body  lines 1-4  columns 1-28
  1.2  body  lines 1-3  columns 34-60  continues 1.1
```

So split it off, which gives it the page's next number, and make that a sidebar:

```
# The caption
1.1 splits at line 4
1.3 is sidebar
```

With those lines in fixes.txt, `tmp/main mill.txt --fixes fixes.txt --numbers` prints the corrected reading, with the corrected map's numbers:

```
[1.1] The old mill stood empty for forty years, until a trust was set up to save it. It [1.2] was opened to visitors in May, and the wheel turns on Sundays.

==== Sidebars ====

[1.3] The mill in 1910, by Sam Lee

==== Map ====

Page 1
  [1...........]  [2..........]
  [3...........]

  1.1  body     lines 1-3  columns 1-28
  1.2  body     lines 1-3  columns 34-60  continues 1.1
  1.3  sidebar  lines 4-4  columns 1-28
```

**Editing the document or changing `--page-lines` can change the numbers,** of both blocks and lines. An old correction may then be carried out on the wrong block with no warning, so check it against the new map. Adding or removing a split also changes the numbers that later splits on its page give.

A *passage* is a chain of blocks that continue one another, and the *stories* are the headlines, subheadings and body.

| Correction | |
|-|-|
| `1.7 is sidebar` | Gives a block another role: `headline`, `subheading`, `body`, `sidebar`, `footnote`, `jump`, `header` or `footer`. It becomes a passage by itself. If it stays in the stories, it stays where it was, and otherwise its old passage closes up. A heading that enters the stories goes after the nearest story block before it in the map's list, and body after that block's whole passage. |
| `2.2 continues 1.5` | Joins 2.2, with the rest of its passage, on to 1.5, which must have the same role. What continued 1.5 becomes the next passage. |
| `2.2 continues nothing` | Divides the passage before 2.2. |
| `1.8 follows 1.3` | Moves 1.8, with the rest of its passage, to after 1.3's whole passage, without joining them. Both must be in the stories. A subheading takes along everything up to the next heading, and a headline everything up to the next headline. |
| `1.8 follows nothing` | Moves the same to the very start. |
| `1.5 splits at line 26` | Makes a new block of 1.5's lines from line 26 of its page on. By itself, this changes only the map, and with `--numbers` adds the new block's number to the text. |

Blank lines and lines that start with `#` are ignored. The document is read as usual, and then each correction is applied to the result of the last. Paragraphs and hyphens follow the usual rules, and nothing else is guessed again. A correction that can't be carried out stops the run with no output, and a message like `unpick: "fixes.txt": line 3: the map has no block 1.4`.

## What you can rely on
The rules are numbered as in [NOTES.md](NOTES.md). A document goes from text to words, from words to passages (chains of blocks that continue one another), and from passages to the report. Corrections are made in the middle stage, before its checks, so what's proved and checked here holds whatever you correct.

### Proved
- **From text to words (rules 1 and 2).** Your text is read once and in order, and nothing in it is lost or cut, except at blanks and at the characters that lines are drawn with (`-=_~*#+|` and box drawing). Which of those count as a drawing is only tested, so it's only tested that a minus sign or a hyphen isn't dropped here.
- **Corrections (rule 7).** No correction changes a block's number. Only `is` changes a role, and only that of the block that it names. Only `splits` takes lines from a block, and they're then the new block. The blocks that a correction doesn't move keep their order, though it's only tested that they're printed in that order.
- **Paragraphs (rule 2).** Dividing blocks into paragraphs keeps all their lines, in order.
- **Hyphens (rule 3).** A word loses a hyphen only if that ends a line and the joined word is known. No other character of a word changes. The joined word is just the letters and digits on each side of the hyphen, so "Joanne" is enough to turn `jo-` `anne@example.org` into `joanne@example.org`. It's only tested that a broken word is joined up at all, and `U.S.-` `based` keeps a blank between its pieces.
- **Known words (rule 3).** These are exactly the runs of letters and digits in your word lists and your document, leaving out the words that end with a hyphen and the ends that are joined to them. So the end of a broken word does count, if the layout or a correction parted it from its start. What counts as a letter, and as the same word in another case, with a soft hyphen or with its accents typed another way, is only tested.
- **From passages to the report (rules 1, 2 and 6).** Each passage is printed once, in its section, with the characters of its words in order. A sidebar, a footnote or a removed line has the number of its first block. Nothing else is printed but `#` marks, titles, the map and any numbers that `--numbers` adds. This proof doesn't look at blanks, line ends or hyphens, so it's only tested that those get from a paragraph to the report unchanged.
- **Numbers (rule 9).** `--numbers` adds nothing to a paragraph but numbers, and never puts one inside a word. Each is the number of a block that begins in that paragraph, and they come once each and in order. Where in the paragraph a number stands is only tested.

### Checked on every run
The stage from words to passages is checked before anything is printed. It's proved that these checks are never skipped, and that they pass no reading which breaks a line below. They don't judge the order of the blocks, or which ones are removed. If one failed, the program would stop, and it's only tested that none does.
- Every word that was read is in the passages exactly once (rule 1).
- No two blocks have the same number, and each is in just one passage, with its words in their original order. A passage has no other words than its blocks', and has the same role as they do (rules 2 and 6).
- With `--numbers`, each passage has the numbers of all its blocks, once each and in order, counting the one that a sidebar, a footnote or a removed line already starts with (rule 8).

### Only tested
- **The printed map (rule 6), and the command that joins the stages up.** A proofreader that shares no code with the program holds the reports on generated and damaged documents against their sources. It checks that no letter, figure, stop or symbol is lost or added, that each block is listed and sketched once, and that what the map shows in a block is printed in order, under that number. It lets the characters of drawn lines go missing, so generated tables check that stars and dashes don't, and generated lines check bars beside plus signs.
- **Corrections.** Tests cover how they're read, where they put a block, which ones are refused, and that a split alone changes only the map. Random corrections to 120 typeset newsletters are compared with a slow model, and their reports go to the proofreader.
- **Where `--numbers` puts each number.** A slow model writes the numbers into the plain report of every document that's proofread, and the two have to match byte for byte. Those include newsletters, and runs of broken words and hanging hyphens, in which each line is a block.
- **Where lines end.** Generated files with mixed line ends have to give the same pages as with LF.
- **The layout (rules 4 and 5).** All the decisions about it are guesses from spacing, capitals and punctuation. They're tested on hand-made pages, on long footnotes, pull quotes, notices, broken words, stacked stories of unequal widths, narrow lists, bylines and tables that run on in many settings, on 3,000 pages from `pr`, and on some 670 typeset newsletters, most with boxed sidebars, footnotes, "Continued" lines, wandering edges or spaced lines. In a trial of 4,000 new ones with the first four of those, 8 had a story torn or out of order. The map shows what was decided.

## Limits
These are grouped by what you'd see, with the commonest first. None of them gives a warning, so look at the map when the text reads oddly.

A correction can change a block's role or its place. If the lines at fault are only part of a block, use `splits` first. No correction can divide a line, put two blocks side by side again, or change a word.

### A headline has no `#`, or other text has one
`is headline` gives a block its mark, and `is body` takes one away.

- Over three or four columns, a headline often loses its `#` if a byline or an opening paragraph under it crosses the first gutter but not the last. It can then run into the text before or after it. So can a masthead over a wide story that has another beside it. `is headline` mends it.
- A headline has to begin with a capital or a digit, not with "By", and have no full stop. That goes for one of two lines, or one over a single column. The exception is a line that's alone between two sets of columns, and is in capitals or ends with `?` or `!`. That's a headline even if it's really a signature or a one-line paragraph, and only a start in lower case shows that a sentence runs past it.
- A paragraph of one or two lines with no full stop can become a headline, even one of 25 words. Where there are blank rows inside paragraphs, so can a line with many capitals.
- A short notice is only known by its last word or figures. An address has a dot inside it, and either two lower-case letters after that, or `@`, `://` or `www.`, so "minutes.pdf" counts. A telephone number has six or more digits, with blanks, hyphens, brackets or `+` between them, and isn't just years with days or months. A notice that ends any other way, or is in capitals or title case like "Ring Margaret on 01632 960123", may still be marked as a heading.
- After a column or a page that ends with a broken word in capitals, any first line in capitals is taken to finish it, even a real heading, which gives `FORBID-THE SUMMER FETE`.

### A paragraph is joined to the next, or torn
If the fault is where a block begins, `continues nothing` parts the text there, and `continues` puts a block back with its passage.

- A paragraph that ends on a full line may be joined to the next.
- Where there are blank rows inside paragraphs, one is sometimes torn.
- "(1)" that starts a line after a colon starts a paragraph.

### A table is read down, or columns are read across
No correction mends these, except that `is sidebar` or `is body` settles a list that has a block of its own.

- Columns need a channel two blanks wide, apart from the odd long line. A drawn line with no blanks beside it isn't enough, so `empty for│was opened` is read across.
- Two short lists side by side are read across as a table, with their headings as one headline. So are two verses of a poem.
- A table with longer entries is read down, so rows like `Chairman of the Council` and `Mrs Jane Smith of Mill Lane` give all the posts and then all the names. So is a boxed table with cells in lower case.
- A table's entry only runs on in lower case, and in one column at a time. A run-on line that starts with a capital or a figure may become a paragraph, or have the table read as columns. So may a table of one row, an entry that ends with a word like "the", and a table with no dates or sums that looks like prose beside a short list. A run-on comes after all of its row, as in `Hire of the hall for the 120.00 whist drive`.
- Now and then a story of three or four lines is taken for a table, if nearly all its lines start with capitals. A last column of a word or two may be read across too.
- A list under 12 places wide is only parted from a story if two lines running of the column next to it start in lower case, each beside an entry, and that column has a whole sentence of more than one line before it widens. So a list beside only one line in lower case is read across. A table that meets both tests is read as prose beside a list, as is one in lower case that ends with a full stop and has a paragraph under its entries.
- A list of any width needs three lines to be a sidebar, and can't start or end in lower case. With a gutter of just two blanks, a narrow one may need six.

### Part of a story is in the wrong place
`continues` joins a block on to the sentence that it finishes, and `follows` moves it without joining it.

- A jump is only followed if it's spelled much like "Continued on page 3", on a line of its own. `(continued on p.2)`, `Continued on page 3…`, `Continued on page 3 →` and `(continued on page 3)` at the end of a line of text all leave the story in two parts, and `is jump` takes such a line out. A jump backwards, or out of a sidebar, isn't followed either.
- "Continued on page 2" at the left margin, under two columns, puts page 2 before the second column.
- If the rest of a story starts with a subheading under "Continued from page 1", the jump is lost, and it goes under another story's headline. The jump is lost too if the title is repeated under that line, and not over it.
- One long line, such as a web address, shuffles two columns if it crosses their gutter beside a blank row of the second.
- A story that starts with a word like "iPads" or "eBay" can be moved to the end of an earlier one that has no full stop, such as a list or a signed letter.
- A story that breaks off at a hyphen or a word like "the" may take a column that starts with a capital from under the next headline. Any other story can't, even if that column does finish its sentence.
- A byline or a date over a later column only moves to the front if a sentence runs between the columns. Otherwise it's printed at the top of its own column. Where the sentence goes on with a name, a line at the column's left edge or in its middle may be taken for that column's heading, unless it starts with "By" or ends like "March 2024".
- Where a story has more columns than the one below, a last column is only moved in front of the next headline if it has no heading and isn't a sidebar. A heading inside a single column is no headline, so a short column beside that one is read after it. A column can be taken for a sidebar if the story below is in much wider ones. Under a headline that isn't in capitals, a long footnote or a broken word in capitals just before such a column may not be seen for what it is.
- Such a last column only finishes the story below if it starts in lower case after a full stop, even that of "a.m.", and that story is in columns to its left and ends without one. If that story's last paragraph has only a line or two and a headline comes next, it may be taken for a heading, and the column then stays above.

### A footnote, a box or a header is left in the text
`is footnote`, `is sidebar`, `is header` or `is footer` takes it out, and the sentence closes up.

- A footnote that starts with a plain number stays in the text if it's cited after a year or a word in capitals, as in `1970.1` and `BBC.1`, or as `June (1).`, or as the first of `June.¹,²`. Any footnote stays, even under a rule, if its mark is `§`, is alone on the row above, or is a plain or bracketed number that touches its first word.
- A note with an unmarked paragraph below it stays in the text, unless it breaks into a sentence that goes on in the next column or on the next page. That sentence is taken to go on if the text there starts in lower case, or if the line above the note is full or ends with a word like "the".
- A box drawn with `-` or `_` and `|` isn't recognized without `+` or `*` at its corners. Nor is one that has a bar out of line or a word in its bottom edge, or that's cut between columns.
- A pull quote across a gutter needs two rows of the columns above it, and 8 places for each column beside it. At their foot it also needs a gap of three blanks at its side, and either an opening quotation mark or a sentence that flows down beside it. Justified columns now and then lose a word to it.
- In a document of two pages, a running header with no blank row under it stays in the text, unless it has the page's number.
- A footer of four lines loses only its "Page 1", and the other three stay on every page.

### Text is removed, or listed as a footnote
`is body`, `is headline` or `is footnote` puts it back. `--only text` leaves out what was removed, so check the removed list before you rely on it.

- Real text at the edge of a page can be listed as a header or a footer. That happens to "Chapter 1" and "Chapter 2" at the top of successive pages, a sentence that ends two pages, a total of `450` alone at the foot, and the first row of columns on a page that's there three times.
- Any heading just over "Continued from page 1" is removed with that line, even if it's another story's. A headline at the top of a page is removed too, if it's repeated at the top of a page nearby, as it may be over that line.
- Footnotes are removed as footers if three blanks or a tab follow the mark, and their numbers keep step with the pages.
- A line that starts with a number can become a footnote, such as `2 cups of flour` under a long rule, or a last paragraph that starts "2 rooms are…" on a page that has `200 m²`.
- A footnote that breaks into a sentence takes in the unmarked paragraphs below it, and is printed on one line with any heading among them. It only stops at a heading in capitals that has text under it, so it can swallow a story whose heading is in title case.

### A broken word is joined wrongly, or not at all
Adding the whole word to a `--words` list mends it, and adding a spelling such as `re-cover` keeps its hyphen.

- Without evidence the hyphen stays, as in `FORBID-DEN`. `pre-` over `and postwar` becomes `pre-and postwar`.
- A blank is put after a line-end hyphen that has a stop or a symbol beside it, as in `U.S.- based`, `£5- £10`, `50%- owned` and `anti- "fracking"`. Any line end without a hyphen becomes a blank too, as in `mill— and`, `and/ or` and the middle of a Japanese sentence. No list mends those.
- Only the letters around the hyphen are looked up, so an address can be changed. `jo-` over `anne@example.org` becomes `joanne@example.org` if "Joanne" is anywhere in the document, and `well-to-` over `do` becomes `well-todo` if "todo" is known.
- Half a word can be evidence. If the layout or a correction parts `inter-` from `national`, that half mends `na-` `tional` elsewhere.

### A sign vanishes
What's taken for a drawn line isn't listed as removed, and no correction brings it back.

- A score such as `****` is lost if it has a blank row above and below it. So is a box-drawing dash, so that `─5` becomes `5`, and `1914─1918` becomes `1914 1918`.
- `yes|no` over `am|pm` keeps its bars. Three that line up are taken for a rule and left out, as in `|x|` over `|y|` over `|z|`, and so are two if either lacks a letter or a digit on one side. A `+` only costs a bar above or below it if it's on a drawn line, as in `--+--`. A rule that's only two rows high, with words hard against it, is read as text.

### A correction goes astray
- If you give `--fixes` twice, the first file isn't even opened.
- Once the page has been edited, as by adding a heading, an old correction may move another block.

### Other languages, line ends and size
- Columns are read from left to right, and the guesses suit scripts that have capitals. "Page 3", "Continued on page 3", "By" and "March 2024" are only known in English.
- CRs just before an LF are one line end with it, so they leave no blank row. Any other CR ends a line, even one that was meant for overprinting.
- The whole document is held in memory, at about 40 to 60 times its size. Each correction looks through all the blocks: on 3,000 pages, 15,000 of them add under a second, and 78,000 splits add about 15 seconds.
