# unpick

Restores the reading order of text that's laid out in columns, such as a newsletter that's been through `pdftotext -layout` or `pr`. It divides each page along its blank channels, separates headlines, sidebars, footnotes and running headers, rejoins paragraphs across columns and pages, and mends broken words.

    stet build    # writes tmp/main
    tmp/main example/gazette.txt --words example/words.txt
    tmp/main --only text < example/gazette.txt

The input is plain UTF-8, with LF, CR LF or CR between lines and a form feed between pages. Colour codes and overstruck letters throw the columns out, so remove them first. With no file, or `-`, it reads standard input.

| Option | |
|-|-|
| `-w`, `--words FILE` | Words that may be mended, one on each line. It can be repeated. |
| `--fixes FILE` | [Corrections](#correcting-the-reading) by the map's numbers, one on each line. Only one such file is read. |
| `--numbers` | Prints each block's number on the map where [its text begins](#numbers-in-the-text). |
| `--only text`, `removed` or `map` | Prints just that part of the report. |
| `--page-lines N` | Starts a new page every N lines too, for text without form feeds. |

It exits with 2 for a wrong option, input that can't be read or a correction that can't be carried out, with 3 if the output can't be written, and with 141 if its reader has gone, as after `| head`.

## The report
[example/gazette.out](example/gazette.out) is what the first command prints for [example/gazette.txt](example/gazette.txt).

1. **The text** has a paragraph on each line. `#` marks a headline, and `##` a heading inside a column. Sidebars and footnotes come after the stories, each with its number on the map, such as `[1.4]` for block 4 of page 1.
2. **Removed headers and footers** are listed with their numbers too.
3. **The map** sketches each page, and says what each block is, where it is and which block it continues:

```
Page 2
  [1..............................]
  [2...........]  [3...........]
  [4.........]
  [5...........]  [6...........]
                 [7]

  2.1  header    lines 1-1    columns 1-66
  2.2  body      lines 3-4    columns 1-28   continues 1.5
  2.3  body      lines 3-4    columns 33-60  continues 2.2
  2.4  headline  lines 6-6    columns 1-24
  ...
```

### Numbers in the text
With `--numbers`, every block's number is printed once, in front of its first word, in the text or the removed list. It comes after a heading's mark, and stands in the running text where a block begins inside a paragraph. Nothing else changes, and the map is the same.

A number never cuts a word in two. If block 1.3 begins with the `tee` of `commit-` `tee`, the text has `[1.3] committee`.

Anything in your document that looks like a block's number, such as `rule [1.2]`, is printed as it is, and **the two can't be told apart.** If in doubt, look at the map.

## Correcting the reading
Where a guess is wrong, put corrections in a file, and give it to `--fixes`. This page has a caption under its first column:

```
The old mill stood empty for     was opened to visitors in
forty years, until a trust       May, and the wheel turns on
was set up to save it. It        Sundays.
The mill in 1910, by Sam Lee
```

The caption is read as part of the sentence. `tmp/main mill.txt --numbers` shows that it's the end of block 1.1, and the map says that's line 4:

```
[1.1] The old mill stood empty for forty years, until a trust was set up to save it. It The mill in 1910, by Sam Lee [1.2] was opened to visitors in May, and the wheel turns on Sundays.

==== Map ====

Page 1
  [1...........]  [2..........]

  1.1  body  lines 1-4  columns 1-28
  1.2  body  lines 1-3  columns 34-60  continues 1.1
```

So split it off, which gives it the page's next number, and make that a sidebar:

```
# The caption
1.1 splits at line 4
1.3 is sidebar
```

With those lines in fixes.txt, `tmp/main mill.txt --fixes fixes.txt --numbers` prints the corrected reading, with the corrected map's numbers:

```
[1.1] The old mill stood empty for forty years, until a trust was set up to save it. It [1.2] was opened to visitors in May, and the wheel turns on Sundays.

==== Sidebars ====

[1.3] The mill in 1910, by Sam Lee

==== Map ====

Page 1
  [1...........]  [2..........]
  [3...........]

  1.1  body     lines 1-3  columns 1-28
  1.2  body     lines 1-3  columns 34-60  continues 1.1
  1.3  sidebar  lines 4-4  columns 1-28
```

**Editing the document or changing `--page-lines` can change the numbers,** of both blocks and lines. An old correction may then be carried out on the wrong block with no warning, so check it against the new map. Adding or removing a split also changes the numbers that later splits on its page give.

A *passage* is a chain of blocks that continue one another, and the *stories* are the headlines, subheadings and body.

| Correction | |
|-|-|
| `1.7 is sidebar` | Gives a block another role: `headline`, `subheading`, `body`, `sidebar`, `footnote`, `jump`, `header` or `footer`. It becomes a passage by itself. If it stays in the stories, it stays where it was, and otherwise its old passage closes up. A heading that enters the stories goes after the nearest story block before it in the map's list, and body after that block's whole passage. |
| `2.2 continues 1.5` | Joins 2.2, with the rest of its passage, on to 1.5, which must have the same role. What continued 1.5 becomes the next passage. |
| `2.2 continues nothing` | Divides the passage before 2.2. |
| `1.8 follows 1.3` | Moves 1.8, with the rest of its passage, to after 1.3's whole passage, without joining them. Both must be in the stories. A subheading takes along everything up to the next heading, and a headline everything up to the next headline. |
| `1.8 follows nothing` | Moves the same to the very start. |
| `1.5 splits at line 26` | Makes a new block of 1.5's lines from line 26 of its page on. By itself, this changes only the map, and with `--numbers` adds the new block's number to the text. |

Blank lines and lines that start with `#` are ignored. The document is read as usual, and then each correction is applied to the result of the last. Paragraphs and hyphens follow the usual rules, and nothing else is guessed again. A correction that can't be carried out stops the run with no output, and a message like `unpick: "fixes.txt": line 3: the map has no block 1.4`.

## What you can rely on
The rules are numbered as in [NOTES.md](NOTES.md). A document goes from text to words, from words to passages (chains of blocks that continue one another), and from passages to the report. Corrections are made in the middle stage, before its checks, so what's proved and checked here holds whatever you correct.

**Proved**
- **From text to words (rules 1 and 2).** Your text is read once and in order, and nothing in it is lost or cut, except at blanks and at the characters that lines are drawn with (`-=_~*#+|` and box drawing). Which of those count as a drawing is only tested, so it's only tested that a minus sign or a hyphen isn't dropped here.
- **Corrections (rule 7).** No correction changes a block's number. Only `is` changes a role, and only that of the block that it names. Only `splits` takes lines from a block, and they're then the new block. The blocks that a correction doesn't move keep their order, though it's only tested that they're printed in that order.
- **Paragraphs (rule 2).** Dividing blocks into paragraphs keeps all their lines, in order.
- **Hyphens (rule 3).** A word loses a hyphen only if that ends a line and the joined word is known. No other character of a word changes. The joined word is just the letters and digits on each side of the hyphen, so "Joanne" is enough to turn `jo-` `anne@example.org` into `joanne@example.org`. It's only tested that a broken word is joined up at all, and `U.S.-` `based` keeps a blank between its pieces.
- **Known words (rule 3).** These are exactly the runs of letters and digits in your word lists and your document, leaving out the words that end with a hyphen and the ends that are joined to them. So the end of a broken word does count, if the layout or a correction parted it from its start. What counts as a letter, and as the same word in another case, with a soft hyphen or with its accents typed another way, is only tested.
- **From passages to the report (rules 1, 2 and 6).** Each passage is printed once, in its section, with the characters of its words in order. A sidebar, a footnote or a removed line has the number of its first block. Nothing else is printed but `#` marks, titles, the map and any numbers that `--numbers` adds. This proof doesn't look at blanks, line ends or hyphens, so it's only tested that those get from a paragraph to the report unchanged.
- **Numbers (rule 9).** `--numbers` adds nothing to a paragraph but numbers, and never puts one inside a word. Each is the number of a block that begins in that paragraph, and they come once each and in order. Where in the paragraph a number stands is only tested.

**Checked on every run,** from words to passages, before anything is printed. It's proved that these checks are never skipped, and that they pass no reading which breaks a line below. They don't judge the order of the blocks, or which ones are removed. If one failed, the program would stop, and it's only tested that none does.
- Every word that was read is in the passages exactly once (rule 1).
- No two blocks have the same number, and each is in just one passage, with its words in their original order. A passage has no other words than its blocks', and has the same role as they do (rules 2 and 6).
- With `--numbers`, each passage has the numbers of all its blocks, once each and in order, counting the one that a sidebar, a footnote or a removed line already starts with (rule 8).

**Only tested**
- The printed map (rule 6), and the command that joins the stages up. A proofreader that shares no code with the program holds the reports on generated and damaged documents against their sources. It checks that no letter, figure, stop or symbol is lost or added, that each block is listed and sketched once, and that what the map shows in a block is printed in order, under that number. It lets the characters of drawn lines go missing, so generated tables check that stars and dashes don't, and generated lines check bars beside plus signs.
- Reading the corrections, where they put a block, which ones are refused, and that a split alone changes only the map. Random corrections to 120 typeset newsletters are compared with a slow model, and their reports go to the proofreader.
- Where `--numbers` puts each number. A slow model writes the numbers into the plain report of every document that's proofread, and the two have to match byte for byte. Those include newsletters, and runs of broken words and hanging hyphens, in which each line is a block.
- Where lines end. Generated files with mixed line ends have to give the same pages as with LF.
- All the decisions about layout (rules 4 and 5), which are guesses from spacing, capitals and punctuation. They're tested on hand-made pages, on long footnotes, pull quotes, notices, broken words, stacked stories of unequal widths, narrow lists, bylines and tables that run on in many settings, on 3,000 pages from `pr`, and on some 670 typeset newsletters, most with boxed sidebars, footnotes, "Continued" lines, wandering edges or spaced lines. In a trial of 4,000 new ones with the first four of those, 8 had a story torn or out of order. The map shows what was decided.

## Limits
Columns need a channel two blanks wide, apart from the odd long line, and are read from left to right. A paragraph that ends on a full line may be joined to the next. Where there are blank rows inside paragraphs, one is still sometimes torn, or a line with many capitals is taken for a heading. The guesses suit scripts that have capitals, and "Page 3" and "Continued on page 3" are only known in English. The whole document is held in memory, at about 40 to 60 times its size. Each correction looks through all the blocks: on 3,000 pages, 15,000 of them add under a second, and 78,000 splits add about 15 seconds.

- A footnote takes in the unmarked paragraphs below it only if it breaks into a sentence that goes on in the next column or on the next page. It's then printed on one line, with any heading among them, but it stops at one in capitals that has text under it. That sentence is taken to go on if the text there starts in lower case, or if the line above the note is full or ends with a word like "the". Otherwise a note with an unmarked paragraph below it stays in the text.
- A pull quote across a gutter needs two rows of the columns above it, and 8 places for each column beside it. At their foot it also needs a gap of three blanks at its side, and either an opening quotation mark or a sentence that flows down beside it. Justified columns now and then lose a word to it.
- A short notice is only known by its last word or figures. An address has a dot inside it, and either two lower-case letters after that, or `@`, `://` or `www.`, so "minutes.pdf" counts. A telephone number has six or more digits, with blanks, hyphens, brackets or `+` between them, and isn't just years with days or months. A notice that ends any other way, or is in capitals or title case like "Ring Margaret on 01632 960123", may still be marked as a heading.
- A story that breaks off at a hyphen or a word like "the" may take a column that starts with a capital from under the next headline. Any other story can't, even if that column does finish its sentence.
- A line in capitals, or one that ends with `?` or `!`, is a headline if it's alone between two sets of columns, even if it's really a signature or a one-line paragraph. Only a start in lower case shows that a sentence runs past it. Any other headline, such as one of two lines or one over a single column, has to begin with a capital or a digit, not with "By", and have no full stop.
- A column that's level with a story is only moved in front of the next headline if it has no heading and isn't a sidebar. A heading inside a single column is no headline, so a short column beside that one is still read after it. A column can be taken for a sidebar if the story below is in much wider ones, and a last column of a word or two may be read across. Under a headline that isn't in capitals, a long footnote or a broken word in capitals just before such a column may not be seen for what it is.
- Such a column only finishes the story below if it starts in lower case after a full stop, even that of "a.m.", and that story is in columns to its left and ends without one. If that story's last paragraph has only a line or two and a headline comes next, it may be taken for a heading, and the column then stays above.
- A list under 12 places wide is only parted from a story if two lines running of the column next to it start in lower case, each beside an entry, and that column has a whole sentence of more than one line before it widens. So a list beside only one line in lower case is still read across. A table that meets both tests is read as prose beside a list, as is one in lower case that ends with a full stop and has a paragraph under its entries. Like a wider list, a narrow one needs three lines to be a sidebar, and can't start or end in lower case. With a gutter of just two blanks it may need six.
- A table's entry only runs on in lower case, and in one column at a time. A run-on line that starts with a capital or a figure may become a paragraph, or have the table read as columns. So may a table of one row, an entry that ends with a word like "the", and a table with no dates or sums that looks like prose beside a short list. Now and then a story of three or four lines is taken for a table, if nearly all its lines start with capitals. A run-on comes after all of its row, as in `Hire of the hall for the 120.00 whist drive`.
- A byline or a date over a later column only moves to the front if a sentence runs between the columns. Otherwise it's printed at the top of its own column. Where the sentence goes on with a name, a line at the column's left edge or in its middle may be taken for that column's heading, unless it starts with "By" or ends like "March 2024". Those words are only known in English.
- After a column or a page that ends with a broken word in capitals, any first line in capitals is taken to finish it, even a real heading. Without evidence the hyphen stays, as in `FORBID-DEN`.
- CRs just before an LF are one line end with it, so they leave no blank row. Any other CR ends a line, even one that was meant for overprinting.
- `yes|no` over `am|pm` keeps its bars. Three that line up are taken for a rule and left out, and so are two if either lacks a letter or a digit on one side. A `+` only costs a bar above or below it if it's on a drawn line, as in `--+--`. A rule that's only two rows high, with words hard against it, is read as text.
- `pre-` over `and postwar` becomes `pre-and postwar`.
- "Chapter 1" and "Chapter 2" at the top of successive pages are listed as headers.
- A jump backwards, or out of a sidebar, isn't followed.
- "(1)" that starts a line after a colon starts a paragraph.
- A box that's cut between columns isn't recognized.
