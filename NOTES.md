# Notes

## Rules that must always hold
1. None of my words is lost or doubled: each is once in the text, or once in the list of removed headers and footers.
2. The lines of a block come out in the order that they had.
3. A hyphen at the end of a line is removed only if the joined word is elsewhere in my document, or in my word list. Nothing else about a word changes.
4. Columns of prose are read one after another, never across or as a table, and ordinary text isn't torn into columns. A story that's under its own headline stays there, whole.
5. A paragraph that runs over a column or a page comes out whole, with no header, sidebar or footnote inside it.
6. The map shows every block once, with the number, the role and the link that the text really uses.
7. Corrections never renumber a block. A block changes role only by `is`, and loses lines only by `splits`, and the story blocks that a correction doesn't move keep their order.
8. With `--numbers`, the text and the removed list give every block's number exactly once between them, in the order in which the blocks are printed.
9. `--numbers` only adds numbers. The reading and its paragraphs are the same with or without it.

Rules 1, 2, 3, 6, 8 and 9 hold whatever I correct. For rules 4 and 5, my corrections have the last word on what a block is and which block comes next.

## Other rules
- A line ends with an LF or a bare CR, and any CRs just before an LF are one line end with it. The map, `--page-lines` and error messages all count lines that way.
- A word is a run of characters between blanks of any kind, or drawn lines. Tabs stop every 8 columns, and wide characters take two.
- Drawn lines are box-drawing characters, a `|` that lines up with one above or below, the edges of a box, and three or more of `-=_~*#+` that stand clear of text. They guide the layout, and are then left out.
- Such a run is a word if it has text elsewhere on its row, unless it's at the left edge of a column of text, or is 8 or more and not just `*#+`. Fewer than 12 of `*#+` are always a word there, and also under a title that's too wide for them to underline. So are bars of `*#+`, one under another. That keeps the score in `The Hall    ****`, even if it sometimes prints a rule.
- Where only two bars line up, and each has a letter or a digit on both sides, they're part of their words. They're still drawn if a corner or a junction carries their line on.
- A `+` is only such a corner or junction if it's on a line that's drawn across. One that's alone or in a word, as in `C++`, costs no bar above or below it.
- The joined word is the run of letters and digits around the hyphen, in any case: `committee` for `commit-` `tee's`, and `established` for `well-estab-` `lished`. If the hyphenated spelling is known too (`re-cover` and `recover`), the hyphen stays.
- A hyphen that stays joins its pieces with no space (`well-known`), unless it hangs before "and", "or" or "to" and another compound (`pre- and post-war`). So `direct-` `or` is one word, and `pre-` `and postwar` becomes `pre-and postwar`. One next to a number always stays. A piece of a broken word is no evidence, nor is any word that ends with a hyphen, but a removed header is. A soft hyphen or a joiner inside a word is ignored.
- A running header or footer is up to three lines at the edge of a page that recur within two pages, apart from the page number, or that give the page number. So "Chapter 1" and "Chapter 2" at the top of successive pages are listed as headers, as last lines "Total 21" and "Total 22" are as footers, and a lone page's unnumbered header stays in the text.
- A page number may be part of a word, as in "3/8" or "p.3", or be in lower-case Roman numerals, if it moves on with the pages and a blank row sets it apart. A price, a time or "1.2" is never one.
- "Page 4" in a line that touches another is taken for a reference, and stays in the text, unless 4 is that page's place in the file or follows on from the pages nearby.
- A sidebar is text in a box, a column at most two thirds as wide as its neighbor with no sentence running in or out, text set across a gutter, or text between two rules that interrupts a sentence. A box around a headline, around all of a page, or over 12 lines high and around most of one, is only a border.
- Text across a gutter may be at the foot of its columns. With under two full rows below it, it needs a gap of three blanks beside it, and either a quotation mark at its start or a sentence that flows down its side.
- A footnote is at the foot of its block or just before a heading, and starts with a mark. A number or `*` only counts if the page cites it, or it's under a rule.
- Where a footnote breaks into a sentence that goes on in the next column or on the next page, all that's below it is part of it, down to the next footnote, a heading in capitals or the foot of its column. A number or `*` only starts the next one there if the page cites it, or it's the next in the same series. Other unmarked paragraphs below a note leave it in the text.
- A heading only ends such a footnote if it's in capitals and has text under it. So a story under a heading in title case goes into the note, unless it runs on into the next column itself.
- A block continues the one before it, unless it finishes the sentence of a story that was interrupted on this page or the last, or a "Continued" line says otherwise. A title that's repeated over "Continued from page 1" is removed with that line. With blank rows around it and nothing beside it, that line heads all the columns below.
- A column that starts with a capital stays under the headline that spans it, even a short one, unless a "Continued" line says otherwise, or the earlier story breaks off at a hyphen or a word like "the". Those words are a, an, and, at, by, for, of, or, the, to and with.
- "Continued on page 3" goes in the list of removed headers and footers. A story isn't followed back to an earlier page, out of a sidebar or from "Continued overleaf", so each part is printed where it stands.
- Stories that jump between the same two pages are paired by the words of their titles, or else in order. An ending whose start isn't on an earlier page is printed where it stands, as a story of its own, unless the page before ended in the middle of a sentence.
- A paragraph ends at a blank row, an indent or a short last line, but not in the middle of a sentence. Where a column ends with a full stop on a full line, the paragraph is taken to go on.
- One blank row after a full line is only spacing if the line ends with a hyphen or a word like "the", or if it has no full stop or colon and another sentence of the block runs over a blank row. Before a list item it never is, except in double-spaced text, where it always is.
- A column's left edge may wander by a place. So one place only counts as an indent if two or more lines of a story have it, and none is in the middle of a sentence. Where the edge wanders to both sides, an indent takes three.
- A line in capitals at the foot of a column heads the next column, unless that has its own heading. At the foot of a page it's a paragraph by itself.
- One or two lines that end with a web address, an e-mail address or a telephone number are an ordinary paragraph, unless the words before that are in capitals or title case. README.md says what those look like. Such a notice still parts the columns above it from those below, and a sentence can go on past it.
- Title case there takes two words with capitals, and none in lower case but the likes of "the" and "on". So "Ring Margaret on 01632 960123" is a heading, like "Box Office on 01632 960123", while "Call us on 01632 960123" and "Tel: 01632 960123" are notices.
- Where a column or a page ends with a word in capitals that's broken by a hyphen, and the next starts with a line in capitals, that line finishes the word and is no heading. That holds past footnotes, headers and "Continued" lines. The hyphen follows rule 3.
- A line that's alone between two sets of columns, with a blank row right across above and below it, is a headline and parts them if it's in capitals or ends with `?` or `!`. That isn't so if a sentence runs past it, which shows as a start in lower case that only the other set can explain. A notice there parts them too, and stays a paragraph, even with `?` or `!` at its end.
- A column that's level with a story, has no heading of its own and ends above the blank row over the next headline belongs to that story, and is read before the headline, whatever the headline's case. So is a fourth column. Sidebars and columns with their own headings aren't moved, nor is any column for a subheading in a single column.
- Such a column has ended even if footnotes or another story are lower down in its place, unless text with no heading goes on beside the headline.
- The one exception is a column that starts in lower case, where the column before it ends with a full stop and the story below breaks off in the middle of a sentence. It then finishes the story below, whatever the headline's case. That story has to be in columns, all of them to its left. Any further columns go with it, up to a sidebar or one with its own heading.
- Where a sentence runs from one column into the next, the lines that stand higher than both, over a blank row, come before the story, from left to right. A heading keeps its mark, and any other line, such as a byline, is a paragraph that continues nothing.
- That sentence runs on if the next column starts in lower case. Before a capital, its line has to end with a word like "the" or "in", or be full and end with a plain word. Then a line at the column's left edge or in its middle is that column's own, unless it starts with "By" or is a date like "March 2024". Nor is a heading there its own after a word like "the" or "in", if that sentence can't go on overleaf and the column doesn't start with a word like "The" or "It".
- A headline parts two stories though either has only one row of columns. Such a row is one block, unless a word is broken between its columns.
- A headline of three or more words may have gaps of two or three blanks. A wider gap over a gutter parts two headings.
- Each list item and table row is a paragraph. A table of short entries is read across.
- A column is prose, however narrow its neighbor, if two of its lines running start in lower case and each has an entry beside it, and it has a whole sentence that takes more than one line. The list beside it is then read as a wider one is.
- That sentence starts with a capital at the top of the column, or after a full stop or a heading, so a name or a table's heading doesn't start one. Lines between blank rows that start in lower case, or do so under a short heading, stay a table, whatever paragraph is above or below, if they have no full stop and no sentence goes on under them. So do those that start in lower case after a full stop or a colon.
- A table of two or more rows stays one when its entries run on. A line runs on if it has text in just one of the table's columns, and starts in lower case. It goes at the end of its row's paragraph, whichever column it's in.
- Such lines are prose instead if an entry would end with a hyphen or a word like "the". Unless one side has a figure in every row, they're also prose if neither side is short labels, if they all hang below the last row and outnumber the rows, or if a sentence wraps from one row into the next.
- Where blocks are too close for their numbers to fit in a page's sketch, the later numbers move to the right.

### Corrections
- `--fixes FILE` has one correction on each line. If it's given twice, the last file counts, as with `--only`. They're applied in order to the finished reading, and only paragraphs and hyphens, with their evidence, are worked out again. Sidebars, footnotes and removed passages are printed by their first blocks' numbers.
- `is` with a new role makes a block a passage by itself. Within the stories it stays put, and divides its passage. Otherwise its old passage closes up. If it enters the stories, a heading goes straight after the nearest story block before it in the map's list, and body after that block's passage, or first if there's none.
- `continues` moves a block and the rest of its passage to straight after another of the same role. What continued that one becomes the next passage. `continues nothing` only divides.
- `follows` moves a story block and the rest of its passage to after another's whole passage, or with `nothing` to the start. A subheading takes everything up to the next heading, and a headline up to the next headline.
- `splits at line N` gives a block's lines from N on the page's next unused number, so the new block is last in that page's list. Line N may be blank. The parts are set as one block for as long as one comes straight after the other, so a split alone changes only the map, and with `--numbers` adds the new block's number to the text.
- Blank rows around a block that's taken out of a passage don't end a paragraph, just as those around a boxed sidebar don't.
- The first correction that can't be read or carried out stops the run with exit 2, no output, and its file, line and reason. A block can't continue or follow itself, or any block that would move with it.
- A correction's words are in lower case, with any blanks around them. A comment may be indented, but can't come after a correction. The file's lines end as a document's do.

### Numbers in the text
- `--numbers` prints each block's number on the corrected map, and one blank, in front of the block's first word: after a heading's mark, and in the running text if the block begins inside a paragraph. A sidebar, a footnote or a removed line doesn't repeat the number that it starts with.
- A number never goes inside a word. If a block begins with the end of a broken word, its number goes in front of the whole word, whether or not the hyphen stays, and after the number of any earlier block that begins in that word: `[1.2] [1.3] well-known`.
- What follows a hanging hyphen is a word by itself, so its number goes between them: `pre- [1.3] and post-war`.
- Anything in the document that looks like a number, such as `rule [1.2]`, is printed as it is.
