# Notes

## Rules that must always hold
1. None of my words is lost or doubled: each is once in the text, or once in the list of removed headers and footers.
2. The lines of a block come out in the order that they had.
3. A hyphen at the end of a line is removed only if the joined word is elsewhere in my document, or in my word list. Nothing else about a word changes.
4. Columns of prose are read one after another, never across or as a table, and ordinary text isn't torn into columns. A story that's under its own headline stays there, whole.
5. A paragraph that runs over a column or a page comes out whole, with no header, sidebar or footnote inside it.
6. The map shows every block once, with the number, the role and the link that the text really uses.
7. Corrections never renumber a block. A block changes role only by `is`, and loses lines only by `splits`, and the story blocks that a correction doesn't move keep their order.
8. With `--numbers`, the text and the removed list give every block's number exactly once between them, in the order in which the blocks are printed.
9. `--numbers` only adds numbers. The reading and its paragraphs are the same with or without it.

Rules 1, 2, 3, 6, 8 and 9 hold whatever I correct. For rules 4 and 5, my corrections have the last word on what a block is and which block comes next.

## Other rules
These are the rules that SPEC.md and README.md don't give. README.md's limits are the known exceptions, to these and to rules 4 and 5.

### Lines, words and drawings
- The map, `--page-lines`, error messages and a file of corrections all count lines by the same line ends. Tabs stop every 8 columns, and wide characters take two.
- A word is a run of characters between blanks of any kind, or drawn lines. Drawn lines guide the layout, and are then left out. They're box-drawing characters, bars that line up, the edges of a box, and three or more of `-=_~*#+` that stand clear of text. Two bars inside words are drawn too, if a corner or a junction carries their line on.
- Such a run of three or more is a word if it has text elsewhere on its row, unless it's at the left edge of a column of text, or is 8 or more and not just `*#+`. Fewer than 12 of `*#+` are always a word there, and also under a title that's too wide for them to underline. So are bars of `*#+`, one under another. That keeps the score in `The Hall    ****`, even if it sometimes prints a rule.

### Hyphens
- The joined word is looked up in any case, and without any soft hyphen or joiner inside it: `committee` for `Commit-` `tee's`, and `established` for `well-estab-` `lished`. The hyphen stays if the hyphenated spelling is known too (`re-cover` and `recover`), or if it's next to a number.
- A removed header is evidence, but a word that ends with a hyphen isn't. Nor is the end of a broken word, unless the layout or a correction has parted it from its start.
- A hyphen that stays joins its pieces with no space (`well-known`, `direct-or`). There are two exceptions: one that hangs before "and", "or" or "to" and another compound (`pre- and post-war`), and one with a stop or a symbol beside it.
- A line in capitals that finishes a broken word in capitals does so past footnotes, headers and "Continued" lines.

### Headers and footers
- A running header or footer is up to three lines at the edge of a page that recur within two pages, apart from the page number, or that give the page number. So last lines "Total 21" and "Total 22" are footers, and a lone page's unnumbered header stays in the text. With no blank row to set it apart, it's only one line, which needs the page number or two repeats.
- A page number may be part of a word, as in "3/8" or "p.3", or be in lower-case Roman numerals, if it moves on with the pages and a blank row sets it apart. A price, a time or "1.2" is never one. "Page 4" in a line that touches another is a reference, and stays in the text, unless 4 is that page's place in the file or follows on from the pages nearby.

### Headlines and notices
- A headline parts two stories, even if either has only one row of columns. Such a row is one block, unless a word is broken between its columns. A line is only alone between two sets of columns if it has a blank row right across above and below it, and a sentence only runs past it if no column of the same set explains the start in lower case.
- A column that starts with a capital stays under the headline that spans it, even a short one, unless a "Continued" line says otherwise, or the earlier story breaks off at a hyphen or a word like "the". Those words are a, an, and, at, by, for, of, or, the, to and with.
- A headline of three or more words may have gaps of two or three blanks. A wider gap over a gutter parts two headings, unless what's under them is read as a table.
- A line in capitals at the foot of a column heads the next column, unless that has its own heading or starts in lower case. At the foot of a page it's a paragraph by itself.
- A notice is one or two lines that end with an address or a telephone number. It's an ordinary paragraph, even with `?` or `!` at its end, but it parts the columns above it from those below, and a sentence can go on past it. To be a heading in title case instead, it needs two words with capitals, and none in lower case but the likes of "the" and "on". So "Box Office on 01632 960123" is a heading, while "Call us on 01632 960123" and "Tel: 01632 960123" are notices.

### Bylines and dates
- Where a sentence runs from one column into the next, the lines that stand higher than both, over a blank row, come before the story, from left to right. A heading keeps its mark, and any other line is a paragraph that continues nothing.
- That sentence runs on if the next column starts in lower case. Before a capital, its line has to end with a word like "the" or "in", or be full and end with a plain word. After a word like "the" or "in", even a heading at the column's left edge or in its middle is moved, if the sentence can't go on overleaf and the column doesn't start with a word like "The" or "It".

### Last columns
- A third or fourth column that's level with a story, and ends above the blank row over the next headline, is read before that headline, whatever the headline's case. It has ended even if footnotes or another story are lower down in its place, unless text with no heading goes on beside the headline. It may finish the story below instead, as README.md describes and again whatever the headline's case. Then any further columns go with it, up to a sidebar or one with its own heading.

### Stories that go on elsewhere
- A block continues the one before it, unless it starts in lower case and a story on this page or the last was interrupted without a full stop, or a name finishes such a story on this page, or a "Continued" line says otherwise.
- "Continued" lines go in the list of removed headers and footers. With blank rows around it and nothing beside it, "Continued from page 1" heads all the columns below, unless they start with a heading. A heading just over it is only removed if the story's start was found. "Continued overleaf" isn't followed.
- Stories that jump between the same two pages are paired by the words of their titles, or else in order. An ending whose start isn't on an earlier page is printed where it stands, as a story of its own, unless the page before ended in the middle of a sentence.

### Sidebars
- A sidebar is text in a box, a column at most two thirds as wide as its neighbor with no sentence running in or out, text set across a gutter, or text between two rules that interrupts a sentence. Text across a gutter is at the foot of its columns if it has under two full rows below it.
- A box around a headline, around all of a page, or over 12 lines high and around most of one, is only a border.

### Footnotes
- A footnote is at the foot of its block or just before a heading, and starts with a mark. A number or `*` only counts if the page cites it, or it's under a rule. One that breaks into a sentence takes all that's below it, down to the next footnote, a heading in capitals over some text, or the foot of its column. A number or `*` only starts the next one there if the page cites it, or it's the next in the same series. A story under a heading in title case escapes only if it runs on into the next column itself.

### Paragraphs
- A paragraph ends at a blank row, an indent or a short last line. It doesn't in the middle of a sentence, though before a capital a blank row or a very short line can still end it. Where a column ends with a full stop on a full line, the paragraph is taken to go on. Each list item and table row is a paragraph.
- One blank row after a full line is only spacing if the line ends with a hyphen or a word like "the", or if it has no full stop or colon and another sentence of the block runs over a blank row. Before a list item it never is, except in double-spaced text, where it always is.
- A column's left edge may wander by a place. So one place only counts as an indent if two or more lines of a story have it, and none is in the middle of a sentence. Where the edge wanders to both sides, an indent takes three.

### Tables and lists
- A table of short entries is read across, and one of two or more rows stays a table when its entries run on. The lines that run on are prose instead if an entry would end with a hyphen or a word like "the". Unless one side has a figure in every row, they're also prose if neither side is short labels, if they all hang below the last row and outnumber the rows, or if a sentence wraps from one row into the next.
- A column that meets README.md's two tests is prose, however narrow the list beside it, which is then read as a wider one is. Its whole sentence starts with a capital at the top of the column, or after a full stop or a heading. So a name or a table's heading doesn't start one. Lines between blank rows that start in lower case, or do so under a short heading, stay a table, whatever paragraph is above or below, if they have no full stop and no sentence goes on under them. So do those that start in lower case after a full stop or a colon.

### Corrections
- A correction's words are in lower case, with any blanks around them. A comment may be indented, but can't come after a correction. A block can't continue or follow itself, or any block that would move with it.
- `is` with the role that a block already has changes nothing. A block that enters the stories goes first, if no story block is before it in the map's list. Blank rows around a block that's taken out of a passage don't end a paragraph, just as those around a boxed sidebar don't.
- `splits at line N` may name a blank line. The new block is last in its page's list, and the parts are set as one block for as long as one comes straight after the other.
- The evidence for hyphens comes from the corrected reading.

### The report
- Sidebars, footnotes and removed passages are printed in the order of their first blocks' numbers. If `--only` is given twice, the last counts.
- With `--numbers`, one blank follows each number. The numbers of all the blocks that begin in one word go in front of it, in order, whether or not its hyphen stays: `[1.2] [1.3] well-known`. What follows a hanging hyphen is a word by itself: `pre- [1.3] and post-war`.
- Where blocks are too close for their numbers to fit in a page's sketch, the later numbers move to the right.
