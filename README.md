# unpick

Restores the reading order of text that's laid out in columns, such as a newsletter that's been through `pdftotext -layout` or `pr`. It divides each page along its blank channels, separates headlines, sidebars, footnotes and running headers, rejoins paragraphs across columns and pages, and mends broken words.

    stet build    # writes tmp/main
    tmp/main example/gazette.txt --words example/words.txt
    tmp/main --only text < example/gazette.txt

The input is UTF-8, with a form feed between pages. With no file, or `-`, it reads standard input.

| Option | |
|-|-|
| `-w`, `--words FILE` | Words that may be mended, one on each line. It can be repeated. |
| `--only text`, `removed` or `map` | Prints just that part of the report. |
| `--page-lines N` | Starts a new page every N lines too, for text without form feeds. |

It exits with 2 for a wrong option or input that can't be read, and with 3 if the output can't be written.

## The report
[example/gazette.out](example/gazette.out) is what the first command prints for [example/gazette.txt](example/gazette.txt).

1. **The text** has a paragraph on each line. `#` marks a headline, and `##` a heading inside a column. Sidebars and footnotes come after the stories, each with its number on the map, such as `[1.4]` for block 4 of page 1.
2. **Removed headers and footers** are listed with their numbers too.
3. **The map** sketches each page, and says what each block is, where it is and which block it continues:

```
Page 2
  [1..............................]
  [2...........]  [3...........]
  [4.........]
  [5...........]  [6...........]
                 [7]

  2.1  header    lines 1-1    columns 1-66
  2.2  body      lines 3-4    columns 1-28   continues 1.5
  2.3  body      lines 3-4    columns 33-60  continues 2.2
  2.4  headline  lines 6-6    columns 1-24
  ...
```

## What you can rely on
**Proved**
- A broken word keeps its hyphens unless the joined word is in the vocabulary, and the vocabulary holds nothing but the words that it was given. Gathering those from the document and your lists, and putting the pieces of a word together, are only tested.
- Dividing blocks into paragraphs keeps all their lines, in order.

**Checked on every run,** before anything is printed. It's proved that these checks are never skipped, and that the first is right. If one failed, the program would stop.
- Every word that was read is exactly once in the text or among the removed headers and footers.
- Every block on the map is read once, with its lines and words in their original order.

**Only tested**
- Splitting the input into words and drawn lines, and printing the report. Generated and damaged documents check that no letter is lost or added from input to output.
- All the decisions about layout, which are guesses from spacing, capitals and punctuation. They're tested on hand-made pages, on 150 typeset newsletters, and on 3,000 pages from `pr`. The map shows what was decided.

Columns need a channel two blanks wide, apart from the odd long line, and are read from left to right. The guesses suit scripts that have capitals, and "Page 3" and "Continued on page 3" are only known in English. The whole document is held in memory, at about 40 times its size.
