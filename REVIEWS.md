# Reviews

## 2027-01-07, of 29d460f
I tried some 90 hand-made pages (stories one under another, mastheads, bylines, tables, boxes, footnotes, jumps, odd hyphens, the same page twice), and seven licences set in one to four columns by `pr` and `groff`. I also tried the program's own report as input, a link, a folder, bad UTF-8 and a full disk. On 12,000 damaged documents with random corrections, nothing panicked, a split alone never changed the text, and `--numbers` only added each number once. Nineteen awkward files of up to 3.5 MB each took under 2 seconds.

I found no fault in `--numbers` or `--fixes`. The five bugs are in the reading. Each exits with 0 and gives no warning, and none needs an option.

### Bugs, worst first
**1. A story that ends with a web or e-mail address takes a column from the story below it.**

```
THE SUMMER FETE IS BACK ON THE GREEN THIS YEAR

The fete is on Friday in the      Stalls may be booked with
hall, and all are welcome.        the secretary, or on line at
Please bring a bag.               www.ashbyfete.org.uk/stalls

THE OLD MILL TURNS AGAIN AFTER FORTY YEARS

The old mill stood empty for      It was opened to visitors in
forty years, until a trust        May, and the wheel turns on
was set up to save it.            Sundays.
```

- Right: "It was opened to visitors…" comes after "…to save it.", under the mill's headline, which spans both columns (rule 4). It does if the address has a full stop after it.
- Got: `…on line at www.ashbyfete.org.uk/stalls It was opened to visitors in May, and the wheel turns on Sundays.` under the fete's headline, so the mill's story loses half its text. The map says that 1.6 continues 1.3.

**2. One long line, beside a blank row of the next column, shuffles both columns.**

```
The old mill stood empty for      was opened to visitors in
forty years, until a trust        May, and the wheel turns on
saved it. You can read at         Sundays, if the river is up.
www.ashbymilltrust.org.uk/history
how the roof was mended, and      The tea room is open all day
how the wheel was made. It        long, and sells cakes.
```

- Right: all of the left column, and then the right (rules 4 and 5). README.md's limits allow for "the odd long line", and this one is read rightly if the right column has text on its row.
- Got: `…You can read at was opened to visitors in May, and the wheel turns on Sundays, if the river is up. www.ashbymilltrust.org.uk/history how the roof was mended, and how the wheel was made. It The tea room is open…`. The GPL, set in three columns by `groff` and `pr`, is torn at a web address too.

**3. A masthead's date or a byline, set to the right over two columns, lands in the middle of the story.**

```
THE ASHBY GAZETTE

Issue 12                                           March 2024

The old mill stood empty for      Sam Lee. It opened in May,
forty years, until a trust        and the wheel now turns on
was set up to save it by          Sundays.
```

- Right: "Issue 12" and "March 2024" come before the story, and "…to save it by Sam Lee." is whole (rule 5).
- Got: `…to save it by`, then `## March 2024`, then `Sam Lee. It opened…`.

```
                  THE OLD MILL TURNS AGAIN

                                     By Jane Smith

The old mill stood empty for      was opened to visitors in
forty years, until a trust        May, and the wheel turns on
was set up to save it. It         Sundays.
```

- Right: the byline is outside the sentence "It was opened…" (rule 5).
- Got: `…to save it. It By Jane Smith was opened to visitors…`.

**4. A story loses its headline if that's at the top of the page, and is repeated over "Continued from page 1".** `<FF>` is a form feed.

```
MILL TO OPEN

The old mill stood empty for forty years, and the wheel turns
Continued on page 2
<FF>MILL TO OPEN

Continued from page 1

on Sundays, when the river is high enough to drive it.
```

- Right: `# MILL TO OPEN` heads the story. NOTES.md removes the title that's repeated, and not the first one. Its rule for running headers fits these lines too, but no owner would want a lead story with no headline.
- Got: both are listed as removed, and the text has no headline. It's the same under a real running header: `[1.1] The Ashby Gazette March 2024 MILL TO OPEN`.

**5. A blank is put after a line-end hyphen that has a stop or a symbol beside it.**

```
The mill was bought by a U.S.-
based firm. Tickets cost £5-
£10 at the door.
```

- Right: `U.S.-based` and `£5-£10`. NOTES.md says that a hyphen that stays joins its pieces with no space, unless it hangs before "and", "or" or "to".
- Got: `U.S.- based` and `£5- £10`. Likewise `50%- owned` and `anti- "fracking"`.

### For the owner to decide
These follow NOTES.md or README.md, but could hurt a user. I saw each of them.

- **An address can be changed.** `jo-` over `anne@example.org` becomes `joanne@example.org` if "Joanne" is anywhere in the document, since only the letters around the hyphen are looked up. So does `example.org/my-` `self`, and `well-to-` `do` becomes `well-todo` if "todo" is known.
- **Half a word can be evidence.** If `inter-` is parted from `national`, as by `continues nothing`, that half mends `na-` `tional` elsewhere. README.md admits it, but NOTES.md says that a piece is no evidence.
- **Ordinary text can become a footnote.** `2 cups of flour` and `1 cup of milk`, under "Ingredients" and a rule that's much longer than that word, go to the footnotes as one line. So does a last paragraph that starts "2 rooms are…", if the page has `200 m²`.
- **A footnote can swallow a story** that's below it under a heading in title case, and a real heading in capitals is joined to a broken word before it: `FORBID-THE SUMMER FETE`.
- **Two short lists side by side are read across, as a table.** CHURCH SERVICES beside BIN COLLECTIONS gives one headline, and `Sunday 8am Communion Monday Green bins`. But a boxed table with cells in lower case is read down: `Printing of posters paid by the council`, which was said of the hall's hire.
- **Columns with a drawn line but no blanks between them are read across,** as in `empty for│was opened`, though the line shows where they part.
- **Real text can be listed as a header or a footer,** and `--only text` then drops it silently: "Tickets from the shop." at the foot of two pages, a total of `450` alone at the foot, "Chapter 1", or the first row of columns on a page that's there three times.
- **Three bars that line up by chance are lost,** and aren't listed as removed. `|x|` over `|y|` over `|z|` gives `x`, `y` and `z`.
- **A correction can go astray with no warning.** Of two `--fixes` files, the first isn't even opened. And once a heading is added to the page, an old `1.2 is sidebar` moves another block.
