# Notes

## Open questions about the spec
- **Is a ruled line a word?** Taken as no. Box borders, underlines and column rules guide the layout, and are then left out.
- **What is "the joined word" in `commit-` `tee's` or `well-estab-` `lished`?** Taken as the run of letters and digits around the hyphen (`committee`, `established`), in any case.
- **Must a hyphen go whenever there's evidence?** The spec says "only when". If the hyphenated spelling is known too (`re-cover` and `recover`), the hyphen stays.
- **Is "Continued on page 3" a footer?** Taken as yes, so it goes in the list of removed headers and footers.

## Rules that must always hold
1. None of my words is lost or doubled: each is once in the text, or once in the list of removed headers and footers.
2. The lines of a block come out in the order that they had.
3. A hyphen at the end of a line is removed only if the joined word is elsewhere in my document, or in my word list. Nothing else about a word changes.
4. Columns are read one after another, never across, and ordinary text isn't torn into columns.
5. A paragraph that runs over a column or a page comes out whole, with no header, sidebar or footnote inside it.
6. The map shows every block once, under the number that the text uses.
