# Notes

## Open questions about the spec
- **What do the committee's grids look like?** The spec has no sample. We read them as manuscript
  paper: the column that touches the right of a text column holds its guides, and a guide belongs
  to exactly the characters beside it. A grid whose text columns touch is refused if that puts a
  kanji in a guide. If the touching column is all kana, nothing tells it from a guide.
- **What is "forbidden opening punctuation"?** We take it to be the characters that may not open a
  column, such as 。 and 」, and not opening brackets. Whatever the table lists is obeyed.
- **What if a line itself begins with such a character?** No column break can help, so the notice
  is refused. A space before the character gets it set.
- **Who supplies the tables?** The user may, as files. Ordinary ones are built in.

## Rules that must always hold
1. A notice that I set vertically reads back with the same text, guides, lines and page breaks.
2. A name and its guide are never split across columns.
3. A character that my table forbids never starts a column.
4. A two-digit number in one cell stays in one cell.
5. No column is taller than I asked, and a notice is only refused as too tall if it can't fit.
6. What can't be converted faithfully is refused, with its place, and nothing is printed.
