# Notes

## Open questions about the spec
- **What do the committee's grids look like?** The spec has no sample. We read them as manuscript
  paper: the column that touches the right of a text column holds its guides, and a guide belongs
  to exactly the characters beside it. A grid whose text columns touch is refused if that puts a
  kanji in a guide. If the touching column has no kanji, it's read as a guide, with no warning.
- **Do the committee's guides line up with their words?** We assume so. もり beside 森様 is read as
  `｜森様《もり》`, and もず beside the top of 百舌鳥 as `｜百舌《もず》鳥`, with no warning. A list of
  names could settle these.
- **How does the committee divide pages?** We only know form feeds. Two grids with a blank line
  between them are read as one tall page, which joins unrelated columns. Blanks after a form feed
  on its line are the new page's first row, so they put a space at the top of each column.
- **What is "forbidden opening punctuation"?** We take it to be the characters that may not open a
  column, such as 。 and 」, and not opening brackets. Whatever the table lists is obeyed.
- **What if a line itself begins with such a character?** No column break can help, so the notice
  is refused, even a title such as ～ご案内～. A space before the character gets it set.
- **Does anyone type ¥ as a backslash,** as Japanese Windows does? It's refused, except between two
  digits, where it's markup. So `1\500` is set as 1500, with no warning. Another divider would
  avoid that.
- **Is １０ in full-width digits a two-digit number?** We say no, so it has two cells, and a column may
  break between them.
- **Who supplies the tables?** The user may, as files. Ordinary ones are built in. A list from a word
  processor may be refused until its loose ﾞ and ﾟ are taken out.

## Rules that must always hold
1. A notice that I set vertically reads back with the same text, guides, lines and page breaks.
2. A name and its guide are never split across columns.
3. A character that my table forbids never starts a column.
4. A two-digit number in one cell stays in one cell.
5. No column is taller than I asked, and a notice is only refused as too tall if it can't fit.
6. What can't be converted faithfully is refused, with its place, and nothing is printed.

## Other rules that a user would notice
- Output has LF line endings, a final newline and no byte order mark, whatever the input had. A
  backslash that wasn't needed, as in `1\2\3`, isn't written back.
- A column is filled as far as it can be. A forbidden character takes the character or guided word
  before it to the next column, and never hangs below the last row.
- A number of three or more digits may break between columns.
- A page is as wide as its text needs. Page breaks are never added, and no line crosses one.
- Tabs, invisible characters and characters that join their neighbors, such as a stray accent, are
  refused, since they can't have a cell. So is every space but the half-width and the full-width
  one, such as a no-break space. An invisible mark on a visible character is kept with it.
- A vertical form such as ︒ is refused in horizontal text, since it would read back as 。, unless the
  table gives it a form of its own. No two characters in a table may have the same vertical form.
- The no-start table may list a character in either form, and that forbids both. A variation
  selector or a separate accent after it makes no difference, in the table or in the notice. ヴ as
  one code point is another character than ウ. The table applies to the main text, and not to a
  guide's first character. Listing ー doesn't forbid the text `\｜`, which is printed as ￣.
- In a table, a line that begins with `#` is a comment, and a `#` anywhere else is an entry. Its
  lines may end in any way, such as with CR alone. A notice's have to end with LF or CR LF.
- A digit in the no-start table also forbids the two-digit cells that begin with it.
- Punctuation that has a variation selector is only turned if the table lists it with that selector.
- A grid's left and right margins are ignored, and so is one extra blank column between two lines.
  Blanks above a column's text are read as spaces.
- `[]` is refused in a column that has text, and so is `--` without a guide just above it and just
  below it, since either may have been meant as text.
- A symbol such as ※ or ○ is set with a space after it, as most terminals need. It's read with or
  without one, since Japanese editors show it wide.
