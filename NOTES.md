# Notes

## Open questions about the spec
None.

## Rules that must always hold
1. A notice that I set vertically reads back with the same text, guides, lines and page breaks.
2. A name and its guide are never split across columns.
3. A character that my table lists never starts a column, whatever marks follow it.
4. A two-digit number in one cell stays in one cell.
5. No column is taller than I asked, and a notice is only refused as too tall if it can't fit.
6. What can't be converted faithfully is refused, with its place, and nothing is printed.
7. Every line that `set` accepts reads back character for character, backslashes included. Only line
   endings and a byte order mark may differ.
8. Half-width or full-width spaces at the end of any line of a grid never change what is read.
9. No sheet has more columns than I asked for, and no notice is refused because of its width.
10. At any width, a notice reads back exactly as I wrote it, with all of my page breaks and none of
    the added ones.
11. The width never changes what's in a column, so names, guides, numbers and forbidden starts are
    as safe on a new sheet as anywhere.
12. No column ends inside a number, unless rules 3 and 5 leave it nowhere else to end. A number that
    moves keeps its cells and their order.
13. If filling each column as far as it can be divides no number in a line, those are its columns.
14. Neither command ever gives a word and a guide that both begin with a digit.
15. A table that I name is never silently replaced by another.

## Other rules that a user would notice
- Output has LF line endings, a final newline and no byte order mark, whatever the input had.
- In a grid, the column that touches the right of a text column is a guide, and is refused if it has
  a kanji. A guide belongs to exactly the characters beside it. There's no list of names.
- Rule 14 goes by the horizontal text, whatever the punctuation table does with digits, and counts a
  digit that has a mark, such as a keycap. `read` names the guide's top row, even if that holds `||`.
- Only a form feed divides a grid's pages. A blank line can't, since `set` prints blank rows inside
  a page.
- Text that follows a line's form feeds is the new sheet's first row, with the blanks before it. If
  only spaces follow them, the first row is the next line, even if that's blank.
- The forbidden starts are whatever the no-start table lists, built in or supplied. A line that
  begins with one, such as ～ご案内～, is refused. One may stand just below a space.
- Full-width １０ has two cells, which stay together as any number's do.
- A column is filled as far as it can be without dividing a number. A forbidden character takes the
  character, number or guided word before it to the next column, and never hangs below the last row.
- A number that no column can hold, by itself or with the forbidden characters after it, begins a
  column, is divided as late as it can be, and gets no refusal or warning. `金15000円` at height 4 is
  `金`, `1500` and `0円`.
- A number whose first digit is in the no-start table takes what's before it to the next column too.
- A digit or a separator that has a variation selector or another mark, such as a keycap, isn't part
  of a number. Numbers are found in the horizontal text, so the punctuation table makes no difference.
- Without `--width`, a page is one sheet, as wide as its text needs. No line crosses one of my own
  page breaks, at any width.
- With `--width`, every sheet that has a column is padded to that width, even a notice's only one.
  An empty line that's the last column of a short sheet gets `[]`.
- A line that goes on into `[]` ends there, and the `[]` gives no empty line of its own, whether it's
  on the same sheet or the next.
- Tabs, invisible characters and characters that join their neighbors, such as a stray accent, are
  refused, since they can't have a cell. So is every space but the half-width and the full-width
  one, such as a no-break space. An invisible mark on a visible character is kept with it.
- A vertical form such as ︒ is refused in horizontal text, since it would read back as 。, unless the
  table gives it a form of its own. No two characters in a table may have the same vertical form.
- The no-start table may list a character in either form, and that forbids both. A variation
  selector or a separate accent after it makes no difference, in the table or in the notice. ヴ as
  one code point is another character than ウ. The table applies to the main text, and not to a
  guide's first character. Listing ー doesn't forbid the text `\｜`, which is printed as ￣.
- The half-width marks ﾞ and ﾟ are ignored in a no-start table, wherever they stand. The character
  before them is listed as usual, so ｶﾞ may begin a column unless ｶ is listed. Notices, grids and
  punctuation tables only take one after a narrow character, whose cell it shares.
- In a table, a line that begins with `#` is a comment, and a `#` anywhere else is an entry. Its
  lines may end in any way, such as with CR alone. A notice's have to end with LF or CR LF.
- A digit in the no-start table also forbids the two-digit cells that begin with it.
- Punctuation that has a variation selector is only turned if the table lists it with that selector.
- A sheet's left and right margins are ignored, and so is one extra blank column between two lines.
  Blanks above a column's text are read as spaces.
- `[]` is refused in a column that has text, and so is `--` without a guide just above it and just
  below it, since either may have been meant as text.
- A symbol such as ※ or ○ is set with a space after it, as most terminals need. It's read with or
  without one, since Japanese editors show it wide. So is every enclosed letter or number of
  ambiguous width, such as Ⓟ, 🄰 or 🅿.
- A symbol that's narrow even in Japanese editors (its East Asian Width is Na or H), such as ¥, £ or
  ₩, is read or refused just as `$` would be in its place.
