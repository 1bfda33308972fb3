# Notes

## Open questions about the spec
None.

## Rules that must always hold
1. Every notice that `set` accepts reads back character for character, at any width. It has the same
   text, guides, backslashes and lines, all of my page breaks and none of the added ones. Only line
   endings and a byte order mark may differ.
2. A name and its guide are never split across columns.
3. A character that my table lists never starts a column, whatever marks follow it.
4. A two-digit number in one cell stays in one cell.
5. No column is taller than I asked, so nothing hangs below the last row. A notice is only refused
   as too tall if it can't fit.
6. Each column is filled as far as rules 2 to 5 allow without ending inside a number. So a forbidden
   character, even a number's first digit, takes the character, number or guided word before it to
   the next column. A number that moves keeps its cells and their order. A column only ends inside a
   number if those rules leave it nowhere else to end, and then as late as it can.
7. No sheet has more columns than I asked for. The width never changes what's in a column, and no
   notice is refused because of it.
8. What can't be converted faithfully is refused, with its place, and nothing is printed.
9. Half-width or full-width spaces at the end of any line of a grid never change what is read.
10. Neither command ever gives a word and a guide that both begin with a digit.
11. A table that I name is never silently replaced by another.

## Other rules that a user would notice
These are the ones that neither SPEC.md nor README.md gives.

### Files and characters
- Output has LF line endings, a final newline and no byte order mark, whatever the input had.
- A notice's lines have to end with LF or CR LF. A table's may end in any way, such as with CR alone.
- Tabs, invisible characters and characters that join their neighbors, such as a stray accent, are
  refused, since they can't have a cell. So is every space but the half-width and the full-width
  one, such as a no-break space. An invisible mark on a visible character is kept with it.
- Notices, grids and punctuation tables only take the half-width mark ﾞ or ﾟ after a narrow
  character, whose cell it shares.

### Digits
- Rules 6 and 10 go by the horizontal text, whatever the punctuation table does with it.
- A digit or a separator that has a variation selector or another mark, such as a keycap, isn't part
  of a number for rule 6. Such a digit does count for rule 10.
- When rule 10 refuses a grid, `read` names the guide's top row, even if that holds `||`.

### Tables
- In a table, a line that begins with `#` is a comment, and a `#` anywhere else is an entry.
- No two characters in a punctuation table may have the same vertical form.
- A vertical form is allowed in horizontal text if the table gives it a form of its own.
- Punctuation that has a variation selector is only turned if the table lists it with that selector.
- The no-start table may list a character in either form, and that forbids both. But listing ー
  doesn't forbid the text `\｜`, which is printed as ￣.
- A variation selector or a separate accent after a forbidden character makes no difference, in the
  table or in the notice. ヴ as one code point is another character than ウ.
- In a no-start table, the character before a ﾞ or a ﾟ is listed as usual, so ｶﾞ may begin a column
  unless ｶ is listed.
- A digit in the no-start table also forbids the two-digit cells that begin with it.
- The no-start table doesn't apply to a guide's first character.

### Grids and sheets
- A column that touches the right of a text column is refused if it has a kanji.
- A sheet's left and right margins are ignored, and so is one extra blank column between two lines.
  Blanks above a column's text are read as spaces.
- Text that follows a line's form feeds is the new sheet's first row, with the blanks before it. If
  only spaces follow them, the first row is the next line, even if that's blank.
- No line crosses one of my own page breaks, at any width.
- With `--width`, every sheet that has a column is padded to that width, even a notice's only one.
  An empty line that's the last column of a short sheet gets `[]`.
- A line that goes on into `[]` ends there, and the `[]` gives no empty line of its own, whether it's
  on the same sheet or the next.
- `[]` is refused in a column that has text, and so is `--` without a guide just above it and just
  below it, since either may have been meant as text.
- A symbol such as ※ or ○ is set with a space after it, as most terminals need. It's read with or
  without one, since Japanese editors show it wide. So is every enclosed letter or number of
  ambiguous width, such as Ⓟ, 🄰 or 🅿.
- A symbol that's narrow even in Japanese editors (its East Asian Width is Na or H), such as ¥, £ or
  ₩, is read or refused just as `$` would be in its place.
