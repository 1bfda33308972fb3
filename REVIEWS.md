# Reviews

## 2027-01-08, after "Keep prices, times and phone numbers together"

**No bug was found.**

### What was tried, on the built program
- 15,000 random notices, full of numbers, guides and forbidden characters, against a model written
  for this review, at ten heights, with and without a width, under four no-start tables. Every grid
  matched and read back, also with CR LF and half-width blanks. Every refusal named the right line.
- 30,000 lines of awkward text (markup, marks, emoji, flags, joining scripts) and 30,000 random
  grids. Each was refused with nothing printed, or survived a round trip. Nothing panicked.
- Byte order marks in notices and tables, stray CRs, empty input, bad options, grids joined end to
  end or cut short, and README.md's examples of `set`.
- Runs of 200,000 flags, marks, stops, number cells, guides, spaces, empty lines and page breaks,
  and numbers that fill or just overflow tall columns. None took a second.

### For the owner to decide
These all follow README.md or NOTES.md, but each can mislead a reader and gives no warning. The
worst is first.

1. **A number that's taller than a column is divided.** `電話090-1234-5678` at `--height 12` is
   `電話`, `090-1234-567` and `8`. It also happens to a number that fits, if a forbidden character
   follows: `1500、` at `--height 4` is `150` and `0、`. Should `set` warn, or refuse it and name the
   height that's needed, as it does for a guided word? This is the open question in NOTES.md.
2. **A yen sign typed as a backslash can vanish from a price.** `10\500` is set as the cells 10, 5,
   0 and 0, which people read as 10500.
3. **Three or four digits typed sideways in a grid are read as a word with a guide.** The rows
   `2027` and `年` read as `｜20《27》年`, and `120` and `分` as `｜12《0》分`. README.md warns of
   touching columns, but not of this way to get one. Should a guide of digits on digits be refused?
4. **The three hand-typed grids that README.md warns of** are misread just as it says: a touching
   kana column, a guide that overhangs or falls short, and pages divided by a blank line. The last
   also happens to two grids joined with `cat`: those of `秋祭` and `神楽` read as the line `秋祭神楽`.
5. **A phone number is only kept whole if its dashes are `-` or `－`,** as the ticket says. Japanese
   keyboards also give `−` (U+2212) and `ー`. `お問合せ０３−１２３４−５６７８` at `--height 12` ends
   its first column before `５６７８`, though one column could hold the whole number. Should those count?
6. **A grid that's read with another punctuation table than the one that set it changes.** `スーパー`,
   set with the built-in table and read with one that lacks `ー`, is `ス\｜パ\｜`.
