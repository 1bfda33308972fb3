# Reviews

## 2027-01-08, after "Keep prices, times and phone numbers together"

**No bug was found.**

### What was tried, on the built program
- 15,000 random notices, full of numbers, guides and forbidden characters, against a model written
  for this review, at ten heights, with and without a width, under four no-start tables. Every grid
  matched and read back, also with CR LF and half-width blanks. Every refusal named the right line.
- 30,000 lines of awkward text (markup, marks, emoji, flags, joining scripts) and 30,000 random
  grids. Each was refused with nothing printed, or survived a round trip. Nothing panicked.
- Byte order marks in notices and tables, stray CRs, empty input, bad options, grids joined end to
  end or cut short, and README.md's examples of `set`.
- Runs of 200,000 flags, marks, stops, number cells, guides, spaces, empty lines and page breaks,
  and numbers that fill or just overflow tall columns. None took a second.

### For the owner to decide
These all follow README.md or NOTES.md, but each can mislead a reader and gives no warning. The
worst is first.

1. **A number that's taller than a column is divided.** `電話090-1234-5678` at `--height 12` is
   `電話`, `090-1234-567` and `8`. It also happens to a number that fits, if a forbidden character
   follows: `1500、` at `--height 4` is `150` and `0、`. Should `set` warn, or refuse it and name the
   height that's needed, as it does for a guided word? This is the open question in NOTES.md.
2. **A yen sign typed as a backslash can vanish from a price.** `10\500` is set as the cells 10, 5,
   0 and 0, which people read as 10500.
3. **Three or four digits typed sideways in a grid are read as a word with a guide.** The rows
   `2027` and `年` read as `｜20《27》年`, and `120` and `分` as `｜12《0》分`. README.md warns of
   touching columns, but not of this way to get one. Should a guide of digits on digits be refused?
4. **The three hand-typed grids that README.md warns of** are misread just as it says: a touching
   kana column, a guide that overhangs or falls short, and pages divided by a blank line. The last
   also happens to two grids joined with `cat`: those of `秋祭` and `神楽` read as the line `秋祭神楽`.
5. **A phone number is only kept whole if its dashes are `-` or `－`,** as the ticket says. Japanese
   keyboards also give `−` (U+2212) and `ー`. `お問合せ０３−１２３４−５６７８` at `--height 12` ends
   its first column before `５６７８`, though one column could hold the whole number. Should those count?
6. **A grid that's read with another punctuation table than the one that set it changes.** `スーパー`,
   set with the built-in table and read with one that lacks `ー`, is `ス\｜パ\｜`.

## 2027-01-08, a second review, looking where the first didn't

**Two small bugs were found,** both in reading symbols in a hand-typed grid. Neither affects a grid
that `set` printed.

### Bugs, worst first
1. **A half-width `¥` that shares a cell with a digit changes the price, with no warning.**
   - Input: `printf '金\n¥5\n00\n' | tategaki read`, which is 金¥500 typed in one column.
   - Right answer: a refusal that names line 2, as there is for `$5`. README.md allows a narrow
     character only with a space after it, and rule 6 in NOTES.md refuses what can't be converted
     faithfully. NOTES.md excepts symbols that Japanese editors show wide, but `¥` (U+00A5) is
     narrow there too: its East Asian Width is Na, as that of `$` is.
   - What it did: it printed `金｜¥《5》00` and exited with 0. The main text is now ¥00, and the 5 is
     a guide, though the grid has no guide column. `£5` does the same. The rows `金` and `¥500` read
     as the two lines `　0` and `金｜¥《50》`, while `$500` is refused.
2. **A grid is refused if a symbol such as the parking sign `🅿` has no space after it.**
   - Input: `printf '🅿　秋\n有　祭\n' | tategaki read`, with U+1F17F and no variation selector.
   - Right answer: the lines `秋祭` and `🅿有`. NOTES.md says that a symbol such as ※ or ○ is read
     with or without its space. `🅿` has the same ambiguous width, and the grid reads with `Ⓟ`.
   - What it did: it exited with 1, saying "a cell must hold one wide character, two digits, or a
     narrow character and then a space". It does so for 149 enclosed letters and numbers, such as
     `🄰` and `🅐`. Adding the space gets round it.

### What was tried, on the built program
- 10,000 random supplied punctuation tables, with chains and cycles among digits, kanji, markup and
  the characters of marks. Each notice read back or was refused for a vertical form or its height.
  Where it read back, each entry was also checked to take its form.
- 10,000 realistic grids, most with one slip of an editor: a space, character or row added, lost or
  changed. Nothing panicked, and no refusal printed anything.
- Every double-byte character of Windows Shift JIS, and 719 symbols of ambiguous width, typed wide.
  Grids with borders, rules, emphasis dots, and guides that are spread out, apart or on the left.
- Links, pipes as files, a Shift JIS file name, repeated options, closed and non-blocking streams,
  input a byte at a time, a terminal, and each command given its own output.
- Tables of 20,000 entries, a grid of two million cells, a line over 300,000 sheets and a million
  form feeds. None took a second. A contrived 28 KB grid, of 4,000 blank rows above 4,000 columns,
  took 5 seconds and 2.9 GB.

### For the owner to decide
These aren't ruled out, but all except the last can mislead with no warning. The worst is first.

1. **A no-start table can be lost.** With `--no-start tables/no-start.txt --no-start extra.txt`, only
   the last counts, so `秋祭。` at `--height 2` begins a column with `︒`. So does a one-line table
   `#％、。`, which is a comment. Should a second table, or one with no entries, be refused?
2. **Some prices and dates are still divided,** as the ticket's rule allows. At `--height 4`,
   `初穂料1万5千円` ends a column after `1`, `初穂料￥500` after `￥`, and `祭礼は10/15` after `10`.
3. **The built-in no-start table lets `％`, `…` and `︕` begin a column.** At `--height 4`,
   `割引は50％` leaves `％` alone, and `あいう……` is divided between its two `…`. Should it list them?
4. **Rules between columns are read as guides.** The rows `神│秋│` and `楽│祭│` read as
   `｜秋祭《││》` and `｜神楽《││》`. README.md's warning about touching columns doesn't mention rules.
5. **`［#改ページ］`, with a half-width `#`, is set as text,** and gives no page break.
6. **`ℓ`, `Å`, and Greek and Cyrillic letters are refused when typed wide in a grid,** as a Japanese
   editor may show them. Should they be read as ※ is? `ℓ` could well be in a list of offerings.
