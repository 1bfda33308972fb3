# tategaki

tategaki is a command for a shrine's festival committee, which keeps its programs and notices as
text grids that read downward, in columns from right to left. Such a grid is hard to edit, since one
more character moves all that follows it. So `tategaki read` turns a grid into ordinary horizontal
text, and after you've edited that, `tategaki set` turns it into a grid again. Both keep the
pronunciation guides beside names, the two-digit numbers that share a cell, and the page breaks.

## Set a notice, read it back and edit it

Run these in the project's folder, to build the program and set the sample notice:

    stet build
    tmp/main set --height 10 examples/program.txt > tmp/grid.txt
    cat tmp/grid.txt

The first page of examples/program.txt is

```
秋の例大祭

　10月15日、｜神楽《かぐら》「｜大蛇《おろち》」を奉納します。
宮司　｜山田《やまだ》｜薫《かおる》
```

and in a fixed-width font, its grid is

```
宮　す　大お　　　　秋
司　︒　蛇ろ10　　　の
　　　　　ち月　　　例
山や　　﹂　15　　　大
田ま　　を　日　　　祭
　だ　　奉　︑
　--　　納　神か
薫か　　し　楽ぐ
　お　　ま　　ら
　る　　　　﹁
　　　　<-　<-
```

The small column on the right of a word is its guide, and `<-` says that a line goes on in the next
column. To change the notice, first read the grid back:

    tmp/main read tmp/grid.txt > tmp/notice.txt

That gives exactly the text of examples/program.txt. Edit tmp/notice.txt in any text editor, and
then set it again:

    tmp/main set --height 10 tmp/notice.txt > tmp/grid.txt

`read` also takes a grid that was typed by hand, but
[check what it gives](#check-whats-read-from-a-hand-typed-grid). To run the program from anywhere,
as the rest of this page does, copy tmp/main onto your PATH as `tategaki`.

## Commands and options

Both commands read a UTF-8 file, or else standard input, and print the result. They exit with 1 for
a mistake in a notice or a table, naming its line, with 2 for a wrong option or a file that can't be
read, and with 3 if the output can't be written.

| Option | For | Meaning |
|-|-|-|
| `--height N` | set | The most cells in a column, 20 by default |
| `--width N` | set | The most columns on a sheet, from 1 to 200. Without it, each page is one sheet |
| `--no-start FILE` | set | The characters that can't begin a column, in place of tables/no-start.txt |
| `--punctuation FILE` | both | The vertical forms, in place of tables/punctuation.txt |

An option that's given twice is refused, even with the same value. To add to a table, put all of its
entries in one file. A table may have no entries.

The two files in tables/ are built in, and show how to write your own. Read a grid with the same
punctuation table that set it. A word processor's list works as a no-start table, since the
half-width marks ﾞ and ﾟ are ignored there.

`set` refuses a line that begins with a character in the no-start table, such as `～ご案内～`, so put
a space before it. It also refuses a vertical form such as `︒`, which would read back as `。`.

## Horizontal text

A notice is plain text, with this markup:

| Write | For |
|-|-|
| a new line | a new column |
| `｜山田《やまだ》` | a word and its guide, which can hold anything but kanji |
| `10` | exactly two half-width digits share a cell. Longer numbers have a cell for each digit |
| `20\27` | a backslash between digits divides them, so this is the cells 20 and 27 |
| `［＃改ページ］` on its own line | a page break |
| `\｜`, `\《`, `\》`, `\\`, `\［＃` | those characters as text |

**A word and its guide can't both begin with a digit,** `0` to `9` or `０` to `９`, since in a grid
they'd look like one number typed across a row. Both commands refuse that, as in `｜２０年《27》`.
`｜20日《はつか》` and `｜令和10年《2028》` are fine.

**Write a price with the full-width ￥,** as in `お守り1￥500`. Japanese Windows types ¥ as a backslash,
and to keep that you have to double it, as in `お守り1\\500`.

`set` refuses a line with any backslash that `read` wouldn't write back, such as `1\500`, `1\2\3` or
`\［注］`. **It can't catch a price whose backslash is also a needed divider.** `10\500` is set as the
cells 10, 5, 0 and 0, with no yen sign and no warning, and `1\50` as 1 and 50. They read back as they
were typed.

### Prices, times and phone numbers

If a column would end inside a number, `set` ends it just before that number, which begins the next
column. At `--height 5`, `開始は9:30です` is

```
9 　開
: 　始
30　は
で
す
　　<-
```

- A number is a run of digits in the main text, `0` to `9` and `０` to `９` in any mix. Two-digit
  cells count, so `20\27` is one number.
- One of `:` `,` `.` `-` `：` `，` `．` `－`, `−` (U+2212) or `ー` (U+30FC) is part of it if there's a
  digit just before and just after. So `9:30`, `1.8`, `3,000`, `03-1234-5678` and `０３ー１２３４` are
  each one number, whatever the no-start table lists.
- Anything else ends it. `9:30〜17:00` and `1--2` are two numbers each, and a column may end between
  `1500` and `円`.
- Kanji numerals aren't digits, and a word with a guide is never part of a number.

A character that can't begin a column takes the whole number before it to the next column.

**A number that no column can hold is still divided, with no warning.** That includes one that only
overflows with what has to stay beside it, such as `1500、` at `--height 4`. It begins a column and
is divided as late as it can be, so use a greater height. `read` joins a divided number as it does
any text.

## Grids

Each cell is as wide as a kanji. It holds one wide character, two digits, or a narrow character and
then a space. A blank cell is a full-width space or two half-width ones.

As on manuscript paper, the column that touches the right of a text column is for its guides, and is
blank if there are none. A guide is an unbroken run of cells there, and **it belongs to exactly the
characters beside it**, so leave blanks below a word that's shorter than its guide. Each column is a
line of the text, unless it's marked. Only a few things need a mark:

| Mark | Where | Meaning |
|-|-|-|
| `<-` | below a column | the line goes on in the next column |
| `\|\|` | below a guide | the guide's word goes on |
| `--` | between two guides | this row only divides them |
| `__` | in a word or a guide, or last in a column | a full-width space, which is a blank anywhere else |
| `..` | anywhere | a half-width space |
| `[]` | at the edge of a sheet | an empty line, which is two blank columns anywhere else |
| a form feed | on its own line | a page break |
| `<<` | alone on the line above a form feed | that break was added, and isn't part of the notice |

Spaces at the end of a line are ignored, even after a form feed.

### Fitting a notice onto sheets

`set --width N` puts at most N columns on a sheet. A text column and its guide column count as one,
and so does an empty line. With `tategaki set --height 5 --width 3`,

```
例大祭
次第
10時｜神楽《かぐら》奉納
直会
```

becomes these two sheets, where `^L` stands for the form feed:

```
　　次　例
　　第　大
　　　　祭
<<
^L
直　奉　10
会　納　時
　　　　神か
　　　　楽ぐ
　　　　　ら
　　　　<-
```

A line of two or three columns, such as the third here, moves whole to the next sheet if it doesn't
fit and a sheet can hold it. Any other line starts where there's room, and `<-` carries it on to the
next sheet. A short sheet is padded on the left. ［＃改ページ］ always begins a new sheet, and prints
just its form feed.

`read` needs no option, and takes sheets of any sizes. It leaves out the breaks that are marked with
`<<`, so you can edit the text and set it again. `<<` may have spaces around it. It's refused if
anything else is on its line, if the next line doesn't begin with a form feed, or if the sheet before
or after that has no column.

### Check what's read from a hand-typed grid

`read` can misread these grids **with no warning.**

**A touching column with no kanji is taken for a guide.** If it's main text, leave a blank column
between the two.

```
神お　　　　　　神　お
楽み　　　　　　楽　み
奉く　　　　　　奉　く
納じ　　　　　　納　じ
```

The left grid reads as `｜神楽奉納《おみくじ》`. Retyped as on the right, it's the lines `おみくじ` and
`神楽奉納`.

**What's typed across a row is taken for a word and its guide,** so type a longer number down the
column. The rows `500`, `2027` and `１０` are refused, since a word and its guide can't both begin
with a digit. But that rule only looks at how they begin. The row `50%` still reads as a word with a
guide, `｜50《%》`, and the rows `金き` and `500` read as `｜金50《き0》`.

**A guide that overhangs its word, or falls short, takes the wrong word,** since there's no list of
names. Leave blanks below a short word, and put `||` below a short guide.

```
百も森も　　　　百も森も
舌ず様り　　　　舌ず　り
鳥　　　　　　　鳥||様
```

The left grid reads as `｜森様《もり》` and `｜百舌《もず》鳥`. Retyped as on the right, it's
`｜森《もり》様` and `｜百舌鳥《もず》`.

**A blank line doesn't divide pages,** since `set` prints blank rows inside a page. So the columns
above and below it are joined. Put a form feed (U+000C, or Ctrl-L, shown here as `^L`) on that line.

```
秋　　　　　　　秋
祭　　　　　　　祭
　　　　　　　　^L
神　　　　　　　神
楽　　　　　　　楽
```

The left grid reads as the one line `秋祭　神楽`. Retyped as on the right, it's `秋祭`, a page break
and `神楽`.

## What's proved, checked and tested

A rule that's proved has been shown by `stet prove` to hold for every input, height, width and pair
of tables. One that's checked is tried on your own notice each time, and the program stops if it's
broken. One that's only tested has just been tried on the inputs of `stet test --scripts`.

### What's proved

All the rules in this table share these gaps:

- They don't rule out a crash, or that a good notice or grid is refused while it's parsed.
- They don't cover reading the options, the files and the tables, or handing them to the right command.
- The rules about `set`'s grid start from the parsed notice. Telling markup from text, and choosing
  which digits share a cell, are only tested.

| What's proved | Where | Other gaps |
|-|-|-|
| Parsing or writing horizontal text drops, adds and moves no character. | `horizontal.parse`, `write_line` | Backslashes are left out here. The round trip, below, covers them. |
| The printed grid holds the whole notice in order, with its lines and page breaks. A word and its guide are whole and side by side in one column, and a two-digit cell stays one cell. | `setting.set_grid`, src/grid.stet | That punctuation takes its vertical form is only tested. Whether cells line up on a screen depends on the font. |
| No text or guide is printed below `--height` rows of a sheet. There's at most one more row, for `<-`. | `setting.set_grid` | |
| No sheet has more than `--width` columns, and no empty one is added. A line of two or three columns stays on one sheet if a sheet can hold it. A break is only added after a full sheet, or to keep such a line whole. | `setting.set_grid`, `grid.sheets_of`, `sheet_breaks.size_of_first` | |
| No column of main text begins with a character in the no-start table, or with its vertical form, whatever marks follow it. | `setting.set_grid`, `NoStart.forbids` | Such a character may still stand just below a space at the top of a column. |
| Each column is as full as its height and the no-start table allow, without dividing a number. If every place where it could end divides one, it ends at the last of them. The width makes no difference. | `setting.set_grid`, `numbers.is_divided_at` | |
| A number is never divided if one column can hold it and all that the no-start table keeps with it, such as a `、` after it. | `layout.number_that_fits_is_whole` | A number that fits by itself can still be divided, as in `1500、` at `--height 4`. |
| If filling each column as far as it can be divides no number in a line, those are its columns. | `layout.other_lines_are_filled` | |
| Once parsed, a line is refused for only three reasons: it begins with a forbidden character, a part that can't be broken is too tall, or it holds a vertical form that would read back as something else. The refusal names that line. | `setting.set_grid` | |
| Reading the cells of a page that `set` made gives back exactly its lines, words, guides and punctuation. | `Page.next_sheet`, `Page.read_lines`, `column.read_pieces`, `reading.turned_back` | Finding those pages, sheets and cells again in the printed text isn't proved. It's checked on every run. |
| If `read` accepts a grid, even one typed by hand, it drops and adds no character, though it turns vertical forms back, such as `｜` to `ー`. It gives a page break for each form feed, less one for each `<<`. Within a column, the text and the guides each keep their order. | `reading.read_grid`, `column.read_pieces` | Full-width spaces, padding and marks aren't counted. How a hand-typed grid is understood is only tested: where its cells divide, which columns are guides and of which words, which form feed a `<<` marks, and how columns make up lines and in what order. |
| A refusal prints nothing to standard output. A conversion that succeeds is printed whole, or else the exit code is 3. | `main` | |

### What's checked on every run

Each command reads its own output back, and stops without printing unless it finds the same text,
guides, number cells, lines and page breaks as it found in its input. `set` also refuses a line
unless it would be written back exactly. It's proved that a notice which passes those checks reads
back character for character, backslashes included, apart from line endings and a byte order mark.
So the round trip as a whole is checked, and only the parts above are proved. That good input always
passes the checks is only tested.

Each word and its guide are also checked not to both begin with a digit, by their type,
`notice.GuidedWord`. What counts as a digit there, and the line that's named, are only tested.

### What's only tested

Everything else is only tested, mainly in these ways:

- src/setting_model.tests compares whole grids with a separate model's, under three pairs of tables,
  with and without a width, and with numbers at every short height.
- src/reading_model.tests types grids as people might, and compares what's read with what was meant.
- Each entry of the two built-in tables is tested, and so is the absence of any other character.
- Supplied tables are tested with each kind of line ending, and with marks after their entries.
  No-start tables are tested with ﾞ and ﾟ at every place.
- Each character that's narrow even in Japanese editors, such as `¥`, is tested to read as `$` does,
  apart from ASCII and those that can't have a cell. Each enclosed letter or number of ambiguous
  width, such as `🅿`, is tested with and without its space.
- Each option is tested to be refused when it's given twice.
- That spaces at the end of a line change nothing is tested on grids of three lines.
- Awkward text is set and read back byte for byte. So is each character of Unicode's planes 0, 1
  and 14, unless both commands refuse it. Each invisible character is tested to be refused, and other
  refusals are tested by examples.
- test/run.sh runs the built program on notices of a few megabytes.
