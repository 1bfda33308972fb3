# tategaki

Converts Japanese notices between vertical columns and editable horizontal text. It keeps
pronunciation guides, two-digit numbers set in one cell, and page breaks.

Build it with `stet build`, which writes tmp/main. Copy that onto your PATH as `tategaki`.

    tategaki set --height 10 examples/program.txt > grid.txt   # horizontal text to a grid
    tategaki read grid.txt                                     # and back

The first page of examples/program.txt is

```
秋の例大祭

　10月15日、｜神楽《かぐら》「｜大蛇《おろち》」を奉納します。
宮司　｜山田《やまだ》｜薫《かおる》
```

and in a fixed-width font, its grid is

```
宮　す　大お　　　　秋
司　︒　蛇ろ10　　　の
　　　　　ち月　　　例
山や　　﹂　15　　　大
田ま　　を　日　　　祭
　だ　　奉　︑
　--　　納　神か
薫か　　し　楽ぐ
　お　　ま　　ら
　る　　　　﹁
　　　　<-　<-
```

Both commands read a UTF-8 file, or else standard input, and print the result. They exit with 1 for
a mistake in a notice or a table, naming its line, with 2 for a wrong option or a file that can't be
read, and with 3 if the output can't be written.

| Option | For | Meaning |
|-|-|-|
| `--height N` | set | The most cells in a column, 20 by default |
| `--no-start FILE` | set | The characters that can't begin a column, in place of tables/no-start.txt |
| `--punctuation FILE` | both | The vertical forms, in place of tables/punctuation.txt |

The two files in tables/ are built in, and show how to write your own. Read a grid with the same
punctuation table that set it.

## Horizontal text

| Write | For |
|-|-|
| a new line | a new column |
| `｜山田《やまだ》` | a word and its guide, which can hold anything but kanji |
| `10` | exactly two half-width digits share a cell. Longer numbers have a cell for each digit |
| `20\27` | a backslash between digits divides them, so this is the cells 20 and 27 |
| `［＃改ページ］` on its own line | a page break |
| `\｜`, `\《`, `\》`, `\\`, `\［＃` | those characters as text |

## Grids

Each cell is as wide as a kanji. It holds one wide character, two digits, or a narrow character and
then a space. A blank cell is a full-width space or two half-width ones.

As on manuscript paper, the column that touches the right of a text column is for its guides, and is
blank if there are none. A guide is an unbroken run of cells there, and **it belongs to exactly the
characters beside it**, so leave blanks below a word that's shorter than its guide. Each column is a
line of the text, unless it's marked. Only a few things need a mark:

| Mark | Where | Meaning |
|-|-|-|
| `<-` | below a column | the line goes on in the next column |
| `\|\|` | below a guide | the guide's word goes on |
| `--` | between two guides | this row only divides them |
| `__` | in a word or a guide, or last in a column | a full-width space, which is a blank anywhere else |
| `..` | anywhere | a half-width space |
| `[]` | at the edge of a page | an empty line, which is two blank columns anywhere else |
| a form feed | on its own line | a page break |

## What's proved, checked and tested

**Proved,** for the code that breaks a line into columns and draws each one:
- The columns hold the whole line in order, and never split a guided word or a two-digit cell.
- No column begins with a character that the table forbids. Looking it up there is only tested.
- No column is taller than `--height`, not counting the row for `<-`.
- A line is refused as too tall only if part of it allows no break and overflows a column.

It's also proved that the vertical form given to a character turns back into that character.

**Checked on every run:** each command reads its own output back, and stops without printing unless
it finds the same text, guides, number cells, lines and page breaks. That the check never fails is
only tested.

**Only tested:** parsing the text and the tables, arranging columns on a page, and reading grids.
The tests compare grids with a separate model, set awkward text and read it back byte for byte, and
run notices of a few megabytes.
