// Reads a grid, which may have been typed by hand.
import ./cells { Cell }
import ./glyph { Ink }
import ./grid
import ./notice { Block }
import ./strips { Sheet }
import ./tables { Punctuation }

// A line of a grid, which is any form feeds and then a row of cells.
pub spec data TypedLine { page_breaks: Int, row: List<Cell> }

spec fn TypedLine.is_typed_as(self, line: [u8]) -> Bool {
  0 <= @page_breaks <= line.size
    and every byte in line[..@page_breaks] { byte == cells.page_break[0] }
    and cells.spells(cells.trimmed(line[@page_breaks..]), @row)
}

pub spec data Typed { lines: List<TypedLine> }

spec fn Typed.count_of(self, ink: Ink, punctuation: Punctuation) -> Int {
  @lines.sum(
    line => line.row.count(cell => cell is :glyph(down) and punctuation.to_horizontal(down) == ink)
  )
}

// True if every byte of the text is part of a cell, a form feed or the blank end of a line, and the
// blocks have each glyph of those cells, and each page break, just as many times as the text does.
pub spec fn keeps_all(text: Str, blocks: [Block], punctuation: Punctuation) -> Bool {
  any typed: Typed {
    typed.lines.size == text.lines().size
      and every at, line in typed.lines { line.is_typed_as(text.lines()[at].bytes) }
      and blocks.count(block => block is :page_break) == typed.lines.sum(line => line.page_breaks)
      and every ink: Ink {
        blocks.sum(block => block.count_of(ink)) == typed.count_of(ink, punctuation)
      }
  }
}

pub fn read_grid(text: Str, punctuation: Punctuation) -> List<Block> {
  claim if succeeds { keeps_all(text, result, punctuation) }

  var blocks = List<Block>(), sheet = Sheet(1)
  spec var typed = Typed { lines: [] }
  for index, padded_row in text.lines() {
    invariant sheet.has_room_for(index + 1) and 1 <= sheet.top <= index + 1
    invariant typed.lines.size == index
    invariant every at, one in typed.lines { one.is_typed_as(text.lines()[at].bytes) }

    // All that's been read is either in the blocks or on the open sheet.
    invariant has_kept(typed, 0, blocks, sheet, punctuation)

    line = index + 1
    whole_row = cells.trim_row(padded_row)
    var row = whole_row

    // A form feed may have its own line, or be followed by the next sheet's first row.
    while row.strip_prefix(cells.page_break) is some(rest) {
      invariant sheet.top <= line or row.is_empty()
      invariant follows_form_feeds(row.bytes, whole_row.bytes)
      invariant has_kept(typed, whole_row.size - row.size, blocks, sheet, punctuation)

      blocks.append(sheet.read_lines())
      blocks.push(:page_break)
      sheet = Sheet(if rest.is_empty() { line + 1 } else { line })
      row = rest
    }

    found = cells.parse_row(row, line)
    sheet.add_row(line, row_turned_back(found, punctuation))
    proof cells.trimmed_rest(padded_row.bytes, whole_row.size - row.size)
    spec typed = Typed {
      lines: typed.lines + [TypedLine { page_breaks: whole_row.size - row.size, row: found }],
    }
  }

  blocks + sheet.read_lines()
}

spec fn follows_form_feeds(row: [u8], line: [u8]) -> Bool {
  line.ends_with(row) and every byte in line[..line.size - row.size] { byte == cells.page_break[0] }
}

// The blocks and the open sheet hold what's been typed, and this many more page breaks.
spec fn has_kept(
  typed: Typed,
  page_breaks: Int,
  blocks: [Block],
  sheet: Sheet,
  punctuation: Punctuation,
) -> Bool {
  blocks.count(block => block is :page_break)
      == typed.lines.sum(line => line.page_breaks) + page_breaks
    and every ink: Ink {
      blocks.sum(block => block.count_of(ink)) + sheet.count_of(ink)
        == typed.count_of(ink, punctuation)
    }
}

fn row_turned_back(row: [Cell], punctuation: Punctuation) -> List<Cell> {
  claim every ink: Ink {
    result.count_of(:glyph(ink))
      == row.count(cell => cell is :glyph(down) and punctuation.to_horizontal(down) == ink)
  }

  row.map(cell => turned_back(cell, punctuation))
}

fn turned_back(cell: Cell, punctuation: Punctuation) -> Cell {
  claim every across: Cell {
    if grid.can_turn(across, punctuation) and cell == grid.turned(across, punctuation) {
      result == across
    }
  }

  if cell is :glyph(down) { :glyph(punctuation.to_horizontal(down)) } else { cell }
}
