// Reads a grid, which may have been typed by hand.
import ./breaks
import ./cells { Cell }
import ./glyph { Ink }
import ./grid
import ./notice { Block }
import ./pages { Page }
import ./tables { Punctuation }

// A line of a grid, which is either `<<`, or any form feeds and then a row of cells.
pub spec data TypedLine { is_added_break: Bool = false, form_feeds: Int = 0, row: List<Cell> = [] }

spec fn TypedLine.is_typed_as(self, line: [u8]) -> Bool {
  if @is_added_break {
    return @form_feeds == 0 and @row.is_empty() and breaks.spells_added_break(line)
  }

  0 <= @form_feeds <= line.size
    and every byte in line[..@form_feeds] { byte == cells.form_feed[0] }
    and cells.spells(cells.trimmed(line[@form_feeds..]), @row)
}

pub spec data Typed { lines: List<TypedLine> }

spec fn Typed.count_of(self, ink: Ink, punctuation: Punctuation) -> Int {
  @lines.sum(
    line => line.row.count(cell => cell is :glyph(down) and punctuation.to_horizontal(down) == ink)
  )
}

// Each `<<` cancels one form feed.
spec fn Typed.page_breaks(self) -> Int {
  @lines.sum(line => if line.is_added_break { -1 } else { line.form_feeds })
}

// True if every byte of the text is part of a cell, a form feed, a line of `<<` or the blank end of
// a line, and the blocks have each glyph of those cells, and each page break that wasn't added,
// just as many times as the text does.
pub spec fn keeps_all(text: Str, blocks: [Block], punctuation: Punctuation) -> Bool {
  any typed: Typed {
    typed.lines.size == text.lines().size
      and every at, line in typed.lines { line.is_typed_as(text.lines()[at].bytes) }
      and blocks.count(block => block is :page_break) == typed.page_breaks()
      and every ink: Ink {
        blocks.sum(block => block.count_of(ink)) == typed.count_of(ink, punctuation)
      }
  }
}

pub fn read_grid(text: Str, punctuation: Punctuation) -> List<Block> {
  claim if succeeds { keeps_all(text, result, punctuation) }

  lines = text.lines()
  var blocks = List<Block>(), page = Page(1)
  spec var typed = Typed { lines: [] }
  for index in 0..lines.size {
    invariant page.open.has_room_for(index + 1) and 1 <= page.open.top <= index + 1
    invariant typed.lines.size == index and breaks.has_its_form_feed(lines, index - 1)
    invariant every at, one in typed.lines { one.is_typed_as(lines[at].bytes) }
    invariant has_all_ink(typed, blocks, page, punctuation)

    // A `<<` on the line above hasn't canceled its form feed yet.
    invariant page_breaks_in(blocks)
      == typed.page_breaks() + (if breaks.is_added_at(lines, index - 1) { 1 } else { 0 })

    number = index + 1
    line = breaks.parse_line(lines, index)

    // A form feed may have its own line, or be followed by the next sheet's first row.
    top = if line.row.is_empty() { number + 1 } else { number }
    if line.added_break_line is some(above) { page.next_sheet(above, top) }
    if line.page_breaks > 0 {
      blocks.append(page.read_lines())
      add_page_breaks(edit blocks, line.page_breaks)
      page = Page(top)
    }

    row = cells.parse_row(line.row, number)
    page.open.add_row(number, row_turned_back(row, punctuation))
    spec typed = typed.with_line(breaks.is_added_at(lines, index), line.form_feeds(), row)
  }

  blocks + page.read_lines()
}

fn add_page_breaks(edit blocks: List<Block>, count: Size) {
  claim page_breaks_in(blocks) == page_breaks_in(old blocks) + count
  claim every ink: Ink { ink_in(blocks, ink) == ink_in(old blocks, ink) }

  for _ in 0..count { blocks.push(:page_break) }
}

spec fn Typed.with_line(self, is_added_break: Bool, form_feeds: Int, row: [Cell]) -> Typed {
  Typed { lines: @lines + [TypedLine { is_added_break, form_feeds, row }] }
}

spec fn page_breaks_in(blocks: [Block]) -> Int { blocks.count(block => block is :page_break) }

spec fn ink_in(blocks: [Block], ink: Ink) -> Int { blocks.sum(block => block.count_of(ink)) }

// Each glyph that's been typed is either in the blocks or on the open page.
spec fn has_all_ink(typed: Typed, blocks: [Block], page: Page, punctuation: Punctuation) -> Bool {
  every ink: Ink {
    ink_in(blocks, ink) + page.count_of(ink) == typed.count_of(ink, punctuation)
  }
}

fn row_turned_back(row: [Cell], punctuation: Punctuation) -> List<Cell> {
  claim every ink: Ink {
    result.count_of(:glyph(ink))
      == row.count(cell => cell is :glyph(down) and punctuation.to_horizontal(down) == ink)
  }

  row.map(cell => turned_back(cell, punctuation))
}

fn turned_back(cell: Cell, punctuation: Punctuation) -> Cell {
  claim every across: Cell {
    if grid.can_turn(across, punctuation) and cell == grid.turned(across, punctuation) {
      result == across
    }
  }

  if cell is :glyph(down) { :glyph(punctuation.to_horizontal(down)) } else { cell }
}
