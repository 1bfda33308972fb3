// Reads a grid, which may have been typed by hand.
import ./cells { Cell }
import ./glyph { Ink }
import ./grid
import ./notice { Block, Problem }
import ./pages { Page }
import ./tables { Punctuation }

// A line of a grid, which is either `<<`, or any form feeds and then a row of cells.
pub spec data TypedLine { is_mark: Bool = false, form_feeds: Int = 0, row: List<Cell> = [] }

spec fn TypedLine.is_typed_as(self, line: [u8]) -> Bool {
  if @is_mark {
    return @form_feeds == 0 and @row.is_empty() and is_lone_mark(cells.trimmed(line))
  }

  0 <= @form_feeds <= line.size
    and every byte in line[..@form_feeds] { byte == cells.page_break[0] }
    and cells.spells(cells.trimmed(line[@form_feeds..]), @row)
}

spec fn is_lone_mark(row: [u8]) -> Bool {
  row.ends_with(cells.added_mark.bytes)
    and cells.trimmed(row[..row.size - cells.added_mark.size]).is_empty()
}

pub spec data Typed { lines: List<TypedLine> }

spec fn Typed.count_of(self, ink: Ink, punctuation: Punctuation) -> Int {
  @lines.sum(
    line => line.row.count(cell => cell is :glyph(down) and punctuation.to_horizontal(down) == ink)
  )
}

// Each `<<` cancels one form feed.
spec fn Typed.page_breaks(self) -> Int {
  @lines.sum(line => if line.is_mark { -1 } else { line.form_feeds })
}

// True if every byte of the text is part of a cell, a form feed, a line of `<<` or the blank end of
// a line, and the blocks have each glyph of those cells, and each page break that wasn't added,
// just as many times as the text does.
pub spec fn keeps_all(text: Str, blocks: [Block], punctuation: Punctuation) -> Bool {
  any typed: Typed {
    typed.lines.size == text.lines().size
      and every at, line in typed.lines { line.is_typed_as(text.lines()[at].bytes) }
      and blocks.count(block => block is :page_break) == typed.page_breaks()
      and every ink: Ink {
        blocks.sum(block => block.count_of(ink)) == typed.count_of(ink, punctuation)
      }
  }
}

pub fn read_grid(text: Str, punctuation: Punctuation) -> List<Block> {
  claim if succeeds { keeps_all(text, result, punctuation) }

  var blocks = List<Block>(), page = Page(1)
  var open_mark: Int? = none  // The line of a `<<` whose form feed is still to come.
  spec var typed = Typed { lines: [] }
  for index, padded_row in text.lines() {
    invariant page.open.has_room_for(index + 1) and 1 <= page.open.top <= index + 1
    invariant typed.lines.size == index
    invariant every at, one in typed.lines { one.is_typed_as(text.lines()[at].bytes) }

    // All that's been read is either in the blocks or on the open page.
    invariant has_kept(typed, 0, open_mark, blocks, page, punctuation)

    line = index + 1
    whole_row = cells.trim_row(padded_row)
    if open_mark is some(mark_line) and not whole_row.starts_with(cells.page_break) {
      fail no_form_feed(mark_line)
    }

    if is_added_mark(whole_row, line) {
      open_mark = line
      spec typed = Typed { lines: typed.lines + [TypedLine { is_mark: true }] }
      continue
    }

    // A form feed may have its own line, or be followed by the next sheet's first row.
    var row = whole_row
    while row.strip_prefix(cells.page_break) is some(rest) {
      invariant page.open.top <= line or row.is_empty()
      invariant follows_form_feeds(row.bytes, whole_row.bytes)

      // A mark is used up by the first form feed on the next line.
      invariant open_mark is none or row.starts_with(cells.page_break)
      invariant has_kept(typed, whole_row.size - row.size, open_mark, blocks, page, punctuation)

      top = if rest.is_empty() { line + 1 } else { line }
      if open_mark.take() is some(mark_line) {
        page.next_sheet(mark_line, top)
      } else {
        blocks.append(page.read_lines())
        blocks.push(:page_break)
        page = Page(top)
      }

      row = rest
    }

    found = cells.parse_row(row, line)
    page.open.add_row(line, row_turned_back(found, punctuation))
    proof cells.trimmed_rest(padded_row.bytes, whole_row.size - row.size)
    spec typed = Typed {
      lines: typed.lines + [TypedLine { form_feeds: whole_row.size - row.size, row: found }],
    }
  }

  if open_mark is some(mark_line) { fail no_form_feed(mark_line) }
  blocks + page.read_lines()
}

// No row of cells holds `<<`, so one that has it is either the mark or a mistake. The row has to
// be trimmed.
fn is_added_mark(row: Str, line: Int) -> Bool {
  claim if succeeds and result {
    is_lone_mark(row.bytes) and not row.starts_with(cells.page_break)
  }

  if row.strip_suffix(cells.added_mark) is some(before) and cells.trim_row(before).is_empty() {
    return true
  }

  if row.contains(cells.added_mark) {
    fail Problem { line, message: "<< has to be alone on its line" }
  }

  false
}

fn no_form_feed(mark_line: Int) -> Problem {
  Problem { line: mark_line, message: "the line after << has to begin with a form feed" }
}

spec fn follows_form_feeds(row: [u8], line: [u8]) -> Bool {
  line.ends_with(row) and every byte in line[..line.size - row.size] { byte == cells.page_break[0] }
}

// The blocks and the open page hold what's been typed, and this many more form feeds. An open mark
// hasn't canceled one yet.
spec fn has_kept(
  typed: Typed,
  form_feeds: Int,
  open_mark: Int?,
  blocks: [Block],
  page: Page,
  punctuation: Punctuation,
) -> Bool {
  blocks.count(block => block is :page_break)
      == typed.page_breaks() + form_feeds + (if open_mark is none { 0 } else { 1 })
    and every ink: Ink {
      blocks.sum(block => block.count_of(ink)) + page.count_of(ink)
        == typed.count_of(ink, punctuation)
    }
}

fn row_turned_back(row: [Cell], punctuation: Punctuation) -> List<Cell> {
  claim every ink: Ink {
    result.count_of(:glyph(ink))
      == row.count(cell => cell is :glyph(down) and punctuation.to_horizontal(down) == ink)
  }

  row.map(cell => turned_back(cell, punctuation))
}

fn turned_back(cell: Cell, punctuation: Punctuation) -> Cell {
  claim every across: Cell {
    if grid.can_turn(across, punctuation) and cell == grid.turned(across, punctuation) {
      result == across
    }
  }

  if cell is :glyph(down) { :glyph(punctuation.to_horizontal(down)) } else { cell }
}
