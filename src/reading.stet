// Reads a grid, which may have been typed by hand.
import ./cells { Cell }
import ./glyph { Ink }
import ./grid
import ./notice { Block, Problem }
import ./pages { Page }
import ./tables { Punctuation }

// A line of a grid, which is either `<<`, or any form feeds and then a row of cells.
pub spec data TypedLine { is_added_break: Bool = false, form_feeds: Int = 0, row: List<Cell> = [] }

spec fn TypedLine.is_typed_as(self, line: [u8]) -> Bool {
  if @is_added_break {
    return @form_feeds == 0 and @row.is_empty() and spells_added_break(cells.trimmed(line))
  }

  0 <= @form_feeds <= line.size
    and every byte in line[..@form_feeds] { byte == cells.form_feed[0] }
    and cells.spells(cells.trimmed(line[@form_feeds..]), @row)
}

spec fn spells_added_break(row: [u8]) -> Bool {
  row.ends_with(cells.added_break.bytes)
    and cells.trimmed(row[..row.size - cells.added_break.size]).is_empty()
}

pub spec data Typed { lines: List<TypedLine> }

spec fn Typed.count_of(self, ink: Ink, punctuation: Punctuation) -> Int {
  @lines.sum(
    line => line.row.count(cell => cell is :glyph(down) and punctuation.to_horizontal(down) == ink)
  )
}

// Each `<<` cancels one form feed.
spec fn Typed.page_breaks(self) -> Int {
  @lines.sum(line => if line.is_added_break { -1 } else { line.form_feeds })
}

// True if every byte of the text is part of a cell, a form feed, a line of `<<` or the blank end of
// a line, and the blocks have each glyph of those cells, and each page break that wasn't added,
// just as many times as the text does.
pub spec fn keeps_all(text: Str, blocks: [Block], punctuation: Punctuation) -> Bool {
  any typed: Typed {
    typed.lines.size == text.lines().size
      and every at, line in typed.lines { line.is_typed_as(text.lines()[at].bytes) }
      and blocks.count(block => block is :page_break) == typed.page_breaks()
      and every ink: Ink {
        blocks.sum(block => block.count_of(ink)) == typed.count_of(ink, punctuation)
      }
  }
}

pub fn read_grid(text: Str, punctuation: Punctuation) -> List<Block> {
  claim if succeeds { keeps_all(text, result, punctuation) }

  var blocks = List<Block>(), page = Page(1)
  var pending_break: Int? = none  // The line of a `<<` whose form feed is still to come.
  spec var typed = Typed { lines: [] }
  for index, padded_row in text.lines() {
    invariant page.open.has_room_for(index + 1) and 1 <= page.open.top <= index + 1
    invariant typed.lines.size == index
    invariant every at, one in typed.lines { one.is_typed_as(text.lines()[at].bytes) }

    // All that's been read is either in the blocks or on the open page.
    invariant has_kept(typed, 0, pending_break, blocks, page, punctuation)

    line = index + 1
    whole_row = cells.trim_row(padded_row)
    if pending_break is some(added_break_line) and not whole_row.starts_with(cells.form_feed) {
      fail no_form_feed(added_break_line)
    }

    if is_added_break(whole_row, line) {
      pending_break = line
      spec typed = Typed { lines: typed.lines + [TypedLine { is_added_break: true }] }
      continue
    }

    // A form feed may have its own line, or be followed by the next sheet's first row.
    var row = whole_row
    while row.strip_prefix(cells.form_feed) is some(rest) {
      invariant page.open.top <= line or row.is_empty()
      invariant follows_form_feeds(row.bytes, whole_row.bytes)

      // A `<<` is used up by the first form feed on the next line.
      invariant pending_break is none or row.starts_with(cells.form_feed)
      invariant has_kept(typed, whole_row.size - row.size, pending_break, blocks, page, punctuation)

      top = if rest.is_empty() { line + 1 } else { line }
      if pending_break.take() is some(added_break_line) {
        page.next_sheet(added_break_line, top)
      } else {
        blocks.append(page.read_lines())
        blocks.push(:page_break)
        page = Page(top)
      }

      row = rest
    }

    found = cells.parse_row(row, line)
    page.open.add_row(line, row_turned_back(found, punctuation))
    proof cells.trimmed_rest(padded_row.bytes, whole_row.size - row.size)
    spec typed = Typed {
      lines: typed.lines + [TypedLine { form_feeds: whole_row.size - row.size, row: found }],
    }
  }

  if pending_break is some(added_break_line) { fail no_form_feed(added_break_line) }
  blocks + page.read_lines()
}

// No row of cells holds `<<`, so one that has it is either an added break or a mistake. The row
// has to be trimmed.
fn is_added_break(row: Str, line: Int) -> Bool {
  claim if succeeds and result {
    spells_added_break(row.bytes) and not row.starts_with(cells.form_feed)
  }

  if row.strip_suffix(cells.added_break) is some(before) and cells.trim_row(before).is_empty() {
    return true
  }

  if row.contains(cells.added_break) {
    fail Problem { line, message: "<< has to be alone on its line" }
  }

  false
}

fn no_form_feed(added_break_line: Int) -> Problem {
  Problem { line: added_break_line, message: "the line after << has to begin with a form feed" }
}

spec fn follows_form_feeds(row: [u8], line: [u8]) -> Bool {
  line.ends_with(row) and every byte in line[..line.size - row.size] { byte == cells.form_feed[0] }
}

// The blocks and the open page hold what's been typed, and this many more form feeds. A pending
// break hasn't canceled one yet.
spec fn has_kept(
  typed: Typed,
  form_feeds: Int,
  pending_break: Int?,
  blocks: [Block],
  page: Page,
  punctuation: Punctuation,
) -> Bool {
  blocks.count(block => block is :page_break)
      == typed.page_breaks() + form_feeds + (if pending_break is none { 0 } else { 1 })
    and every ink: Ink {
      blocks.sum(block => block.count_of(ink)) + page.count_of(ink)
        == typed.count_of(ink, punctuation)
    }
}

fn row_turned_back(row: [Cell], punctuation: Punctuation) -> List<Cell> {
  claim every ink: Ink {
    result.count_of(:glyph(ink))
      == row.count(cell => cell is :glyph(down) and punctuation.to_horizontal(down) == ink)
  }

  row.map(cell => turned_back(cell, punctuation))
}

fn turned_back(cell: Cell, punctuation: Punctuation) -> Cell {
  claim every across: Cell {
    if grid.can_turn(across, punctuation) and cell == grid.turned(across, punctuation) {
      result == across
    }
  }

  if cell is :glyph(down) { :glyph(punctuation.to_horizontal(down)) } else { cell }
}
