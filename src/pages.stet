// Joins a page's sheets as they're read, and finds its lines. A page only ends at one of the
// notice's own breaks, so a line may run over the breaks that were added between its sheets.
import ./breaks
import ./column { Column }
import ./glyph { Ink }
import ./grid
import ./notice { Block, Piece }
import ./strips { SheetCells }

pub data Page {
  earlier: List<Column> = [],     // The columns of the sheets that are finished.
  added_break_line: Int? = none,  // The line of the `<<` that ended the last of those.
  open: SheetCells,               // The sheet whose rows are being read.
} where earlier.is_empty() or added_break_line is not none

pub fn Page.new(top: Int) -> Page { Page { open: SheetCells(top) } }

pub spec fn Page.count_of(self, ink: Ink) -> Int {
  strips.count_in_columns(@earlier, ink) + @open.count_of(ink)
}

// Ends the open sheet at an added break, and opens one whose first row is on line `top`.
pub fn Page.next_sheet(edit self, added_break_line: Int, top: Int) {
  claim every sheet: grid.Sheet {
    if (old @open).shows(sheet) and sheet.columns.size > 0 {
      succeeds and @earlier == old @earlier + sheet.columns
    }
  }

  claim if succeeds { @open.top == top and @open.is_blank() }
  claim if succeeds {
    every ink: Ink { @count_of(ink) == (old self).count_of(ink) }
  }

  columns = @open_columns(added_below: added_break_line)
  @added_break_line = added_break_line
  @earlier.append(columns)
  @open = SheetCells(top)
}

pub fn Page.read_lines(take self) -> List<Block> {
  // Reading a page undoes setting it.
  claim every sheet: grid.Sheet {
    if @open.shows(sheet)
        and grid.ends_a_line(sheet.columns)
        and (sheet.columns.size > 0 or @added_break_line is none) {
      succeeds and notice.content(result) == grid.content(@earlier + sheet.columns)
    }
  }

  claim if succeeds {
    every block in result { block is :line(_) }
  }

  // However the page was typed, no glyph is dropped or added.
  claim if succeeds {
    every ink: Ink { result.sum(block => block.count_of(ink)) == @count_of(ink) }
  }

  last = @open_columns(added_below: none)
  var lines = List<Block>(), pieces = List<Piece>(), columns = take @earlier
  columns.append(last)
  for at, one in columns {
    invariant notice.content(lines) + notice.items_of(pieces) == grid.content(columns[..at])
    invariant pieces.is_empty() or (at > 0 and columns[at - 1].continues)
    invariant every ink: Ink {
      lines.sum(block => block.count_of(ink)) + notice.count_in(pieces, ink)
        == strips.count_in_columns(columns[..at], ink)
    }

    pieces.extend(one.pieces)
    if not one.continues { lines.push(:line(replace(edit pieces, []))) }
  }

  lines
}

// Finds the open sheet's columns. `added_below` is the line of the `<<` that ends it, if one does.
fn Page.open_columns(self, added_below: Int?) -> List<Column> {
  claim every sheet: grid.Sheet {
    if @open.shows(sheet)
        and (added_below is not none or grid.ends_a_line(sheet.columns))
        and (sheet.columns.size > 0 or (@added_break_line is none and added_below is none)) {
      succeeds and result == sheet.columns
    }
  }

  claim if succeeds { added_below is not none or grid.ends_a_line(result) }
  claim if succeeds { result.size > 0 or @added_break_line is none }
  claim if succeeds {
    every ink: Ink { strips.count_in_columns(result, ink) == @open.count_of(ink) }
  }

  var columns = @open.columns_from_left(may_go_on: added_below is not none)
  breaks.check_sheet(columns.size, @added_break_line, added_below)
  columns.reverse()
  columns
}
