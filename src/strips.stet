// Holds the cells of one sheet as they're read, and finds the sheet's columns among them.
//
// A strip is the cells that lie one above another. Going from the left, a strip that has anything
// in it is main text, and the strip that touches it on the right holds its guides.
part proofs/strips

import ./cells { Cell }
import ./column { Column, Row }
import ./glyph { Ink }
import ./grid
import ./notice

// The cells that were found on a sheet, before they're sorted into columns. `top` is the line
// number of the sheet's first row. A strip leaves out any padding at its foot.
pub type SheetCells { pub readonly top: Int, strips: List<List<Cell>> = [] }
  claim every strip in @strips { strip.last() is not some(:blank) }
  claim @strips.is_empty() or (@strips is [.., text, guides] and text.size > 0 and guides.size == 0)

pub fn SheetCells.new(top: Int) -> SheetCells { SheetCells { top } }

spec fn SheetCells.cell_at(self, strip: Int, depth: Int) -> Cell {
  if 0 <= strip < @strips.size { @strips[strip].get(depth) else :blank } else { :blank }
}

// True if these are the cells that `setting` gives that sheet, with their punctuation turned back.
// An empty page has no margin.
pub spec fn SheetCells.shows(self, sheet: grid.Sheet) -> Bool {
  sheet.columns.size <= sheet.width
    and (sheet.columns.size > 0 or sheet.width == 0)
    and grid.joins_only_text(sheet.columns)
    and every one in sheet.columns { notice.has_valid_guides(one.pieces) }
    and every strip, held in @strips {
      every depth, cell in held { cell == grid.cell_at(sheet, strip, depth) }
    }
    and every strip in 0..2 * sheet.width {
      every depth in 0..grid.row_count(sheet.columns) {
        @cell_at(strip, depth) == grid.cell_at(sheet, strip, depth)
      }
    }
}

pub spec fn SheetCells.is_blank(self) -> Bool { @strips.is_empty() }

pub spec fn SheetCells.has_room_for(self, line: Int) -> Bool {
  every strip in @strips { strip.size <= line - @top }
}

pub spec fn SheetCells.count_of(self, ink: Ink) -> Int { count_in(@strips, ink) }

spec fn count_in(strips: [List<Cell>], ink: Ink) -> Int {
  strips.sum(strip => strip.count_of(:glyph(ink)))
}

pub fn SheetCells.add_row(edit self, line: Int, row: [Cell]) {
  proved require @has_room_for(line), @top <= line or row.is_empty()

  claim @has_room_for(line + 1) and @top == old @top
  claim @is_after(old self, line - @top, row)
  claim every ink: Ink {
    count_in(@strips, ink) == count_in(old @strips, ink) + row.count_of(:glyph(ink))
  }

  for index, cell in row {
    // The row's cells so far are in place, and no other cell has changed.
    invariant @top == old @top and @is_after(old self, line - @top, row[..index])

    if cell is not :blank { @put(index, line - @top, cell) }
  }
}

// True if this sheet is `before`, apart from having the row's cells at that depth.
pub spec fn SheetCells.is_after(self, before: SheetCells, row_depth: Int, row: [Cell]) -> Bool {
  every strip: Size {
    every depth: Size {
      @cell_at(strip, depth)
        == if depth == row_depth and strip < row.size {
          row[strip]
        } else {
          before.cell_at(strip, depth)
        }
    }
  }
}

fn SheetCells.put(edit self, index: Size, row_depth: Size, cell: Cell) {
  proved require cell is not :blank, index >= @strips.size or @strips[index].size <= row_depth

  claim @top == old @top and @strips.size == max(old @strips.size, index + 2)
  claim @strips[index].size == row_depth + 1 and @strips[index][row_depth] == cell
  claim every depth in 0..row_depth { @strips[index][depth] == (old self).cell_at(index, depth) }
  claim every at, strip in @strips {
    at == index or if at < old @strips.size { strip == (old @strips)[at] } else { strip.is_empty() }
  }

  claim every ink: Ink {
    count_in(@strips, ink) == count_in(old @strips, ink) + (if cell == :glyph(ink) { 1 } else { 0 })
  }

  @strips.grow_to(index + 2, [])  // Even the rightmost text has a strip for its guides.
  @strips[index].grow_to(row_depth, :blank)
  @strips[index].push(cell)
}

// `may_go_on` is true before an added break, where the leftmost column may have `<-`.
pub fn SheetCells.columns_from_left(self, may_go_on: Bool) -> List<Column> {
  claim every sheet: grid.Sheet {
    if @shows(sheet) and (may_go_on or grid.ends_a_line(sheet.columns)) {
      succeeds and result == sheet.columns.reversed()
    }
  }

  claim if succeeds { may_go_on or result.is_empty() or not result[0].continues }
  claim if succeeds {
    every ink: Ink { count_in_columns(result, ink) == count_in(@strips, ink) }
  }

  var columns = List<Column>(), index = 0, gap = 0
  prove every sheet: grid.Sheet {
    if @shows(sheet) { @has_strips_for(sheet) }
  } by {
    strips_for(self, sheet)
  }

  while index < @strips.size {
    invariant 0 <= gap <= index <= @strips.size

    invariant every sheet: grid.Sheet {
      if @shows(sheet) { is_read_up_to(sheet, columns, index, gap) }
    }

    if @strips[index].is_empty() {
      gap += 1
      index += 1
      continue
    }

    one = @read_column(index)
    if columns.is_empty() and one.continues and not may_go_on {
      fail cells.problem_at(@top + @strips[index].size - 1, index, "<- has no column to its left")
    }

    // An empty line takes two strips, as any other does. A margin isn't a line, and nor is a gap in
    // the middle of one.
    spec before = columns
    if not columns.is_empty() and not one.continues { columns.grow_by(gap / 2, Column {}) }
    prove every ink: Ink {
      count_in_columns(columns + [one], ink) == count_in(@strips[..index + 2], ink)
    } by {
      count_after_gap(before, columns, one, @strips, index, ink)
    }

    columns.push(one)
    gap = 0
    index += 2
  }

  columns
}

fn SheetCells.read_column(self, index: Int) -> Column {
  require 0 <= index < @strips.size - 1, @strips[index].size > 0

  claim every sheet: grid.Sheet {
    if @shows(sheet) and index % 2 == 0 {
      succeeds and sheet.columns.get(sheet.width - 1 - index / 2) == result
    }
  }

  claim if succeeds {
    every ink: Ink {
      notice.count_in(result.pieces, ink) == count_in(@strips[index..index + 2], ink)
    }
  }

  rows = @rows_at(index)
  body = without_foot(rows)
  continues = ends_with_mark(rows, :continues)
  prove every sheet: grid.Sheet {
    if @shows(sheet) and index % 2 == 0 {
      is_column(body, continues, sheet, sheet.width - 1 - index / 2)
    }
  } by {
    column_at(self, sheet, index, rows, body)
  }

  prove every ink: Ink {
    column.count_in(body, ink) == count_in(@strips[index..index + 2], ink)
  } by {
    count_in_body(self, index, rows, body, ink)
  }

  pieces = column.read_pieces(body) catch mistake {
    cell_index = if mistake.is_in_guide { index + 1 } else { index }
    fail cells.problem_at(@top + mistake.row, cell_index, mistake.message)
  }

  Column { pieces, continues }
}

// Returns a strip of text beside the strip of its guides.
fn SheetCells.rows_at(self, index: Int) -> List<Row> {
  require 0 <= index < @strips.size - 1

  claim @has_rows(index, result)

  text = @strips[index]
  guides = @strips[index + 1]
  List.filled_by(max(text.size, guides.size), at => Row {
    text: text.get(at) else :blank,
    guide: guides.get(at) else :blank,
  })
}

fn ends_with_mark(rows: [Row], mark: cells.Mark) -> Bool {
  rows.last() == Row { text: :mark(mark) }
}

fn has_foot(rows: [Row]) -> Bool {
  ends_with_mark(rows, :continues)
    or (ends_with_mark(rows, :empty_line) and rows[..rows.size - 1].all(row => row == Row {}))
}

// Leaves out a mark that's about the whole column, and the padding above that.
fn without_foot(rows: [Row]) -> [Row] {
  claim is_body(result, rows)

  if not has_foot(rows) { return rows }
  last = rows[..rows.size - 1].find_last_where(row => row != Row {}) else return rows[..0]
  rows[..last + 1]
}
