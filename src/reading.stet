// Reads a grid, which may have been typed by hand.
//
// A strip is the cells that lie one above another. Going from the left, a strip that has anything
// in it is main text, and the strip that touches it on the right holds its guides.
import ./cells { Cell }
import ./column { Column, Row }
import ./notice { Block, Piece, Problem }
import ./tables { Punctuation }

// `top` is the line number of the page's first row. A strip leaves out any padding at its foot.
type Page { top: Int, strips: List<List<Cell>> = [] }

pub fn read_grid(grid: Str, punctuation: Punctuation) -> List<Block> {
  var blocks = List<Block>(), page = Page { top: 1 }
  for index, text in grid.lines() {
    line = index + 1
    var row = text

    // A form feed may have its own line, or be followed by the next page's first row.
    while row.strip_prefix(cells.page_break) is some(rest) {
      blocks.append(page.read_lines())
      blocks.push(:page_break)
      page = Page { top: if rest.is_empty() { line + 1 } else { line } }
      row = rest
    }

    page.add_row(line, cells.parse_row(row, line).map(cell => turned_back(cell, punctuation)))
  }

  blocks + page.read_lines()
}

fn turned_back(cell: Cell, punctuation: Punctuation) -> Cell {
  if cell is :glyph(down) { :glyph(punctuation.to_horizontal(down)) } else { cell }
}

fn Page.add_row(edit self, line: Int, row: [Cell]) {
  for index, cell in row {
    if cell is :blank { continue }
    @strips.grow_to(index + 2, [])  // Even the rightmost text has a strip for its guides.
    @strips[index].grow_to(line - @top, :blank)
    @strips[index].push(cell)
  }
}

fn Page.read_lines(self) -> List<Block> {
  var lines = List<Block>(), pieces = List<Piece>()
  for one in reverse @columns_from_left() {
    pieces.extend(one.pieces)
    if not one.continues { lines.push(:line(replace(edit pieces, []))) }
  }

  lines
}

fn Page.columns_from_left(self) -> List<Column> {
  var columns = List<Column>(), index = 0, gap = 0
  while index < @strips.size {
    if @strips[index].is_empty() {
      gap += 1
      index += 1
      continue
    }

    one = @read_column(index)
    if columns.is_empty() and one.continues {
      fail cells.problem_at(@top + @strips[index].size - 1, index, "<- has no column to its left")
    }

    // An empty line takes two strips, as any other does. A margin isn't a line, and nor is a gap in
    // the middle of one.
    if not columns.is_empty() and not one.continues { columns.grow_by(gap / 2, Column {}) }
    columns.push(one)
    gap = 0
    index += 2
  }

  columns
}

fn Page.read_column(self, index: Int) -> Column {
  text = @strips[index]
  guides = @strips[index + 1]
  var rows = List.filled_by(max(text.size, guides.size), at => Row {
    text: text.get(at) else :blank,
    guide: guides.get(at) else :blank,
  })

  continues = rows.last() is some(Row { text: :mark(:continues), guide: :blank })
  is_empty_line = rows.last() is some(Row { text: :mark(:empty_line), guide: :blank })
    and rows[..rows.size - 1].all(row => row == Row {})
  if continues or is_empty_line {
    _ = rows.pop()
    while rows.last() is some(Row { text: :blank, guide: :blank }) { _ = rows.pop() }
  }

  pieces = column.read_pieces(rows) catch mistake {
    cell_index = if mistake.is_in_guide { index + 1 } else { index }
    fail cells.problem_at(@top + mistake.row, cell_index, mistake.message)
  }

  Column { pieces, continues }
}
