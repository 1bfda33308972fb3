// Sets a notice as a grid. Each column of text has a column for its guides on its right.
import ./cells { Cell }
import ./column { Row }
import ./horizontal
import ./layout { ForbiddenStart, TooTall }
import ./notice { Block, Piece, Problem }
import ./tables { NoStart, Punctuation }

pub data Style { height: Int, punctuation: Punctuation, no_start: NoStart }

// `continues` is true if the column's line goes on in the next column.
data Column { rows: List<Row>, continues: Bool }

pub fn set_grid(blocks: [Block], style: Style) -> Text {
  var grid = "", page = List<Column>()
  for index, block in blocks {
    match block {
      :line(pieces) => page.append(set_line(pieces, index + 1, style))
      :page_break => grid.add("{print_page(replace(edit page, []))}{cells.page_break}\n")
    }
  }

  grid + print_page(page)
}

fn set_line(pieces: [Piece], line: Int, style: Style) -> List<Column> {
  if pieces.is_empty() { return [Column { rows: [], continues: false }] }
  parts = layout.break_line(pieces, style.height, style.no_start) catch refusal {
    message = match refusal {
      ForbiddenStart(_) => "{pieces[0].first_glyph()} can't begin a column. Put a space before it"
      TooTall(run) => {
        text = horizontal.write_line(pieces[run.start..run.end])
        "{text} has to stay in one column, which needs --height {run.rows} or more"
      }
    }

    fail Problem { line, message }
  }

  var columns = List<Column>()
  for index, part in parts {
    rows = column.draw(part).map(row => Row {
      text: turned(row.text, line, style.punctuation),
      guide: turned(row.guide, line, style.punctuation),
    })

    columns.push(Column { rows, continues: index < parts.size - 1 })
  }

  columns
}

fn turned(cell: Cell, line: Int, punctuation: Punctuation) -> Cell {
  :glyph(across) = cell else return cell
  down = punctuation.to_vertical(across) else {
    other = punctuation.to_horizontal(across)
    fail Problem {
      line,
      message: "{across} is the vertical form of {other}, and would read back as that",
    }
  }

  :glyph(down)
}

// One row of a page as it's printed, from the left. It only has padding before other cells.
type PrintedRow { text: Text = "", cell_count: Int = 0 }

fn PrintedRow.put(edit self, index: Int, cell: Cell) {
  require index >= @cell_count

  if cell is :blank { return }
  @text.add(Cell.blank.printed().repeat(index - @cell_count))
  @text.add(cell.printed())
  @cell_count = index + 1
}

fn print_page(page: [Column]) -> Text {
  tallest = page.map(one => one.rows.size).max() else return ""
  footer_size = if page.any(one => one.continues) { 1 } else { 0 }
  var printed = List.filled(max(tallest, 1) + footer_size, PrintedRow {})
  for position, one in reverse page {
    left = 2 * (page.size - 1 - position)
    for at, row in one.rows {
      printed[at].put(left, row.text)
      printed[at].put(left + 1, row.guide)
    }

    if one.continues { printed[tallest].put(left, :mark(:continues)) }

    // Without a mark, an empty column at the edge of the page would be taken for a margin.
    is_at_edge = position == 0 or position == page.size - 1
    if one.rows.is_empty() and is_at_edge { printed[0].put(left, :mark(:empty_line)) }
  }

  printed.map(row => "{cells.trim_row(row.text)}\n").join("")
}
