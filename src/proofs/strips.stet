// Why reading a sheet's cells undoes setting them, and why reading any sheet drops nothing.
part of strips

// ## Finding the columns

// An empty line that isn't at the edge of its sheet leaves nothing but a gap.
spec fn is_gap(sheet: grid.Sheet, position: Int) -> Bool {
  0 < position < sheet.columns.size - 1 and sheet.columns[position].pieces.is_empty()
}

// A strip is empty if it's in a gap or a margin, and otherwise only if it's for guides.
spec fn SheetCells.has_strip_for(self, sheet: grid.Sheet, index: Int) -> Bool {
  is_filled = 0 <= index < @strips.size and @strips[index].size > 0
  position = sheet.width - 1 - index / 2
  is_unused = position < 0 or position >= sheet.columns.size or is_gap(sheet, position)
  if is_unused { not is_filled } else { is_filled or index % 2 == 1 }
}

spec fn SheetCells.has_strips_for(self, sheet: grid.Sheet) -> Bool {
  2 * sheet.width <= @strips.size <= 2 * sheet.width + 1
    and every index in 0..@strips.size { @has_strip_for(sheet, index) }
}

proof fn strip_for(found: SheetCells, sheet: grid.Sheet, index: Int) {
  require found.shows(sheet), index >= 0

  claim found.has_strip_for(sheet, index)

  position = sheet.width - 1 - index / 2
  if 0 <= position < sheet.columns.size and not is_gap(sheet, position) {
    depth =
      column.drawing(sheet.columns[position].pieces).find_where(row => row.text is :glyph(_)) else 0
    same_cell(found, sheet, index, depth)
  }
}

proof fn same_cell(found: SheetCells, sheet: grid.Sheet, strip: Int, depth: Int) {
  require found.shows(sheet), strip >= 0, depth >= 0

  claim found.cell_at(strip, depth) == grid.cell_at(sheet, strip, depth)
}

proof fn strips_for(found: SheetCells, sheet: grid.Sheet) {
  require found.shows(sheet)

  claim found.has_strips_for(sheet)

  if sheet.columns.size > 0 { strip_for(found, sheet, 2 * sheet.width - 2) }
}

// The strips before `index` hold the margin, these columns, and then `gap` strips of empty lines.
spec fn is_read_up_to(sheet: grid.Sheet, from_left: [Column], index: Int, gap: Int) -> Bool {
  margin = 2 * (sheet.width - sheet.columns.size)
  if from_left.is_empty() { return index <= margin }
  0 <= gap
    and index == margin + 2 * from_left.size + gap
    and from_left.size <= sheet.columns.size
    and every at, one in from_left { one == sheet.columns[sheet.columns.size - 1 - at] }
    and (gap == 0 or from_left.size == sheet.columns.size or index <= 2 * sheet.width - 2)
    and every position in max(sheet.width - (index + 1) / 2, 0)
        ..sheet.columns.size - from_left.size {
          is_gap(sheet, position)
        }
}

// ## Reading one column

spec fn SheetCells.has_rows(self, index: Int, rows: [Row]) -> Bool {
  0 <= index < @strips.size - 1
    and rows.size == max(@strips[index].size, @strips[index + 1].size)
    and every depth, row in rows {
      row.text == @cell_at(index, depth) and row.guide == @cell_at(index + 1, depth)
    }
}

spec fn is_body(body: [Row], rows: [Row]) -> Bool {
  last = rows.last() else return body.is_empty()
  above = rows[..rows.size - 1]
  is_foot = last == Row { text: :mark(:continues) }
    or (last == Row { text: :mark(:empty_line) } and every row in above { row == Row {} })
  if not is_foot { return body == rows }
  body.is_prefix_of(above)
    and body.last() != Row {}
    and every at in body.size..above.size { above[at] == Row {} }
}

spec fn is_column(body: [Row], continues: Bool, sheet: grid.Sheet, position: Int) -> Bool {
  0 <= position < sheet.columns.size
    and body == column.drawing(sheet.columns[position].pieces)
    and continues == sheet.columns[position].continues
}

proof fn column_at(found: SheetCells, sheet: grid.Sheet, index: Int, rows: [Row], body: [Row]) {
  require found.shows(sheet), index % 2 == 0, found.has_rows(index, rows), is_body(body, rows)
  require found.strips[index].size > 0

  claim is_column(
    body,
    rows.last() == Row { text: :mark(:continues) },
    sheet,
    sheet.width - 1 - index / 2,
  )

  position = sheet.width - 1 - index / 2
  prove every depth in 0..=max(rows.size, grid.tallest(sheet.columns)) {
    (rows.get(depth) else Row {}) == grid.row_at(sheet.columns, position, depth)
  } by {
    same_cell(found, sheet, index + 1, depth)
  }

  if sheet.columns[position].continues {
    prove grid.row_at(sheet.columns, position, grid.tallest(sheet.columns))
      == Row { text: :mark(:continues) }
  }
}

// ## Dropping nothing

pub spec fn count_in_columns(columns: [Column], ink: Ink) -> Int {
  columns.sum(one => notice.count_in(one.pieces, ink))
}

proof fn count_after_gap(
  before: [Column],
  grown: [Column],
  one: Column,
  strips: [List<Cell>],
  index: Int,
  ink: Ink,
) {
  require before.is_prefix_of(grown),
    every added in grown[before.size..] { added.pieces.is_empty() }
  require 0 <= index < strips.size - 1,
    count_in_columns(before, ink) == count_in(strips[..index], ink)
  require notice.count_in(one.pieces, ink) == count_in(strips[index..index + 2], ink)

  claim count_in_columns(grown + [one], ink) == count_in(strips[..index + 2], ink)

  prove grown == before + grown[before.size..]
}

proof fn count_in_body(found: SheetCells, index: Int, rows: [Row], body: [Row], ink: Ink) {
  require found.has_rows(index, rows), is_body(body, rows)

  claim column.count_in(body, ink) == count_in(found.strips[index..index + 2], ink)

  prove rows == body + rows[body.size..]
  prove column.count_in(rows[body.size..], ink) == 0

  count_in_padded(rows.map(row => row.text), found.strips[index], ink)
  count_in_padded(rows.map(row => row.guide), found.strips[index + 1], ink)
}

proof fn count_in_padded(padded: [Cell], strip: [Cell], ink: Ink) {
  require strip.size <= padded.size,
    every at, cell in padded { cell == (strip.get(at) else :blank) }

  claim padded.count_of(:glyph(ink)) == strip.count_of(:glyph(ink))
}
