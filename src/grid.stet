// Says, for claims, exactly what the grid for some columns looks like. `setting` is proved to print
// it, and to keep the rules at the end. None of this is compiled.
import ./cells { Cell }
import ./column { Column, Row }
import ./notice { Item }
import ./sheet_breaks { Width }
import ./tables { NoStart, Punctuation }

// A page is a list of columns, from the right. Each of the earlier pages ends with a page break.
pub spec data Grid { earlier: List<List<Column>>, last: List<Column> }

pub spec fn Grid.pages(self) -> [List<Column>] { @earlier + [@last] }

pub spec fn Grid.content(self) -> [Item] {
  @earlier.flat_map(page => content(page) + [Item.page_break]) + content(@last)
}

pub spec fn content(page: [Column]) -> [Item] { page.flat_map(one => one.content()) }

pub spec fn Grid.text(self, width: Width?, punctuation: Punctuation) -> [u8] {
  @earlier.flat_map(page => page_text(page, width, punctuation) + "\u{c}\n".bytes)
    + page_text(@last, width, punctuation)
}

// A sheet's columns, from the right, and how many columns' room it has. The rest is its margin.
pub spec data Sheet { columns: List<Column>, width: Int }

pub spec fn first_sheet(page: [Column], width: Width?) -> Sheet {
  size = sheet_breaks.size_of_first(page.map(one => one.continues), width)
  Sheet { columns: page[..size], width: width else size }
}

pub spec fn sheets_of(page: [Column], width: Width?) -> [Sheet] {
  decreases page.size

  // The sheets hold the page's own columns, in order, and none is empty or too wide.
  claim result.flat_map(sheet => sheet.columns) == page
  claim every sheet in result {
    1 <= sheet.columns.size <= sheet.width and sheet.width == (width else page.size)
  }

  if page.is_empty() { return [] }
  first = first_sheet(page, width)
  [first] + sheets_of(page[first.columns.size..], width)
}

pub spec fn page_text(page: [Column], width: Width?, punctuation: Punctuation) -> [u8] {
  with_added_breaks(sheets_of(page, width), punctuation)
}

pub spec fn with_added_breaks(page: [Sheet], punctuation: Punctuation) -> [u8] {
  first = page.first() else return []
  if page.size == 1 { return sheet_text(first, punctuation) }
  sheet_text(first, punctuation) + "<<\n\u{c}\n".bytes + with_added_breaks(page[1..], punctuation)
}

pub spec fn sheet_text(sheet: Sheet, punctuation: Punctuation) -> [u8] {
  range_list(0, row_count(sheet.columns))
    .flat_map(depth => cells.line_for(row_cells(sheet, depth, punctuation)))
}

// The cells that are printed in a row, from the left. Main text is at the even positions.
pub spec fn row_cells(sheet: Sheet, depth: Int, punctuation: Punctuation) -> [Cell] {
  range_list(0, 2 * sheet.width).map(strip => turned(cell_at(sheet, strip, depth), punctuation))
}

pub spec fn turned(cell: Cell, punctuation: Punctuation) -> Cell {
  if cell is :glyph(across) and punctuation.to_vertical(across) is some(down) {
    :glyph(down)
  } else {
    cell
  }
}

pub spec fn tallest(columns: [Column]) -> Int {
  claim every one in columns { column.drawing(one.pieces).size <= result }
  claim if columns.is_empty() {
    result == 0
  } else {
    any one in columns { column.drawing(one.pieces).size == result }
  }

  last = columns.last() else return 0
  max(tallest(columns[..columns.size - 1]), column.drawing(last.pieces).size)
}

pub spec fn row_count(columns: [Column]) -> Int {
  if columns.is_empty() { return 0 }
  max(tallest(columns), 1) + (if any one in columns { one.continues } { 1 } else { 0 })
}

// A cell before its punctuation is turned. Strips count from the left, and depths from the top.
pub spec fn cell_at(sheet: Sheet, strip: Int, depth: Int) -> Cell {
  row = row_at(sheet.columns, sheet.width - 1 - strip / 2, depth)
  if strip % 2 == 0 { row.text } else { row.guide }
}

pub spec fn row_at(columns: [Column], position: Int, depth: Int) -> Row {
  one = columns.get(position) else return Row {}
  if column.drawing(one.pieces).get(depth) is some(row) { return row }
  if one.continues and depth == tallest(columns) { return Row { text: :mark(:continues) } }
  is_at_edge = position == 0 or position == columns.size - 1
  if one.pieces.is_empty() and is_at_edge and depth == 0 {
    Row { text: :mark(:empty_line) }
  } else {
    Row {}
  }
}

// A line only goes on from a column that has text to another that has text.
pub spec fn joins_only_text(columns: [Column]) -> Bool {
  every at, one in columns {
    if one.continues {
      one.pieces.size > 0 and (at + 1 == columns.size or columns[at + 1].pieces.size > 0)
    }
  }
}

pub spec fn ends_a_line(columns: [Column]) -> Bool {
  columns.is_empty() or not columns[columns.size - 1].continues
}

// True if the columns in start..end are one whole line.
pub spec fn is_line(page: [Column], start: Int, end: Int) -> Bool {
  0 <= start < end <= page.size
    and ends_a_line(page[..start])
    and every at in start..end { page[at].continues == (at < end - 1) }
}

pub spec fn has_whole_lines(page: [Column]) -> Bool { joins_only_text(page) and ends_a_line(page) }

pub spec fn can_turn(cell: Cell, punctuation: Punctuation) -> Bool {
  if cell is :glyph(across) { punctuation.to_vertical(across) is not none } else { true }
}

// The page has no glyph that would be read back as another.
pub spec fn turns_back(page: [Column], punctuation: Punctuation) -> Bool {
  every one in page {
    every row in column.drawing(one.pieces) {
      can_turn(row.text, punctuation) and can_turn(row.guide, punctuation)
    }
  }
}

// No text or guide is printed below `height` rows. There's at most one more row, for `<-`.
pub spec fn keeps_height(sheet: Sheet, height: Int, punctuation: Punctuation) -> Bool {
  row_count(sheet.columns) <= height + 1
    and every cell in row_cells(sheet, height, punctuation) { cell is :blank | :mark(:continues) }
}

// No main text in the top row is forbidden, in the form in which it's printed.
pub spec fn starts_well(sheet: Sheet, no_start: NoStart, punctuation: Punctuation) -> Bool {
  every strip, cell in row_cells(sheet, 0, punctuation) {
    if strip % 2 == 0 and cell is :glyph(down) { not no_start.forbids_down(down) }
  }
}
