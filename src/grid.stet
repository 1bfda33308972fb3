// Says, for claims, exactly what the grid for some columns looks like. `setting` is proved to print
// it, and to keep the rules at the end. None of this is compiled.
import ./cells { Cell }
import ./column { Column, Row }
import ./notice { Item }
import ./tables { NoStart, Punctuation }

// A page is a list of columns, from the right. Each of the earlier pages ends with a page break.
pub spec data Grid { earlier: List<List<Column>>, last: List<Column> }

pub spec fn Grid.pages(self) -> [List<Column>] { @earlier + [@last] }

pub spec fn Grid.content(self) -> [Item] {
  @earlier.flat_map(page => content(page) + [Item.page_break]) + content(@last)
}

pub spec fn content(page: [Column]) -> [Item] { page.flat_map(one => one.content()) }

pub spec fn Grid.text(self, punctuation: Punctuation) -> [u8] {
  @earlier.flat_map(page => page_text(page, punctuation) + "\u{c}\n".bytes)
    + page_text(@last, punctuation)
}

pub spec fn page_text(page: [Column], punctuation: Punctuation) -> [u8] {
  range_list(0, row_count(page))
    .flat_map(depth => cells.line_for(row_cells(page, depth, punctuation)))
}

// The cells that are printed in a row, from the left. Main text is at the even positions.
pub spec fn row_cells(page: [Column], depth: Int, punctuation: Punctuation) -> [Cell] {
  range_list(0, 2 * page.size).map(strip => turned(cell_at(page, strip, depth), punctuation))
}

pub spec fn turned(cell: Cell, punctuation: Punctuation) -> Cell {
  if cell is :glyph(across) and punctuation.to_vertical(across) is some(down) {
    :glyph(down)
  } else {
    cell
  }
}

pub spec fn tallest(page: [Column]) -> Int {
  claim every one in page { column.drawing(one.pieces).size <= result }
  claim if page.is_empty() {
    result == 0
  } else {
    any one in page { column.drawing(one.pieces).size == result }
  }

  last = page.last() else return 0
  max(tallest(page[..page.size - 1]), column.drawing(last.pieces).size)
}

pub spec fn row_count(page: [Column]) -> Int {
  if page.is_empty() { return 0 }
  max(tallest(page), 1) + (if any one in page { one.continues } { 1 } else { 0 })
}

// A cell before its punctuation is turned. Strips count from the left, and depths from the top.
pub spec fn cell_at(page: [Column], strip: Int, depth: Int) -> Cell {
  row = row_at(page, page.size - 1 - strip / 2, depth)
  if strip % 2 == 0 { row.text } else { row.guide }
}

pub spec fn row_at(page: [Column], position: Int, depth: Int) -> Row {
  one = page.get(position) else return Row {}
  if column.drawing(one.pieces).get(depth) is some(row) { return row }
  if one.continues and depth == tallest(page) { return Row { text: :mark(:continues) } }
  is_at_edge = position == 0 or position == page.size - 1
  if one.pieces.is_empty() and is_at_edge and depth == 0 {
    Row { text: :mark(:empty_line) }
  } else {
    Row {}
  }
}

// A line only goes on from a column that has text to another that has text.
pub spec fn joins_only_text(columns: [Column]) -> Bool {
  every at, one in columns {
    if one.continues {
      one.pieces.size > 0 and (at + 1 == columns.size or columns[at + 1].pieces.size > 0)
    }
  }
}

pub spec fn ends_a_line(columns: [Column]) -> Bool {
  columns.is_empty() or not columns[columns.size - 1].continues
}

pub spec fn has_whole_lines(page: [Column]) -> Bool { joins_only_text(page) and ends_a_line(page) }

pub spec fn can_turn(cell: Cell, punctuation: Punctuation) -> Bool {
  if cell is :glyph(across) { punctuation.to_vertical(across) is not none } else { true }
}

// The page has no glyph that would be read back as another.
pub spec fn turns_back(page: [Column], punctuation: Punctuation) -> Bool {
  every one in page {
    every row in column.drawing(one.pieces) {
      can_turn(row.text, punctuation) and can_turn(row.guide, punctuation)
    }
  }
}

// No text or guide is printed below `height` rows. There's at most one more row, for `<-`.
pub spec fn keeps_height(page: [Column], height: Int, punctuation: Punctuation) -> Bool {
  row_count(page) <= height + 1
    and every cell in row_cells(page, height, punctuation) { cell is :blank | :mark(:continues) }
}

// No main text in the top row is forbidden, in the form in which it's printed.
pub spec fn starts_well(page: [Column], no_start: NoStart, punctuation: Punctuation) -> Bool {
  every strip, cell in row_cells(page, 0, punctuation) {
    if strip % 2 == 0 and cell is :glyph(down) { not no_start.forbids_down(down) }
  }
}
