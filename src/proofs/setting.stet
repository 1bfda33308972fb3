// Why `set_grid` prints the grid that src/grid.stet describes.
part of setting

spec fn sources(page: [Drawn]) -> [Column] { page.map(one => one.source) }

// The rows show the source, which fits the height and starts with a glyph that's allowed.
spec fn Drawn.is_right(self, style: Style) -> Bool {
  plain = column.drawing(@source.pieces)
  @continues == @source.continues
    and @rows.size == plain.size
    and @rows.size <= style.height
    and every at, row in plain { is_turned(row, @rows[at], style.punctuation) }
    and not (@rows.size > 0 and @rows[0].text is :glyph(down) and style.no_start.forbids_down(down))
}

spec fn is_turned(across: Row, down: Row, punctuation: Punctuation) -> Bool {
  down.text == grid.turned(across.text, punctuation)
    and down.guide == grid.turned(across.guide, punctuation)
    and grid.can_turn(across.text, punctuation)
    and grid.can_turn(across.guide, punctuation)
}

spec fn are_drawn(columns: [Drawn], style: Style) -> Bool {
  grid.joins_only_text(sources(columns)) and every one in columns { one.is_right(style) }
}

spec fn is_set(page: [Drawn], style: Style) -> Bool {
  are_drawn(page, style) and grid.ends_a_line(sources(page))
}

// ## Lines and pages

proof fn drawing_turns_back(pieces: [Piece], punctuation: Punctuation) {
  claim if every piece in pieces { turns_back(piece, punctuation) } {
    every row in column.drawing(pieces) {
      grid.can_turn(row.text, punctuation) and grid.can_turn(row.guide, punctuation)
    }
  }

  if pieces.size > 0 { drawing_turns_back(pieces[1..], punctuation) }
}

proof fn content_of_parts(columns: [Column], parts: [List<Piece>]) {
  require columns.size == parts.size, columns.size > 0
  require every at, one in columns {
    one.pieces == parts[at] and (one.continues or at == parts.size - 1)
  }

  decreases columns.size

  claim grid.content(columns)
    == notice.items_of(parts.flat_map(pieces => pieces))
      + (if columns[columns.size - 1].continues { [] } else { [Item.line_end] })

  if columns.size > 1 {
    content_of_parts(columns[..columns.size - 1], parts[..parts.size - 1])
  }
}

proof fn one_more_line(page: [Drawn], line: [Drawn], style: Style) {
  require is_set(page, style), is_set(line, style)

  claim is_set(page + line, style)
  claim grid.content(sources(page + line))
    == grid.content(sources(page)) + grid.content(sources(line))
}

proof fn lines_break_well(page: [Column], more: [Column], style: Style) {
  require grid.ends_a_line(page), breaks_well(page, style), breaks_well(more, style)

  claim breaks_well(page + more, style)

  both = page + more
  prove every start in 0..both.size {
    every end in start + 1..=both.size {
      if grid.is_line(both, start, end) { line_breaks_well(both[start..end], style) }
    }
  } by {
    if grid.is_line(both, start, end) and start >= page.size {
      prove grid.is_line(more, start - page.size, end - page.size)
    }
  }
}

spec fn are_pages(pages: [List<Column>], text: [u8], style: Style, width: Width?) -> Bool {
  text == Grid { earlier: pages, last: [] }.text(width, style.punctuation)
    and every page in pages { keeps_rules(page, style, width) }
}

proof fn page_keeps_rules(page: [Drawn], style: Style, width: Width?) {
  require is_set(page, style), breaks_well(sources(page), style)

  claim keeps_rules(sources(page), style, width)

  prove grid.turns_back(sources(page), style.punctuation)

  sheets_keep_rules(page, style, width)
}

proof fn sheets_keep_rules(page: [Drawn], style: Style, width: Width?) {
  require every one in page { one.is_right(style) }
  decreases page.size

  claim every sheet in grid.sheets_of(sources(page), width) {
    grid.keeps_height(sheet, style.height, style.punctuation)
      and grid.starts_well(sheet, style.no_start, style.punctuation)
  }

  if page.size > 0 {
    first = grid.first_sheet(sources(page), width)
    prove grid.keeps_height(first, style.height, style.punctuation)
    prove grid.starts_well(first, style.no_start, style.punctuation)
    sheets_keep_rules(page[first.columns.size..], style, width)
  }
}

proof fn one_more_sheet(
  page: [Column],
  continues: [Bool],
  start: Int,
  width: Width?,
  punctuation: Punctuation,
) {
  require 0 <= start < page.size, continues == page.map(one => one.continues)

  spec size = sheet_breaks.size_of_first(continues[start..], width)
  claim grid.page_text(page[start..], width, punctuation)
    == grid.sheet_text(
      Sheet { columns: page[start..start + size], width: width else size },
      punctuation,
    )
      + (if start + size < page.size { "<<\n\u{c}\n".bytes } else { [] })
      + grid.page_text(page[start + size..], width, punctuation)
}

proof fn last_page(plan: Grid, text: [u8], blocks: [Block], style: Style, width: Width?) {
  require are_pages(plan.earlier, text, style, width), keeps_rules(plan.last, style, width)
  require plan.content() == notice.content(blocks)

  claim is_setting(text + grid.page_text(plan.last, width, style.punctuation), blocks, style, width)
}

// ## Printing a sheet

spec fn sheet_of(columns: [Drawn], width: Int) -> Sheet {
  Sheet { columns: sources(columns), width }
}

spec fn blanks(count: Int) -> [Cell] {
  decreases count

  claim result.size == max(count, 0) and every cell in result { cell is :blank }
  claim cells.spelling_of(result) == "\u{3000}".bytes.repeat(max(count, 0))

  if count <= 0 { [] } else { blanks(count - 1) + [Cell.blank] }
}

spec fn Drawn.row_at(self, depth: Int, footer: Int, is_at_edge: Bool) -> Row {
  if @rows.get(depth) is some(row) { return row }
  if @continues and depth == footer { return Row { text: :mark(:continues) } }
  if @rows.is_empty() and is_at_edge and depth == 0 {
    Row { text: :mark(:empty_line) }
  } else {
    Row {}
  }
}

// This row is `before`, and then two more cells from `left` on.
spec fn PrintedRow.extends(self, before: PrintedRow, left: Int, added: Row) -> Bool {
  @cell_count <= left + 2
    and @cell(left) == added.text
    and @cell(left + 1) == added.guide
    and every strip in 0..left { @cell(strip) == before.cell(strip) }
}

// The rows hold this many of the sheet's columns, from the left, counting those of its margin.
spec fn has_columns(
  printed: [PrintedRow],
  count: Int,
  sheet: Sheet,
  punctuation: Punctuation,
) -> Bool {
  every depth, row in printed {
    row.cell_count <= 2 * count and every strip in 0..2 * count {
      row.cell(strip) == grid.turned(grid.cell_at(sheet, strip, depth), punctuation)
    }
  }
}

proof fn one_more_column(
  before: [PrintedRow],
  after: [PrintedRow],
  columns: [Drawn],
  width: Int,
  position: Int,
  style: Style,
) {
  require are_drawn(columns, style),
    0 <= position < columns.size <= width,
    before.size == after.size
  require has_columns(before, width - 1 - position, sheet_of(columns, width), style.punctuation)
  require every depth, row in after {
    row.extends(
      before[depth],
      2 * (width - 1 - position),
      columns[position].row_at(
        depth,
        grid.tallest(sources(columns)),
        position == 0 or position == columns.size - 1,
      ),
    )
  }

  claim has_columns(after, width - position, sheet_of(columns, width), style.punctuation)

  prove every depth in 0..after.size {
    is_turned(
      grid.row_at(sources(columns), position, depth),
      columns[position].row_at(
        depth,
        grid.tallest(sources(columns)),
        position == 0 or position == columns.size - 1,
      ),
      style.punctuation,
    )
  }
}

proof fn blanks_are_trimmed(short: [Cell], long: [Cell]) {
  require short.size <= long.size, every at, cell in long { cell == (short.get(at) else :blank) }
  decreases long.size

  claim cells.line_for(long) == cells.line_for(short)

  if long.size > short.size { blanks_are_trimmed(short, long[..long.size - 1]) }
}

proof fn all_rows(lines: [Text], printed: [PrintedRow], sheet: Sheet, punctuation: Punctuation) {
  require lines.size == printed.size, printed.size == grid.row_count(sheet.columns)
  require has_columns(printed, sheet.width, sheet, punctuation)
  require every at, line in lines { line.bytes == cells.line_for(printed[at].held) }

  claim lines.join("") == grid.sheet_text(sheet, punctuation)

  prove every depth, line in lines {
    line.bytes == cells.line_for(grid.row_cells(sheet, depth, punctuation))
  } by {
    blanks_are_trimmed(printed[depth].held, grid.row_cells(sheet, depth, punctuation))
  }

  join_is_flat_map(lines)
  flat_map_same(
    lines,
    line => line.bytes,
    range_list(0, grid.row_count(sheet.columns)),
    depth => cells.line_for(grid.row_cells(sheet, depth, punctuation)),
  )
}

proof fn join_is_flat_map(lines: [Text]) {
  claim lines.join("") == lines.flat_map(line => line.bytes)

  if lines.size > 0 { join_is_flat_map(lines[..lines.size - 1]) }
}
