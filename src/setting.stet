// Sets a notice as a grid. Each column of text has a column for its guides on its right.
part proofs/setting

import ./cells { Cell }
import ./column { Column, Row }
import ./grid { Grid, Sheet }
import ./horizontal
import ./layout { ForbiddenStart, TooTall }
import ./notice { Block, Item, Piece, Problem }
import ./sheet_breaks { Width }
import ./tables { NoStart, Punctuation }

// All that decides what's in a column. The width is kept apart, since it must never do so.
pub data Style { height: Int, punctuation: Punctuation, no_start: NoStart }
  where height >= 1 and no_start.punctuation == punctuation

// A column's rows, with their punctuation turned.
data Drawn { rows: List<Row>, continues: Bool, source: ProofOnly<Column> }

// True if the text is a grid that holds exactly these blocks, and whose pages keep the rules.
pub spec fn is_setting(text: [u8], blocks: [Block], style: Style, width: Width?) -> Bool {
  any plan: Grid {
    text == plan.text(width, style.punctuation)
      and plan.content() == notice.content(blocks)
      and every page in plan.pages() { keeps_rules(page, style, width) }
  }
}

spec fn keeps_rules(page: [Column], style: Style, width: Width?) -> Bool {
  grid.has_whole_lines(page)
    and grid.turns_back(page, style.punctuation)
    and breaks_well(page, style)
    and every sheet in grid.sheets_of(page, width) {
      grid.keeps_height(sheet, style.height, style.punctuation)
        and grid.starts_well(sheet, style.no_start, style.punctuation)
    }
}

// In each of the page's lines that has text, every column ends at the best place.
spec fn breaks_well(page: [Column], style: Style) -> Bool {
  every start in 0..page.size {
    every end in start + 1..=page.size {
      if grid.is_line(page, start, end) { line_breaks_well(page[start..end], style) }
    }
  }
}

spec fn line_breaks_well(columns: [Column], style: Style) -> Bool {
  parts = columns.map(one => one.pieces)
  line = parts.flat_map(pieces => pieces)
  line.is_empty() or layout.ends_well(parts, line, style.height, style.no_start)
}

// The only reasons to refuse a line.
spec fn cannot_be_set(pieces: [Piece], style: Style) -> Bool {
  (pieces.size > 0 and style.no_start.forbids(pieces[0].first_glyph()))
    or any run: TooTall {
      layout.is_too_tall(run, pieces, style.height, style.no_start)
    }
    or any piece in pieces { not turns_back(piece, style.punctuation) }
}

spec fn turns_back(piece: Piece, punctuation: Punctuation) -> Bool {
  every text in piece.main_glyphs() + piece.guide_glyphs() {
    punctuation.to_vertical(text) is not none
  }
}

pub fn set_grid(blocks: [Block], style: Style, width: Width?) -> Text {
  claim if succeeds { is_setting(result.bytes, blocks, style, width) }
  claim if fails problem {
    blocks.get(problem.line - 1) is some(:line(pieces)) and cannot_be_set(pieces, style)
  }

  var text = "", page = List<Drawn>()
  spec var earlier: List<List<Column>> = []
  for index, block in blocks {
    // The finished pages are printed, and the open one holds whole lines that keep the rules.
    invariant is_set(page, style) and breaks_well(sources(page), style)
    invariant are_pages(earlier, text.bytes, style, width)
    invariant Grid { earlier, last: sources(page) }.content() == notice.content(blocks[..index])

    match block {
      :line(pieces) => {
        columns = set_line(pieces, index + 1, style)
        proof one_more_line(page, columns, style)
        proof lines_break_well(sources(page), sources(columns), style)
        page.append(columns)
      }
      :page_break => {
        proof page_keeps_rules(page, style, width)
        spec earlier = earlier + [sources(page)]
        text.add(print_page(replace(edit page, []), width, proof_only(style)))
        text.add("{cells.form_feed}\n")
      }
    }
  }

  proof page_keeps_rules(page, style, width)
  proof last_page(Grid { earlier, last: sources(page) }, text.bytes, blocks, style, width)
  text + print_page(page, width, proof_only(style))
}

fn set_line(pieces: [Piece], line: Int, style: Style) -> List<Drawn> {
  claim if succeeds {
    is_set(result, style) and breaks_well(sources(result), style)
  }

  claim if succeeds {
    grid.content(sources(result)) == notice.items_of(pieces) + [Item.line_end]
  }

  claim if fails problem { problem.line == line and cannot_be_set(pieces, style) }

  if pieces.is_empty() {
    return [Drawn { rows: [], continues: false, source: proof_only(Column {}) }]
  }

  parts = layout.break_line(pieces, style.height, style.no_start) catch refusal {
    message = match refusal {
      ForbiddenStart(_) => "{pieces[0].first_glyph()} can't begin a column. Put a space before it"
      TooTall(run) => {
        text = horizontal.write_line(pieces[run.start..run.end])
        "{text} has to stay in one column, which needs --height {run.rows} or more"
      }
    }

    fail Problem { line, message }
  }

  var columns = List<Drawn>()
  for index, part in parts {
    invariant columns.size == index
    invariant every at, one in columns {
      one.source.pieces == parts[at]
        and one.source.continues == (at < parts.size - 1)
        and one.is_right(style)
    }

    columns.push(set_column(part, index < parts.size - 1, line, style))
  }

  proof content_of_parts(sources(columns), parts)
  prove sources(columns).map(one => one.pieces) == parts
  prove line_breaks_well(sources(columns), style)
  columns
}

fn set_column(pieces: [Piece], continues: Bool, line: Int, style: Style) -> Drawn {
  proved require pieces.size > 0, column.height_of(pieces) <= style.height
  proved require not style.no_start.forbids(pieces[0].first_glyph())

  claim if succeeds {
    result.is_right(style) and result.source == Column { pieces, continues }
  }

  claim if fails problem {
    problem.line == line and any piece in pieces { not turns_back(piece, style.punctuation) }
  }

  proof drawing_turns_back(pieces, style.punctuation)
  rows = column.draw(pieces).map(row => Row {
    text: turned(row.text, line, style.punctuation),
    guide: turned(row.guide, line, style.punctuation),
  })

  Drawn { rows, continues, source: proof_only(Column { pieces, continues }) }
}

fn turned(cell: Cell, line: Int, punctuation: Punctuation) -> Cell {
  claim if succeeds {
    result == grid.turned(cell, punctuation) and grid.can_turn(cell, punctuation)
  }

  :glyph(across) = cell else return cell
  down = punctuation.to_vertical(across) else {
    other = punctuation.to_horizontal(across)
    fail Problem {
      line,
      message: "{across} is the vertical form of {other}, and would read back as that",
    }
  }

  :glyph(down)
}

// One row of a sheet as it's printed, from the left. It only has padding before other cells.
type PrintedRow {
  text: Text = "",
  cell_count: Int = 0,
  held: ProofOnly<List<Cell>> = proof_only([]),
}
  claim @text.bytes == cells.spelling_of(@held) and @cell_count == @held.size

spec fn PrintedRow.cell(self, index: Int) -> Cell { @held.get(index) else :blank }

fn PrintedRow.put(edit self, index: Int, cell: Cell) {
  require index >= @cell_count

  claim @cell(index) == cell and old @cell_count <= @cell_count <= index + 1
  claim every other in 0..index { @cell(other) == (old self).cell(other) }

  if cell is :blank { return }
  @text.add(Cell.blank.printed().repeat(index - @cell_count))
  @text.add(cell.printed())
  @held = proof_only(@held + blanks(index - @cell_count) + [cell])
  @cell_count = index + 1
}

fn PrintedRow.line(self) -> Text {
  claim result.bytes == cells.line_for(@held)

  "{cells.trim_row(@text)}\n"
}

fn print_page(page: [Drawn], width: Width?, style: ProofOnly<Style>) -> Text {
  proved require is_set(page, style)

  claim result.bytes == grid.page_text(sources(page), width, style.punctuation)

  continues = page.map(one => one.continues)
  var text = "", start = 0
  while start < page.size {
    // The text so far, and that of the columns that remain, make up the page's.
    invariant 0 <= start <= page.size
    invariant text.bytes + grid.page_text(sources(page)[start..], width, style.punctuation)
      == grid.page_text(sources(page), width, style.punctuation)

    size = sheet_breaks.next_size(continues[start..], width)
    proof one_more_sheet(sources(page), continues, start, width, style.punctuation)
    text.add(print_sheet(page[start..start + size], width else size, style))
    start += size
    if start < page.size { text.add("{cells.added_break}\n{cells.form_feed}\n") }
  }

  text
}

fn print_sheet(columns: [Drawn], width: Int, style: ProofOnly<Style>) -> Text {
  proved require are_drawn(columns, style), columns.size <= width

  claim result.bytes == grid.sheet_text(sheet_of(columns, width), style.punctuation)

  tallest = columns.map(one => one.rows.size).max() else return ""
  footer_size = if columns.any(one => one.continues) { 1 } else { 0 }
  var printed = List.filled(max(tallest, 1) + footer_size, PrintedRow {})
  prove tallest == grid.tallest(sources(columns))
  prove printed.size == grid.row_count(sources(columns))
  for position, one in reverse columns {
    invariant has_columns(printed, width - position, sheet_of(columns, width), style.punctuation)

    // Without a mark, an empty column at the edge of the sheet would be taken for a margin.
    is_at_edge = position == 0 or position == columns.size - 1
    spec before = printed
    put_column(edit printed, 2 * (width - 1 - position), one, tallest, is_at_edge)
    proof one_more_column(before, printed, columns, width, position, style)
  }

  lines = printed.map(row => row.line())
  proof all_rows(lines, printed, sheet_of(columns, width), style.punctuation)
  lines.join("")
}

// `footer` is the row for `<-`.
fn put_column(edit printed: [PrintedRow], left: Int, one: Drawn, footer: Int, is_at_edge: Bool) {
  proved require left >= 0, every row in printed { row.cell_count <= left }
  proved require one.rows.size <= footer, not (one.continues and one.rows.is_empty())

  claim every depth, row in printed {
    row.extends((old printed)[depth], left, one.row_at(depth, footer, is_at_edge))
  }

  for at, row in one.rows {
    invariant every depth in 0..printed.size {
      if depth < at {
        printed[depth].extends((old printed)[depth], left, one.rows[depth])
      } else {
        identical(printed[depth], (old printed)[depth])
      }
    }

    printed[at].put(left, row.text)
    printed[at].put(left + 1, row.guide)
  }

  if one.continues { printed[footer].put(left, :mark(:continues)) }
  if one.rows.is_empty() and is_at_edge { printed[0].put(left, :mark(:empty_line)) }
}
