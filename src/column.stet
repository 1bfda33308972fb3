// Draws one column of text with its guides, and reads one back.
//
// A guide is an unbroken run of cells to the right of the text, and its word is the text beside
// that run. So a short word is padded, a short guide is extended, and two guides in a row are
// divided.
part proofs/column

import ./cells { Cell }
import ./glyph
import ./notice { GuidedWord, Item, Piece }

// `continues` is true if the column's line goes on in the next column.
pub data Column { pieces: List<Piece> = [], continues: Bool = false }

pub spec fn Column.content(self) -> [Item] {
  notice.items_of(@pieces) + (if @continues { [] } else { [Item.line_end] })
}

pub data Row { text: Cell = :blank, guide: Cell = :blank }

// A mistake at an index in a column's rows, in its text or else in its guide.
pub data Mistake { row: Int, is_in_guide: Bool, message: Text }

// The number of rows that a column takes, for claims.
pub spec fn height_of(pieces: [Piece]) -> Int {
  claim result >= 0

  last = pieces.last() else return 0
  above = pieces[..pieces.size - 1]
  :guided(guided) = last else return height_of(above) + 1
  divider = if above.last() is some(:guided(_)) { 1 } else { 0 }
  height_of(above) + divider + max(guided.word.size, guided.guide.size)
}

// Returns how many rows a piece adds below the pieces above it in its column.
pub fn rows_added(above: [Piece], piece: Piece) -> Int {
  claim result == height_of(above + [piece]) - height_of(above) and result >= 1

  :guided(guided) = piece else return 1
  guided_height(guided) + (if needs_divider(above, piece) { 1 } else { 0 })
}

fn guided_height(guided: GuidedWord) -> Int { max(guided.word.size, guided.guide.size) }

fn needs_divider(above: [Piece], piece: Piece) -> Bool {
  piece is :guided(_) and above.last() is some(:guided(_))
}

// A word and its guide begin side by side, and each is whole and in order.
spec fn guided_drawing(guided: GuidedWord) -> [Row] {
  range_list(0, max(guided.word.size, guided.guide.size)).map(at => Row {
    text: if guided.word.get(at) is some(text) { :glyph(text) } else { :blank },
    guide: if guided.guide.get(at) is some(sound) { :glyph(sound) } else { :mark(:guide_extends) },
  })
}

// Every row of the column that holds these pieces, for claims.
pub spec fn drawing(pieces: [Piece]) -> [Row] {
  // These let a reader find the column on a page, and find where it ends.
  claim result.is_empty() == pieces.is_empty()
  claim if result.last() is some(last) { last != Row {} and last.text is not :mark(_) }
  claim pieces.is_empty() or any row in result { row.text is :glyph(_) }

  first = pieces.first() else return []
  rows = match first {
    :plain(text) if text == glyph.wide_space and pieces.size > 1 => [Row {}]
    :plain(text) => [Row { text: :glyph(text) }]
    :guided(guided) => guided_drawing(guided)
  }

  rows + divider_above(pieces, 1) + drawing(pieces[1..])
}

spec fn divider_above(pieces: [Piece], at: Int) -> [Row] {
  is_needed = pieces.get(at - 1) is some(:guided(_)) and pieces.get(at) is some(:guided(_))
  if is_needed { [Row { guide: :mark(:guide_divider) }] } else { [] }
}

pub fn draw(pieces: [Piece]) -> List<Row> {
  claim result == drawing(pieces)
  claim result.size == height_of(pieces)
  claim if pieces.size > 0 { shows(result[0].text, pieces[0].first_glyph()) }

  var rows = List<Row>()
  for at, piece in pieces {
    invariant rows.size == height_of(pieces[..at]) and rows.size >= at
    invariant rows + divider_above(pieces, at) + drawing(pieces[at..]) == drawing(pieces)

    if needs_divider(pieces[..at], piece) { rows.push(Row { guide: :mark(:guide_divider) }) }
    match piece {
      // A blank at the foot of a column would be taken for padding.
      :plain(text) if text == glyph.wide_space and at < pieces.size - 1 => rows.push(Row {})
      :plain(text) => rows.push(Row { text: :glyph(text) })
      :guided(guided) => rows.append(draw_guided(guided))
    }
  }

  rows
}

spec fn shows(cell: Cell, wanted: Str) -> Bool {
  match cell {
    :glyph(text) => text == wanted
    :blank => wanted == glyph.wide_space
    :mark(_) => false
  }
}

fn draw_guided(guided: GuidedWord) -> List<Row> {
  claim result == guided_drawing(guided)

  List.filled_by(guided_height(guided), at => Row {
    text: if at < guided.word.size { :glyph(guided.word[at]) } else { :blank },
    guide: if at < guided.guide.size { :glyph(guided.guide[at]) } else { :mark(:guide_extends) },
  })
}

pub spec fn count_in(rows: [Row], text: Text) -> Int {
  rows.count(row => row.text == :glyph(text)) + rows.count(row => row.guide == :glyph(text))
}

// True if the pieces have the rows' main text as their main text, and the rows' guides as their
// guides, each in the same order.
spec fn has_same_ink(pieces: [Piece], rows: [Row]) -> Bool {
  glyph.ink_of(pieces.flat_map(piece => piece.main_glyphs()))
      == glyph.ink_of(rows.flat_map(row => row.text.glyphs()))
    and pieces.flat_map(piece => piece.guide_glyphs()) == rows.flat_map(row => row.guide.glyphs())
}

// The rows must not include the padding at the foot of the column.
pub fn read_pieces(rows: [Row]) -> List<Piece> {
  // Reading undoes drawing.
  claim every drawn: List<Piece> {
    if rows == drawing(drawn) and notice.has_valid_guides(drawn) { succeeds and result == drawn }
  }

  // However the rows were typed, no glyph is dropped, added or moved.
  claim if succeeds { has_same_ink(result, rows) }
  claim if succeeds {
    every ink: glyph.Ink { notice.count_in(result, ink) == count_in(rows, ink) }
  }

  var pieces = List<Piece>(), at = 0
  while at < rows.size {
    invariant 0 <= at <= rows.size and has_same_ink(pieces, rows[..at])
    invariant every drawn: List<Piece> {
      if rows == drawing(drawn) and notice.has_valid_guides(drawn) {
        pieces.is_prefix_of(drawn) and remains(rows, at, drawn[pieces.size..])
      }
    }

    guide_size = rows[at..].find_where(row => not is_part_of_guide(row.guide)) else rows.size - at
    prove is_guide_run(rows, at, guide_size)
    prove every drawn: List<Piece> {
      if rows == drawing(drawn) and notice.has_valid_guides(drawn) {
        comes_next(rows, at, guide_size, drawn[pieces.size..])
      }
    } by {
      next_piece(rows, at, guide_size, drawn[pieces.size..])
    }

    if guide_size > 0 {
      pieces.push(:guided(read_guided(rows[at..at + guide_size], at)))
      at += guide_size
    } else {
      if read_plain(rows, at) is some(text) { pieces.push(:plain(text)) }
      at += 1
    }
  }

  prove every ink: glyph.Ink { notice.count_in(pieces, ink) == count_in(rows, ink) } by {
    same_count(pieces, rows, ink)
  }

  pieces
}

fn is_part_of_guide(cell: Cell) -> Bool { cell is :glyph(_) | :mark(:guide_extends) }

fn divides_guides(rows: [Row], at: Int) -> Bool {
  0 < at < rows.size - 1
    and rows[at].guide is :mark(:guide_divider)
    and is_part_of_guide(rows[at - 1].guide)
    and is_part_of_guide(rows[at + 1].guide)
}

// Returns none for a row that only divides two guides.
fn read_plain(rows: [Row], at: Int) -> Text? {
  require 0 <= at < rows.size

  row = rows[at]
  if row.guide is :mark(mark) and not divides_guides(rows, at) { fail stray_mark(mark, at, true) }
  match row.text {
    :glyph(text) => text
    :blank => if row.guide is :blank { glyph.wide_space } else { none }
    :mark(mark) => fail stray_mark(mark, at, false)
  }
}

fn read_guided(rows: [Row], top: Int) -> GuidedWord {
  claim if succeeds {
    result.word == rows.flat_map(row => row.text.glyphs())
      and result.guide == rows.flat_map(row => row.guide.glyphs())
  }

  claim every drawn: GuidedWord {
    if rows == guided_drawing(drawn) and drawn.is_valid() { succeeds and result == drawn }
  }

  var word = List<Text>(), guide = List<Text>()
  for offset, row in rows {
    // The word and the guide hold the glyphs of the rows above.
    invariant word == rows[..offset].flat_map(above => above.text.glyphs())
      and guide == rows[..offset].flat_map(above => above.guide.glyphs())
    invariant every drawn: GuidedWord {
      if rows == guided_drawing(drawn) {
        word == drawn.word.first_items(offset) and guide == drawn.guide.first_items(offset)
      }
    }

    match row.text {
      :glyph(text) => word.push(text)
      :blank => {}
      :mark(mark) => fail stray_mark(mark, top + offset, false)
    }

    :glyph(sound) = row.guide else continue
    if glyph.is_kanji(sound) {
      fail Mistake {
        row: top + offset,
        is_in_guide: true,
        message: "a guide can't hold {sound}. If it's main text, leave a blank column to its left",
      }
    }

    guide.push(sound)
  }

  if guide.is_empty() { fail stray_mark(:guide_extends, top, true) }
  if word.is_empty() {
    fail Mistake { row: top, is_in_guide: true, message: "this guide has no word to its left" }
  }

  if notice.look_like_one_number(word[0], guide[0]) {
    fail Mistake {
      row: top,
      is_in_guide: true,
      message: "{notice.digits_message}. Type a longer number down the column",
    }
  }

  GuidedWord { word, guide }
}

fn stray_mark(mark: cells.Mark, row: Int, is_in_guide: Bool) -> Mistake {
  Mistake { row, is_in_guide, message: "the mark {mark.text} doesn't belong here" }
}
