// Why `read_pieces` undoes `draw`, and drops nothing.
part of column

// The rows from `at` on show these pieces, perhaps after the row that divides them from a guide.
spec fn remains(rows: [Row], at: Int, pieces: [Piece]) -> Bool {
  0 <= at <= rows.size
    and if is_divider(rows, at) {
      rows[at + 1..] == drawing(pieces)
    } else {
      rows[at..] == drawing(pieces)
    }
}

spec fn is_divider(rows: [Row], at: Int) -> Bool {
  0 < at < rows.size - 1
    and rows[at] == Row { guide: :mark(:guide_divider) }
    and is_part_of_guide(rows[at - 1].guide)
    and is_part_of_guide(rows[at + 1].guide)
}

spec fn is_guide_run(rows: [Row], at: Int, size: Int) -> Bool {
  0 <= at < rows.size
    and 0 <= size <= rows.size - at
    and every row in at..at + size { is_part_of_guide(rows[row].guide) }
    and (at + size == rows.size or not is_part_of_guide(rows[at + size].guide))
}

// What's at `at` is a divider or the first of the pieces, and the rest of them follow it.
spec fn comes_next(rows: [Row], at: Int, guide_size: Int, pieces: [Piece]) -> Bool {
  if not (0 <= at < rows.size and 0 <= guide_size <= rows.size - at) { return false }
  if is_divider(rows, at) { return guide_size == 0 and remains(rows, at + 1, pieces) }
  first = pieces.first() else return false
  remains(rows, at + max(guide_size, 1), pieces[1..]) and match first {
    :plain(text) => guide_size == 0 and rows[at].guide is :blank and shows(rows[at].text, text)
    :guided(guided) => guide_size > 0 and rows[at..at + guide_size] == guided_drawing(guided)
  }
}

proof fn next_piece(rows: [Row], at: Int, guide_size: Int, pieces: [Piece]) {
  require remains(rows, at, pieces), is_guide_run(rows, at, guide_size)

  claim comes_next(rows, at, guide_size, pieces)

  if not is_divider(rows, at) {
    first_row(pieces[1..])
    if pieces[0] is :guided(guided) {
      size = guided_drawing(guided).size
      prove rows[at..at + size] == guided_drawing(guided)
    }
  }
}

proof fn first_row(pieces: [Piece]) {
  claim drawing(pieces).is_empty() == pieces.is_empty()
  claim if pieces.first() is some(:plain(_)) { drawing(pieces)[0].guide is :blank }
  claim if pieces.first() is some(:guided(_)) { drawing(pieces)[0].guide is :glyph(_) }
}

proof fn same_count(pieces: [Piece], rows: [Row], ink: glyph.Ink) {
  require has_same_ink(pieces, rows)

  claim notice.count_in(pieces, ink) == count_in(rows, ink)

  count_in_pieces(pieces, ink)
  count_in_rows(rows, ink)
}

proof fn count_in_pieces(pieces: [Piece], ink: glyph.Ink) {
  claim notice.count_in(pieces, ink)
    == glyph.ink_of(pieces.flat_map(piece => piece.main_glyphs())).count_of(ink)
      + pieces.flat_map(piece => piece.guide_glyphs()).count_of(ink)

  if pieces.size > 0 { count_in_pieces(pieces[..pieces.size - 1], ink) }
}

proof fn count_in_rows(rows: [Row], ink: glyph.Ink) {
  claim count_in(rows, ink)
    == glyph.ink_of(rows.flat_map(row => row.text.glyphs())).count_of(ink)
      + rows.flat_map(row => row.guide.glyphs()).count_of(ink)

  if rows.size > 0 { count_in_rows(rows[..rows.size - 1], ink) }
}
