// Divides a row of a grid into cells, and prints cells. Each cell is as wide as one kanji, which is
// two half-width characters.
import unicode
import ./digit
import ./glyph
import ./notice { Problem }
import ./symbol_width

// A mark fills its cell with two half-width characters. The only text that does so is a number, so
// no mark can be confused with a notice's own text.
pub table Mark  | text: Str {
  continues     | "<-"
  empty_line    | "[]"
  guide_extends | "||"
  guide_divider | "--"
}

// A blank is padding or a wide space, depending on where it is. A space that's held as a glyph is
// drawn visibly, so it's always text.
pub type Cell = blank | glyph(Text) | mark(Mark)

pub spec fn Cell.glyphs(self) -> [Text] {
  if self is :glyph(text) { [text] } else { [] }
}

// This ends a sheet, as it does on a printer. It also ends the page, unless `<<` is just above it.
pub const form_feed = "\u{c}"

// On the line above a form feed, this says that the break was added, and isn't the notice's own.
pub const added_break = "<<"

const visible_wide_space = "__"
const visible_narrow_space = ".."

spec fn Cell.spelling(self) -> [u8] {
  match self {
    :blank => glyph.wide_space.bytes
    :mark(mark) => mark.text.bytes
    :glyph(text) if text == glyph.wide_space => visible_wide_space.bytes
    :glyph(" ") => visible_narrow_space.bytes
    :glyph(text) => text.bytes + repeated_byte(' ', 2 - unicode.display_width(text))
  }
}

pub spec fn spelling_of(cells: [Cell]) -> [u8] { cells.flat_map(cell => cell.spelling()) }

pub spec fn trimmed(row: [u8]) -> [u8] {
  claim result.is_prefix_of(row)
  claim if row.first() == form_feed[0] { result.size > 0 }
  decreases row.size

  if row.ends_with(" ".bytes) { return trimmed(row[..row.size - 1]) }
  if row.ends_with(glyph.wide_space.bytes) {
    trimmed(row[..row.size - glyph.wide_space.size])
  } else {
    row
  }
}

// Trimming a whole line first makes no difference to how the rest of it is trimmed.
pub proof fn trimmed_rest(line: [u8], start: Int) {
  require 0 <= start <= trimmed(line).size

  claim trimmed(trimmed(line)[start..]) == trimmed(line[start..])
}

// The line of a grid that holds these cells, for claims.
pub spec fn line_for(cells: [Cell]) -> [u8] { trimmed(spelling_of(cells)) + "\n".bytes }

pub fn Cell.printed(self) -> Text {
  claim result.bytes == @spelling()

  match self {
    :blank => glyph.wide_space
    :mark(mark) => mark.text
    :glyph(text) if text == glyph.wide_space => visible_wide_space
    :glyph(" ") => visible_narrow_space
    :glyph(text) => unicode.pad_end(text, 2)
  }
}

// Editors drop the spaces at the ends of lines, so a grid never depends on them.
pub fn trim_row(row: Str) -> Str {
  claim result.bytes == trimmed(row.bytes)

  var rest = row
  while (rest.strip_suffix(" ") else rest.strip_suffix(glyph.wide_space)) is some(shorter) {
    invariant trimmed(rest.bytes) == trimmed(row.bytes)

    rest = shorter
  }

  rest
}

// True if a cell may be typed as this text.
spec fn Cell.is_typed_as(self, typed: [u8]) -> Bool {
  match self {
    :blank => typed == glyph.wide_space.bytes or typed == "  ".bytes
    :mark(mark) => typed == mark.text.bytes
    :glyph(text) => typed == text.bytes or typed == text.bytes + " ".bytes or typed == @spelling()
  }
}

// True if the row is these cells, one after another, with no byte left over.
pub spec fn spells(row: [u8], cells: [Cell]) -> Bool {
  decreases cells.size

  last = cells.last() else return row.is_empty()
  any at in 0..=row.size {
    last.is_typed_as(row[at..]) and spells(row[..at], cells[..cells.size - 1])
  }
}

proof fn one_more_cell(row: [u8], cells: [Cell], typed: [u8], cell: Cell) {
  require spells(row, cells), cell.is_typed_as(typed)

  claim spells(row + typed, cells + [cell])

  prove cell.is_typed_as((row + typed)[row.size..])
}

pub fn parse_row(row: Str, line: Int) -> List<Cell> {
  claim if succeeds { spells(trimmed(row.bytes), result) }
  claim if succeeds and row.is_empty() { result.is_empty() }

  characters = glyph.characters_of(trim_row(row))
  if characters.first_where(character => not glyph.fits_a_cell(character)) is some(misfit) {
    fail Problem { line, message: glyph.misfit_message(misfit) }
  }

  var cells = List<Cell>(), at = 0
  while at < characters.size {
    invariant 0 <= at <= characters.size and spells(glyph.joined(characters[..at]), cells)

    (cell, length) = first_cell(characters[at..]) else fail problem_at(
      line,
      cells.size,
      "a cell must hold one wide character, two digits, or a narrow character and then a space",
    )

    proof one_more_cell(
      glyph.joined(characters[..at]),
      cells,
      glyph.joined(characters[at..][..length]),
      cell,
    )
    cells.push(cell)
    at += length
  }

  cells
}

pub fn problem_at(line: Int, cell_index: Int, message: Str) -> Problem {
  Problem { line, message: "cell {cell_index + 1} from the left: {message}" }
}

// Returns the cell that the characters begin with, and how many of them it takes.
fn first_cell(characters: [Str]) -> (Cell, Int)? {
  claim if result is some((cell, length)) {
    1 <= length <= characters.size and cell.is_typed_as(glyph.joined(characters[..length]))
  }

  first = characters[0]
  if first == glyph.wide_space { return (:blank, 1) }
  if characters.size == 1 or unicode.display_width(first) == 2 or is_typed_wide(characters) {
    return (:glyph(first), 1)
  }

  (try cell_of_halves(first, characters[1]), 2)
}

// Nobody pads a symbol that looks wide. Other spaces come in pairs, so an even number after a
// symbol shows that it has no pad.
fn is_typed_wide(characters: [Str]) -> Bool {
  if not symbol_width.may_look_wide(glyph.first_char(characters[0])) { return false }
  space_count = characters[1..].find_where(character => character != " ") else characters.size - 1
  space_count % 2 == 0
}

fn cell_of_halves(left: Str, right: Str) -> Cell? {
  both = "{left}{right}"
  if both == "  " { return :blank }
  if right == " " { return :glyph(left) }
  if digit.is_half_width(both) { return :glyph(both) }
  if both == visible_wide_space { return :glyph(glyph.wide_space) }
  if both == visible_narrow_space { return :glyph(" ") }
  :mark(try Mark.all.first_where(mark => mark.text == both))
}
