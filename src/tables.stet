// The two tables that guide the setting. In both files, a line that begins with # is a comment.
import unicode
import ./glyph
import ./notice { Problem }

const built_in_punctuation: Str = embed "../tables/punctuation.txt"
const built_in_no_start: Str = embed "../tables/no-start.txt"

// The forms that characters take in a column.
pub type Punctuation { verticals: Map<Text, Text>, horizontals: Map<Text, Text> }
  claim every across, down in @verticals { @horizontals.get(down) == across }

pub fn Punctuation.built_in() -> Punctuation {
  Punctuation.parse(built_in_punctuation) catch _ { panic("the built-in table is valid") }
}

pub fn Punctuation.parse(text: Str) -> Punctuation {
  var punctuation = Punctuation { verticals: Map(), horizontals: Map() }
  for index, row in text.lines() {
    line = index + 1
    characters = characters_in(row, line)
    if characters.is_empty() { continue }
    [across, down] = characters
      else fail Problem { line, message: "expected a character and its vertical form" }

    punctuation.add(across, down, line)
  }

  punctuation
}

fn Punctuation.add(edit self, across: Str, down: Str, line: Int) {
  if @verticals.has(across) { fail Problem { line, message: "{across} is listed twice" } }
  if @horizontals.get(down) is some(other) {
    fail Problem { line, message: "{down} is already the vertical form of {other}" }
  }

  @verticals[across] = down
  @horizontals[down] = across
}

// Returns none for a glyph that would be read back as another, as ︒ would be as 。.
pub fn Punctuation.to_vertical(self, across: Str) -> Text? {
  claim if result is some(down) { @to_horizontal(down) == across }
  claim (result is none) == (@horizontals.has(across) and not @verticals.has(across))

  if @verticals.get(across) is some(down) { return down }
  if @horizontals.has(across) { none } else { across }
}

pub fn Punctuation.to_horizontal(self, down: Str) -> Text { @horizontals.get(down) else down }

// The characters that can't begin a column.
pub type NoStart { characters: Set<Text> }

pub fn NoStart.built_in(punctuation: Punctuation) -> NoStart {
  NoStart.parse(built_in_no_start, punctuation) catch _ { panic("the built-in table is valid") }
}

// The table may list a character in either of its forms, and that forbids both.
pub fn NoStart.parse(text: Str, punctuation: Punctuation) -> NoStart {
  var characters = Set<Text>()
  for index, row in text.lines() {
    for character in characters_in(row, index + 1) {
      characters.add(character)
      characters.add(punctuation.to_horizontal(character))
    }
  }

  NoStart { characters }
}

// A glyph is also forbidden if its first code point is, so a variation selector can't hide it.
pub fn NoStart.forbids(self, text: Str) -> Bool {
  @characters.has(text) or @characters.has("{glyph.first_char(text)}")
}

fn characters_in(row: Str, line: Int) -> List<Text> {
  var characters = List<Text>()
  if row.starts_with("#") { return characters }
  for word in unicode.words(row) {
    for character in unicode.graphemes(word) {
      if not glyph.fits_a_cell(character) {
        fail Problem { line, message: glyph.misfit_message(character) }
      }

      characters.push(character)
    }
  }

  characters
}
