// The two tables that guide the setting. In both files, a line that begins with # is a comment.
import unicode
import ./glyph
import ./notice { Problem }

const built_in_punctuation: Str = embed "../tables/punctuation.txt"
const built_in_no_start: Str = embed "../tables/no-start.txt"

// The forms that characters take in a column.
pub type Punctuation { verticals: Map<Text, Text>, horizontals: Map<Text, Text> }
  claim every across, down in @verticals { @horizontals.get(down) == across }
  claim every down, across in @horizontals { @verticals.get(across) == down }

pub fn Punctuation.built_in() -> Punctuation {
  Punctuation.parse(built_in_punctuation) catch _ { panic("the built-in table is valid") }
}

pub fn Punctuation.parse(text: Str) -> Punctuation {
  var punctuation = Punctuation { verticals: Map(), horizontals: Map() }
  for index, row in rows_of(text) {
    line = index + 1
    characters = characters_in(row, line)
    if characters.is_empty() { continue }
    [across, down] = characters
      else fail Problem { line, message: "expected a character and its vertical form" }

    punctuation.add(across, down, line)
  }

  punctuation
}

fn Punctuation.add(edit self, across: Str, down: Str, line: Int) {
  if @verticals.has(across) { fail Problem { line, message: "{across} is listed twice" } }
  if @horizontals.get(down) is some(other) {
    fail Problem { line, message: "{down} is already the vertical form of {other}" }
  }

  @verticals[across] = down
  @horizontals[down] = across
}

// Returns none for a glyph that would be read back as another, as ︒ would be as 。.
pub fn Punctuation.to_vertical(self, across: Str) -> Text? {
  claim if result is some(down) { @to_horizontal(down) == across }
  claim (result is none) == (@horizontals.has(across) and not @verticals.has(across))

  if @verticals.get(across) is some(down) { return down }
  if @horizontals.has(across) { none } else { across }
}

pub fn Punctuation.to_horizontal(self, down: Str) -> Text { @horizontals.get(down) else down }

// The characters that can't begin a column. The table may list one in either of its forms, and that
// forbids both.
pub type NoStart { listed: Set<Text>, pub readonly punctuation: Punctuation }

pub fn NoStart.built_in(punctuation: Punctuation) -> NoStart {
  NoStart.parse(built_in_no_start, punctuation) catch _ { panic("the built-in table is valid") }
}

pub fn NoStart.parse(text: Str, punctuation: Punctuation) -> NoStart {
  var listed = Set<Text>()
  for index, row in rows_of(text) {
    // Word processors list these marks by themselves, but neither can begin a cell.
    entries = row.replace("ﾞ", "").replace("ﾟ", "")
    listed.extend(characters_in(entries, index + 1).flat_map(entry => listed_by(entry)))
  }

  NoStart { listed, punctuation }
}

// An entry also lists the character that's under its marks, and ゞ whether it has one code point or
// two.
fn listed_by(entry: Str) -> List<Text> {
  composed = unicode.nfc(entry)
  character = composed.first_chars(1)
  [entry, entry.first_chars(1), character, unicode.nfd(character)]
}

// No character in Unicode decomposes into more code points than this.
const max_decomposed = 4

// A variation selector or an accent doesn't make a glyph a different character, even if that
// character is decomposed.
spec fn is_variant(text: Str, character: Str) -> Bool {
  text == character or any count in 1..=max_decomposed { text.first_chars(count) == character }
}

// Returns a glyph whole, and without the marks that may follow its character.
fn bases_of(text: Str) -> List<Str> {
  claim every character: Str { result.has(character) == is_variant(text, character) }

  var bases: List<Str> = [text]
  for count in 1..max_decomposed + 1 { bases.push_unique(text.first_chars(count)) }
  bases
}

// True if a glyph of horizontal text is a listed character, or the horizontal form of one.
spec fn NoStart.forbids_across(self, text: Str) -> Bool {
  any listed in @listed {
    is_variant(text, listed)
      or (@punctuation.horizontals.get(listed) is some(across) and is_variant(text, across))
  }
}

// True if a glyph in a grid is a listed character, or the vertical form of one.
pub spec fn NoStart.forbids_down(self, text: Str) -> Bool {
  any listed in @listed {
    is_variant(text, listed)
      or (@punctuation.verticals.get(listed) is some(down) and is_variant(text, down))
  }
}

// Judges a glyph of horizontal text both as it's written and as it will be printed. One set of all
// the forms wouldn't do: ｜ is the vertical form of ー, but as text it's printed ￣, and is
// allowed.
pub fn NoStart.forbids(self, text: Str) -> Bool {
  claim result
    == (@forbids_across(text)
      or (@punctuation.to_vertical(text) is some(down) and @forbids_down(down)))

  // Most glyphs have just one form.
  if text.first_chars(1) == text and not @punctuation.verticals.has(text) {
    return @listed.has(text)
  }

  if bases_of(text).any(base => @lists_across(base)) { return true }
  down = @punctuation.to_vertical(text) else return false
  bases_of(down).any(base => @lists_down(base))
}

fn NoStart.lists_across(self, across: Str) -> Bool {
  @listed.has(across) or (@punctuation.verticals.get(across) is some(down) and @listed.has(down))
}

fn NoStart.lists_down(self, down: Str) -> Bool {
  @listed.has(down) or @listed.has(@punctuation.to_horizontal(down))
}

// Returns a row for each line, which is empty for a comment.
fn rows_of(text: Str) -> List<Str> {
  // A comment would swallow the entries after any line ending that wasn't known as one.
  lines = text.lines().flat_map(line => unicode.split_where(line, ends_line))
  lines.map(line => if line.starts_with("#") { "" } else { line })
}

fn ends_line(c: Char) -> Bool { c is '\n'..='\r' | '\u{85}' | '\u{2028}' | '\u{2029}' }

fn characters_in(row: Str, line: Int) -> List<Text> {
  var characters = List<Text>()
  for word in unicode.words(row) {
    for character in unicode.graphemes(word) {
      if not glyph.fits_a_cell(character) {
        fail Problem { line, message: glyph.misfit_message(character) }
      }

      characters.push(character)
    }
  }

  characters
}
