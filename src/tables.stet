// The two tables that guide the setting. In both files, a line that begins with # is a comment.
import unicode
import ./glyph
import ./notice { Problem }

const built_in_punctuation: Str = embed "../tables/punctuation.txt"
const built_in_no_start: Str = embed "../tables/no-start.txt"

// The forms that characters take in a column.
pub type Punctuation { verticals: Map<Text, Text>, horizontals: Map<Text, Text> }
  claim every across, down in @verticals { @horizontals.get(down) == across }
  claim every down, across in @horizontals { @verticals.get(across) == down }

pub fn Punctuation.built_in() -> Punctuation {
  Punctuation.parse(built_in_punctuation) catch _ { panic("the built-in table is valid") }
}

pub fn Punctuation.parse(text: Str) -> Punctuation {
  var punctuation = Punctuation { verticals: Map(), horizontals: Map() }
  for index, row in rows_of(text) {
    line = index + 1
    characters = characters_in(row, line)
    if characters.is_empty() { continue }
    [across, down] = characters
      else fail Problem { line, message: "expected a character and its vertical form" }

    punctuation.add(across, down, line)
  }

  punctuation
}

fn Punctuation.add(edit self, across: Str, down: Str, line: Int) {
  if @verticals.has(across) { fail Problem { line, message: "{across} is listed twice" } }
  if @horizontals.get(down) is some(other) {
    fail Problem { line, message: "{down} is already the vertical form of {other}" }
  }

  @verticals[across] = down
  @horizontals[down] = across
}

// Returns none for a glyph that would be read back as another, as ︒ would be as 。.
pub fn Punctuation.to_vertical(self, across: Str) -> Text? {
  claim if result is some(down) { @to_horizontal(down) == across }
  claim (result is none) == (@horizontals.has(across) and not @verticals.has(across))

  if @verticals.get(across) is some(down) { return down }
  if @horizontals.has(across) { none } else { across }
}

pub fn Punctuation.to_horizontal(self, down: Str) -> Text { @horizontals.get(down) else down }

// The characters that can't begin a column. This is how an entry comes to match a glyph:
//
// 1. The entry lists each spelling of its character (`listed_by`).
// 2. A glyph matches if it begins with a listed spelling, or with the other form of one, whatever
//    marks follow (`matches`).
// 3. A glyph is forbidden if it matches as it's written, or as it will be printed (`forbids`).
//
// One set of all the forms wouldn't do for step 3: ｜ is the vertical form of ー, but as text it's
// printed ￣, and is allowed.
pub type NoStart { listed: Set<Text>, pub readonly punctuation: Punctuation }

pub fn NoStart.built_in(punctuation: Punctuation) -> NoStart {
  NoStart.parse(built_in_no_start, punctuation) catch _ { panic("the built-in table is valid") }
}

pub fn NoStart.parse(text: Str, punctuation: Punctuation) -> NoStart {
  var listed = Set<Text>()
  for index, row in rows_of(text) {
    // Word processors list these marks by themselves, but neither can begin a cell.
    entries = row.replace("ﾞ", "").replace("ﾟ", "")
    listed.extend(characters_in(entries, index + 1).flat_map(entry => listed_by(entry)))
  }

  NoStart { listed, punctuation }
}

// A file may hold a character composed, decomposed, or with marks after it.
fn listed_by(entry: Str) -> List<Text> {
  composed = unicode.nfc(entry)
  character = composed.first_chars(1)
  [
    entry,                   // The punctuation table may give it a form only with its marks.
    entry.first_chars(1),    // ゝ is still listed when a loose voicing mark has joined it.
    character,               // ゞ as two code points also lists it as one.
    unicode.nfd(character),  // ゞ as one code point also lists it as two.
  ]
}

// No character in Unicode decomposes into more code points than this.
const max_decomposed = 4

// `other_forms` is the vertical forms if the glyph is horizontal, and the other way round.
fn NoStart.matches(self, text: Str, other_forms: Map<Text, Text>) -> Bool {
  claim result == any spelling: Str { is_variant(text, spelling) and @lists(spelling, other_forms) }

  for count in 1..max_decomposed + 1 {
    start = text.first_chars(count)
    if start.size == text.size { break }
    if @lists(start, other_forms) { return true }
  }

  @lists(text, other_forms)
}

fn NoStart.lists(self, spelling: Str, other_forms: Map<Text, Text>) -> Bool {
  @listed.has(spelling) or (other_forms.get(spelling) is some(other) and @listed.has(other))
}

// Judges a glyph of horizontal text.
pub fn NoStart.forbids(self, text: Str) -> Bool {
  claim result
    == (@forbids_across(text)
      or (@punctuation.to_vertical(text) is some(down) and @forbids_down(down)))

  // This is only for speed, and the claim shows that it changes no answer. Most glyphs have no
  // marks and no vertical form, so both matches come down to one lookup.
  if text.first_chars(1) == text and not @punctuation.verticals.has(text) {
    return @listed.has(text)
  }

  if @matches(text, @punctuation.verticals) { return true }
  printed = @punctuation.to_vertical(text) else return false
  @matches(printed, @punctuation.horizontals)
}

// A variation selector or an accent doesn't make a glyph a different character, even if that
// character is decomposed.
spec fn is_variant(text: Str, character: Str) -> Bool {
  text == character or any count in 1..=max_decomposed { text.first_chars(count) == character }
}

// True if a glyph of horizontal text is a listed character, or the horizontal form of one.
spec fn NoStart.forbids_across(self, text: Str) -> Bool {
  any listed in @listed {
    is_variant(text, listed)
      or (@punctuation.horizontals.get(listed) is some(across) and is_variant(text, across))
  }
}

// True if a glyph in a grid is a listed character, or the vertical form of one.
pub spec fn NoStart.forbids_down(self, text: Str) -> Bool {
  any listed in @listed {
    is_variant(text, listed)
      or (@punctuation.verticals.get(listed) is some(down) and is_variant(text, down))
  }
}

// Returns a row for each line, which is empty for a comment.
fn rows_of(text: Str) -> List<Str> {
  // A comment would swallow the entries after any line ending that wasn't known as one.
  lines = text.lines().flat_map(line => unicode.split_where(line, ends_line))
  lines.map(line => if line.starts_with("#") { "" } else { line })
}

fn ends_line(c: Char) -> Bool { c is '\n'..='\r' | '\u{85}' | '\u{2028}' | '\u{2029}' }

fn characters_in(row: Str, line: Int) -> List<Text> {
  var characters = List<Text>()
  for word in unicode.words(row) {
    for character in unicode.graphemes(word) {
      if not glyph.fits_a_cell(character) {
        fail Problem { line, message: glyph.misfit_message(character) }
      }

      characters.push(character)
    }
  }

  characters
}
