// A glyph is the text that fills one cell of a grid. It's either a character as a person sees it,
// with any accents or variation selectors, or a two-digit number.
import unicode

pub const wide_space = "\u{3000}"
const blank_braille = '\u{2800}'

// Any glyph but the wide space, which a grid also uses for padding.
pub type Ink = Text where it != wide_space

pub spec fn ink_of(glyphs: [Text]) -> [Text] { glyphs.filter(text => text != wide_space) }

pub spec fn joined(characters: [Str]) -> [u8] { characters.flat_map(character => character.bytes) }

// Divides text into the characters that a person sees.
pub fn characters_of(text: Str) -> List<Str> {
  claim joined(result) == text.bytes

  var graphemes = unicode.graphemes(text), characters = List<Str>()
  while not graphemes.rest.is_empty() {
    invariant joined(characters) + graphemes.rest.bytes == text.bytes

    characters.push(graphemes.next() else panic("text that isn't empty has a first character"))
  }

  characters
}

pub fn is_kanji(glyph: Str) -> Bool { unicode.script(first_char(glyph)) == :han }

pub fn first_char(glyph: Str) -> Char {
  (first, _) = glyph.bytes.decode_char(0) else panic("a glyph is never empty")
  first
}

// Returns true if a character can have a cell to itself. A grid gives it new neighbors, so it must
// not be one that joins onto whatever is next to it, as a stray accent or half a flag does.
pub fn fits_a_cell(character: Str) -> Bool {
  chars = character.char_list()
  if chars.any(c => c.is_unsafe_to_print()) { return false }

  // Anything else that looks blank would be text that people take for padding.
  if character == " " or character == wide_space { return true }
  if chars.all(is_invisible) { return false }

  // A Hangul syllable takes on every kind of mark, and loose Hangul vowels too. The other ways to
  // join all show when the character is next to itself, or its first code point is before a space.
  first = first_char(character)
  unicode.char_width(first) > 0
    and unicode.display_width(character) <= 2
    and unicode.grapheme_count("가{character}{character} {first} ") == 6
}

fn is_invisible(c: Char) -> Bool {
  c.is_space() or unicode.is_default_ignorable(c) or c == blank_braille
}

// Says why a character was refused. It's named by its code points, since it may be invisible.
pub fn misfit_message(character: Str) -> Text {
  codes = character.char_list().map(c => "U+{Int(c).hex(4).upper_ascii()}").join(" ")
  "{codes} can't be set in a cell"
}
