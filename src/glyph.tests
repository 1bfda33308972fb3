import ./convert { to_horizontal, to_vertical }
import ./helpers { any_start_style, read_text, set_text, style_of }
import ./notice { Problem }
import ./tables { Punctuation }

// ## What can have a cell

test "a cell holds any visible character, however many code points it has" {
  expect fits_a_cell(each("祭", "A", " ", wide_space, "※", "葛\u{e0100}", "か\u{3099}", "ｶﾞ", "🇯🇵"))
}

test "a cell can't hold what is invisible or joins its neighbor" {
  expect not fits_a_cell(
    each("\t", "\r", "\u{200b}", "\u{3099}", "ﾞ", "🇯", "🏮\u{200d}", "\u{1100}", "\u{d4e} ")
  )
}

expect misfit_message("🏮\u{200d}") == "U+1F3EE U+200D can't be set in a cell"

// This compares with the input's own bytes, which the check on every run doesn't.
test "no code point is dropped: each is refused by both commands, or else kept by both" {
  set_time_limit(120s)
  punctuation = Punctuation.parse("")
  style = any_start_style(9, punctuation)

  // The other planes hold only kanji, private characters and unused codes.
  plane = each(0, 1, 14)
  for code in plane * 0x10000..(plane + 1) * 0x10000 {
    c = Char.of(u32(code)) else continue
    if c is '\n' | '\r' | '\u{c}' | ' ' | '｜' | '《' | '》' | '\\' { continue }
    text = "{c}\n{c}\n"
    grid = to_vertical(text, style) catch _ {
      expect to_horizontal("春\n{c}\n秋\n", punctuation) fails Problem { line: 2, .. }
      continue
    }

    expect to_horizontal(grid, punctuation) == text
    expect to_horizontal("春\n{c}\n秋\n", punctuation) == "春{c}秋\n"
  }
}

// ## Invisible characters

// Every character that shows nothing: Unicode's spaces, the ones that it says to ignore, and the
// braille cell that has no dots.
fn invisible_characters() -> List<Char> {
  var characters: List<Char> = ['\u{2800}']
  for property in ["White_Space", "Default_Ignorable_Code_Point"] {
    ranges = unicode.property_ranges(property) else panic("Unicode has this property")
    for range in ranges.chunks(2) {
      for code in range[0]..=range[1] {
        characters.push(Char.of(u32(code)) else panic("none of these is a surrogate"))
      }
    }
  }

  characters
}

test "whatever looks blank is refused by both commands, unless it's one of the two spaces" {
  set_time_limit(120s)
  style = style_of(9)
  before = each("", " ", "\u{3000}", "\u{a0}")
  for c in invisible_characters() {
    if c is '\n' | '\u{c}' | ' ' | '\u{3000}' { continue }
    expect to_vertical("春\n{before}{c}秋\n", style) fails Problem { line: 2, .. }
    expect to_horizontal("春\n{before}{c}秋\n", style.punctuation) fails Problem { line: 2, .. }
  }
}

test "a soft hyphen is refused, and doesn't let a stop show at the top of a column" {
  expect set_text("春夏\u{ad}。", 2) fails Problem {
    line: 1,
    message: "U+00AD can't be set in a cell",
  }
}

test "a grid that's padded with no-break spaces is refused, and not read as guides" {
  expect read_text("\u{a0} お\n\u{a0} み\n\u{a0} く\n\u{a0} じ") fails Problem {
    line: 1,
    message: "U+00A0 can't be set in a cell",
  }
}

// ## Characters that join their neighbors

// Each of these joins some of the others into one character, in one order or the other.
const joiners: List<Text> = [
  "",
  "\u{d4e}",
  "क",
  "क्",
  "가",
  "\u{1100}",
  "\u{1161}",
  "\u{16d67}",
  "\u{903}",
  "\u{301}",
  "\u{200d}",
  "\u{fe0f}",
  "🏮",
  "🇯",
  "1",
  " ",
]

test "characters that join their neighbors are refused, or else read back" {
  set_time_limit(120s)
  style = style_of(9)
  var characters = Set<Text>()
  for first in joiners {
    for second in joiners {
      for third in joiners {
        character = "{first}{second}{third}"
        if unicode.grapheme_count(character) != 1 { continue }
        _ = to_vertical(character, style) catch _ { continue }
        characters.add(character)
      }
    }
  }

  // The grid puts each one between the two others, in the same row.
  for character in characters {
    for other in ["क", "가", "🏮", "🇯🇵", "\\《"] {
      text = "{other}\n{character}\n｜{other}《{character}》\n"
      expect to_horizontal(to_vertical(text, style), style.punctuation) == text
    }
  }
}

test "notices, grids and punctuation tables refuse a loose half-width voicing mark" {
  style = style_of(9)
  loose = each("ﾞ", "ﾟ", "祭ﾞ", "･ﾞﾟ")
  expect to_vertical("春\n{loose}\n", style) fails Problem { line: 2, .. }
  expect to_horizontal("春\n{loose}\n", style.punctuation) fails Problem { line: 2, .. }
  expect Punctuation.parse("ｶﾞ ガ\n{loose} ︒\n") fails Problem { line: 2, .. }
}
