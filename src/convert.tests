import unicode
import ./helpers { any_start_style, style_of }
import ./notice { Problem }

// Text that could be mistaken for padding, a mark, a guide or markup. All of it can be set.
const awkward: List<Text> = [
  "\n",
  "\n\n",
  "\n［＃改ページ］\n",
  " ",
  "\u{3000}",
  "あ",
  "祭。」",
  "1",
  "23",
  "<-",
  "<<",
  "--",
  "||",
  "__",
  "あ..",
  "あ[]",
  "※",
  "ｶﾞ",
  "🇯🇵",
  "葛\u{e0100}",
  "\\｜",
  "\\《",
  "\\\\",
  "\\［＃改ページ］",
  "あー",
  "｜森《もり》",
  "｜百舌鳥《もず》",
  "｜ 森\u{3000}《\u{3000}も 》",
  "｜20日《ー12》",
  "｜\u{3000}《|》",
]

test "a notice reads back byte for byte" (choices: List<u8>, spare: u8) {
  text = choices.map(choice => awkward[Int(choice) % awkward.size]).join("") + "\n"
  style = style_of(4 + Int(spare) % 12)
  expect to_horizontal(to_vertical(text, style), style.punctuation) == text
}

test "every three awkward texts in a row read back" {
  set_time_limit(120s)
  style = style_of(5)
  for first in awkward {
    for second in awkward {
      text = awkward.map(third => "{first}{second}{third}\n").join("")
      expect to_horizontal(to_vertical(text, style), style.punctuation) == text
    }
  }
}

test "every two awkward texts read back, wherever a sheet ends among them" {
  set_time_limit(120s)
  style = style_of(4)
  width = each(1..=4)
  for above in 0..=4 * width {
    for first in awkward {
      text = awkward.map(second => "{"祭".repeat(above)}{first}{second}\n").join("［＃改ページ］\n")
      expect to_horizontal(to_vertical(text, style, width), style.punctuation) == text
    }
  }
}

// A supplied table may turn any of these into any other.
const awkward_forms: List<Text> = [
  "1",
  "-",
  "|",
  "_",
  ".",
  "\\",
  "｜",
  "《",
  "［",
  "＃",
  "※",
  "ｶﾞ",
  "森",
  "も",
  "︒\u{fe00}",
]

test "awkward text reads back with any two forms swapped" {
  set_time_limit(120s)
  first = each(awkward_forms)
  text = awkward.flat_map(above => awkward.map(below => "{above}{below}\n")).join("")
  for second in awkward_forms.filter(form => form > first) {
    punctuation = Punctuation.parse("{first} {second}\n{second} {first}")
    style = any_start_style(5, punctuation)
    expect to_horizontal(to_vertical(text, style), punctuation) == text
  }
}

test "a narrow space isn't lost at the end of a row" {
  style = style_of(4)
  expect to_horizontal(to_vertical("  \n", style), style.punctuation) == "  \n"
}

const scraps: List<Text> = [
  "\n",
  "\n",
  "\n",
  "\u{c}",
  "\u{3000}",
  "\u{3000}",
  "  ",
  " ",
  "祭",
  "あ",
  "1 ",
  "23",
  "<-",
  "--",
  "||",
  "[]",
  "<<",
  "\n<<\n\u{c}",
  "__",
  "..",
  "※",
  "｜",
  "《",
  "［",
  "＃",
  "\\ ",
]

test "any grid is read or refused, and what's read survives being set again" (choices: List<u8>) {
  grid = choices.map(choice => scraps[Int(choice) % scraps.size]).join("")
  punctuation = Punctuation.built_in()
  text = to_horizontal(grid, punctuation) catch _ { return }
  style = any_start_style(10_000, punctuation)
  expect to_horizontal(to_vertical(text, style), punctuation) == text
}

// Each of these joins some of the others into one character, in one order or the other.
const joiners: List<Text> = [
  "",
  "\u{d4e}",
  "क",
  "क्",
  "가",
  "\u{1100}",
  "\u{1161}",
  "\u{16d67}",
  "\u{903}",
  "\u{301}",
  "\u{200d}",
  "\u{fe0f}",
  "🏮",
  "🇯",
  "1",
  " ",
]

test "characters that join their neighbors are refused, or else read back" {
  set_time_limit(120s)
  style = style_of(9)
  var characters = Set<Text>()
  for first in joiners {
    for second in joiners {
      for third in joiners {
        character = "{first}{second}{third}"
        if unicode.grapheme_count(character) != 1 { continue }
        _ = to_vertical(character, style) catch _ { continue }
        characters.add(character)
      }
    }
  }

  // The grid puts each one between the two others, in the same row.
  for character in characters {
    for other in ["क", "가", "🏮", "🇯🇵", "\\《"] {
      text = "{other}\n{character}\n｜{other}《{character}》\n"
      expect to_horizontal(to_vertical(text, style), style.punctuation) == text
    }
  }
}

// This compares with the input's own bytes, which the check on every run doesn't.
test "no code point is dropped: each is refused by both commands, or else kept by both" {
  set_time_limit(120s)
  punctuation = Punctuation.parse("")
  style = any_start_style(9, punctuation)

  // The other planes hold only kanji, private characters and unused codes.
  plane = each(0, 1, 14)
  for code in plane * 0x10000..(plane + 1) * 0x10000 {
    c = Char.of(u32(code)) else continue
    if c is '\n' | '\r' | '\u{c}' | ' ' | '｜' | '《' | '》' | '\\' { continue }
    text = "{c}\n{c}\n"
    grid = to_vertical(text, style) catch _ {
      expect to_horizontal("春\n{c}\n秋\n", punctuation) fails Problem { line: 2, .. }
      continue
    }

    expect to_horizontal(grid, punctuation) == text
    expect to_horizontal("春\n{c}\n秋\n", punctuation) == "春{c}秋\n"
  }
}

// Every character that shows nothing: Unicode's spaces, the ones that it says to ignore, and the
// braille cell that has no dots.
fn invisible_characters() -> List<Char> {
  var characters: List<Char> = ['\u{2800}']
  for property in ["White_Space", "Default_Ignorable_Code_Point"] {
    ranges = unicode.property_ranges(property) else panic("Unicode has this property")
    for range in ranges.chunks(2) {
      for code in range[0]..=range[1] {
        characters.push(Char.of(u32(code)) else panic("none of these is a surrogate"))
      }
    }
  }

  characters
}

test "whatever looks blank is refused by both commands, unless it's one of the two spaces" {
  set_time_limit(120s)
  style = style_of(9)
  before = each("", " ", "\u{3000}", "\u{a0}")
  for c in invisible_characters() {
    if c is '\n' | '\u{c}' | ' ' | '\u{3000}' { continue }
    expect to_vertical("春\n{before}{c}秋\n", style) fails Problem { line: 2, .. }
    expect to_horizontal("春\n{before}{c}秋\n", style.punctuation) fails Problem { line: 2, .. }
  }
}

test "notices, grids and punctuation tables refuse a loose half-width voicing mark" {
  style = style_of(9)
  loose = each("ﾞ", "ﾟ", "祭ﾞ", "･ﾞﾟ")
  expect to_vertical("春\n{loose}\n", style) fails Problem { line: 2, .. }
  expect to_horizontal("春\n{loose}\n", style.punctuation) fails Problem { line: 2, .. }
  expect Punctuation.parse("ｶﾞ ガ\n{loose} ︒\n") fails Problem { line: 2, .. }
}
