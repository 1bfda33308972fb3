// Round trips through both conversions.
import ./helpers { any_start_style, style_of }

// ## From a notice

test "a narrow space isn't lost at the end of a row" {
  style = style_of(4)
  expect to_horizontal(to_vertical("  \n", style), style.punctuation) == "  \n"
}

// Text that could be mistaken for padding, a mark, a guide or markup. All of it can be set.
const awkward: List<Text> = [
  "\n",
  "\n\n",
  "\n［＃改ページ］\n",
  " ",
  "\u{3000}",
  "あ",
  "祭。」",
  "1",
  "23",
  "<-",
  "<<",
  "--",
  "||",
  "__",
  "あ..",
  "あ[]",
  "※",
  "ｶﾞ",
  "🇯🇵",
  "葛\u{e0100}",
  "\\｜",
  "\\《",
  "\\\\",
  "\\［＃改ページ］",
  "あー",
  "｜森《もり》",
  "｜百舌鳥《もず》",
  "｜ 森\u{3000}《\u{3000}も 》",
  "｜20日《ー12》",
  "｜\u{3000}《|》",
]

test "a notice reads back byte for byte" (choices: List<u8>, spare: u8) {
  text = choices.map(choice => awkward[Int(choice) % awkward.size]).join("") + "\n"
  style = style_of(4 + Int(spare) % 12)
  expect to_horizontal(to_vertical(text, style), style.punctuation) == text
}

test "every three awkward texts in a row read back" {
  set_time_limit(120s)
  style = style_of(5)
  for first in awkward {
    for second in awkward {
      text = awkward.map(third => "{first}{second}{third}\n").join("")
      expect to_horizontal(to_vertical(text, style), style.punctuation) == text
    }
  }
}

test "every two awkward texts read back, wherever a sheet ends among them" {
  set_time_limit(120s)
  style = style_of(4)
  width = each(1..=4)
  for above in 0..=4 * width {
    for first in awkward {
      text = awkward.map(second => "{"祭".repeat(above)}{first}{second}\n").join("［＃改ページ］\n")
      expect to_horizontal(to_vertical(text, style, width), style.punctuation) == text
    }
  }
}

// A supplied table may turn any of these into any other.
const awkward_forms: List<Text> = [
  "1",
  "-",
  "|",
  "_",
  ".",
  "\\",
  "｜",
  "《",
  "［",
  "＃",
  "※",
  "ｶﾞ",
  "森",
  "も",
  "︒\u{fe00}",
]

test "awkward text reads back with any two forms swapped" {
  set_time_limit(120s)
  first = each(awkward_forms)
  text = awkward.flat_map(above => awkward.map(below => "{above}{below}\n")).join("")
  for second in awkward_forms.filter(form => form > first) {
    punctuation = Punctuation.parse("{first} {second}\n{second} {first}")
    style = any_start_style(5, punctuation)
    expect to_horizontal(to_vertical(text, style), punctuation) == text
  }
}

// ## From a grid

const scraps: List<Text> = [
  "\n",
  "\n",
  "\n",
  "\u{c}",
  "\u{3000}",
  "\u{3000}",
  "  ",
  " ",
  "祭",
  "あ",
  "1 ",
  "23",
  "<-",
  "--",
  "||",
  "[]",
  "<<",
  "\n<<\n\u{c}",
  "__",
  "..",
  "※",
  "｜",
  "《",
  "［",
  "＃",
  "\\ ",
]

test "any grid is read or refused, and what's read survives being set again" (choices: List<u8>) {
  grid = choices.map(choice => scraps[Int(choice) % scraps.size]).join("")
  punctuation = Punctuation.built_in()
  text = to_horizontal(grid, punctuation) catch _ { return }
  style = any_start_style(10_000, punctuation)
  expect to_horizontal(to_vertical(text, style), punctuation) == text
}
