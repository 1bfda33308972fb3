import unicode
import ./notice { Problem }
import ./tables { NoStart }

fn style_of(height: Int) -> Style {
  punctuation = Punctuation.built_in()
  Style { height, punctuation, no_start: NoStart.built_in(punctuation) }
}

// What the model knows of each word: how it's written, and the cells that it takes in a column,
// with a comma between them. ・ stands for padding.
table Word    | text: Str          | down: Str  | guide: Str = "" | is_forbidden: Bool = false {
  kanji       | "祭"               | "祭"
  letter      | "A"                | "A "
  bracket     | "「"               | "﹁"
  stop        | "。"               | "︒"       | ""              | true
  small_kana  | "ッ"               | "ッ"       | ""              | true
  date        | "10月"             | "10,月"
  long_guide  | "｜森《もり》"     | "森,・"    | "も,り"
  short_guide | "｜百舌鳥《もず》" | "百,舌,鳥" | "も,ず,||"
}

// Rows that can't be parted. Each has a cell of text and a cell of guide.
data Unit { rows: List<Text>, is_guided: Bool, is_forbidden: Bool }

fn units_of(word: Word) -> List<Unit> {
  down = word.down.split(',').list()
  if word.guide == "" {
    return down.map(cell => Unit {
      rows: ["{cell}・"],
      is_guided: false,
      is_forbidden: word.is_forbidden,
    })
  }

  guide = word.guide.split(',').list()
  rows = List.filled_by(down.size, at => "{down[at]}{guide[at]}")
  [Unit { rows, is_guided: true, is_forbidden: false }]
}

fn rows_of(units: [Unit]) -> List<Text> {
  var rows = List<Text>()
  for at, unit in units {
    if at > 0 and unit.is_guided and units[at - 1].is_guided { rows.push("・--") }
    rows.extend(unit.rows)
  }

  rows
}

// Sets one line by trying every end for each column. Returns none if it can't be set.
fn model_grid(units: [Unit], height: Int) -> Text? {
  if units[0].is_forbidden { return none }
  var columns = List<List<Text>>(), rest = units
  while not rest.is_empty() {
    end = try List.filled_by(rest.size, at => at + 1).last_where(size => {
      rows_of(rest[..size]).size <= height and (size == rest.size or not rest[size].is_forbidden)
    })

    columns.insert(0, rows_of(rest[..end]))
    rest = rest[end..]
  }

  var grid = ""
  for at in 0..(try columns.map(rows => rows.size).max()) {
    var row = columns.map(rows => rows.get(at) else "・・").join("")
    while row.ends_with("・") or row.ends_with(" ") { _ = row.pop() }
    grid.add("{row}\n")
  }

  if columns.size > 1 {
    grid.add("・・{List.filled(columns.size - 1, "<-").join("・")}\n")
  }

  grid.replace("・", "\u{3000}")
}

type SmallHeight = Int where 1 <= it <= 12

test "a line is set as the model sets it" (first: Word, more: List<Word>, height: SmallHeight) {
  words = [first] + more
  text = words.map(word => word.text).join("")
  if model_grid(words.flat_map(word => units_of(word)), height) is some(grid) {
    expect to_vertical(text, style_of(height)) == grid
  } else {
    expect to_vertical(text, style_of(height)) fails Problem { line: 1, .. }
  }
}

// Text that could be mistaken for padding, a mark, a guide or markup. All of it can be set.
const awkward: List<Text> = [
  "\n",
  "\n\n",
  "\n［＃改ページ］\n",
  " ",
  "\u{3000}",
  "あ",
  "祭。」",
  "1",
  "23",
  "<-",
  "--",
  "||",
  "__",
  "あ..",
  "あ[]",
  "※",
  "ｶﾞ",
  "🇯🇵",
  "葛\u{e0100}",
  "\\｜",
  "\\《",
  "\\\\",
  "\\［＃改ページ］",
  "あー",
  "｜森《もり》",
  "｜百舌鳥《もず》",
  "｜ 森\u{3000}《\u{3000}も 》",
  "｜20日《ー12》",
  "｜\u{3000}《|》",
]

test "a notice reads back byte for byte" (choices: List<u8>, spare: u8) {
  text = choices.map(choice => awkward[Int(choice) % awkward.size]).join("") + "\n"
  style = style_of(4 + Int(spare) % 12)
  expect to_horizontal(to_vertical(text, style), style.punctuation) == text
}

test "every three awkward texts in a row read back" {
  set_time_limit(120s)
  style = style_of(5)
  for first in awkward {
    for second in awkward {
      text = awkward.map(third => "{first}{second}{third}\n").join("")
      expect to_horizontal(to_vertical(text, style), style.punctuation) == text
    }
  }
}

test "a narrow space isn't lost at the end of a row" {
  style = style_of(4)
  expect to_horizontal(to_vertical("  \n", style), style.punctuation) == "  \n"
}

const scraps: List<Text> = [
  "\n",
  "\n",
  "\n",
  "\u{c}",
  "\u{3000}",
  "\u{3000}",
  "  ",
  " ",
  "祭",
  "あ",
  "1 ",
  "23",
  "<-",
  "--",
  "||",
  "[]",
  "__",
  "..",
  "※",
  "｜",
  "《",
  "［",
  "＃",
  "\\ ",
]

test "any grid is read or refused, and what's read survives being set again" (choices: List<u8>) {
  grid = choices.map(choice => scraps[Int(choice) % scraps.size]).join("")
  punctuation = Punctuation.built_in()
  text = to_horizontal(grid, punctuation) catch _ { return }
  style = Style { height: 10_000, punctuation, no_start: NoStart.parse("", punctuation) }
  expect to_horizontal(to_vertical(text, style), punctuation) == text
}

// Each of these joins some of the others into one character, in one order or the other.
const joiners: List<Text> = [
  "",
  "\u{d4e}",
  "क",
  "क्",
  "가",
  "\u{1100}",
  "\u{1161}",
  "\u{16d67}",
  "\u{903}",
  "\u{301}",
  "\u{200d}",
  "\u{fe0f}",
  "🏮",
  "🇯",
  "1",
  " ",
]

test "characters that join their neighbors are refused, or else read back" {
  set_time_limit(120s)
  style = style_of(9)
  var characters = Set<Text>()
  for first in joiners {
    for second in joiners {
      for third in joiners {
        character = "{first}{second}{third}"
        if unicode.grapheme_count(character) != 1 { continue }
        _ = to_vertical(character, style) catch _ { continue }
        characters.add(character)
      }
    }
  }

  // The grid puts each one between the two others, in the same row.
  for character in characters {
    for other in ["क", "가", "🏮", "🇯🇵", "\\《"] {
      text = "{other}\n{character}\n｜{other}《{character}》\n"
      expect to_horizontal(to_vertical(text, style), style.punctuation) == text
    }
  }
}
