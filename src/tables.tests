import server/scenarios { CommandResult, run_command, write_file }
import ./helpers { with_blanks }
import ./main { refused, with_tool }

// Returns every character that passes the test, in the order of their code points.
fn characters_where(passes: fn(Str) -> Bool) -> Text {
  var found = ""
  for code in 0..=0x10ffff {
    if Char.of(u32(code)) is some(c) and passes("{c}") { found.push_char(c) }
  }

  found
}

// ## A table's lines

// Each of these ends a line in Unicode, and so in some editor.
const line_endings: List<Text> = [
  "\n",
  "\r\n",
  "\r",
  "\u{b}",
  "\u{c}",
  "\u{85}",
  "\u{2028}",
  "\u{2029}",
]

test "a table has the same entries and line numbers, however its lines end" {
  first = each(line_endings)
  later = each(line_endings)
  text = "{each("", "\u{feff}")}# 春秋{first}。 ︒{later}# 夏冬{later}{later}、 ︑{later}"
  punctuation = Punctuation.parse(text)
  expect punctuation.verticals.keys() == ["。", "、"]
  expect NoStart.parse(text, punctuation).listed == Set.of<Text>(["。", "︒", "、", "︑"])
  expect Punctuation.parse("{text}\u{200b}") fails Problem { line: 6, .. }
  expect NoStart.parse("{text}\u{200b}", punctuation) fails Problem { line: 6, .. }
}

test "a table whose lines end with CR alone is obeyed" with scenarios {
  with_tool(() => {
    write_file("forms", "# forms\r。 ︒\r")
    write_file("starts", "# stops\r。\r")
    expect run_command("set --height 2 --punctuation forms --no-start starts", input: "春夏。")
      == CommandResult { stdout: "夏\u{3000}春\n︒\n\u{3000}\u{3000}<-\n" }
  })
}

// ## The punctuation table

test "punctuation is turned and turned back, and other characters are left alone" {
  punctuation = Punctuation.parse("# stops\n。 ︒\n\n、\t︑\n")
  expect punctuation.to_vertical("。") == "︒" and punctuation.to_horizontal("︒") == "。"
  expect punctuation.to_vertical("祭") == "祭" and punctuation.to_horizontal("祭") == "祭"
}

test "a vertical form can only be set if it has a form of its own" {
  punctuation = Punctuation.parse("。 ︒\n→ ↓\n↓ ←\n")
  expect punctuation.to_vertical("︒") is none
  expect punctuation.to_vertical("↓") == "←"
}

test "a punctuation table that couldn't be undone is refused" {
  expect Punctuation.parse("。 ︒\n． ︒") fails Problem {
    line: 2,
    message: "︒ is already the vertical form of 。",
  }

  expect Punctuation.parse("。 ︒\n。 ︑") fails Problem { line: 2, message: "。 is listed twice" }
  expect Punctuation.parse(each("。", "。 ︒ ︑", "。 \u{200b}")) fails Problem { line: 1, .. }
}

test "read also refuses a table that gives two characters one vertical form" with scenarios {
  with_tool(() => {
    write_file("forms.txt", "# stops\n。 ︒\n． ︒\n")
    expect run_command("read --punctuation forms.txt", input: "秋\n︒\n")
      == refused("forms.txt: line 3: ︒ is already the vertical form of 。")
  })
}

// ## A forbidden character's two forms

test "a character is forbidden in either form, and with a variation selector" {
  no_start = NoStart.parse("# 祭\n、 ︒ッ\n #\n", Punctuation.parse("。 ︒"))
  expect no_start.forbids(each("、", "。", "ッ", "#", "、\u{fe00}"))
  expect not no_start.forbids(each("祭", "ツ", " "))
}

test "a variation selector hides neither form, whichever is listed" {
  no_start = NoStart.parse(each("。", "︒"), Punctuation.parse("。 ︒"))
  expect no_start.forbids(each("。", "。\u{fe00}", "︒\u{fe00}"))
}

test "a character is forbidden if it would be printed as a variant of a listed one" {
  no_start = NoStart.parse(each("。", "︒"), Punctuation.parse("。 ︒\n． ︒\u{fe00}"))
  expect no_start.forbids("．")
}

test "a listed character's vertical form is allowed as text, if it's printed as something else" {
  no_start = NoStart.parse("ー", Punctuation.parse("ー ｜\n｜ ￣"))
  expect not no_start.forbids("｜")
  expect no_start.forbids("｜\u{fe00}")
}

// ## A forbidden character's spellings

test "each of the four spellings that an entry lists forbids a glyph that the others don't" {
  punctuation = Punctuation.parse("． 。\u{fe00}")
  (entry, written) =
    each(("。\u{fe00}", "．"), ("ゝ\u{3099}", "ゝ"), ("ゝ\u{3099}", "ゞ"), ("ゞ", "ゝ\u{3099}"))
  expect NoStart.parse(entry, punctuation).forbids(written)
}

// The ways in which a file may hold a character: alone, decomposed, or with a mark after it.
fn spellings_of(character: Str) -> List<Text> {
  marks = ["", "\u{fe00}", "\u{fe0f}", "\u{e0100}", "\u{3099}", "\u{309a}", "\u{200d}"]
  [unicode.nfd(character)] + marks.map(mark => "{character}{mark}")
}

test "a listed character is forbidden, however the table and the notice spell it" {
  punctuation = Punctuation.parse("。 ︒")
  character = each("。", "︒", "?", "ｰ", "ゖ", "ゝ", "ゞ", "ヾ", "葛")
  separator = each("", " ", "\n")
  for listed in spellings_of(character) {
    no_start = NoStart.parse(["ッ", listed[..], "ャ"].join(separator), punctuation)
    for written in spellings_of(punctuation.to_horizontal(character)) {
      expect no_start.forbids(written)
    }

    expect no_start.forbids("ッ") and no_start.forbids("ャ")
    expect not ["祭", "け", "ツ", "、", " "].any(other => no_start.forbids(other))
  }
}

test "listing a voiced kana doesn't forbid the unvoiced one" {
  expect not NoStart.parse("ヴ", Punctuation.parse("")).forbids("ウ")
}

test "every listed character that decomposes is forbidden, whatever marks follow it" {
  set_time_limit(120s)
  punctuation = Punctuation.parse("")
  for c in characters_where(text => unicode.nfd(text) != text and glyph.fits_a_cell(text)).chars {
    no_start = NoStart.parse("{c}", punctuation)
    for marks in ["", "\u{fe00}", "\u{301}", "ﾞ", "\u{3099}\u{309a}\u{301}\u{fe0f}\u{e0100}"] {
      expect no_start.forbids("{c}{marks}") and no_start.forbids(unicode.nfd("{c}") + marks)
    }
  }
}

test "a character that the no-start table lists with a mark doesn't begin a column" with scenarios {
  with_tool(() => {
    write_file("starts", "‼\u{fe0f}\nｯｰﾞ\nゕゖ\u{3099}\u{309a}゛゜\nゝゝ\u{3099}\n")
    last = each("‼", "ｰ", "ゖ", "ゞ")
    expect run_command("set --height 2 --no-start starts", input: "春夏{last}").stdout
      == "夏\u{3000}春\n{last}\n\u{3000}\u{3000}<-\n"
  })
}

test "a listed ゞ doesn't begin a column when it's decomposed and has a mark" with scenarios {
  with_tool(() => {
    write_file("starts", "ゞ\n")
    last = "ゝ\u{3099}\u{fe00}"
    expect run_command("set --height 2 --no-start starts", input: "春夏{last}")
      == CommandResult { stdout: "夏\u{3000}春\n{last}\n\u{3000}\u{3000}<-\n" }
  })
}

// ## Half-width voicing marks in a no-start table

test "a word processor's no-start list works as pasted" with scenarios {
  with_tool(() => {
    list =
      "!%),.:;?]}¢°’”‰′\u{2033}℃、。々〉》」』】〕゛゜ゝゞ・ヽヾ！％），．：；？］\u{ff5d}｡｣､･ﾞﾟ￠"
    write_file("starts", "{list}\n")
    expect run_command("set --height 2 --no-start starts", input: "秋祭･神楽\n")
      == CommandResult { stdout: with_blanks("神・祭・秋\n楽・･\n・・<-・<-\n") }
  })
}

test "loose half-width voicing marks in a no-start list forbid nothing" with scenarios {
  with_tool(() => {
    write_file("starts", "ﾞ 。\nﾟﾞ\n")
    expect run_command("set --height 2 --no-start starts", input: "秋祭ｶﾞ楽。\n")
      == CommandResult { stdout: with_blanks("楽・ｶﾞ・秋\n︒・・・祭\n・・<-・<-\n") }
  })
}

test "half-width voicing marks anywhere in a no-start table don't change what it forbids" {
  punctuation = Punctuation.parse("。 ︒")
  entries: List<Text> = ["。", "･", "ﾊ", "?", "ゝ\u{3099}", "‼\u{fe0f}", "🇯🇵"]
  marks = each("ﾞ", "ﾟ", "ﾞﾟ", "ﾟﾞﾞﾟﾟ")
  separator = each("", " ", "\u{3000}", "\t", "\n", "\r\n")
  for first in entries {
    for second in entries {
      text = "{first}{separator}{second}\n"
      for count in 0..=text.char_count() {
        before = text.first_chars(count)
        no_start = NoStart.parse("{before}{marks}{text[before.size..]}", punctuation)
        for written in entries + ["ｶ", "ｶﾞ", "ﾋﾟ", "゛", "゜", " ", "\u{3000}"] {
          expect no_start.forbids(written) == (written == first or written == second)
        }

        expect no_start.forbids("ﾊﾟ") == no_start.forbids("ﾊ")
        expect no_start.forbids("ゞ") == no_start.forbids("ゝ\u{3099}")
      }
    }
  }
}

test "a # after a half-width voicing mark is an entry, and not a comment" {
  no_start = NoStart.parse("ﾞ#。\n#ﾞ祭\n", Punctuation.parse(""))
  expect no_start.forbids("#") and no_start.forbids("。") and not no_start.forbids("祭")
}

// ## The built-in tables

test "the built-in tables are valid" {
  punctuation = Punctuation.built_in()
  no_start = NoStart.built_in(punctuation)
  expect punctuation.to_vertical("「") == "﹁"
  expect no_start.forbids("」") and not no_start.forbids("「")
}

test "the built-in punctuation table turns these characters, and no others" {
  set_time_limit(120s)

  // The vertical forms look alike, so they're given by their places in Unicode's charts. Each run
  // of characters has its forms at consecutive code points.
  runs: List<(Str, u32)> = [
    ("，、。：；", 0xfe10),
    ("〖〗…", 0xfe17),
    ("‥―", 0xfe30),
    ("＿", 0xfe33),
    ("（）\u{ff5b}\u{ff5d}〔〕【】《》〈〉「」『』", 0xfe35),
    ("［］", 0xfe47),
    ("ー", 0xff5c),
    ("｜", 0xffe3),
  ]

  punctuation = Punctuation.built_in()
  for (characters, first_form) in runs {
    for offset, across in characters.char_list() {
      down = Char.of(first_form + u32(offset)) else panic("each form is a character")
      expect punctuation.to_vertical("{across}") == "{down}"
      expect punctuation.to_horizontal("{down}") == "{across}"
    }
  }

  turned = characters_where(text => punctuation.to_vertical(text) is some(down) and down != text)
  expect turned.char_list() == runs.flat_map(run => run.0.char_list()).sorted()
}

test "the built-in no-start table forbids these characters, and no others" {
  set_time_limit(120s)

  stops = "、。，．：；！？‼⁇⁈⁉,.:;!?｡､"
  closers = "）］\u{ff5d}〕】〗〙〉》」』\u{301f}’”)]}｣"
  lengtheners = "ーｰ〜～"
  repeaters = "々〻ゝゞヽヾ"
  voicing_marks = "゛゜"
  small_kana = "ぁぃぅぇぉっゃゅょゎゕゖァィゥェォッャュョヮヵヶｧｨｩｪｫｯｬｭｮ"
  wanted = "{stops}{closers}{lengtheners}{repeaters}{voicing_marks}{small_kana}"

  punctuation = Punctuation.built_in()
  no_start = NoStart.built_in(punctuation)
  expect characters_where(text => no_start.forbids(text)).char_list() == wanted.char_list().sorted()
  for across in wanted.chars {
    down = punctuation.to_vertical("{across}") else panic("each can be set")
    expect no_start.forbids("{across}\u{fe00}") and no_start.forbids("{down}\u{fe00}")
  }
}
