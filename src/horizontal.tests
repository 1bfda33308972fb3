import server/scenarios { CommandResult, run_command }
import ./convert { to_horizontal, to_vertical }
import ./helpers { style_of, with_blanks }
import ./main { refused, with_tool }

// ## Lines and markup

test "a guide is attached to the word that ｜ starts" {
  name = GuidedWord { word: ["森"], guide: ["も", "り"] }
  expect parse("司｜森《もり》様\n") == [:line([:plain("司"), :guided(name), :plain("様")])]
}

test "empty lines and page breaks are kept" {
  expect parse("祭\n\n［＃改ページ］\n") == [:line([:plain("祭")]), :line([]), :page_break]
}

test "what is parsed is written the same" {
  text = each(
    "",
    "\n",
    "　宮司 ｜山田　太郎《やまだ　たろう》　\n［＃改ページ］\n［＃改ページ］\n",
    "｜葛\u{e0100}城《かつらぎ》｜森《mori》\n",
    "\\《奉納\\》\\｜\\\\500［注］\n\\［＃改ページ］\n",
    "｜\\《《\\》》\n",
  )
  expect write(parse(text)) == text
}

test "Windows line endings, a byte order mark and a missing last newline are accepted" {
  expect write(parse("\u{feff}春\r\n秋")) == "春\n秋\n"
}

test "markup that isn't a whole guide is refused" {
  text =
    each("森《もり》", "｜森", "｜森《もり", "｜《もり》", "｜森《》", "森》", "｜森｜林《もり》")
  expect parse("祭\n{text}") fails Problem { line: 2, .. }
}

test "other mistakes are refused" {
  expect parse("｜森《杜》") fails Problem { message: "a guide can't hold a kanji, such as 杜", .. }
  expect parse("春\t秋") fails Problem { message: "U+0009 can't be set in a cell", .. }
  expect parse(each("\\500", "円\\")) fails Problem {
    message: `a backslash wouldn't read back. Remove the backslash, or write \\ or ￥`,
    ..,
  }

  expect parse(each("［＃改ページ］ ", "春［＃改ページ］", "［＃改丁］")) fails Problem {
    line: 1,
    ..,
  }
}

// ## Two-digit cells and backslashes

fn plain_line(glyphs: [Str]) -> List<Block> { [:line(glyphs.map(text => Piece.plain(text)))] }

test "exactly two digits share a cell" {
  expect parse("10月5日") == plain_line(["10", "月", "5", "日"])
  expect parse("2027") == plain_line(["2", "0", "2", "7"])
  expect parse("9:30") == plain_line(["9", ":", "30"])
  expect parse("１０") == plain_line(["１", "０"])
  expect parse("｜20日《はつか》")
    == [:line([:guided(GuidedWord { word: ["20", "日"], guide: ["は", "つ", "か"] })])]
}

test "a backslash divides digits only where they need it" {
  expect write(plain_line(["20", "27"])) == "20\\27\n"
  expect write(plain_line(["1", "2"])) == "1\\2\n"
  expect write(plain_line(["1", "2", "3", "45"])) == "123\\45\n"
}

test "a backslash that's read back is accepted" with scenarios {
  with_tool(() => {
    lines = "1\\\\500\n20\\27\n1\\2\n10\\500\n\\［＃\n"
    columns = with_blanks(
      "﹇・10・1 ・20・1\n＃・5 ・2 ・27・\\\n・・0 ・・・・・5\n・・0 ・・・・・0\n・・・・・・・・0\n"
    )
    expect run_command("set", input: lines) == CommandResult { stdout: columns }
    expect run_command("read", input: columns) == CommandResult { stdout: lines }
  })
}

test "a backslash that wouldn't be read back is refused" with scenarios {
  with_tool(() => {
    line = each(`お守り1\500`, `1\2\3`, `\［注］`, `｜1\500《ねだん》`, `｜札《1\2\3》`, `\500`)
    expect run_command("set", input: "秋祭\n{line}\n") == refused(
      `standard input: line 2: a backslash wouldn't read back. Remove the backslash, or write \\ or ￥`
    )
  })
}

test "every way to put digits in five cells is kept" {
  line = plain_line(List.filled_by(5, _ => each("1", "23", "日", "\\")))
  expect parse(write(line)) == line
}

test "every short line of digits and markup is refused, or else reads back byte for byte" {
  set_time_limit(120s)
  style = style_of(9)
  (before, after) = each(("", ""), ("｜", "《よみ》"), ("｜札《", "》"))
  var texts: List<Text> = [""]
  for _ in 0..5 {
    texts =
      texts.flat_map(text => ["1", "\\", "｜", "《", "》", "［", "＃"].map(next => text + next))
    for text in texts {
      notice = "秋\n{before}{text}{after}\n"
      grid = to_vertical(notice, style) catch problem {
        expect problem.line == 2
        continue
      }

      expect to_horizontal(grid, style.punctuation) == notice
    }
  }
}

// The claims on parsing don't say which digits share a cell, or which backslashes are needed.
test "every short text of digits and backslashes has the cells that README.md describes" {
  var texts: List<Text> = [""], spelled = Set<List<Text>>()
  for _ in 0..7 {
    texts = texts.flat_map(text => ["1", "2", "\\", "｜", "日"].map(next => text + next))
    for text in texts {
      // If a shorter text had the same cells, this one has a backslash that isn't needed.
      if model_cells(text) is some(glyphs) and not spelled.has(glyphs) {
        spelled.add(glyphs)
        expect parse(text) == plain_line(glyphs.map(one => one[..]))
      } else {
        expect parse(text) fails Problem { line: 1, .. }
      }
    }
  }
}

// Returns none for a text that means nothing.
fn model_cells(text: Str) -> List<Text>? {
  if text == "" { return [] }
  digits = text[..text.bytes.find_where(byte => not byte.is_digit()) else text.size]
  if digits != "" {
    rest = text[digits.size..]
    is_divided = rest.starts_with("\\1") or rest.starts_with("\\2")
    run: List<Text> = if digits.size == 2 { [digits] } else { digits.char_list().map(c => "{c}") }
    return run + try model_cells(if is_divided { rest[1..] } else { rest })
  }

  for markup in ["\\", "｜"] {
    if text.strip_prefix("\\{markup}") is some(rest) { return ["{markup}"] + try model_cells(rest) }
  }

  ["日"] + try model_cells(try text.strip_prefix("日"))
}
