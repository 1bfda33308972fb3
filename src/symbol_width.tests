import server/scenarios { run_command }
import ./cells { Cell, parse_row }
import ./helpers { read_text }
import ./main { refused, with_tool }

// Takes code points as Unicode's EastAsianWidth.txt lists them, such as "00A2..00A3 00AC".
fn characters_in(ranges: Str) -> List<Text> {
  var characters = List<Text>()
  for range in ranges.words() {
    ends = range.split_text("..").map(hex => hex.parse_digits(16) else panic("expected hex"))
    for code in ends[0]..=ends[ends.size - 1] {
      characters.push("{Char.of(u32(code)) else panic("none of these is a surrogate")}")
    }
  }

  characters
}

fn cells_or_refusal(row: Str) -> Text {
  found = parse_row(row, 1) catch problem { return problem.message }
  found.map(cell => cell.printed()).join("/")
}

// ## Symbols that Japanese editors show wide

test "a symbol is one cell, whether or not it's padded" {
  expect parse_row(each("※ ○ 祭", "※○祭"), 1) == [:glyph("※"), :glyph("○"), :glyph("祭")]
  expect parse_row(each("※   祭", "※  祭"), 1) == [:glyph("※"), :blank, :glyph("祭")]
}

test "the parking sign is read without a space after it" {
  expect read_text("🅿・秋\n有・祭") == "秋祭\n🅿有\n"
  expect read_text("¥ ・🄰 ・🅐・🅿・秋\n50・席・組・有・祭\n") == "秋祭\n🅿有\n🅐組\n🄰席\n¥50\n"
}

// All the enclosed letters and numbers that have the width A, with the others of that width in
// their blocks of alphanumerics.
const enclosed_ambiguous = """
  00AE 2460..24E9 24EB..24FF 2776..277F 3248..324F 1F100..1F10A 1F110..1F12D 1F130..1F169
  1F170..1F18D 1F18F..1F190 1F19B..1F1AC
  """

test "every enclosed letter or number of ambiguous width is one cell, with or without its space" {
  pad = each("", " ")
  selector = each("", "\u{fe0e}")
  rest = each("祭", "\u{3000}祭", "  祭", "5", "50", "<-", "※", "🅿祭")
  for character in characters_in(enclosed_ambiguous) {
    sign = character + selector
    expect parse_row("春{sign}{pad}{rest}", 1)
      == [Cell.glyph("春"), Cell.glyph(sign)] + parse_row(rest, 1)
  }
}

// ## Symbols that are narrow everywhere

test "a half-width yen sign that shares a cell with a digit is refused" with scenarios {
  with_tool(() => {
    expect run_command("read", input: "金\n{each("$", "¥")}5\n00\n") == refused(
      "standard input: line 2: cell 1 from the left: a cell must hold one wide character, two digits, or a narrow character and then a space"
    )
  })
}

// All that has the width Na or H, apart from ASCII, and ﾞ, ﾟ and U+FFA0, which can't have a cell.
const narrow_everywhere = """
  00A2..00A3 00A5..00A6 00AC 00AF 20A9 27E6..27ED 2985..2986 FF61..FF9D FFA1..FFBE FFC2..FFC7
  FFCA..FFCF FFD2..FFD7 FFDA..FFDC FFE8..FFEE
  """

test "whatever is narrow even in Japanese editors is read or refused as $ is in its place" {
  set_time_limit(120s)
  neighbors = ["", " ", "  ", "\u{3000}", "5", "50", "祭", "※", "$", "<-", "\u{fe0e}"]
  before = each("", "5", "祭", "※")
  narrow_characters = characters_in(narrow_everywhere)
  for next in neighbors {
    for last in neighbors {
      row = "{before}${next}{last}"
      wanted = cells_or_refusal(row)
      for narrow in narrow_characters {
        expect cells_or_refusal(row.replace("$", narrow)) == wanted.replace("$", narrow)
      }
    }
  }
}
