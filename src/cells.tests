test "a row is divided by width" {
  expect parse_row("祭12　A   <-5", 1)
    == [:glyph("祭"), :glyph("12"), :blank, :glyph("A"), :blank, :mark(:continues), :glyph("5")]
  expect parse_row("祭 \u{3000} ", 1) == [:glyph("祭")]
}

test "a row that's half a cell out of line is refused" {
  row = each("春 祭", "春5祭", "春AB", "春ｱｲ", "春 5")
  expect parse_row(row, 7) fails Problem {
    line: 7,
    message: "cell 2 from the left: a cell must hold one wide character, two digits, or a narrow character and then a space",
  }
}

expect parse_row("春\t祭", 3) fails Problem { line: 3, message: "U+0009 can't be set in a cell" }

test "any two cells are two wide each, and read back side by side" {
  var samples: List<Cell> = [:blank]
  for text in ["祭", "1", "23", "-", "<", "|", "_", ".", "※", "ｱ", "ｶﾞ", "🇯🇵", " ", "\u{3000}"] {
    samples.push(:glyph(text))
  }

  for mark in Mark.all { samples.push(:mark(mark)) }
  for left in samples {
    for right in samples {
      row = "{left.printed()}{right.printed()}終"
      expect unicode.display_width(row) == 6
      expect parse_row(row, 1) == [left, right, :glyph("終")]
    }
  }
}
