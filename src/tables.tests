test "punctuation is turned and turned back, and other characters are left alone" {
  punctuation = Punctuation.parse("# stops\n。 ︒\n\n、\t︑\n")
  expect punctuation.to_vertical("。") == "︒" and punctuation.to_horizontal("︒") == "。"
  expect punctuation.to_vertical("祭") == "祭" and punctuation.to_horizontal("祭") == "祭"
}

test "a vertical form can only be set if it has a form of its own" {
  punctuation = Punctuation.parse("。 ︒\n→ ↓\n↓ ←\n")
  expect punctuation.to_vertical("︒") is none
  expect punctuation.to_vertical("↓") == "←"
}

test "a punctuation table that couldn't be undone is refused" {
  expect Punctuation.parse("。 ︒\n． ︒") fails Problem {
    line: 2,
    message: "︒ is already the vertical form of 。",
  }

  expect Punctuation.parse("。 ︒\n。 ︑") fails Problem { line: 2, message: "。 is listed twice" }
  expect Punctuation.parse(each("。", "。 ︒ ︑", "。 \u{200b}")) fails Problem { line: 1, .. }
}

test "a character is forbidden in either form, and with a variation selector" {
  no_start = NoStart.parse("# 祭\n、 ︒ッ\n #\n", Punctuation.parse("。 ︒"))
  expect no_start.forbids(each("、", "。", "ッ", "#", "、\u{fe00}"))
  expect not no_start.forbids(each("祭", "ツ", " "))
}

test "the built-in tables are valid" {
  punctuation = Punctuation.built_in()
  no_start = NoStart.built_in(punctuation)
  expect punctuation.to_vertical("「") == "﹁"
  expect no_start.forbids("」") and not no_start.forbids("「")
}

test "a variation selector hides neither form, whichever is listed" {
  no_start = NoStart.parse(each("。", "︒"), Punctuation.parse("。 ︒"))
  expect no_start.forbids(each("。", "。\u{fe00}", "︒\u{fe00}"))
}

test "a character is forbidden if it would be printed as a variant of a listed one" {
  no_start = NoStart.parse(each("。", "︒"), Punctuation.parse("。 ︒\n． ︒\u{fe00}"))
  expect no_start.forbids("．")
}

test "a listed character's vertical form is allowed as text, if it's printed as something else" {
  no_start = NoStart.parse("ー", Punctuation.parse("ー ｜\n｜ ￣"))
  expect not no_start.forbids("｜")
  expect no_start.forbids("｜\u{fe00}")
}
