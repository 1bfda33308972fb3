fn answers_for(glyph: Str) -> (Bool, Bool, Bool) {
  (is_half_width(glyph), is_unmarked(glyph), is_any_kind(glyph))
}

test "the three kinds of digit differ in their widths and marks" {
  expect answers_for(each("0", "9", "15")) == (true, true, true)
  expect answers_for(each("０", "９")) == (false, true, true)
  expect answers_for(each("1\u{fe0f}\u{20e3}", "０\u{fe00}")) == (false, false, true)
  expect answers_for(each("/", ":", "三", "②", "٣")) == (false, false, false)
}
