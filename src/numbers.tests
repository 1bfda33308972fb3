import ./helpers { pieces_of }
import ./horizontal

// Returns the line as horizontal text, with a slash wherever a break would divide no number.
fn parted(text: Str) -> Text {
  line = pieces_of(text)
  var parts = List<Text>(), start = 0
  for end in 1..=line.size {
    if is_divided_at(line, end) { continue }
    parts.push(horizontal.write_line(line[start..end]))
    start = end
  }

  parts.join("/")
}

test "digits of either width and two-digit cells make one number, in any mix" {
  number = each("1234567890", "０１２３４５６７８９", "１0２34５", `20\27`, `1\2`, `10\500`)
  expect parted("金{number}円") == "金/{number}/円"
}

test "a separator is part of a number only between two digits" {
  mark = each(":", ",", ".", "-", "：", "，", "．", "－", "−", "ー")
  expect parted("03{mark}1234{mark}５") == "03{mark}1234{mark}５"
  expect parted("{mark}1{mark}") == "{mark}/1/{mark}"
  expect parted("1{mark}{mark}2") == "1/{mark}/{mark}/2"
  expect parted("1{mark}円{mark}2") == "1/{mark}/円/{mark}/2"
}

test "anything else ends a number" {
  other = each("〜", "‐", "・", "、", ";", " ", "\u{3000}", `\\`, "三", "〇", "②", "٣", "A")
  expect parted("9:30{other}17:00") == "9:30/{other}/17:00"
}

test "a digit or a separator that has a mark isn't part of a number" {
  marked = each("1\u{fe0f}\u{20e3}", "０\u{fe00}", "，\u{fe00}")
  expect parted("３{marked}３") == "３/{marked}/３"
}

test "a word with a guide is never part of a number" {
  expect parted("1｜2《に》3") == "1/｜2《に》/3"
  expect parted("1-｜2《に》-3") == "1/-/｜2《に》/-/3"
  expect parted("1｜-《の》3") == "1/｜-《の》/3"
}
