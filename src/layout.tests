import ./helpers { pieces_of }
import ./horizontal
import ./tables

// Returns the line's columns as horizontal text, with a slash between them.
fn broken(text: Str, height: Int, forbidden: Str = "、。」ッ") -> Text {
  line = pieces_of(text)
  no_start = NoStart.parse(forbidden, tables.Punctuation.parse(""))
  columns = break_line(line, height, no_start)
  columns.map(pieces => horizontal.write_line(pieces)).join("/")
}

test "columns are filled" {
  expect broken("春夏秋冬祭", 2) == "春夏/秋冬/祭"
  expect broken("春夏秋冬", 4) == "春夏秋冬"
  expect broken("午前10時", 3) == "午前10/時"
}

test "a name moves to the next column whole, and its guide counts toward the height" {
  expect broken("宮司｜山田《やまだ》様", 4) == "宮司/｜山田《やまだ》様"
  expect broken("宮司｜山田《やまだ》様", 5) == "宮司｜山田《やまだ》/様"
}

test "the row between two guides counts only if they share a column" {
  expect broken("｜森《もり》｜林《はやし》", 6) == "｜森《もり》｜林《はやし》"
  expect broken("｜森《もり》｜林《はやし》", each(3, 5)) == "｜森《もり》/｜林《はやし》"
}

test "a forbidden character takes what's before it to the next column" {
  expect broken("春夏秋。冬", 3) == "春夏/秋。冬"
  expect broken("春夏秋。」", 4) == "春夏/秋。」"
  expect broken("春｜森《もり》、", 3) == "春/｜森《もり》、"
  expect broken("春夏｜ッ《つ》", 2) == "春/夏｜ッ《つ》"
}

test "a number moves to the next column whole, whatever the table says of its separators" {
  forbidden = each("", ":，-")
  expect broken("開始は9:30です", 5, forbidden) == "開始は/9:30です"
  expect broken("初穂料３，０００円", each(6, 7), forbidden) == "初穂料/３，０００円"
  expect broken("電話は03-1234", each(6..=8), forbidden) == "電話は/03-1234"
}

test "a phone number that a column can hold is whole, with any dashes, wherever it starts" {
  dashes = ["-", "－", "−", "ー"]
  (area, exchange, last) = each(("03", "1234", "5678"), ("０３", "１２３４", "５６７８"))
  phone = "{area}{each(dashes)}{exchange}{each(dashes)}{last}"
  forbidden = each("", "ー", "-－−ー")
  for height in 12..=14 {
    for above in 0..=height {
      expect broken("{"祭".repeat(above)}{phone}まで", height, forbidden).contains(phone)
    }
  }
}

test "a column may end just after a number, or between two" {
  expect broken("金1500円", 5) == "金1500/円"
  expect broken("9:30〜17:00", 3) == "9:30/〜/17:00"
  expect broken("第1--2", 3) == "第1-/-2"
}

test "a forbidden character takes the whole number before it" {
  expect broken("金1500、米", 5) == "金/1500、/米"
  expect broken("金｜森《もり》1.8。」", 7) == "金｜森《もり》/1.8。」"
}

test "a number whose first digit is forbidden takes what's before it" {
  expect broken("料は金1500円", 5, forbidden: "1") == "料は/金1500/円"
  expect broken("料は金、1500", 6, forbidden: "1、") == "料は/金、1500"
}

test "a number that no column can hold begins a column, and is divided and not refused" {
  expect broken("金15000円", 4) == "金/1500/0円"
  expect broken("金1500、米", 4) == "金/150/0、米"
  expect broken("料金1500円", 4, forbidden: "1") == "料/金150/0円"
  expect broken("３，０００", 1) == "３/，/０/０/０"
  expect broken("１２３，４５", 3, forbidden: "，") == "１２/３，４/５"
  expect broken("電話０３−１２３４−５６", 7) == "電話/０３−１２３４/−５６"
  expect broken("電話０３ー１２３４ー５６", 7, forbidden: "ー") == "電話/０３ー１２３/４ー５６"
}

test "the number after one that's divided is still kept whole" {
  expect broken("１２３４５円1.8升", 4) == "１２３４/５円/1.8升"
}

test "a line that can't be set is refused" {
  expect broken("。春", 9) fails ForbiddenStart {}
  expect broken("春｜林《はやし》。」秋", 2) fails TooTall { start: 1, end: 4, rows: 5 }
  expect broken("1500。」", 2) fails TooTall { start: 3, end: 6, rows: 3 }
}
