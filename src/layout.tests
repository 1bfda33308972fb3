import ./horizontal
import ./tables

// Returns the line's columns as horizontal text, with a slash between them.
fn broken(text: Str, height: Int) -> Text {
  [:line(line)] = horizontal.parse(text) else panic("expected one line")
  no_start = NoStart.parse("、。」ッ", tables.Punctuation.parse(""))
  columns = break_line(line, height, no_start)
  columns.map(pieces => horizontal.write_line(pieces)).join("/")
}

test "columns are filled" {
  expect broken("春夏秋冬祭", 2) == "春夏/秋冬/祭"
  expect broken("春夏秋冬", 4) == "春夏秋冬"
  expect broken("午前10時", 3) == "午前10/時"
}

test "a name moves to the next column whole, and its guide counts toward the height" {
  expect broken("宮司｜山田《やまだ》様", 4) == "宮司/｜山田《やまだ》様"
  expect broken("宮司｜山田《やまだ》様", 5) == "宮司｜山田《やまだ》/様"
}

test "the row between two guides counts only if they share a column" {
  expect broken("｜森《もり》｜林《はやし》", 6) == "｜森《もり》｜林《はやし》"
  expect broken("｜森《もり》｜林《はやし》", each(3, 5)) == "｜森《もり》/｜林《はやし》"
}

test "a forbidden character takes what's before it to the next column" {
  expect broken("春夏秋。冬", 3) == "春夏/秋。冬"
  expect broken("春夏秋。」", 4) == "春夏/秋。」"
  expect broken("春｜森《もり》、", 3) == "春/｜森《もり》、"
  expect broken("春夏｜ッ《つ》", 2) == "春/夏｜ッ《つ》"
}

test "a line that can't be set is refused" {
  expect broken("。春", 9) fails ForbiddenStart {}
  expect broken("春｜林《はやし》。」秋", 2) fails TooTall { start: 1, end: 4, rows: 5 }
}
