import ./helpers { pieces_of }
import ./horizontal

// A picture has a column's rows from the top, with a slash between them.
fn picture_of(rows: [Row]) -> Text {
  rows.map(row => "{cells.trim_row(row.text.printed() + row.guide.printed())}").join("/")
}

fn read_picture(picture: Str) -> Text {
  var rows = List<Row>()
  for part in picture.split('/') {
    pair = cells.parse_row(part, 1)
    rows.push(Row { text: pair.get(0) else :blank, guide: pair.get(1) else :blank })
  }

  horizontal.write_line(read_pieces(rows))
}

table Drawing   | text: Str                      | picture: Str {
  number        | "10月"                         | "10/月"
  long_guide    | "｜山田《やまだ》様"           | "山や/田ま/　だ/様"
  short_guide   | "｜百舌鳥《もず》様"           | "百も/舌ず/鳥||/様"
  two_guides    | "｜森《もり》｜茂《しげる》"   | "森も/　り/　--/茂し/　げ/　る"
  space_between | "｜森《もり》　｜茂《しげる》" | "森も/　り//茂し/　げ/　る"
  space_within  | "｜森　茂《もり しげる》"      | "森も/__り/茂../　し/　げ/　る"
  narrow_space  | "春 秋"                        | "春/../秋"
  outer_spaces  | "　祭\u{3000}　"               | "/祭//__"
}

test "a column is drawn and read back" {
  drawing = each(Drawing.all)
  expect picture_of(draw(pieces_of(drawing.text))) == drawing.picture
  expect read_picture(drawing.picture) == drawing.text
}

test "a word may be centered or spread out beside its guide" {
  expect read_picture("　み/湊な/　と") == "｜湊《みなと》"
  expect read_picture("山や/　ま/田だ") == "｜山田《やまだ》"
}

test "a guide needs a word, and holds no kanji" {
  expect read_picture("春//　は/　る") fails Mistake {
    row: 2,
    message: "this guide has no word to its left",
    ..,
  }

  expect read_picture("春は/祭秋") fails Mistake { row: 1, is_in_guide: true, .. }
}

test "a mark in the wrong place is refused" {
  expect read_picture(each("春/祭||", "春/祭<-")) fails Mistake { row: 1, is_in_guide: true, .. }
  expect read_picture(each("春/--", "春は/||る")) fails Mistake { row: 1, is_in_guide: false, .. }
}
