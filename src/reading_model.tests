// Types grids as a person might, with the freedoms that README.md and NOTES.md allow, and compares
// what's read with what the typist meant. The typist shares no code with the program.
import ./convert
import ./tables { Punctuation }

// The rows that are typed, and the text that they mean. A slash is between rows, and a comma is
// between a row's text and its guide. ・ stands for a blank cell.
table Phrase     | rows: Str                 | text: Str {
  kanji          | "祭"                      | "祭"
  kana           | "お/み"                   | "おみ"
  variant        | "葛\u{e0100}/か\u{3099}"  | "葛\u{e0100}か\u{3099}"
  narrow         | "A /ｶﾞ/- /< /| /_ /. /[ " | "Aｶﾞ-<|_.["
  padded_symbol  | "※ "                      | "※"
  wide_symbol    | "○"                       | "○"
  turned         | "﹁/｜/︒"                | "「ー。"
  not_turned     | "「/ー/。"                | "「ー。"
  markup         | "︽/￣/》/\\ /﹇/＃"      | "\\《\\｜\\》\\\\\\［＃"
  numbers        | "10/月/5 /日"             | "10月5日"
  split_numbers  | "20/27/年/1 /2 /時"       | "20\\27年1\\2時"
  indented       | "・/・/春"                | "\u{3000}\u{3000}春"
  visible_spaces | "__/.."                   | "\u{3000} "
  long_guide     | "山,や/田,ま/・,だ"       | "｜山田《やまだ》"
  spread_word    | "山,や/・,ま/田,だ"       | "｜山田《やまだ》"
  centered_word  | "・,み/湊,な/・,と"       | "｜湊《みなと》"
  short_guide    | "百,も/舌,ず/鳥,||"       | "｜百舌鳥《もず》"
  low_guide      | "百,||/舌,も/鳥,ず"       | "｜百舌鳥《もず》"
  mixed_guide    | "20,｜/__,12/※ ,m /日,○"  | "｜20\u{3000}※日《ー12m○》"
  text_divides   | "森,も/・,り/の,--/木,き" | "｜森《もり》の｜木《き》"
}

data Row { text: Text = "・", guide: Text = "・" }

fn Phrase.typed_rows(self) -> List<Row> {
  @rows.split('/').map(row => {
    (text, guide) = row.cut(',')
    Row { text, guide: guide else "・" }
  })
}

type Few = Int where 0 <= it <= 2

// What's between a column and the next one on its left. If the line goes on, `<-` may be any way
// below the text. Blank columns are empty lines, except in the middle of a line.
data Gap { continues: Bool, rows_above_mark: Few, blank_pairs: Few, has_extra_blank: Bool }

data Column { first: Phrase, more: List<Phrase>, gap: Gap }

fn Column.phrases(self) -> List<Phrase> { [@first] + @more }

fn Column.typed_rows(self, can_go_on: Bool) -> List<Row> {
  var rows = List<Row>()
  for phrase in @phrases() {
    added = phrase.typed_rows()
    if rows.last() is some(above) and above.guide != "・" and added[0].guide != "・" {
      rows.push(Row { guide: "--" })
    }

    rows.extend(added)
  }

  if @gap.continues and can_go_on {
    rows.grow_by(@gap.rows_above_mark, Row {})
    rows.push(Row { text: "<-" })
  }

  rows
}

data Page {
  columns: List<Column>,
  begins_with_empty_line: Bool,
  ends_with_empty_line: Bool,
  left_margin: Few,
  right_margin: Few,
  bottom_margin: Few,
  added: AddedBreak?,  // The break below the page is typed as an added one, if it may be.
}

// The spaces around `<<`.
data AddedBreak { narrow_before: Few, wide_before: Few, narrow_after: Few, wide_after: Few }

fn AddedBreak.typed_line(self) -> Text {
  before = "・".repeat(@wide_before) + " ".repeat(@narrow_before)
  "{before}<<{" ".repeat(@narrow_after)}{"・".repeat(@wide_after)}"
}

fn Page.has_a_column(self) -> Bool {
  @columns.size > 0 or @begins_with_empty_line or @ends_with_empty_line
}

fn added_below(pages: [Page], at: Int) -> AddedBreak? {
  next = try pages.get(at + 1)
  if pages[at].has_a_column() and next.has_a_column() { pages[at].added } else { none }
}

// A line may go on over an added break that has text on both sides.
fn can_run_over(pages: [Page], at: Int) -> Bool {
  added_below(pages, at) is not none
    and not pages[at].ends_with_empty_line
    and not pages[at + 1].begins_with_empty_line
    and pages[at + 1].columns.size > 0
}

fn Page.meaning(self, runs_over: Bool) -> Text {
  var text = if @begins_with_empty_line { "\n" } else { "" }
  for at, one in @columns {
    for phrase in one.phrases() { text.add(phrase.text) }
    if at == @columns.size - 1 {
      if not (runs_over and one.gap.continues) { text.add("\n") }
    } else if not one.gap.continues {
      text.add("\n".repeat(1 + one.gap.blank_pairs))
    }
  }

  text + if @ends_with_empty_line { "\n" } else { "" }
}

fn Page.typed_lines(self, runs_over: Bool) -> List<Text> {
  columns = List.filled_by(
    @columns.size,
    at => @columns[at].typed_rows(runs_over or at < @columns.size - 1),
  )
  height = columns.map(rows => rows.size).max() else 1
  List.filled_by(height + @bottom_margin, depth => {
    empty_line = if depth == 0 { "[]・" } else { "・・" }
    var from_right: List<Text> = ["・".repeat(@right_margin)]
    if @begins_with_empty_line { from_right.push(empty_line) }
    for at, rows in columns {
      row = rows.get(depth) else Row {}
      from_right.push(row.text + row.guide)
      gap = @columns[at].gap
      blanks = 2 * gap.blank_pairs + (if gap.has_extra_blank { 1 } else { 0 })
      if at < columns.size - 1 { from_right.push("・".repeat(blanks)) }
    }

    if @ends_with_empty_line { from_right.push(empty_line) }
    "・".repeat(@left_margin) + from_right.reversed().join("")
  })
}

// How the typist's editor saves a file.
data Editor {
  has_narrow_blanks: Bool,
  trims_lines: Bool,
  is_windows: Bool,
  has_line_for_form_feed: Bool,
  has_final_newline: Bool,
}

fn Editor.saved(self, pages: [Page]) -> Text {
  var file = if @is_windows { "\u{feff}" } else { "" }
  for number, page in pages {
    if number > 0 { file.add("\u{c}") }
    var lines = page.typed_lines(can_run_over(pages, number))
    if added_below(pages, number) is some(added) { lines.push(added.typed_line()) }
    for at, typed in lines {
      var line = typed.replace("・", if @has_narrow_blanks { "  " } else { "\u{3000}" })
      while @trims_lines and (line.ends_with(" ") or line.ends_with("\u{3000}")) { _ = line.pop() }

      // A form feed with only blanks after it has its own line, so a blank row can't share one.
      is_blank = typed.replace("・", "") == ""
      if number > 0 and at == 0 and (@has_line_for_form_feed or is_blank) { file.add("\n") }
      file.add("{line}\n")
    }
  }

  if not @has_final_newline and file.ends_with("\n") { _ = file.pop() }
  if @is_windows { file.replace("\n", "\r\n") } else { file }
}

fn compare(pages: [Page], editor: Editor) {
  var meant = ""
  for at, page in pages {
    if at > 0 and added_below(pages, at - 1) is none { meant.add("［＃改ページ］\n") }
    meant.add(page.meaning(can_run_over(pages, at)))
  }

  expect convert.to_horizontal(editor.saved(pages), Punctuation.built_in()) == meant
}

test "a typed page is read as it was meant" (page: Page, editor: Editor) { compare([page], editor) }

test "typed pages are read as they were meant" (pages: List<Page>, editor: Editor) {
  compare(pages, editor)
}

test "every phrase is read below and beside every other" (page: Page, gap: Gap, editor: Editor) {
  set_time_limit(120s)
  columns = Phrase.all.flat_map(first => Phrase.all.flat_map(second => [
    Column { first, more: [second], gap },
    Column { first: second, more: [], gap },
  ]))

  compare([Page { ..page, columns }], editor)
}
