// Compares whole grids with those of a slow model, which shares no code with the program.
import ./convert
import ./setting { Style }
import ./sheet_breaks { Width }
import ./tables { NoStart, Punctuation }

// What the model knows of each word: how it's written, and the cells that it takes in a column
// before they're turned, with a comma between them. ・ stands for padding.
table Word     | text: Str          | cells: Str | guide: Str = "" {
  kanji        | "祭"               | "祭"
  letter       | "A"                | "A "
  narrow_space | " "                | ".."
  bracket      | "「"               | "「"
  stop         | "。"               | "。"
  hidden_stop  | "︒\u{fe00}"       | "︒\u{fe00}"
  small_kana   | "ッ"               | "ッ"
  arrow        | "→"                | "→ "
  date         | "10月"             | "10,月"
  year         | "2027年"           | "2 ,0 ,2 ,7 ,年"
  time         | "10:30時"          | "10,: ,30,時"
  wide_digit   | "３"               | "３"
  wide_comma   | "，"               | "，"
  hyphen       | "-"                | "- "
  minus        | "−"                | "− "
  long_vowel   | "ー"               | "ー"
  guided_digit | "｜2《に》"        | "2 "       | "に"
  long_guide   | "｜森《もり》"     | "森,・"    | "も,り"
  short_guide  | "｜百舌鳥《もず》" | "百,舌,鳥" | "も,ず,||"
  turned_guide | "｜「20《→。》"    | "「,20"    | "→ ,。"
}

// The cells that each pair of tables turns, and those that it keeps from the top of a column.
table Tables | turns: Str                | forbids: Str {
  built_in   | "「=﹁,。=︒,，=︐,ー=｜" | "︒,︒\u{fe00},ッ,︐,: ,｜"
  supplied   | "→ =↓ ,。=︒,A =Ａ"       | "︒,︒\u{fe00},↓ ,森,10"
  empty      | ""                        | ""
}

fn Tables.style(self, height: Int) -> Style {
  punctuation = match self {
    :built_in => Punctuation.built_in()
    :supplied => Punctuation.parse("→ ↓\n。 ︒\nA Ａ")
    :empty => Punctuation.parse("")
  }

  no_start = match self {
    :built_in => NoStart.built_in(punctuation)
    :supplied => NoStart.parse("︒ → 森 1", punctuation)
    :empty => NoStart.parse("", punctuation)
  }

  Style { height, punctuation, no_start }
}

fn Tables.turn(self, cell: Str) -> Text {
  @turns.split(',').filter_map(pair => pair.strip_prefix("{cell}=")).first() else cell
}

// Rows that can't be parted. Each has a cell of text and a cell of guide.
// In `shape`, 9 stands for digits, : for what may separate them, and x for anything else.
data Unit { rows: List<Text>, is_guided: Bool, is_forbidden: Bool, shape: Text }

fn shape_of(cell: Str) -> Text {
  if cell.trim().chars.all(c => c is '0'..='9' | '０'..='９') { return "9" }
  if ": , . - ： ， ． － − ー".words().has(cell.trim()) { ":" } else { "x" }
}

fn Tables.unit(self, cells: [Str], guide: [Str]) -> Unit {
  Unit {
    rows: List.filled_by(cells.size, at => @turn(cells[at]) + @turn(guide.get(at) else "・")),
    is_guided: not guide.is_empty(),
    is_forbidden: @forbids.split(',').has(@turn(cells[0])),
    shape: if guide.is_empty() { shape_of(cells[0]) } else { "x" },
  }
}

fn Tables.units_of(self, word: Word) -> List<Unit> {
  cells = word.cells.split(',').list()
  if word.guide == "" { return cells.map(cell => @unit([cell], [])) }
  [@unit(cells, word.guide.split(',').list())]
}

fn rows_of(units: [Unit]) -> List<Text> {
  var rows = List<Text>()
  for at, unit in units {
    if at > 0 and unit.is_guided and units[at - 1].is_guided { rows.push("・--") }
    rows.extend(unit.rows)
  }

  rows
}

data Column { rows: List<Text> = [], continues: Bool = false }

// Sets one line by trying every end for each column. Returns none if it can't be set.
fn model_line(units: [Unit], height: Int) -> List<Column>? {
  if units.is_empty() { return [Column {}] }
  if units[0].is_forbidden { return none }

  // Each number becomes a run of 9s. The first pass misses the second separator of 9:9:9.
  shapes = units.map(unit => unit.shape).join("").replace("9:9", "999").replace("9:9", "999")
  var columns = List<Column>(), rest = units
  while not rest.is_empty() {
    ends = List.filled_by(min(rest.size, height), at => at + 1).filter(size => {
      rows_of(rest[..size]).size <= height and (size == rest.size or not rest[size].is_forbidden)
    })

    done = units.size - rest.size
    whole = ends.filter(size => not shapes[done + size - 1..].starts_with("99"))
    end = try (whole.last() else ends.last())
    columns.push(Column { rows: rows_of(rest[..end]), continues: end < rest.size })
    rest = rest[end..]
  }

  columns
}

// Deals out the columns one at a time.
fn model_page(lines: [List<Column>], width: Width?) -> Text {
  most = width else return model_sheet(lines.flat_map(line => line), 0)
  var filled = List<List<Column>>(), sheet = List<Column>()
  for line in lines {
    moves = line.size is 2 | 3 and line.size > most - sheet.size and line.size <= most
    if moves { filled.push(replace(edit sheet, [])) }
    for one in line {
      if sheet.size == most { filled.push(replace(edit sheet, [])) }
      sheet.push(one)
    }
  }

  filled.push(sheet)
  filled.map(columns => model_sheet(columns, most - columns.size)).join("<<\n\u{c}\n")
}

fn model_sheet(from_right: [Column], missing: Int) -> Text {
  if from_right.is_empty() { return "" }
  var columns = from_right.reversed()
  for edge in [0, columns.size - 1] {
    if columns[edge].rows.is_empty() { columns[edge].rows.push("[]・") }
  }

  var rows = List<Text>()
  while columns.any(one => one.rows.size > rows.size) {
    rows.push(columns.map(one => one.rows.get(rows.size) else "・・").join(""))
  }

  footer = columns.map(one => if one.continues { "<-・" } else { "・・" }).join("")
  if footer.contains("<-") { rows.push(footer) }
  for edit row in rows {
    row.insert(0, "・・".repeat(missing))
    while row.ends_with("・") or row.ends_with(" ") { _ = row.pop() }
  }

  "{rows.join("\n")}\n".replace("・", "\u{3000}")
}

type Line = words(List<Word>) | empty | page_break
type Lines = List<Line> where it.size <= 16
type SmallHeight = Int where 1 <= it <= 12
type SmallWidth = Int where 1 <= it <= 8

// A line that the model can't set has to be refused. It's then left out, so that one such line
// doesn't keep the rest from being compared.
fn compare(lines: [Line], height: Int, tables: Tables, width: Width? = none) {
  style = tables.style(height)
  var text = "", pages: List<List<List<Column>>> = [[]]
  for line in lines {
    if line is :page_break {
      text.add("［＃改ページ］\n")
      pages.push([])
      continue
    }

    words: List<Word> = if line is :words(all) { all } else { [] }
    longer = "{text}{words.map(word => word.text).join("")}\n"
    if model_line(words.flat_map(word => tables.units_of(word)), height) is some(columns) {
      text = longer
      pages[pages.size - 1].push(columns)
    } else {
      expect refused_line(longer, style, width) == longer.lines().size
    }
  }

  grid = pages.map(page => model_page(page, width)).join("\u{c}\n")
  expect convert.to_vertical(text, style, width) == grid
  expect convert.to_horizontal(grid, style.punctuation) == text
}

fn refused_line(text: Str, style: Style, width: Width?) -> Int? {
  _ = convert.to_vertical(text, style, width) catch problem { return problem.line }
  none
}

test "a notice is set as the model sets it" (lines: Lines, height: SmallHeight) {
  for tables in Tables.all { compare(lines, height, tables) }
}

test "a line is set as the model sets it" (words: List<Word>, height: SmallHeight) {
  for tables in Tables.all { compare([:words(words)], height, tables) }
}

test "every three words are set as the model sets them, in short columns" {
  set_time_limit(120s)
  tables = each(Tables.all)
  height = each(1..=5)
  for first in Word.all {
    for second in Word.all {
      compare(Word.all.map(third => Line.words([first, second, third])), height, tables)
    }
  }
}

test "every five parts of numbers are set as the model sets them, in short columns" {
  set_time_limit(120s)
  tables = each(Tables.all)
  height = each(1..=5)
  parts: List<Word> = [:wide_digit, :wide_comma, :hyphen, :date, :stop, :guided_digit]
  var lines: List<List<Word>> = [[]]
  for _ in 0..5 {
    lines = lines.flat_map(words => parts.map(part => words + [part]))
  }

  for some_lines in lines.chunks(6) {
    compare(some_lines.map(words => Line.words(words)), height, tables)
  }
}

test "sheets are filled as the model fills them" (
  lines: Lines,
  height: SmallHeight,
  width: SmallWidth,
) {
  for tables in Tables.all { compare(lines, height, tables, width) }
}

test "every four short lines or page breaks are put on sheets as the model puts them" {
  set_time_limit(120s)
  width = each(1..=6)
  kinds = List.filled_by(6, size => Line.words(List.filled(size, Word.kanji))) + [Line.page_break]
  for first in kinds {
    for second in kinds {
      for third in kinds {
        for fourth in kinds { compare([first, second, third, fourth], 1, :empty, width) }
      }
    }
  }
}
