import server/scenarios { CommandResult, run_command, write_file }
import ./helpers { pieces_of, set_text, with_blanks }
import ./horizontal
import ./main { with_tool }

// ## What a number is

// Returns the line as horizontal text, with a slash wherever a break would divide no number.
fn parted(text: Str) -> Text {
  line = pieces_of(text)
  var parts = List<Text>(), start = 0
  for end in 1..=line.size {
    if is_divided_at(line, end) { continue }
    parts.push(horizontal.write_line(line[start..end]))
    start = end
  }

  parts.join("/")
}

test "digits of either width and two-digit cells make one number, in any mix" {
  number = each("1234567890", "０１２３４５６７８９", "１0２34５", `20\27`, `1\2`, `10\500`)
  expect parted("金{number}円") == "金/{number}/円"
}

test "a separator is part of a number only between two digits" {
  mark = each(":", ",", ".", "-", "：", "，", "．", "－", "−", "ー")
  expect parted("03{mark}1234{mark}５") == "03{mark}1234{mark}５"
  expect parted("{mark}1{mark}") == "{mark}/1/{mark}"
  expect parted("1{mark}{mark}2") == "1/{mark}/{mark}/2"
  expect parted("1{mark}円{mark}2") == "1/{mark}/円/{mark}/2"
}

test "anything else ends a number" {
  other = each("〜", "‐", "・", "、", ";", " ", "\u{3000}", `\\`, "三", "〇", "②", "٣", "A")
  expect parted("9:30{other}17:00") == "9:30/{other}/17:00"
}

test "a digit or a separator that has a mark isn't part of a number" {
  marked = each("1\u{fe0f}\u{20e3}", "０\u{fe00}", "，\u{fe00}")
  expect parted("３{marked}３") == "３/{marked}/３"
}

test "a word with a guide is never part of a number" {
  expect parted("1｜2《に》3") == "1/｜2《に》/3"
  expect parted("1-｜2《に》-3") == "1/-/｜2《に》/-/3"
  expect parted("1｜-《の》3") == "1/｜-《の》/3"
}

// ## Numbers in a grid

test "a time, a price or a phone number begins the next column" {
  expect set_text("開始は9:30です\n", 5) == """
    9 ・開
    : ・始
    30・は
    で
    す
    ・・<-

    """
  expect set_text("初穂料３，０００円\n御神酒は1.8升\n祭礼の年は20\\27\n", 6) == """
    20・祭・1 ・御・３・初
    27・礼・. ・神・︐・穂
    ・・の・8 ・酒・０・料
    ・・年・升・は・０
    ・・は・・・・・０
    ・・・・・・・・円
    ・・<-・・・<-・・・<-

    """
  expect set_text("電話　03-1234-5678\n", 12) == """
    03・電
    - ・話
    1 ・__
    2
    3
    4
    -
    5
    6
    7
    8
    ・・<-

    """
}

test "a phone number with a Japanese keyboard's dashes moves to the next column whole" {
  text = """
    お問合せ０３−１２３４−５６７８
    お問合せ０３ー１２３４ー５６７８
    神楽の部は午後から第１−−２
    """
  expect set_text(text, 12) == """
    − ・神・０・お・０・お
    ２・楽・３・問・３・問
    ・・の・｜・合・− ・合
    ・・部・１・せ・１・せ
    ・・は・２・・・２
    ・・午・３・・・３
    ・・後・４・・・４
    ・・か・｜・・・−
    ・・ら・５・・・５
    ・・第・６・・・６
    ・・１・７・・・７
    ・・− ・８・・・８
    ・・<-・・・<-・・・<-

    """
}

test "a time is kept whole by a no-start table that doesn't list its colon" with scenarios {
  with_tool(() => {
    write_file("stops.txt", "。\n")
    expect run_command("set --height 4 --no-start stops.txt", input: "朝は9:30\n")
      == CommandResult { stdout: with_blanks("9 ・朝\n: ・は\n30\n・・<-\n") }
  })
}

test "a stop takes the whole number before it to the next column" {
  expect set_text("金1500、米\n", 5) == """
    米・1 ・金
    ・・5
    ・・0
    ・・0
    ・・︑
    ・・<-・<-

    """
}

test "a column may end between two numbers, in kanji numerals, or before a guided digit" {
  expect set_text("9:30〜17:00\n初穂料は三千円\n神楽の部1--2\n神楽の部第1｜2《に》\n", 6) == """
    2 に神・- ・神・円・初・17・9
    ・・楽・2 ・楽・・・穂・: ・:
    ・・の・・・の・・・料・00・30
    ・・部・・・部・・・は・・・〜
    ・・第・・・1 ・・・三
    ・・1 ・・・- ・・・千
    ・・<-・・・<-・・・<-・・・<-

    """
}

test "sheets are filled from the columns that keep numbers whole" {
  expect set_text("案内\n初穂料1500円\n", 4, width: 3)
    == "・・・・案\n・・・・内\n<<\n\u{c}\n円・1 ・初\n・・5 ・穂\n・・0 ・料\n・・0\n・・<-・<-\n"
}

test "a number that a grid divides between columns is read whole" with scenarios {
  with_tool(() => {
    divided = with_blanks("30・開\nで・始\nす・は\n・・9\n・・:\n・・<-\n")
    expect run_command("read", input: divided) == CommandResult { stdout: "開始は9:30です\n" }
  })
}
