import ./helpers { read_text, text_or_refusal }

// ## Text and guides

test "guides are told from the main text, and attached to their words" {
  grid = """
    10・山や﹁
    時・田ま例
    ・・・だ祭
    ・・様・﹂
    """
  expect read_text(grid) == "「例祭」\n｜山田《やまだ》様\n10時\n"
}

test "main text that's all kana isn't taken for a guide" {
  expect read_text("神・お\n楽・み\n・・く\n・・じ") == "おみくじ\n神楽\n"
}

test "numbers keep their cells" { expect read_text("1 ・20\n2 ・27") == "20\\27\n1\\2\n" }

test "the grids that README.md warns of read as it says, before and after they're retyped" {
  expect read_text("神お\n楽み\n奉く\n納じ") == "｜神楽奉納《おみくじ》\n"
  expect read_text("神・お\n楽・み\n奉・く\n納・じ") == "おみくじ\n神楽奉納\n"
  expect read_text("百も森も\n舌ず様り\n鳥") == "｜森様《もり》\n｜百舌《もず》鳥\n"
  expect read_text("百も森も\n舌ず・り\n鳥||様") == "｜森《もり》様\n｜百舌鳥《もず》\n"
  expect read_text("秋\n祭\n\n神\n楽") == "秋祭\u{3000}神楽\n"
  expect read_text("秋\n祭\n\u{c}\n神\n楽") == "秋祭\n［＃改ページ］\n神楽\n"
}

// ## Lines

test "a marked column goes on in the next one" {
  expect read_text("冬・秋・春\n・・︒・夏\n・・・・<-") == "春夏秋。\n冬\n"
  expect read_text("秋・・・春\n・・・・\n・・・・<-") == "春秋\n"
}

test "empty lines are kept" {
  expect read_text("[]・秋・・・春・[]") == "\n春\n\n秋\n\n"
  expect read_text("") == ""
}

test "an empty line's mark may be in any row" { expect read_text("・・春\n[]・祭") == "春祭\n\n" }

// ## Mistakes

test "a mistake is reported with its line and cell" {
  expect read_text("春\n\u{c}\n・秋あ\n・祭冬") fails notice.Problem {
    line: 4,
    message: "cell 3 from the left: a guide can't hold 冬. If it's main text, leave a blank column to its left",
  }

  expect read_text("春\n<-") fails notice.Problem {
    line: 2,
    message: "cell 1 from the left: <- has no column to its left",
  }

  expect read_text("秋・春\n・・<-\n・・夏") fails notice.Problem {
    line: 2,
    message: "cell 3 from the left: the mark <- doesn't belong here",
  }
}

test "a touching column that has a kanji is refused at that kanji" {
  expect text_or_refusal("秋\n\u{c}\n神お\n楽守\n・り\n")
    == "line 4: cell 2 from the left: a guide can't hold 守. If it's main text, leave a blank column to its left"
}

test "a mark that means nothing where it stands is refused, and not dropped" {
  expect read_text("出\n席\n[]") fails notice.Problem {
    line: 3,
    message: "cell 1 from the left: the mark [] doesn't belong here",
  }

  expect read_text(each("車カ\n・--", "春\n祭--\n森も", "森も\n・--\n様")) fails notice.Problem {
    line: 2,
    message: "cell 2 from the left: the mark -- doesn't belong here",
  }
}

// ## Blanks and spaces

test "a grid may have margins, wider spacing and ASCII padding" {
  expect read_text("・・・森も・春・・・\n・・・・り・祭") == "春祭\n｜森《もり》\n"
  expect read_text("  森も春\n    り祭  \n\n") == "春祭\n｜森《もり》\n"
}

test "a grid from a Windows editor may have ASCII padding, a wide symbol and a centered word" {
  expect read_text("\u{feff}    み山や※\r\n  湊な  ま雨\r\n    と田だ天\r\n  町")
    == "※雨天\n｜山田《やまだ》\n｜湊《みなと》町\n"
}

test "a blank is a space above text, and padding below it" {
  expect read_text("秋・・\n・・春\n冬\n雪") == "\u{3000}春\n秋\u{3000}冬雪\n"
  expect read_text("春\n  ・秋") == "\u{3000}秋\n春\n"
}

// Each way in which a line of a grid may end, whether or not the grid can then be read.
table LineKind   | text: Str {
  empty          | ""
  form_feed      | "\u{c}"
  form_feeds     | "\u{c}\u{c}"
  first_row      | "\u{c}秋"
  indented_first | "\u{c}・・秋"
  wide           | "秋・祭"
  guided         | "森も"
  narrow         | "1"
  symbol         | "※"
  visible_space  | "__"
  mark           | "・・<-"
  added_break    | "<<"
  out_of_line    | " 秋"
}

test "spaces at the ends of a grid's lines never change what's read, or why it's refused" {
  set_time_limit(120s)
  first = each(LineKind.all)
  ending = each("\n", "\r\n")
  last_ending = each("", ending)
  for second in LineKind.all {
    for third in LineKind.all {
      lines: List<Text> = [first.text, second.text, third.text]
      wanted = text_or_refusal(lines.join(ending) + last_ending)
      for at in 0..lines.size {
        for spaces in [" ", "・", "  ", " ・ "] {
          var padded = copy lines
          padded[at].add(spaces)
          expect text_or_refusal(padded.join(ending) + last_ending) == wanted
        }
      }
    }
  }
}
