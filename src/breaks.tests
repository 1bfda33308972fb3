import server/scenarios { run_command }
import ./helpers { read_text, text_or_refusal }
import ./main { refused, with_tool }

// ## Page breaks

test "a form feed breaks the page, with or without its own line" {
  expect read_text(each("春\n\u{c}\n秋\n冬", "春\r\n\u{c}秋\r\n冬")) == "春\n［＃改ページ］\n秋冬\n"
  expect read_text("\u{c}\u{c}\n") == "［＃改ページ］\n［＃改ページ］\n"
}

test "blanks that are all that follows a form feed don't indent the page" {
  expect read_text("秋\n祭\n\u{c} \n神\n楽\n\u{c}・ \r\n福\n引\n")
    == "秋祭\n［＃改ページ］\n神楽\n［＃改ページ］\n福引\n"
}

test "a page's first row is a blank line below its form feed, or text after it" {
  expect read_text("秋\n祭\n\u{c} \n\n神\n楽\n\u{c}・・福\n餅・引\n")
    == "秋祭\n［＃改ページ］\n\u{3000}神楽\n［＃改ページ］\n福引\n\u{3000}餅\n"
}

// ## Added breaks

test "a form feed below << gives no page break, and a marked line goes on over it" {
  expect read_text(
    "神か・秋\n楽ぐ・祭\n・ら\n<-\n・ << \n\u{c}・・・直・奉\n・・・会・納\n\u{c}\n協\n賛\n"
  ) == "秋祭\n｜神楽《かぐら》奉納\n直会\n［＃改ページ］\n協賛\n"
  expect read_text("秋\n<<\n\u{c}\n祭") == "秋\n祭\n"
  expect read_text("春\n<-\n<<\n\u{c}夏\n<-\n<<\n\u{c}秋") == "春夏秋\n"
}

test "cells and guides that meet at an added break stay apart" {
  expect read_text("1\n<-\n<<\n\u{c}2") == "1\\2\n"
  expect read_text("木き\n<-\n<<\n\u{c}田た") == "｜木《き》｜田《た》\n"
}

test "[] is a column beside an added break, and a margin isn't" {
  expect read_text("[]\n<<\n\u{c}[]") == "\n\n"
  expect read_text("・・・・秋\n<<\n\u{c}祭・・・・") == "秋\n祭\n"
}

test "a line that goes on into [] ends there, on its own sheet or the next" {
  expect read_text(each("[]・秋\n・・<-", "秋\n<-\n<<\n\u{c}[]")) == "秋\n"
}

test "a line can't go on over my own break, or past the end, even after an added break" {
  expect text_or_refusal("秋\n<-\n<<\n\u{c}\n・・祭\n・・<-{each("", "\n\u{c}\n神")}")
    == "line 6: cell 3 from the left: <- has no column to its left"
}

// ## The refusals of <<

test "<< is refused with anything else on its line" {
  mark = each("<<祭", "祭<<", "<<<", "<< <<", "<-<<", "\t<<", "<<\u{c}", "\u{c}<<", "<<\u{fe00}")
  expect text_or_refusal("秋\n<-\n{mark}\n\u{c}\n神") == "line 3: << has to be alone on its line"
}

test "<< is refused unless a form feed begins the very next line" {
  rest = each("", "\n", "\n\n\u{c}\n神\n楽\n", "\n \u{c}\n神", "\n神\u{c}", "\n<<\n\u{c}\n神")
  expect text_or_refusal("秋\n{each("祭", "<-")}\n<<{rest}")
    == "line 3: the line after << has to begin with a form feed"
}

test "<< is refused beside a sheet that has no column" {
  before = each("\n・\n", "秋\n\u{c}\n")
  expect text_or_refusal("{before}<<\n\u{c}\n祭") == "line 3: the sheet before << has no column"

  after = each("", "\n・\n", "\n\u{c}\n祭\n", "\u{c}祭", "\n<<\n\u{c}祭")
  expect text_or_refusal("秋\n<<\n\u{c}{after}") == "line 2: the sheet after << has no column"
}

test "the lines of an added break are judged before the sheet that it ends" {
  sheet = each("・", "森森")
  expect text_or_refusal("{sheet}\n<<\n祭")
    == "line 2: the line after << has to begin with a form feed"
  expect text_or_refusal("{sheet}\n<<\n\u{c}<<") == "line 3: << has to be alone on its line"
}

test "a misplaced << exits with 1, names its line, and prints nothing" with scenarios {
  with_tool(() => {
    expect run_command("read", input: "秋\n祭\n<<\n\n\u{c}\n神\n楽\n")
      == refused("standard input: line 3: the line after << has to begin with a form feed")
    expect run_command("read", input: "秋\n<<\n\u{c}\n\u{c}\n祭\n")
      == refused("standard input: line 2: the sheet after << has no column")
  })
}
