import ./helpers { set_text }

// ## Columns and pages

test "columns run from right to left, with guides on their right" {
  expect set_text("「例祭」\n｜山田《やまだ》様\n10時", 9) == """
    10・山や﹁
    時・田ま例
    ・・・だ祭
    ・・様・﹂

    """
}

test "a short guide, two guides in a row and the spaces in a name each have their mark" {
  expect set_text("｜百舌鳥《もず》｜薫《かおる》\n\n｜森\u{3000}茂《もり しげる》\n", 20) == """
    森も・・百も
    __り・・舌ず
    茂..・・鳥||
    ・し・・・--
    ・げ・・薫か
    ・る・・・お
    ・・・・・る

    """
}

test "a line that goes on is marked in a row below the page" {
  expect set_text("春夏秋。\n冬", 3) == """
    冬・秋・春
    ・・︒・夏
    ・・・・<-

    """
}

test "a guide's punctuation is turned too" {
  expect set_text("｜麦酒《ビール》", 9) == "麦ビ\n酒｜\n・ル\n"
}

test "an empty line is only marked at the edge of a page" {
  expect set_text("\n春\n\n秋\n\n", 9) == "[]・秋・・・春・[]\n"
  expect set_text("\n", 9) == "[]\n"
  expect set_text("", 9) == ""
}

test "a page break is a form feed" {
  expect set_text("春\n［＃改ページ］\n［＃改ページ］\n秋冬", 9) == "春\n\u{c}\n\u{c}\n秋\n冬\n"
}

// ## What's refused, or kept from the top of a column

test "what can't be set is refused, with its line" {
  expect set_text("春\n［＃改ページ］\n、秋", 9) fails Problem {
    line: 3,
    message: "、 can't begin a column. Put a space before it",
  }

  expect set_text("春｜林《はやし》。", 3) fails Problem {
    line: 1,
    message: "｜林《はやし》。 has to stay in one column, which needs --height 4 or more",
  }

  expect set_text("春﹁", 9) fails Problem {
    line: 1,
    message: "﹁ is the vertical form of 「, and would read back as that",
  }
}

test "a leading wave dash, a tall name in brackets and a vertical stop are refused" {
  expect set_text("秋祭\n［＃改ページ］\n～ご案内～\n", 20) fails Problem {
    line: 3,
    message: "～ can't begin a column. Put a space before it",
  }

  expect set_text("秋祭\n「｜林《はやし》。」\n", 4) fails Problem {
    line: 2,
    message: "｜林《はやし》。」 has to stay in one column, which needs --height 5 or more",
  }

  expect set_text("秋祭\n雨天決行︒\n", 20) fails Problem {
    line: 2,
    message: "︒ is the vertical form of 。, and would read back as that",
  }
}

test "a vertical stop with a variation selector doesn't begin a column" {
  expect set_text("春あ︒\u{fe00}", 2) == "あ・春\n︒\u{fe00}\n・・<-\n"
  expect set_text("あ︒\u{fe00}", 1) fails Problem {
    line: 1,
    message: "あ︒\u{fe00} has to stay in one column, which needs --height 2 or more",
  }
}

// ## Sheets

test "a line of two or three columns moves whole to the next sheet" {
  expect set_text("例大祭\n次第\n10時｜神楽《かぐら》奉納\n直会\n", 5, width: 3) == """
    ・・次・例
    ・・第・大
    ・・・・祭
    <<
    \u{c}
    直・奉・10
    会・納・時
    ・・・・神か
    ・・・・楽ぐ
    ・・・・・ら
    ・・・・<-

    """
  expect set_text("春\n夏秋冬", 1, width: 3) == "・・・・春\n<<\n\u{c}\n冬・秋・夏\n・・<-・<-\n"
}

test "a longer line starts where there's room" {
  expect set_text("案内\n秋の祭を行います。宮司｜山田《やまだ》\n", 4, width: 3) == """
    行・秋・案
    い・の・内
    ま・祭
    ・・を
    <-・<-
    <<
    \u{c}
    ・・山やす
    ・・田ま︒
    ・・・だ宮
    ・・・・司
    ・・・・<-

    """
  expect set_text("祭\n春夏秋冬", 1, width: 4)
    == "秋・夏・春・祭\n<-・<-・<-\n<<\n\u{c}\n・・・・・・冬\n"
}

test "a short line that no sheet can hold starts where there's room" {
  expect set_text("祭\n神輿渡御式\n", 2, width: 2)
    == "神・祭\n輿\n<-\n<<\n\u{c}\n式・渡\n・・御\n・・<-\n"
}

test "my own breaks and empty pages are kept, and an empty line at a sheet's edge is marked" {
  expect set_text("秋\n祭\n［＃改ページ］\n［＃改ページ］\n神\n\n\n楽\n舞\n", 3, width: 2)
    == "祭・秋\n\u{c}\n\u{c}\n[]・神\n<<\n\u{c}\n楽・[]\n<<\n\u{c}\n・・舞\n"
  expect set_text("秋\n\n", 3, width: 3) == "・・[]・秋\n"
  expect set_text("", 3, width: 3) == ""
}
