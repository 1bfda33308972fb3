// A word and its guide can't both begin with a digit, in either command.
import unicode
import server/scenarios { CommandResult, run_command }
import ./convert { to_horizontal, to_vertical }
import ./helpers { any_start_style, read_text }
import ./main { refused, with_tool }
import ./notice { Problem }
import ./tables { Punctuation }

test "a word and a guide that both begin with a digit aren't set" with scenarios {
  with_tool(() => {
    expect run_command("set", input: "秋祭\n｜２０年《27》\n")
      == refused("standard input: line 2: a word and its guide can't both begin with a digit")
  })
}

test "a word or its guide may begin with a digit if the other doesn't" with scenarios {
  with_tool(() => {
    lines = "｜20日《はつか》\n｜令和10年《2028》\n"
    columns = "令2 20は\n和0 日つ\n102 \u{3000}か\n年8\n"
    expect run_command("read", input: columns) == CommandResult { stdout: lines }
    expect run_command("set", input: lines) == CommandResult { stdout: columns }
  })
}

test "both commands refuse a word and its guide just when both begin with a digit" {
  punctuation = Punctuation.parse("")
  style = any_start_style(9, punctuation)
  digits =
    "0 1 2 3 4 5 6 7 8 9 ０ １ ２ ３ ４ ５ ６ ７ ８ ９ 20 ０\u{fe00} 1\u{fe0f}\u{20e3}".words()
      .list()
  others = "/ : \u{ff0f} ： A あ ② ٣".words().list()
  for word in digits + others {
    for guide in digits + others {
      text = "秋\n\n金｜{word}の5《{guide}の5》\n"
      row = unicode.pad_end(word, 2) + guide
      grid = "金\u{3000}\u{3000}\u{3000}秋\n{row}\nのの\n5 5\n"
      if digits.has(word) and digits.has(guide) {
        expect to_vertical(text, style) fails Problem { line: 3, .. }
        expect to_horizontal(grid, punctuation) fails Problem { line: 2, .. }
      } else {
        expect to_vertical(text, style) == grid
        expect to_horizontal(grid, punctuation) == text
      }
    }
  }
}

test "the horizontal text decides whether a word and its guide begin with digits" {
  punctuation = Punctuation.parse("1 A\nA 1")
  style = any_start_style(9, punctuation)
  expect to_vertical("｜1《1》\n", style) fails Problem { line: 1, .. }
  expect to_horizontal("A A\n", punctuation) fails Problem { line: 1, .. }
  expect to_vertical("｜A《A》\n", style) == "1 1\n"
  expect to_horizontal("1 1\n", punctuation) == "｜A《A》\n"
}

// ## What's typed across a row

test "a longer number that's typed across a row is refused" with scenarios {
  with_tool(() => {
    expect run_command("read", input: "金\n{each("500", "2027", "１０")}\n円\n") == refused(
      "standard input: line 2: cell 2 from the left: a word and its guide can't both begin with a digit. Type a longer number down the column"
    )
  })
}

test "a number that's typed across a row is read whole if it fits a cell, and otherwise refused" {
  punctuation = Punctuation.built_in()
  var numbers: List<Text> = [""]
  for _ in 0..5 {
    numbers = numbers.flat_map(number => ["0", "9", "０", "９"].map(next => number + next))
    for number in numbers {
      grid = "金\n{number}\n円\n"
      if unicode.display_width(number) <= 2 {
        expect to_horizontal(grid, punctuation) == "金{number}円\n"
      } else {
        expect to_horizontal(grid, punctuation) fails Problem { line: 2, .. }
      }
    }
  }
}

test "a guide of digits on digits is refused where the guide begins, even above its word" {
  expect read_text("春\n\u{c}\n金\n・1\n5 2\n・3") fails Problem {
    line: 4,
    message: "cell 2 from the left: a word and its guide can't both begin with a digit. Type a longer number down the column",
  }
}

test "the rows that README.md warns of are read as words with guides" {
  expect read_text("金き\n500") == "｜金50《き0》\n"
  expect read_text("50%") == "｜50《%》\n"
  expect read_text("50\n%") == "50%\n"
}
