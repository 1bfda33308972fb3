// These tests run the real main on a simulated machine, and are about the command line itself. One
// that runs it to show some other rule is in the file for that rule's subject.
import server/scenarios { CommandResult, run_command, write_file }
import ./helpers { with_blanks }

const text = "｜森《もり》様。\n［＃改ページ］\n10時\n"
const grid = "森も\n\u{3000}り\n様\n︒\n\u{c}\n10\n時\n"

pub fn with_tool(scene: fn()) {
  scenarios.run(main, autostart: false, files: [("text", text), ("grid", grid)], scene)
}

pub fn refused(message: Str) -> CommandResult {
  CommandResult { exit_code: 1, stderr: "tategaki: {message}\n" }
}

fn expect_refused_option(command: Str, message: Str) {
  ran = run_command(command, input: "秋祭。\n")
  expect ran.exit_code == 2 and ran.stdout == "" and ran.stderr.contains(message)
}

// ## Commands and options

test "each command takes a file or standard input" with scenarios {
  with_tool(() => {
    expect run_command("set text") == CommandResult { stdout: grid }
    expect run_command("set", input: text) == CommandResult { stdout: grid }
    expect run_command("read grid") == CommandResult { stdout: text }
    expect run_command("read -", input: grid) == CommandResult { stdout: text }
  })
}

test "a column has 20 cells unless --height says otherwise" with scenarios {
  with_tool(() => {
    expect run_command("set", input: "祭".repeat(20)).stdout == "祭\n".repeat(20)
    expect run_command("set", input: "祭".repeat(21)).stdout.ends_with("<-\n")
    expect run_command("set --height 1", input: "春秋").stdout
      == "秋\u{3000}春\n\u{3000}\u{3000}<-\n"
    expect run_command("set --height 9223372036854775807", input: "春秋").stdout == "春\n秋\n"
  })
}

test "--width fits a notice onto sheets, which are read with no option" with scenarios {
  with_tool(() => {
    sheets = "秋\n<-\n<<\n\u{c}\n祭\n"
    expect run_command("set --height 1 --width 1", input: "秋祭\n")
      == CommandResult { stdout: sheets }
    expect run_command("read", input: sheets) == CommandResult { stdout: "秋祭\n" }
    expect run_command("set --width 200", input: "秋").stdout == "\u{3000}".repeat(398) + "秋\n"
  })
}

test "a page has no limit on its columns without --width" with scenarios {
  with_tool(() => {
    expect run_command("set", input: "秋\n".repeat(201)).stdout == "秋\u{3000}".repeat(200) + "秋\n"
  })
}

test "supplied tables replace the built-in ones" with scenarios {
  with_tool(() => {
    write_file("forms", "→ ↓\n")
    write_file("starts", "秋\n")
    expect run_command("set --punctuation forms", input: "→。").stdout == "↓\n。\n"
    expect run_command("read --punctuation forms", input: "↓\n︒\n").stdout == "→︒\n"
    expect run_command("set --height 2 --no-start starts", input: "。夏秋").stdout
      == "夏\u{3000}︒\n秋\n\u{3000}\u{3000}<-\n"
  })
}

test "both tables and the notice may be files at once" with scenarios {
  with_tool(() => {
    write_file("forms.txt", "# arrows\n→ ↓\n↓ ←\n")
    write_file("starts.txt", "←\n")
    write_file("notice.txt", "駅→社↓。\n")
    expect run_command("set --height 3 --punctuation forms.txt --no-start starts.txt notice.txt")
      == CommandResult { stdout: with_blanks("社・駅\n← ・↓\n。\n・・<-\n") }
  })
}

test "each option may be given once, and a table may have no entries" with scenarios {
  with_tool(() => {
    write_file("empty", each("", "# no entries\n"))
    line = "--punctuation empty set --height 2 --width 2 --no-start empty"
    expect run_command(line, input: "秋祭。\n")
      == CommandResult { stdout: with_blanks("。・秋\n・・祭\n・・<-\n") }
  })
}

// ## Refusals and their exit codes

test "a mistake exits with 1, names its file and line, and prints no notice" with scenarios {
  with_tool(() => {
    write_file("forms", "# forms\n→\n")
    expect run_command("set text --punctuation forms")
      == refused("forms: line 2: expected a character and its vertical form")
    expect run_command("set", input: "春\n。")
      == refused("standard input: line 2: 。 can't begin a column. Put a space before it")
    expect run_command("read", input: [0x41, 0x0a, 0x8d, 0xd5])
      == refused("standard input: line 2: this isn't UTF-8. Save the file as UTF-8")
  })
}

test "a missing file or a wrong option exits with 2" with scenarios {
  with_tool(() => {
    expect run_command("read x")
      == CommandResult { exit_code: 2, stderr: "tategaki: \"x\": no such file or folder\n" }
    expect run_command("set text --height 0").exit_code == 2
    expect run_command("").exit_code == 2
  })
}

test "a width that isn't a whole number from 1 to 200 exits with 2" with scenarios {
  with_tool(() => {
    width = each("0", "201", "-1", "2.5", "1e1", "３", "wide", "99999999999999999999", "")
    ran = run_command("set --width {width}", input: "秋祭\n")
    expect ran.exit_code == 2 and ran.stdout == "" and ran.stderr.contains("--width")
  })
}

test "a second table doesn't replace the first" with scenarios {
  with_tool(() => {
    write_file("usual.txt", "、。\n")
    write_file("extra.txt", "％\n")
    write_file("stops.txt", "。 ︒\n")
    write_file("commas.txt", "、 ︑\n")
    expect_refused_option(
      "set --height 2 --no-start usual.txt --no-start extra.txt",
      "--no-start was given twice",
    )
    expect_refused_option(
      "--punctuation stops.txt read --punctuation commas.txt",
      "--punctuation was given twice",
    )
  })
}

test "an option that's given twice is refused, however and wherever it's written" with scenarios {
  with_tool(() => {
    write_file("9", "")
    option = each("--height", "--width", "--no-start", "--punctuation")
    command = each("set", "read")
    (first, second) = ("{option}{each(" ", "=")}9", "{option}{each(" ", "=")}9")
    line = each(
      "{command} {first} {second}",
      "{command} {first} text {second}",
      "{first} {command} {second}",
      "{first} {second} {command}",
    )

    // The other three are only options after `set`.
    is_known = option == "--punctuation" or line.starts_with("set")
    message = if is_known { "{option} was given twice" } else { "unknown option {option}" }
    expect_refused_option(line, message)
  })
}
