// The command line. This is the only module that reads files or prints.
import cli
import io
import system
import ./convert
import ./notice { Problem }
import ./setting { Style }
import ./sheet_breaks { Width }
import ./tables { NoStart, Punctuation }

// Converts Japanese notices between vertical columns and editable horizontal text.
data Options {
  punctuation: cli.File?,  // a table of vertical forms, in place of the built-in one
  command: Command,
}

type Command =
  | set(file: cli.FileOrDash?, SetOptions)  // set horizontal text as a vertical grid
  | read(file: cli.FileOrDash?)             // read a vertical grid as horizontal text

data SetOptions {
  height: Height = 20,  // the most cells in a column
  width: Width?,        // the most columns on a sheet
  no_start: cli.File?,  // the characters that can't begin a column, in place of the built-in ones
}

type Height = Int where it >= 1, "must be at least 1"

Options is cli.Cli { punctuation as "--punctuation FILE", command as "COMMAND" }
SetOptions is cli.Cli { no_start as "--no-start FILE" }

// A mistake in one of the user's files.
data Refusal { source: Text, problem: Problem }

// Reads a file, or standard input if there's none, and passes its text to `parse`.
fn parse_input<T: Owned>(file: cli.File?, parse: fn(Str) -> T fails Problem) -> T {
  source: Text = file?.text() else "standard input"
  bytes = io.reader_or_stdin(file?.path()).read_all()
  parse(decode(bytes)) catch problem { fail Refusal { source, problem } }
}

fn decode(bytes: [u8]) -> Str {
  bytes.utf8() else {
    index = bytes.split('\n').list().find_where(line => line.utf8() is none)
      else panic("invalid UTF-8 is on some line")
    fail Problem { line: index + 1, message: "this isn't UTF-8. Save the file as UTF-8" }
  }
}

fn load_punctuation(file: cli.File?) -> Punctuation {
  if file is not none { return parse_input(file, text => Punctuation.parse(text)) }
  Punctuation.built_in()
}

fn load_no_start(file: cli.File?, punctuation: Punctuation) -> NoStart {
  if file is not none {
    return parse_input(file, text => NoStart.parse(text, punctuation))
  }

  NoStart.built_in(punctuation)
}

fn converted(options: Options) -> Text {
  punctuation = load_punctuation(options.punctuation)
  match options.command {
    :set(file, set_options) => {
      no_start = load_no_start(set_options.no_start, punctuation)
      style = Style { height: set_options.height, punctuation, no_start }
      parse_input(file?.file(), text => convert.to_vertical(text, style, set_options.width))
    }
    :read(file) => parse_input(file?.file(), grid => convert.to_horizontal(grid, punctuation))
  }
}

fn report(exit_code: u8, message: Str) -> u8 {
  io.report(exit_code, "tategaki: {system.unquoted_line(message)}")
}

fn main() -> u8 {
  // A refusal prints nothing, and success means that the whole conversion was printed.
  claim if converted failed _ { io.printed() == "".bytes and result is 1 | 2 }
  claim every converted(_) returned text {
    result == 3 or (result == 0 and io.printed() == text.bytes)
  }

  options = cli.read<Options>("tategaki", reject_repeats: true) catch e { return cli.report(e) }
  output = converted(options) catch e {
    return match e {
      Refusal { source, problem } => report(1, "{source}: line {problem.line}: {problem.message}")
      io.Error(reason) => report(2, "{reason}")
    }
  }

  io.with_stdout(add => add(output)) catch e { return report(3, "the output is incomplete: {e}") }

  0
}
