// Helpers that several test files share. The two models use none of them.
import ./horizontal
import ./notice { Piece }
import ./reading
import ./setting { Style }
import ./sheet_breaks { Width }
import ./tables { NoStart, Punctuation }

// A blank cell is a full-width space, which can't be seen or counted here. So tests draw one as ・,
// and these turn such a drawing into the real grid, and back.
pub fn with_blanks(drawing: Str) -> Text { drawing.replace("・", "\u{3000}") }
pub fn with_dots(grid: Str) -> Text { grid.replace("\u{3000}", "・") }

// Uses both of the built-in tables.
pub fn style_of(height: Int) -> Style {
  punctuation = Punctuation.built_in()
  Style { height, punctuation, no_start: NoStart.built_in(punctuation) }
}

// Lets any character begin a column.
pub fn any_start_style(height: Int, punctuation: Punctuation) -> Style {
  Style { height, punctuation, no_start: NoStart.parse("", punctuation) }
}

pub fn pieces_of(line: Str) -> List<Piece> {
  [:line(pieces)] = horizontal.parse(line) else panic("expected one line")
  pieces
}

pub fn set_text(text: Str, height: Int, width: Width? = none) -> Text {
  with_dots(setting.set_grid(horizontal.parse(text), style_of(height), width))
}

pub fn read_text(drawing: Str) -> Text {
  horizontal.write(reading.read_grid(with_blanks(drawing), Punctuation.built_in()))
}

pub fn text_or_refusal(grid: Str) -> Text {
  read_text(grid) catch problem { "line {problem.line}: {problem.message}" }
}
