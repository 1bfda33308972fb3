// The two conversions. Each reads its own output back before returning it, so that a bug stops the
// program and can't change a notice unseen.
import ./horizontal
import ./reading
import ./setting { Style }
import ./sheet_breaks { Width }
import ./tables { Punctuation }

pub fn to_vertical(text: Str, style: Style, width: Width? = none) -> Text {
  claim if succeeds {
    setting.is_setting(result.bytes, horizontal.parse(text), style, width)
  }

  claim if succeeds {
    reading.read_grid(result, style.punctuation) == horizontal.parse(text)
  }

  // Every line that's accepted reads back character for character.
  claim if succeeds {
    horizontal.write(reading.read_grid(result, style.punctuation)).bytes
      == horizontal.with_plain_endings(text.lines())
  }

  blocks = horizontal.parse(text)
  grid = setting.set_grid(blocks, style, width)
  read_back = reading.read_grid(grid, style.punctuation) catch _ { panic("the grid can't be read") }
  if read_back != blocks { panic("the grid reads back as a different notice") }

  grid
}

pub fn to_horizontal(grid: Str, punctuation: Punctuation) -> Text {
  claim if succeeds {
    reading.keeps_all(grid, horizontal.parse(result), punctuation)
  }

  claim if succeeds {
    horizontal.parse(result) == reading.read_grid(grid, punctuation)
  }

  blocks = reading.read_grid(grid, punctuation)
  text = horizontal.write(blocks)
  read_back = horizontal.parse(text) catch _ { panic("the text can't be parsed") }
  if read_back != blocks { panic("the text parses as a different notice") }

  text
}
