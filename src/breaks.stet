// Finds the breaks in a grid's lines. Each form feed ends a sheet. If the line above is `<<`, the
// first one is a break that was added to fit the width. Any other is a page break.
//
// All four refusals of `<<` are here. It has to be alone on its line, just above a form feed, and
// have a column on the sheet before it and on the sheet after it.
import ./cells
import ./notice { Problem }

// A line of a grid, in the order of its parts. A line of `<<` has none of them, since its break is
// made by the form feed below it.
pub data Line {
  added_break_line: Int? = none,  // The line of the `<<`, if this one begins with an added break.
  page_breaks: Size = 0,
  row: Str = "",
}

pub spec fn Line.form_feeds(self) -> Int {
  @page_breaks + (if @added_break_line is none { 0 } else { 1 })
}

// True if a line is `<<` with nothing but spaces around it, for claims.
pub spec fn spells_added_break(line: [u8]) -> Bool {
  row = cells.trimmed(line)
  row.ends_with(cells.added_break.bytes)
    and cells.trimmed(row[..row.size - cells.added_break.size]).is_empty()
}

pub spec fn is_added_at(lines: [Str], index: Int) -> Bool {
  lines.get(index) is some(line) and spells_added_break(line.bytes)
}

// False only for a line of `<<` that has no form feed below it.
pub spec fn has_its_form_feed(lines: [Str], index: Int) -> Bool {
  not is_added_at(lines, index)
    or (lines.get(index + 1) is some(below) and below.starts_with(cells.form_feed))
}

spec fn has_parts(text: [u8], line: Line) -> Bool {
  line.form_feeds() <= text.size
    and every byte in text[..line.form_feeds()] { byte == cells.form_feed[0] }
    and cells.trimmed(text[line.form_feeds()..]) == cells.trimmed(line.row.bytes)
}

pub fn parse_line(lines: [Str], index: Size) -> Line {
  proved require index < lines.size, has_its_form_feed(lines, index - 1)

  claim if succeeds { has_its_form_feed(lines, index) }
  claim if succeeds {
    (result.added_break_line is not none) == is_added_at(lines, index - 1)
  }

  claim if succeeds {
    if is_added_at(lines, index) {
      result == Line {}
    } else {
      has_parts(lines[index].bytes, result)
    }
  }

  // No row of cells holds `<<`, so a line that has it is either an added break or a mistake.
  if lines[index].contains(cells.added_break) {
    check_added_break(lines, index)
    return Line {}
  }

  text = cells.trim_row(lines[index])
  form_feeds = text.bytes.find_where(byte => byte != cells.form_feed[0]) else text.size
  row = text[form_feeds..]
  proof cells.trimmed_rest(lines[index].bytes, form_feeds)
  if form_feeds > 0 and index > 0 and is_added_break(lines[index - 1]) {
    Line { added_break_line: index, page_breaks: form_feeds - 1, row }
  } else {
    Line { page_breaks: form_feeds, row }
  }
}

fn is_added_break(line: Str) -> Bool {
  claim result == spells_added_break(line.bytes)

  before = cells.trim_row(line).strip_suffix(cells.added_break) else return false
  cells.trim_row(before).is_empty()
}

fn check_added_break(lines: [Str], index: Size) {
  require index < lines.size

  line = index + 1
  if not is_added_break(lines[index]) {
    fail Problem { line, message: "<< has to be alone on its line" }
  }

  if not (lines.get(index + 1) is some(below) and below.starts_with(cells.form_feed)) {
    fail Problem { line, message: "the line after << has to begin with a form feed" }
  }
}

// Refuses a sheet that has no column, if there's a `<<` on either of these lines around it.
pub fn check_sheet(column_count: Size, added_above: Int?, added_below: Int?) {
  claim succeeds == (column_count > 0 or (added_above is none and added_below is none))

  if column_count > 0 { return }
  if added_above is some(line) {
    fail Problem { line, message: "the sheet after << has no column" }
  }

  if added_below is some(line) {
    fail Problem { line, message: "the sheet before << has no column" }
  }
}
