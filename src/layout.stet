// Decides where a line breaks into columns.
part proofs/layout

import ./column { height_of }
import ./notice { Piece }
import ./numbers
import ./tables { NoStart }

// The pieces in start..end have to share a column, and need this many rows.
pub data TooTall { start: Int, end: Int, rows: Int }

// The line's own first character is one that can't begin a column.
pub data ForbiddenStart {}

fn can_start(piece: Piece, no_start: NoStart) -> Bool { not no_start.forbids(piece.first_glyph()) }

// True if a column could hold just line[start..end], as far as its height and the next column's
// first character go.
spec fn may_end(line: [Piece], start: Int, end: Int, height: Int, no_start: NoStart) -> Bool {
  0 <= start < end <= line.size
    and height_of(line[start..end]) <= height
    and (end == line.size or not no_start.forbids(line[end].first_glyph()))
}

// True if it's the last place where the column may end, whether or not that divides a number.
spec fn is_last_end(line: [Piece], start: Int, end: Int, height: Int, no_start: NoStart) -> Bool {
  may_end(line, start, end, height, no_start)
    and every later in end + 1..=line.size { not may_end(line, start, later, height, no_start) }
}

// True if it's the last of those places that divides no number, or the last of all if each does.
spec fn is_best_end(line: [Piece], start: Int, end: Int, height: Int, no_start: NoStart) -> Bool {
  may_end(line, start, end, height, no_start) and every other in start + 1..=line.size {
    if may_end(line, start, other, height, no_start) {
      if numbers.is_inside(line, end) {
        other <= end and numbers.is_inside(line, other)
      } else {
        other <= end or numbers.is_inside(line, other)
      }
    }
  }
}

// How many pieces the first `count` columns hold.
spec fn offset(columns: [List<Piece>], count: Int) -> Int {
  columns.first_items(count).flat_map(pieces => pieces).size
}

// True if each of the first columns of a line ends at the best place.
pub spec fn ends_well(
  columns: [List<Piece>],
  line: [Piece],
  height: Int,
  no_start: NoStart,
) -> Bool {
  every at in 0..columns.size {
    is_best_end(line, offset(columns, at), offset(columns, at + 1), height, no_start)
  }
}

// Fills each column as far as the rules allow. An empty line has no columns.
pub fn break_line(line: [Piece], height: Int, no_start: NoStart) -> List<List<Piece>> {
  // Nothing is lost, repeated or reordered, and each guided word is whole in one column.
  claim if succeeds { result.flat_map(pieces => pieces) == line }
  claim if succeeds {
    every pieces in result {
      pieces.size > 0
        and height_of(pieces) <= height
        and not no_start.forbids(pieces[0].first_glyph())
    }
  }

  claim if succeeds { ends_well(result, line, height, no_start) }

  claim if fails ForbiddenStart(_) { line.size > 0 and no_start.forbids(line[0].first_glyph()) }
  claim if fails TooTall(run) { is_too_tall(run, line, height, no_start) }

  if line.first() is some(first) and not can_start(first, no_start) { fail ForbiddenStart {} }

  var columns = List<List<Piece>>(), start = 0
  while start < line.size {
    // The columns so far hold exactly the part of the line that's done.
    invariant 0 <= start <= line.size and columns.flat_map(pieces => pieces) == line[..start]
    invariant start == line.size or can_start(line[start], no_start)

    // Where a column ends depends only on where it begins, so no later one can spoil it.
    invariant ends_well(columns, line, height, no_start)

    end = column_end(line, start, height, no_start)
    proof one_more_column(columns, line, start, end, height, no_start)
    columns.push(copy line[start..end])
    start = end
  }

  columns
}

// True if no column may begin inside the run, and the run by itself overflows a column.
pub spec fn is_too_tall(run: TooTall, line: [Piece], height: Int, no_start: NoStart) -> Bool {
  0 <= run.start < run.end <= line.size
    and run.rows == height_of(line[run.start..run.end])
    and run.rows > height
    and every at in run.start + 1..run.end { no_start.forbids(line[at].first_glyph()) }
}

// Returns where the column that begins at `start` ends.
fn column_end(line: [Piece], start: Int, height: Int, no_start: NoStart) -> Int {
  require 0 <= start < line.size

  claim if succeeds { is_best_end(line, start, result, height, no_start) }
  claim if fails TooTall(run) { is_too_tall(run, line, height, no_start) }

  last = last_end(line, start, height, no_start)
  proof shorter_runs_fit(line, start, last)
  before_number(line, start, last, no_start)
}

// Returns the last place where the column that begins at `start` may end, even inside a number.
fn last_end(line: [Piece], start: Int, height: Int, no_start: NoStart) -> Int {
  require 0 <= start < line.size

  claim if succeeds { is_last_end(line, start, result, height, no_start) }
  claim if fails TooTall(run) { is_too_tall(run, line, height, no_start) }

  var rows = 0, end = start
  for at in start..line.size {
    invariant rows == height_of(line[start..at]) and start <= end <= at
    invariant if start < end < line.size { can_start(line[end], no_start) }
    invariant every later in end + 1..min(at + 1, line.size) {
      no_start.forbids(line[later].first_glyph())
    }

    rows += column.rows_added(line[start..at], line[at])
    if rows > height and end > start { break }
    if at + 1 == line.size or can_start(line[at + 1], no_start) {
      if rows > height { fail TooTall { start, end: at + 1, rows } }
      end = at + 1
    }
  }

  end
}

// Moves a column's end back until it divides no number. If that would leave the column empty, the
// end stays where it is, since a notice that fits is never refused.
fn before_number(line: [Piece], start: Size, end: Int, no_start: NoStart) -> Int {
  require start < end <= line.size

  claim start < result <= end
  claim result == end or (can_start(line[result], no_start) and not numbers.is_inside(line, result))
  claim every at in start + 1..=end {
    if at > result or numbers.is_inside(line, result) {
      numbers.is_inside(line, at) or not can_start(line[at], no_start)
    }
  }

  if not numbers.is_divided_at(line, end) { return end }
  for at in reverse start + 1..end {
    if not numbers.is_divided_at(line, at) and can_start(line[at], no_start) { return at }
  }

  end
}
