// Why `break_line` ends each column at the best place, and what that means for a number.
part of layout

// A column that holds a run of pieces can hold any part of that run.
proof fn part_is_no_taller(pieces: [Piece], start: Int, end: Int) {
  require 0 <= start <= end <= pieces.size
  decreases pieces.size

  claim height_of(pieces[start..end]) <= height_of(pieces)

  if end < pieces.size {
    part_is_no_taller(pieces[..pieces.size - 1], start, end)
  } else if start < end {
    part_is_no_taller(pieces[..end - 1], start, end - 1)
  }
}

proof fn shorter_runs_fit(line: [Piece], start: Int, end: Int) {
  require 0 <= start <= end <= line.size

  claim every at in start..=end { height_of(line[start..at]) <= height_of(line[start..end]) }
}

proof fn one_more_column(
  columns: [List<Piece>],
  line: [Piece],
  start: Int,
  end: Int,
  height: Int,
  no_start: NoStart,
) {
  require ends_well(columns, line, height, no_start), start == offset(columns, columns.size)
  require is_best_end(line, start, end, height, no_start)

  claim ends_well(columns + [line[start..end]], line, height, no_start)

  longer = columns + [line[start..end]]
  prove every count in 0..=columns.size { offset(longer, count) == offset(columns, count) }
  prove offset(longer, columns.size + 1) == end
}

// No column ends inside a number in line[start..end], if a column could hold just that stretch.
pub proof fn number_that_fits_is_whole(
  columns: [List<Piece>],
  line: [Piece],
  start: Int,
  end: Int,
  height: Int,
  no_start: NoStart,
) {
  require ends_well(columns, line, height, no_start)
  require 0 <= start < end <= line.size, height_of(line[start..end]) <= height
  require not numbers.is_inside(line, start), not numbers.is_inside(line, end)
  require not no_start.forbids(line[start].first_glyph())
  require end == line.size or not no_start.forbids(line[end].first_glyph())

  claim every count in 1..=columns.size {
    not (start < offset(columns, count) < end and numbers.is_inside(line, offset(columns, count)))
  } by {
    top = offset(columns, count - 1)
    foot = offset(columns, count)
    if start < foot < end {
      if top < start {
        part_is_no_taller(line[top..foot], 0, start - top)
      } else {
        part_is_no_taller(line[start..end], top - start, end - start)
      }
    }
  }
}

// If filling each column as far as it can be divides no number, those are the line's columns.
pub proof fn other_lines_are_filled(
  columns: [List<Piece>],
  filled: [List<Piece>],
  line: [Piece],
  height: Int,
  no_start: NoStart,
) {
  require columns.flat_map(pieces => pieces) == line, ends_well(columns, line, height, no_start)
  require filled.flat_map(pieces => pieces) == line,
    every at in 0..filled.size {
      is_last_end(line, offset(filled, at), offset(filled, at + 1), height, no_start)
        and not numbers.is_inside(line, offset(filled, at + 1))
    }

  claim columns == filled

  count = min(columns.size, filled.size)
  same_first_columns(columns, filled, line, count, height, no_start)

  // Those columns hold the whole line, so neither list has another.
  prove offset(columns, count) == line.size and offset(filled, count) == line.size
}

proof fn same_first_columns(
  columns: [List<Piece>],
  filled: [List<Piece>],
  line: [Piece],
  count: Int,
  height: Int,
  no_start: NoStart,
) {
  require 0 <= count <= min(columns.size, filled.size)
  require columns.flat_map(pieces => pieces) == line, ends_well(columns, line, height, no_start)
  require filled.flat_map(pieces => pieces) == line,
    every at in 0..filled.size {
      is_last_end(line, offset(filled, at), offset(filled, at + 1), height, no_start)
        and not numbers.is_inside(line, offset(filled, at + 1))
    }

  decreases count

  claim columns[..count] == filled[..count]

  if count > 0 {
    same_first_columns(columns, filled, line, count - 1, height, no_start)

    // Each list's column is the slice of the line between the same two offsets.
    column_is_slice(columns, count - 1)
    column_is_slice(filled, count - 1)
  }
}

proof fn column_is_slice(columns: [List<Piece>], at: Int) {
  require 0 <= at < columns.size

  spec line = columns.flat_map(pieces => pieces)
  claim 0 <= offset(columns, at) <= offset(columns, at + 1) <= line.size
    and columns[at] == line[offset(columns, at)..offset(columns, at + 1)]

  prove columns == columns[..at] + [columns[at]] + columns[at + 1..]
}
