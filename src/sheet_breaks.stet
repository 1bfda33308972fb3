// Decides where a page breaks into sheets. All that it knows of a column is whether its line goes
// on in the next, so it can't change what a column holds.

// The most columns on a sheet. A text column and its guide column count as one.
pub type Width = Int where 1 <= it <= 200, "must be from 1 to 200"

// A line of up to this many columns is an item of a program, and is kept on one sheet.
const max_item_size = 3

// True if the columns in start..end are one whole line, which has to stay on one sheet.
pub spec fn is_item(continues: [Bool], start: Int, end: Int, width: Int) -> Bool {
  0 <= start < end <= continues.size
    and end - start <= min(3, width)
    and (start == 0 or not continues[start - 1])
    and every at in start..end { continues[at] == (at < end - 1) }
}

// The number of columns on the first sheet, for claims.
pub spec fn size_of_first(continues: [Bool], width: Width?) -> Int {
  claim min(1, continues.size) <= result <= continues.size

  // No sheet is too wide, and no item is divided.
  claim if width is some(most) {
    result <= most and every start in 0..result {
      every end in result + 1..=continues.size { not is_item(continues, start, end, most) }
    }
  }

  most = width else return continues.size
  if is_item(continues, most - 2, most + 1, most) { return most - 2 }
  if any end in most + 1..=most + 2 { is_item(continues, most - 1, end, most) } { return most - 1 }
  min(most, continues.size)
}

// Returns how many of the columns that remain on a page go on its next sheet.
pub fn next_size(continues: [Bool], width: Width?) -> Int {
  claim result == size_of_first(continues, width)

  most = width else return continues.size
  if continues.size <= most { return continues.size }

  // Find the first line that doesn't end on this sheet. If it fills the sheet, moving it is no use.
  last_end = continues[..most].find_last_where(goes_on => not goes_on) else return most
  start = last_end + 1
  line_size = 1 + (continues[start..].find(false) else panic("a page's last line ends"))
  if line_size <= min(max_item_size, most) { start } else { most }
}
