// Finds the numbers in a line's main text, such as 1500, ３，０００, 9:30 and 03-1234-5678.
import ./digit
import ./notice { Piece }

// True if the piece at this index is part of a number, for claims.
pub spec fn is_in_number(line: [Piece], at: Int) -> Bool {
  has_digits(line, at)
    or (has_separator(line, at) and has_digits(line, at - 1) and has_digits(line, at + 1))
}

spec fn has_digits(line: [Piece], at: Int) -> Bool {
  some(:plain(text)) = line.get(at) else return false
  text is "０" | "１" | "２" | "３" | "４" | "５" | "６" | "７" | "８" | "９"
    or (text.size is 1 | 2 and every byte in text.bytes { '0' <= byte <= '9' })
}

spec fn has_separator(line: [Piece], at: Int) -> Bool {
  line.get(at) is some(:plain(":" | "," | "." | "-" | "：" | "，" | "．" | "－" | "−" | "ー"))
}

// True if a number has pieces in both line[..at] and line[at..], for claims.
pub spec fn is_inside(line: [Piece], at: Int) -> Bool {
  is_in_number(line, at - 1) and is_in_number(line, at)
}

type Kind = digits | separator | other

fn kind_at(line: [Piece], at: Int) -> Kind {
  some(:plain(text)) = line.get(at) else return :other
  match text {
    ":" | "," | "." | "-" | "：" | "，" | "．" | "－" | "−" | "ー" => :separator
    else => if digit.is_unmarked(text) { :digits } else { :other }
  }
}

// Returns true if a column that ended just before line[at] would end inside a number.
pub fn is_divided_at(line: [Piece], at: Size) -> Bool {
  claim result == is_inside(line, at)

  match (kind_at(line, at - 1), kind_at(line, at)) {
    (:digits, :digits) => true
    (:digits, :separator) => kind_at(line, at + 1) is :digits
    (:separator, :digits) => kind_at(line, at - 2) is :digits
    else => false
  }
}
