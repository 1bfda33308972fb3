// Says what a digit is. Three rules ask that of a glyph, and their answers differ on purpose.
//
//                       5 or 15   ５    a digit with a mark, such as a keycap
//   is_half_width       yes       no    no
//   is_unmarked         yes       yes   no
//   is_any_kind         yes       yes   yes

// For sharing a cell, which only has room for two bare half-width digits.
pub fn is_half_width(glyph: Str) -> Bool {
  1 <= glyph.size <= 2 and glyph.bytes.all(byte => byte.is_digit())
}

// For keeping a price or a time in one column. People type those in either width, but a mark makes
// a digit into a sign of its own.
pub fn is_unmarked(glyph: Str) -> Bool {
  glyph is "０" | "１" | "２" | "３" | "４" | "５" | "６" | "７" | "８" | "９"
    or is_half_width(glyph)
}

// For refusing a word and a guide that look like one number, as they would in either width,
// and with any marks.
pub fn is_any_kind(glyph: Str) -> Bool {
  glyph.bytes.decode_char(0) is some(('0'..='9' | '０'..='９', _))
}
