// Symbols such as ※ and ○ are narrow in most terminals, but wide in Japanese editors. What tells
// them from other narrow symbols is their East Asian Width, which the unicode package doesn't give.
// So the two lists here are written out from Unicode 14.0, and don't follow that package's version.
import unicode

// Takes a character that terminals show narrow.
pub fn may_look_wide(c: Char) -> Bool {
  (is_symbol(c) and not is_narrow_everywhere(c)) or is_ambiguous_enclosed_sign(c)
}

// This stands in for a list of the width A, or ambiguous. It takes all that's between ASCII and the
// half-width forms, apart from letters. Narrow letters side by side are likely to be a word that's
// typed across a row, which has to be refused as AB is, and not read as a word with a guide.
fn is_symbol(c: Char) -> Bool { c is '\u{a1}'..='\u{ff60}' and not unicode.is_letter(c) }

// The symbols in that range whose width is Na or H.
fn is_narrow_everywhere(c: Char) -> Bool {
  c is '¢' | '£' | '¥' | '¦' | '¬' | '¯' | '₩' | '⟦'..='⟭' | '⦅' | '⦆'
}

// The enclosed letters and numbers of width A beyond that range, such as 🄰, 🅐 and 🅿.
fn is_ambiguous_enclosed_sign(c: Char) -> Bool {
  c is '\u{1f100}'..='\u{1f10a}' | '\u{1f110}'..='\u{1f12d}' | '\u{1f130}'..='\u{1f169}'
    or c is '\u{1f170}'..='\u{1f18d}' | '\u{1f18f}'..='\u{1f190}' | '\u{1f19b}'..='\u{1f1ac}'
}
