// A notice's content, which is the same whether it's written across or down.

// A word and its pronunciation. Each is a list of glyphs, and neither is empty.
pub data GuidedWord { word: List<Text>, guide: List<Text> }

// The smallest part of a line, which a column break can't divide.
pub type Piece = plain(Text) | guided(GuidedWord)

// One line of the horizontal text. A notice is a list of these.
pub type Block = line(List<Piece>) | page_break

// Why an input was refused. Lines count from 1.
pub data Problem { line: Int, message: Text }
