// A notice's content, which is the same whether it's written across or down.
import ./digit
import ./glyph

// A word and its pronunciation. Each is a list of glyphs.
pub data GuidedWord { word: List<Text>, guide: List<Text> }
  where word.size > 0 and guide.size > 0 and not look_like_one_number(word[0], guide[0])

// A word and its guide begin side by side. If both began with a digit, a grid couldn't tell them
// from a longer number that's typed across a row.
pub fn look_like_one_number(left: Str, right: Str) -> Bool {
  digit.is_any_kind(left) and digit.is_any_kind(right)
}

pub const digits_message = "a word and its guide can't both begin with a digit"

// A guide holds no kanji, which is how a grid tells it from main text.
pub spec fn GuidedWord.is_valid(self) -> Bool {
  every sound in @guide { not glyph.is_kanji(sound) }
}

// The smallest part of a line, which a column break can't divide.
pub type Piece = plain(Text) | guided(GuidedWord)

pub fn Piece.first_glyph(self) -> Text {
  match self {
    :plain(text) => text
    :guided(guided) => guided.word[0]
  }
}

pub spec fn Piece.main_glyphs(self) -> [Text] {
  match self {
    :plain(text) => [text]
    :guided(guided) => guided.word
  }
}

pub spec fn Piece.guide_glyphs(self) -> [Text] {
  if self is :guided(guided) { guided.guide } else { [] }
}

// How many times a glyph is in the pieces, whether in the main text or in a guide.
pub spec fn count_in(pieces: [Piece], text: Text) -> Int {
  pieces.sum(piece => piece.main_glyphs().count_of(text) + piece.guide_glyphs().count_of(text))
}

pub spec fn has_valid_guides(pieces: [Piece]) -> Bool {
  every piece in pieces {
    if piece is :guided(guided) { guided.is_valid() }
  }
}

// One line of the horizontal text. A notice is a list of these.
pub type Block = line(List<Piece>) | page_break

pub spec fn Block.count_of(self, text: Text) -> Int {
  if self is :line(pieces) { count_in(pieces, text) } else { 0 }
}

pub spec fn Block.is_valid(self) -> Bool {
  if self is :line(pieces) { has_valid_guides(pieces) } else { true }
}

// For claims, a notice is one sequence of items, however it's divided into blocks or columns.
pub spec type Item = piece(Piece) | line_end | page_break

pub spec fn items_of(pieces: [Piece]) -> [Item] { pieces.map(piece => Item.piece(piece)) }

pub spec fn Block.content(self) -> [Item] {
  match self {
    :line(pieces) => items_of(pieces) + [Item.line_end]
    :page_break => [Item.page_break]
  }
}

pub spec fn content(blocks: [Block]) -> [Item] { blocks.flat_map(block => block.content()) }

// So a claim about a notice's content is a claim about its blocks.
pub proof fn content_tells_notices_apart(a: [Block], b: [Block]) {
  require content(a) == content(b)

  claim a == b

  if a.size > 0 and b.size > 0 {
    prove content(a) == a[0].content() + content(a[1..])
    prove content(b) == b[0].content() + content(b[1..])
    prove content(a)[a[0].content().size - 1] is not :piece(_)
    prove content(b)[b[0].content().size - 1] is not :piece(_)
    prove a[0].content().size == b[0].content().size
    prove a[0].content() == b[0].content()
    prove a[0] == b[0]
    content_tells_notices_apart(a[1..], b[1..])
  }
}

// Why an input was refused. Lines count from 1.
pub data Problem { line: Int, message: Text }
