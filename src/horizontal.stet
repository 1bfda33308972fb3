// The editable form of a notice. Its markup is borrowed from Aozora Bunko: ｜山田《やまだ》 is a
// word with a guide, and a line of ［＃改ページ］ is a page break.
import ./digit
import ./glyph
import ./notice { Block, GuidedWord, Piece, Problem }

const page_break_line = "［＃改ページ］"

type Token = glyph(Text) | word_start | guide_start | guide_end

spec fn Token.spelling(self) -> [u8] {
  match self {
    :glyph(text) => text.bytes
    :word_start => "｜".bytes
    :guide_start => "《".bytes
    :guide_end => "》".bytes
  }
}

spec fn without_backslashes(text: [u8]) -> [u8] { text.filter(byte => byte != '\\') }

spec fn letters_of(tokens: [Token]) -> [u8] {
  tokens.flat_map(token => without_backslashes(token.spelling()))
}

spec fn glyph_tokens(glyphs: [Text]) -> [Token] { glyphs.map(text => Token.glyph(text)) }

spec fn marked_up(piece: Piece) -> [Token] {
  match piece {
    :plain(text) => [:glyph(text)]
    :guided(guided) => [Token.word_start]
      + glyph_tokens(guided.word)
      + [Token.guide_start]
      + glyph_tokens(guided.guide)
      + [Token.guide_end]
  }
}

// True if a line is the block written out, byte for byte, when backslashes are ignored in both.
pub spec fn spells(line: [u8], block: Block) -> Bool {
  match block {
    :line(pieces) => without_backslashes(line) == letters_of(pieces.flat_map(marked_up))
    :page_break => line == page_break_line.bytes
  }
}

pub spec fn with_plain_endings(lines: [Str]) -> [u8] {
  lines.flat_map(line => line.bytes + "\n".bytes)
}

pub fn parse(text: Str) -> List<Block> {
  // No character is dropped, added or moved.
  claim if succeeds {
    result.size == text.lines().size
      and every at, line in text.lines() { spells(line.bytes, result[at]) }
  }

  // What's accepted is written back exactly, backslashes included.
  claim if succeeds { write(result).bytes == with_plain_endings(text.lines()) }

  claim if succeeds {
    every block in result { block.is_valid() }
  }

  var blocks = List<Block>()
  for index, line in text.lines() {
    invariant blocks.flat_map(block => write_block(block).bytes + "\n".bytes)
      == with_plain_endings(text.lines()[..index])

    if line == page_break_line {
      blocks.push(:page_break)
    } else {
      blocks.push(:line(parse_line(line, index + 1)))
    }
  }

  blocks
}

fn parse_line(text: Str, line: Int) -> List<Piece> {
  pieces = parse_pieces(tokenize(text, line), line)

  // Only a backslash can differ. One that isn't needed may have been meant as ¥.
  if write_line(pieces) != text { fail stray_backslash(line) }

  pieces
}

fn tokenize(text: Str, line: Int) -> List<Token> {
  claim if succeeds { letters_of(result) == without_backslashes(text.bytes) }

  characters = glyph.characters_of(text)
  var tokens = List<Token>(), at = 0
  while at < characters.size {
    invariant letters_of(tokens) == without_backslashes(glyph.joined(characters[..at]))

    rest = characters[at..]
    digit_count = rest.find_where(character => not digit.is_half_width(character)) else rest.size
    if digit_count > 0 {
      tokens.append(number_tokens(rest[..digit_count]))
      at += digit_count
      if rest[digit_count..] is ["\\", next, ..] and digit.is_half_width(next) { at += 1 }
    } else {
      (token, length) = first_token(rest, line)
      tokens.push(token)
      at += length
    }
  }

  tokens
}

// A run of exactly two digits shares a cell, and any other run has a cell for each digit. A
// backslash between two digits ends a run, so 20\27 is two cells and so is 1\2.
fn number_tokens(digits: [Str]) -> List<Token> {
  claim letters_of(result) == without_backslashes(glyph.joined(digits))

  if digits.size == 2 { return [:glyph(digits.join(""))] }
  digits.map(text => Token.glyph(text))
}

// Returns the token that the characters begin with, and how many of them it takes.
fn first_token(characters: [Str], line: Int) -> (Token, Int) {
  claim if succeeds {
    1 <= result.1 <= characters.size
      and without_backslashes(result.0.spelling())
        == without_backslashes(glyph.joined(characters[..result.1]))
  }

  match characters {
    ["｜", ..] => (:word_start, 1)
    ["《", ..] => (:guide_start, 1)
    ["》", ..] => (:guide_end, 1)
    ["［", "＃", ..] => fail Problem {
      line,
      message: "［＃ must be {page_break_line} on a line of its own, or else be written \\［＃",
    }
    ["\\", next, ..] if is_markup(next) or next == "［" => (:glyph(next), 2)
    ["\\", ..] => fail stray_backslash(line)
    else => {
      character = characters[0]
      if not glyph.fits_a_cell(character) {
        fail Problem { line, message: glyph.misfit_message(character) }
      }

      (:glyph(character), 1)
    }
  }
}

fn is_markup(character: Str) -> Bool { character is "｜" | "《" | "》" | "\\" }

fn parse_pieces(tokens: [Token], line: Int) -> List<Piece> {
  claim if succeeds {
    result.flat_map(marked_up) == tokens and notice.has_valid_guides(result)
  }

  var pieces = List<Piece>(), at = 0
  while at < tokens.size {
    match tokens[at] {
      :glyph(text) => {
        pieces.push(:plain(text))
        at += 1
      }
      :word_start => {
        guided = parse_guided_word(tokens[at + 1..], line)
        at += guided.word.size + guided.guide.size + 3
        pieces.push(:guided(guided))
      }
      :guide_start | :guide_end => fail misplaced_markup(line)
    }
  }

  pieces
}

// Reads what follows a ｜.
fn parse_guided_word(tokens: [Token], line: Int) -> GuidedWord {
  claim if succeeds {
    marked_up(:guided(result))[1..].is_prefix_of(tokens) and result.is_valid()
  }

  word = glyphs_before(:guide_start, tokens) else fail misplaced_markup(line)
  guide = glyphs_before(:guide_end, tokens[word.size + 1..]) else fail misplaced_markup(line)
  if guide.first_where(text => glyph.is_kanji(text)) is some(kanji) {
    fail Problem { line, message: "a guide can't hold a kanji, such as {kanji}" }
  }

  if notice.look_like_one_number(word[0], guide[0]) {
    fail Problem { line, message: notice.digits_message }
  }

  GuidedWord { word, guide }
}

// Returns none unless the tokens begin with at least one glyph, and then `closer`.
fn glyphs_before(closer: Token, tokens: [Token]) -> List<Text>? {
  claim if result is some(found) { (glyph_tokens(found) + [closer]).is_prefix_of(tokens) }

  var glyphs = List<Text>()
  for token in tokens {
    if token == closer and not glyphs.is_empty() { return glyphs }
    :glyph(text) = token else return none
    glyphs.push(text)
  }

  none
}

fn misplaced_markup(line: Int) -> Problem {
  Problem {
    line,
    message: "write a guide as ｜word《guide》, and put a backslash before any other ｜, 《 or 》",
  }
}

fn stray_backslash(line: Int) -> Problem {
  Problem {
    line,
    message: `a backslash wouldn't read back. Remove the backslash, or write \\ or ￥`,
  }
}

pub fn write(blocks: [Block]) -> Text {
  claim result.bytes == blocks.flat_map(block => write_block(block).bytes + "\n".bytes)

  var text = ""
  for block in blocks {
    text.add(write_block(block))
    text.add("\n")
  }

  text
}

fn write_block(block: Block) -> Text {
  match block {
    :line(pieces) => write_line(pieces)
    :page_break => page_break_line
  }
}

pub fn write_line(pieces: [Piece]) -> Text {
  claim without_backslashes(result.bytes) == letters_of(pieces.flat_map(marked_up))

  write_tokens(pieces.flat_map(piece => tokens_of(piece)))
}

fn tokens_of(piece: Piece) -> List<Token> {
  claim result == marked_up(piece)

  match piece {
    :plain(text) => [:glyph(text)]
    :guided(guided) => {
      var tokens: List<Token> = [:word_start]
      for text in guided.word { tokens.push(:glyph(text)) }
      tokens.push(:guide_start)
      for text in guided.guide { tokens.push(:glyph(text)) }
      tokens.push(:guide_end)
      tokens
    }
  }
}

fn write_tokens(tokens: [Token]) -> Text {
  claim without_backslashes(result.bytes) == letters_of(tokens)

  var text = ""
  for at, token in tokens {
    invariant without_backslashes(text.bytes) == letters_of(tokens[..at])

    match token {
      :word_start => text.add("｜")
      :guide_start => text.add("《")
      :guide_end => text.add("》")
      :glyph(character) => {
        looks_like_page_break = tokens[at..] is [:glyph("［"), :glyph("＃"), ..]
        if is_markup(character) or looks_like_page_break or must_end_run_before(tokens, at) {
          text.add("\\")
        }

        text.add(character)
      }
    }
  }

  text
}

// Returns true if this cell of digits and the one before it would be parsed into other cells when
// written together. That's always so unless they are among three or more single digits in a row.
fn must_end_run_before(tokens: [Token], at: Int) -> Bool {
  before = digits_at(tokens, at - 1)
  here = digits_at(tokens, at)
  has_third = digits_at(tokens, at - 2) == 1 or digits_at(tokens, at + 1) == 1
  before > 0 and here > 0 and not (before == 1 and here == 1 and has_third)
}

fn digits_at(tokens: [Token], at: Int) -> Int {
  if tokens.get(at) is some(:glyph(text)) and digit.is_half_width(text) { text.size } else { 0 }
}
