// A statement as a flat list of pieces, before its placeholders have numbers.

import ./scanner { Token }

// A position in a list of values that's kept apart. Code that handles pieces never has a value,
// so it can't put one in the text.
pub type Slot = Size

pub type Piece = token(Token) | value(Slot)

pub fn space(text: Str = " ") -> Piece { :token(Token { kind: :space, text }) }

pub fn word(text: Str) -> Piece { :token(Token { kind: :word, text }) }

pub fn symbol(text: Str) -> Piece { :token(Token { kind: :symbol, text }) }

// Whether this is the given keyword or symbol. A quoted one isn't, since it has its quotes.
pub fn Piece.spells(self, text: Str) -> Bool {
  self is :token(token) and token.text.equals_no_case_ascii(text)
}

pub fn Piece.spells_any(self, texts: [Str]) -> Bool { texts.any(text => @spells(text)) }

pub fn is_empty(pieces: [Piece]) -> Bool { pieces.is_empty() }
