// A statement as a flat list of pieces, before its placeholders have numbers.

import ./scanner { Token }

// A position in a list of values that's kept apart. Code that handles pieces never has a value,
// so it can't put one in the text.
pub type Slot = Size

pub type Piece = token(Token) | value(Slot)

pub fn space(text: Str = " ") -> Piece { :token(Token { kind: :space, text }) }
