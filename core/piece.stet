// A statement as a flat list of pieces, before its placeholders have numbers.

import ./scanner { Token }
import ./words/absent { has_filter }

// A position in a list of values that's kept apart. Code that handles pieces never has a value,
// so it can't put one in the text.
pub type Slot = Size

// Only the first two have any text.
pub type Piece =
  | token(Token)
  | value(Slot)
  | kept_filter  // This and the next record what became of each filter, for the check on writes.
  | dropped_filter  // losses.stet says which stage records each kind of loss.
  | gap(List<Piece>)  // A fragment has dropped out here, and this was its outermost code.
  | inner_filter  // Only in a gap, after parentheses that held a filter. It may not count as lost.
  | operand_start  // The gaps that follow are inside one operand with the code after them.
  | blank_start  // A nested fragment lies between this and the next, and may yet need parentheses.
  | blank_end

pub fn space(text: Str = " ") -> Piece { :token(Token { kind: :space, text }) }

pub fn word(text: Str) -> Piece { :token(Token { kind: :word, text }) }

pub fn symbol(text: Str) -> Piece { :token(Token { kind: :symbol, text }) }

// The gap that `pieces` leave by dropping out. It omits what's in parentheses or after a dot, so
// any keyword in it is one of the statement around it. Parentheses that had a filter in them leave
// an `inner_filter` after their `(`.
pub fn gap_of(pieces: [Piece]) -> Piece {
  claim result is :gap(_)
  claim if pieces is [first, ..] and first.is_code() { result.lost_code().first() == first }

  var code = List<Piece>(), depth = 0, open_at = 0
  for at, piece in pieces {
    invariant if at == 0 {
      depth == 0 and code.is_empty()
    } else if pieces[0].is_code() {
      code.first() == pieces[0]
    }

    if depth == 0 {
      open_at = at
      code.extend(piece.lost_code())
      if piece.is_code() {
        code.push(if is_qualified(pieces, at) { ellipsis() } else { piece })
      }
    }

    depth += piece.depth_change()
    if depth == 0 and has_filter(pieces[open_at..at]) { code.push(:inner_filter) }
  }

  :gap(code)
}

// Stands in a gap for what it omits, so that the word before it isn't taken for the last.
pub fn ellipsis() -> Piece { word("…") }

// The last word of `t.on` or `@on` is a name, and not a keyword.
pub fn is_qualified(pieces: [Piece], at: Int) -> Bool {
  at > 0 and pieces[at - 1].spells_any([".", "@"])
}

pub fn Piece.spells(self, text: Str) -> Bool { self is :token(token) and token.spells(text) }

pub fn Piece.spells_any(self, texts: [Str]) -> Bool { texts.any(text => @spells(text)) }

// This is empty for anything but a token.
pub fn Piece.capitals(self) -> Text {
  if self is :token(token) { token.text.upper_ascii() } else { "" }
}

pub fn Piece.lost_code(self) -> [Piece] {
  if self is :gap(code) { code } else { [] }
}

pub fn Piece.is_space(self) -> Bool { self is :token(token) and token.kind == :space }

pub fn Piece.is_code(self) -> Bool {
  match self {
    :token(token) => token.is_code()
    :value(_) => true
    :kept_filter
      | :dropped_filter
      | :gap(_)
      | :inner_filter
      | :operand_start
      | :blank_start
      | :blank_end => false
  }
}

pub fn Piece.depth_change(self) -> Int {
  if @spells("(") { 1 } else if @spells(")") { -1 } else { 0 }
}

// Whether one of the operators stands outside all parentheses.
pub fn has_outer(pieces: [Piece], operators: [Str]) -> Bool {
  claim if result { has_code(pieces) }

  var depth = 0
  for piece in pieces {
    depth += piece.depth_change()
    if depth == 0 and piece.spells_any(operators) { return true }
  }

  false
}

// The position of the last piece that isn't a space or a comment.
pub fn last_code(pieces: [Piece]) -> Int? { pieces.find_last_where(piece => piece.is_code()) }

// Whether the first piece of code is one of the keywords or symbols.
pub fn starts_with(pieces: [Piece], texts: [Str]) -> Bool {
  pieces.first_where(piece => piece.is_code()) is some(first) and first.spells_any(texts)
}

pub fn ends_with(pieces: [Piece], texts: [Str]) -> Bool {
  last_code(pieces) is some(at) and pieces[at].spells_any(texts) and not is_qualified(pieces, at)
}

pub fn begins_or_ends_with(pieces: [Piece], texts: [Str]) -> Bool {
  starts_with(pieces, texts) or ends_with(pieces, texts)
}

pub fn has_gap(pieces: [Piece]) -> Bool { pieces.any(piece => piece is :gap(_)) }

pub fn has_code(pieces: [Piece]) -> Bool { pieces.any(piece => piece.is_code()) }

// All that can be left of it is comments.
pub fn has_dropped_out(pieces: [Piece]) -> Bool { not has_code(pieces) and has_gap(pieces) }

pub fn leaves_nothing(pieces: [Piece]) -> Bool {
  claim result == (has_dropped_out(pieces) and cargo(pieces).size == 0)

  has_dropped_out(pieces)
    and not pieces.any(piece => piece is :token(token) and token.kind == :comment)
}

// With the space between them, which ends a line comment.
pub fn comments_of(pieces: [Piece]) -> List<Piece> {
  claim not has_code(result)
  claim if not has_code(pieces) { cargo(result) == cargo(pieces) }

  pieces.filter(piece => piece is :token(token) and not token.is_code())
}

pub fn is_empty(pieces: [Piece]) -> Bool { pieces.all(piece => piece is :dropped_filter | :gap(_)) }

// Whether a gap comes before the first piece of code.
pub fn starts_with_gap(pieces: [Piece]) -> Bool {
  claim if result { has_gap(pieces) }

  pieces.find_where(piece => piece.is_code()) is some(start) and has_gap(pieces[..start])
}

// The values, strings, quoted names and comments, which no stage may lose, add or reorder.
pub spec fn cargo(pieces: [Piece]) -> [Piece] { pieces.filter(piece => is_cargo(piece)) }

pub spec fn is_cargo(piece: Piece) -> Bool {
  piece is :value(_) or (piece is :token(token) and token.kind is :quoted | :comment)
}

// Nothing has dropped out of these.
pub spec fn is_intact(pieces: [Piece]) -> Bool {
  every piece in pieces { piece is not :gap(_) | :operand_start }
}
