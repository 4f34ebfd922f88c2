// The kinds of SQL word that several stages need to know. The package has no parser, so the other
// files in this folder answer its questions from a few neighboring words. A word that matters to
// just one check is listed with that check.

import ../piece { Piece }
import ./link_signs { link_signs }

pub const connectives: [Str] = ["AND", "OR", "XOR"]
pub const alternations: [Str] = ["OR", "XOR"]
pub const verbs: [Str] = ["SELECT", "UPDATE", "DELETE"]
pub const filter_keywords: [Str] = ["WHERE", "HAVING", "ON"]

// Whatever joins two conditions. Only the connectives are removed or put back beside a gap.
pub const links: [Str] = connectives + link_signs

pub const operators: [Str] = [
  "=", "<", ">", "!", "+", "-", "*", "/", "%", "|", "&", "||", "&&", "~", ".", "::", "IS", "IN",
  "LIKE", "ILIKE", "BETWEEN", "COLLATE",
]

// None of these can be part of a condition, outside its parentheses.
pub const clause_words: [Str] = [
  "WHERE", "HAVING", "ON", "JOIN", "STRAIGHT_JOIN", "USING", "BY", "SELECT", "UPDATE", "DELETE",
  "RETURNING", ";",
]

pub fn is_clause_word(piece: Piece) -> Bool { piece.spells_any(clause_words) }

// A NOT may come first, as in `NOT LIKE`.
pub fn starts_with_operator(words: [Text]) -> Bool {
  first = words.first_where(word => word != "NOT") else return false
  operators.has(first)
}

// Up to three pieces of code, in capitals. A value is an empty word.
pub fn first_words(pieces: [Piece]) -> List<Text> {
  var words = List<Text>()
  for piece in pieces {
    if piece.is_code() { words.push(piece.capitals()) }
    if words.size == 3 { break }
  }

  words
}
