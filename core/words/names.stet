// Whether a word is a name or a keyword. Many keywords are reserved in only some databases, so
// that depends on what the code before the word awaits, and on what follows it.

import ../piece { Piece, ends_with, starts_with }
import ./clauses { ends_condition }
import ./keywords {
  clause_words, connectives, filter_keywords, first_words, operators, starts_with_operator,
}

// No clause can begin here, so the ON of `DISTINCT ON` isn't a join's.
pub fn awaits_expression(pieces: [Piece]) -> Bool {
  ends_with(pieces, operators) or ends_with(pieces, ["DISTINCT"])
}

pub fn awaits_condition(pieces: [Piece]) -> Bool {
  ends_with(pieces, connectives) or ends_with(pieces, filter_keywords) or ends_with(pieces, ["NOT"])
}

// A word that follows these is a name, even one such as `end` or `set`.
pub fn awaits_operand(pieces: [Piece]) -> Bool {
  awaits_expression(pieces)
    or awaits_condition(pieces)
    or ends_with(pieces, ["(", "[", ",", "SELECT", "BY", "AS", "CASE", "WHEN", "THEN", "ELSE"])
}

// A name can follow these too, though some of them may be names themselves.
const before_name: [Str] = [
  "@", "#", "?", "^", "DIV", "MOD", "GLOB", "MATCH", "REGEXP", "RLIKE", "TO", "ESCAPE", "ZONE",
  "INTERVAL", "BINARY", "PRIOR", "FROM", "INTO", "SET",
]

pub fn may_await_name(pieces: [Piece]) -> Bool {
  awaits_operand(pieces) or ends_with(pieces, clause_words) or ends_with(pieces, before_name)
}

// Whether an operator follows the first word, which then isn't a keyword.
pub fn is_name_in_expression(rest: [Piece]) -> Bool {
  words = first_words(rest)
  not words.is_empty() and starts_with_operator(words[1..])
}

// Whether the OFFSET at `at` begins a clause, and isn't a column or a table.
pub fn is_offset_clause(pieces: [Piece], at: Int) -> Bool {
  after = pieces[at + 1..]
  if not may_await_name(pieces[..at]) {
    return ends_condition(pieces[at..]) or starts_with(after, ["+", "-", "~"])
  }

  // No name is followed by a function's call.
  first_words(after) is [_, "(", ..]
    and ends_condition(pieces[at..])
    and not (starts_with(after, before_name) or ends_condition(after))
}
