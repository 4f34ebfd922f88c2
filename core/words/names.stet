// Whether a word is a name or a keyword. Many keywords are reserved in only some databases, so
// that depends on what the code before the word awaits, and on what follows it.

import ../piece { Piece, ends_with, is_qualified, last_code, starts_with }
import ./clauses { ends_condition }
import ./keywords {
  clause_words, connectives, filter_keywords, first_words, operators, starts_with_operator,
}

// No clause can begin here, so the ON of `DISTINCT ON` isn't a join's.
pub fn awaits_expression(pieces: [Piece]) -> Bool {
  ends_with(pieces, operators) or ends_with(pieces, ["DISTINCT"])
}

pub fn awaits_condition(pieces: [Piece]) -> Bool {
  ends_with(pieces, connectives) or ends_with(pieces, filter_keywords) or ends_with(pieces, ["NOT"])
}

// A word that follows these is a name, even one such as `end` or `set`.
pub fn awaits_operand(pieces: [Piece]) -> Bool {
  awaits_expression(pieces)
    or awaits_condition(pieces)
    or ends_with(pieces, ["(", "[", ",", "SELECT", "BY", "AS", "CASE", "WHEN", "THEN", "ELSE"])
}

// A name can follow these too, though some of them may be names themselves.
const before_name: [Str] = [
  "@", "#", "?", "^", "DIV", "MOD", "GLOB", "MATCH", "REGEXP", "RLIKE", "TO", "ESCAPE", "ZONE",
  "INTERVAL", "BINARY", "PRIOR", "FROM", "INTO", "SET",
]

pub fn may_await_name(pieces: [Piece]) -> Bool {
  awaits_operand(pieces) or ends_with(pieces, clause_words) or ends_with(pieces, before_name)
}

// Whether an operator follows the first word, which then isn't a keyword.
pub fn is_name_in_expression(rest: [Piece]) -> Bool {
  words = first_words(rest)
  not words.is_empty() and starts_with_operator(words[1..])
}

// The next two rules both decide on OFFSET, and differ on purpose. The check on writes is harmed by
// either mistake: a clause's value would pass for a filter, or a column would end its WHERE. So it
// gets the best guess. Splitting is harmed only if it misses a clause, so it takes a word for a
// name only when that's sure. In `a DIV offset - 1`, the first sees a column and the second a
// clause.

// Whether the OFFSET at `at` begins a clause, and isn't a column or a table.
pub fn is_offset_clause(pieces: [Piece], at: Int) -> Bool {
  (before, after) = (pieces[..at], pieces[at + 1..])

  // A count gives the clause away, even where a name could be.
  if starts_with_count(after) and not ends_with_qualifier(before) { return true }
  if not may_await_name(before) {
    return ends_condition(pieces[at..]) or starts_with(after, ["+", "-", "~"])
  }

  // No name is followed by a function's call.
  first_words(after) is [_, "(", ..]
    and ends_condition(pieces[at..])
    and not (starts_with(after, before_name) or ends_condition(after))
}

// Whether the word at `at` can't be one of the keywords that stop a split or end a condition.
pub fn is_surely_name(pieces: [Piece], at: Int) -> Bool {
  :token(token) = pieces[at] else return false
  if token.kind != :word { return false }
  before = pieces[..at]
  if is_qualified(pieces, at) or ends_with(before, ["AS"]) { return true }
  match token.text.upper_ascii() {
    "END" => awaits_operand(before)
    "RETURN" | "RETURNING" => awaits_operand(before)
      or ends_with(before, ["FROM"])
      or starts_with(pieces[at + 1..], ["AND", "OR", "XOR", "IS", "IN", "=", "<", ">", "|", "||"])

    // What's before these doesn't settle it, as in `RETURNING * LIMIT 1`.
    "LIMIT" | "OFFSET" | "FETCH" | "QUALIFY" => (awaits_operand(before)
        or ends_with(before, ["FROM", "RETURNING"]))
      and not ends_condition(pieces[at..])
    else => false
  }
}

// That's a value, a number or a parenthesis.
fn starts_with_count(rest: [Piece]) -> Bool {
  first = rest.first_where(piece => piece.is_code()) else return false
  first is :value(_) or (first is :token(token) and token.text.bytes is ['(' | '0'..='9', ..])
}

// Unlike `is_qualified`, this looks past spaces and comments, as the outline does for every word.
fn ends_with_qualifier(pieces: [Piece]) -> Bool {
  last_code(pieces) is some(at) and pieces[at].spells_any([".", "@"])
}
