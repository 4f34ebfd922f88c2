// Where a clause, a condition or a list begins and ends.

import ../look_back { look_back }
import ../piece { Piece, is_qualified, last_code }
import ./keywords {
  connectives, filter_keywords, first_words, is_clause_word, starts_with_operator,
}
import ./names { awaits_operand }
import ./set_operators { set_operators }

// The keyword of the clause that `pieces` end in, unless it's outside their last open parenthesis.
pub fn open_clause(pieces: [Piece]) -> Text? {
  for at in look_back(pieces) {
    if begins_clause(pieces, at) { return pieces[at].capitals() }
  }

  none
}

pub fn begins_clause(pieces: [Piece], at: Int) -> Bool {
  is_clause_word(pieces[at]) and not is_qualified(pieces, at)
}

// Whether that clause is a WHERE, a HAVING or an ON, even one that has dropped out, or else no
// clause has begun.
pub fn may_be_in_filter(pieces: [Piece]) -> Bool {
  for at in look_back(pieces) {
    if begins_condition(pieces, at) { return true }
    if begins_clause(pieces, at) { return false }
  }

  true
}

// Whether there's a WHERE, a HAVING or an ON here, even one that has dropped out.
fn begins_condition(pieces: [Piece], at: Int) -> Bool {
  (pieces[at].spells_any(filter_keywords) and not is_qualified(pieces, at))
    or pieces[at].lost_code().any(lost => lost.spells_any(filter_keywords))
}

// The end of the code before any such keyword. It leaves out an AND, OR or NOT that it would end
// with.
pub fn first_condition_end(pieces: [Piece]) -> Int {
  claim 0 <= result <= pieces.size

  var end = 0, depth = 0
  for at, piece in pieces {
    if depth == 0 and begins_condition(pieces, at) { break }
    is_link = piece.spells_any(connectives) or piece.spells("NOT")
    if piece.is_code() and (not is_link or is_qualified(pieces, at)) { end = at + 1 }
    depth += piece.depth_change()
  }

  end
}

// The range of the code after the last WHERE, HAVING or ON, even one that has dropped out. It
// leaves out an AND or an OR that it would begin with.
pub fn final_condition(pieces: [Piece]) -> (Int, Int)? {
  claim if result is some((from, to)) { 0 <= from <= to <= pieces.size }

  end = 1 + try last_code(pieces)
  var start: Int? = none, depth = 0
  for at, piece in pieces[..end] {
    if depth == 0 and begins_condition(pieces, at) {
      start = none
    } else if start is none and piece.is_code() and not piece.spells_any(connectives) {
      start = at
    }

    depth += piece.depth_change()
  }

  (try start, end)
}

// Some of these are columns' names too, which an operator after one gives away.
const after_condition: [Str] = set_operators + [
  "LIMIT", "OFFSET", "FETCH", "FOR", "WINDOW", "QUALIFY", "OPTION", "WITH", "INTO", "OUTPUT",
  "JOIN", "STRAIGHT_JOIN", "INNER", "OUTER", "CROSS", "NATURAL", "INSERT", "UPDATE", "DELETE",
  "SET", "DO", "END",
]

// Whether `rest` begins with something that follows a condition, and can't be one.
pub fn ends_condition(rest: [Piece]) -> Bool {
  words = first_words(rest)
  match words {
    [] | [")" | "," | ";", ..] => true
    ["WHERE" | "HAVING" | "ON" | "SELECT" | "FROM" | "RETURNING", ..] => true
    ["WHEN" | "THEN" | "ELSE", ..] | ["GROUP" | "ORDER" | "CONNECT", "BY", ..] => true
    ["LEFT" | "RIGHT" | "FULL", "JOIN" | "OUTER", ..] => true
    ["LIMIT", "-", ..] | ["START", "WITH", ..] | ["LOCK", "IN", "SHARE"] => true
    ["INSERT" | "UPDATE", "(", ..] => false  // These are functions.
    ["LIMIT" | "OFFSET" | "WINDOW" | "QUALIFY" | "OPTION" | "OUTPUT" | "MINUS", ..]
      if lacks_operand(words[1..]) => false
    [first, ..] => after_condition.has(first) and not starts_with_operator(words[1..])
  }
}

// Whether `rest` begins with something that follows a list, and can't be an item of it.
pub fn ends_list(rest: [Piece]) -> Bool {
  match first_words(rest) {
    [")" | "]" | "," | ";", ..] | ["DELETE", "FROM", ..] => true
    ["ROWS" | "RANGE" | "GROUPS", "BETWEEN" | "UNBOUNDED" | "CURRENT", ..] => true
    // These follow a name.
    [_, "," | "=" | "FROM" | "AS" | "ON" | "ASC" | "DESC" | "NULLS", ..] => false
    else => ends_condition(rest)
  }
}

// A keyword before these has to be a column, as in `WHERE output ORDER BY id`.
fn lacks_operand(words: [Text]) -> Bool {
  first = words.first() else return true
  first is ")" | "," | ";" | "WHERE" | "GROUP" | "HAVING" | "ORDER" | "RETURNING" | "THEN"
    or words is ["@" | "#", ">", ..] | ["?", ..]  // These are Postgres's JSON operators.
    or connectives.has(first)
    or after_condition.has(first)
}

// Whether `rest` is plainly an expression, or the end of one. A lone word may be a clause that
// isn't known here.
pub fn is_expression(rest: [Piece]) -> Bool {
  words = first_words(rest)
  first = words.first() else return false
  first is "(" | "" or starts_with_operator(words) or starts_with_operator(words[1..])
}

// A NOT before these is part of their operator, and a parenthesis can't come between.
pub fn completes_not(rest: [Piece]) -> Bool {
  match first_words(rest) {
    ["LIKE", "(", ..] => false  // This may be SQLite's function.
    ["IN" | "LIKE" | "BETWEEN", ..] => true
    else => false
  }
}

// Whether `pieces` end inside a BETWEEN, before its own AND.
pub fn awaits_and(pieces: [Piece]) -> Bool {
  var cases = 0
  for at in look_back(pieces) {
    if is_qualified(pieces, at) { continue }
    piece = pieces[at]
    if piece.spells("END") and not awaits_operand(pieces[..at]) { cases += 1 }
    if piece.spells("CASE") { cases -= 1 }
    if cases > 0 { continue }
    if piece.spells("BETWEEN") { return true }
    if cases < 0 or piece.spells_any(connectives) or is_clause_word(piece) { break }
  }

  false
}
