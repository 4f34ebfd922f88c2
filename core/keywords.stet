// The few keywords that show where a condition begins and ends.

import ./meaning { is_filter_word }
import ./piece { Piece, begins_or_ends_with, ends_with, is_qualified, last_code, starts_with }

pub const connectives: [Str] = ["AND", "OR", "XOR"]
pub const alternations: [Str] = ["OR", "XOR"]
pub const verbs: [Str] = ["SELECT", "UPDATE", "DELETE"]
pub const filter_keywords: [Str] = ["WHERE", "HAVING", "ON"]

// MySQL's AND and OR. They show that a filter is lost, but are never removed or put back.
pub const link_signs: [Str] = ["&&", "||"]

const operators: [Str] = [
  "=", "<", ">", "!", "+", "-", "*", "/", "%", "|", "&", "||", "&&", "~", ".", "::", "IS", "IN",
  "LIKE", "ILIKE", "BETWEEN", "COLLATE",
]

// None of these can be part of a condition, outside its parentheses.
const clause_words: [Str] = [
  "WHERE", "HAVING", "ON", "JOIN", "STRAIGHT_JOIN", "USING", "BY", "SELECT", "UPDATE", "DELETE",
  "RETURNING", ";",
]

pub fn is_clause_word(piece: Piece) -> Bool { piece.spells_any(clause_words) }

pub fn changes_clause(lost: [Piece]) -> Bool {
  not lost.is_empty() and (ends_condition(lost) or lost.any(is_clause_word))
}

// Whether a gap's code was a filter of the statement around it.
pub fn was_filter(lost: [Piece]) -> Bool {
  claim if lost is [:token(first), ..] and is_filter_word(first) { result }

  if begins_or_ends_with(lost, connectives) or begins_or_ends_with(lost, link_signs) { return true }

  // A filter's keyword may be anywhere in the gap, until another statement begins there.
  for at, piece in lost {
    if piece.spells_any(verbs) or is_upsert(lost[at..]) { break }
    if begins_filter(lost[at..]) and not awaits_expression(lost[..at]) { return true }
  }

  false
}

// Whether there's a filter at any depth, even one that has dropped out.
pub fn has_filter(pieces: [Piece]) -> Bool {
  has_own_filter(pieces) or pieces.any(piece => has_own_filter(piece.lost_code()))
}

fn has_own_filter(pieces: [Piece]) -> Bool {
  for at, piece in pieces {
    if piece is :dropped_filter { return true }
    if not piece.is_code() or is_qualified(pieces, at) { continue }
    if begins_filter(pieces[at..]) and not awaits_expression(pieces[..at]) { return true }
  }

  false
}

// Some joins have a condition without an ON, and an INTERSECT or an EXCEPT only removes rows.
fn begins_filter(lost: [Piece]) -> Bool {
  starts_with(lost, ["WHERE", "HAVING", "ON", "NATURAL", "LATERAL", "INTERSECT", "EXCEPT", "MINUS"])
    or (starts_with(lost, ["USING"]) and starts_with(lost[1..], ["("]))
    or (starts_with(lost, ["CROSS"]) and starts_with(lost[1..], ["APPLY"]))
    or (starts_with(lost, ["START"]) and starts_with(lost[1..], ["WITH"]))
}

fn is_upsert(lost: [Piece]) -> Bool {
  starts_with(lost, ["ON"])
    and starts_with(lost[1..], ["CONFLICT", "DUPLICATE"])
    and not is_expression(lost[1..])
}

// The keyword of the clause that `pieces` end in, unless it's outside their last open parenthesis.
pub fn open_clause(pieces: [Piece]) -> Text? {
  var depth = 0
  for at, piece in reverse pieces {
    depth += piece.depth_change()
    if depth > 0 { break }
    if depth == 0 and is_clause_word(piece) and not is_qualified(pieces, at) {
      return piece.capitals()
    }
  }

  none
}

// Whether that clause is a WHERE, a HAVING or an ON, even one that has dropped out, or else no
// clause has begun.
pub fn may_be_in_filter(pieces: [Piece]) -> Bool {
  var depth = 0
  for at, piece in reverse pieces {
    depth += piece.depth_change()
    if depth > 0 { break }
    if depth < 0 { continue }
    if begins_condition(pieces, at) { return true }
    if is_clause_word(piece) and not is_qualified(pieces, at) { return false }
  }

  true
}

// Whether there's a WHERE, a HAVING or an ON here, even one that has dropped out.
fn begins_condition(pieces: [Piece], at: Int) -> Bool {
  (pieces[at].spells_any(filter_keywords) and not is_qualified(pieces, at))
    or pieces[at].lost_code().any(lost => lost.spells_any(filter_keywords))
}

// The end of the code before any such keyword. It leaves out an AND, OR or NOT that it would end
// with.
pub fn first_condition_end(pieces: [Piece]) -> Int {
  claim 0 <= result <= pieces.size

  var end = 0, depth = 0
  for at, piece in pieces {
    if depth == 0 and begins_condition(pieces, at) { break }
    is_link = piece.spells_any(connectives) or piece.spells("NOT")
    if piece.is_code() and (not is_link or is_qualified(pieces, at)) { end = at + 1 }
    depth += piece.depth_change()
  }

  end
}

// The range of the code after the last WHERE, HAVING or ON, even one that has dropped out. It
// leaves out an AND or an OR that it would begin with.
pub fn final_condition(pieces: [Piece]) -> (Int, Int)? {
  claim if result is some((from, to)) { 0 <= from <= to <= pieces.size }

  end = 1 + try last_code(pieces)
  var start: Int? = none, depth = 0
  for at, piece in pieces[..end] {
    if depth == 0 and begins_condition(pieces, at) {
      start = none
    } else if start is none and piece.is_code() and not piece.spells_any(connectives) {
      start = at
    }

    depth += piece.depth_change()
  }

  (try start, end)
}

// Some of these are columns' names too, which an operator after one gives away.
const after_condition: [Str] = [
  "LIMIT", "OFFSET", "FETCH", "FOR", "WINDOW", "QUALIFY", "OPTION", "WITH", "INTO", "OUTPUT",
  "UNION", "INTERSECT", "EXCEPT", "MINUS", "JOIN", "STRAIGHT_JOIN", "INNER", "OUTER", "CROSS",
  "NATURAL", "INSERT", "UPDATE", "DELETE", "SET", "DO", "END",
]

// Whether `rest` begins with something that follows a condition, and can't be one.
pub fn ends_condition(rest: [Piece]) -> Bool {
  words = first_words(rest)
  match words {
    [] | [")" | "," | ";", ..] => true
    ["WHERE" | "HAVING" | "ON" | "SELECT" | "FROM" | "RETURNING", ..] => true
    ["WHEN" | "THEN" | "ELSE", ..] | ["GROUP" | "ORDER" | "CONNECT", "BY", ..] => true
    ["LEFT" | "RIGHT" | "FULL", "JOIN" | "OUTER", ..] => true
    ["LIMIT", "-", ..] | ["START", "WITH", ..] | ["LOCK", "IN", "SHARE"] => true
    ["INSERT" | "UPDATE", "(", ..] => false  // These are functions.
    ["LIMIT" | "OFFSET" | "WINDOW" | "QUALIFY" | "OPTION" | "OUTPUT" | "MINUS", ..]
      if lacks_operand(words[1..]) => false
    [first, ..] => after_condition.has(first) and not starts_with_operator(words[1..])
  }
}

// Whether `rest` begins with something that follows a list, and can't be an item of it.
pub fn ends_list(rest: [Piece]) -> Bool {
  match first_words(rest) {
    [")" | "]" | "," | ";", ..] | ["DELETE", "FROM", ..] => true
    ["ROWS" | "RANGE" | "GROUPS", "BETWEEN" | "UNBOUNDED" | "CURRENT", ..] => true
    // These follow a name.
    [_, "," | "=" | "FROM" | "AS" | "ON" | "ASC" | "DESC" | "NULLS", ..] => false
    else => ends_condition(rest)
  }
}

// A keyword before these has to be a column, as in `WHERE output ORDER BY id`.
fn lacks_operand(words: [Text]) -> Bool {
  first = words.first() else return true
  first is ")" | "," | ";" | "WHERE" | "GROUP" | "HAVING" | "ORDER" | "RETURNING" | "THEN"
    or words is ["@" | "#", ">", ..] | ["?", ..]  // These are Postgres's JSON operators.
    or connectives.has(first)
    or after_condition.has(first)
}

// Whether `rest` is plainly an expression, or the end of one. A lone word may be a clause that
// isn't known here.
pub fn is_expression(rest: [Piece]) -> Bool {
  words = first_words(rest)
  first = words.first() else return false
  first is "(" | "" or starts_with_operator(words) or starts_with_operator(words[1..])
}

// Whether a gap's code had an operator whose other operand is outside it.
pub fn is_half_a_comparison(lost: [Piece]) -> Bool {
  (starts_with_operator(first_words(lost)) and not starts_with(lost, link_signs))
    or (awaits_expression(lost) and not ends_with(lost, link_signs) and not changes_clause(lost))
}

// Whether a gap's code was a filtered subquery that came next in a list of tables, with no JOIN.
pub fn was_listed_table(before: [Piece], lost: [Piece]) -> Bool {
  starts_with(lost, [",", "("])
    and lost.has(:dropped_filter)
    and not was_filter(lost)
    and not awaits_operand(before)
}

// Whether an operator follows the first word, which then isn't a keyword.
pub fn is_name_in_expression(rest: [Piece]) -> Bool {
  words = first_words(rest)
  not words.is_empty() and starts_with_operator(words[1..])
}

fn starts_with_operator(words: [Text]) -> Bool {
  first = words.first_where(word => word != "NOT") else return false
  operators.has(first)
}

// A NOT before these is part of their operator, and a parenthesis can't come between.
pub fn completes_not(rest: [Piece]) -> Bool {
  match first_words(rest) {
    ["LIKE", "(", ..] => false  // This may be SQLite's function.
    ["IN" | "LIKE" | "BETWEEN", ..] => true
    else => false
  }
}

// No clause can begin here, so the ON of `DISTINCT ON` isn't a join's.
pub fn awaits_expression(pieces: [Piece]) -> Bool {
  ends_with(pieces, operators) or ends_with(pieces, ["DISTINCT"])
}

pub fn awaits_condition(pieces: [Piece]) -> Bool {
  ends_with(pieces, connectives) or ends_with(pieces, filter_keywords) or ends_with(pieces, ["NOT"])
}

// A word that follows these is a name, even one such as `end` or `set`.
pub fn awaits_operand(pieces: [Piece]) -> Bool {
  awaits_expression(pieces)
    or awaits_condition(pieces)
    or ends_with(pieces, ["(", "[", ",", "SELECT", "BY", "AS", "CASE", "WHEN", "THEN", "ELSE"])
}

// A name can follow these too, though some of them may be names themselves.
const before_name: [Str] = [
  "@", "#", "?", "^", "DIV", "MOD", "GLOB", "MATCH", "REGEXP", "RLIKE", "TO", "ESCAPE", "ZONE",
  "INTERVAL", "BINARY", "PRIOR", "FROM", "INTO", "SET",
]

pub fn may_await_name(pieces: [Piece]) -> Bool {
  awaits_operand(pieces) or ends_with(pieces, clause_words) or ends_with(pieces, before_name)
}

// Whether the OFFSET at `at` begins a clause, and isn't a column or a table.
pub fn is_offset_clause(pieces: [Piece], at: Int) -> Bool {
  after = pieces[at + 1..]
  if not may_await_name(pieces[..at]) {
    return ends_condition(pieces[at..]) or starts_with(after, ["+", "-", "~"])
  }

  // No name is followed by a function's call.
  first_words(after) is [_, "(", ..]
    and ends_condition(pieces[at..])
    and not (starts_with(after, before_name) or ends_condition(after))
}

// Whether `pieces` end inside a BETWEEN, before its own AND.
pub fn awaits_and(pieces: [Piece]) -> Bool {
  var depth = 0, cases = 0
  for at, piece in reverse pieces {
    depth += piece.depth_change()
    if depth > 0 { break }
    if depth < 0 or is_qualified(pieces, at) { continue }
    if piece.spells("END") and not awaits_operand(pieces[..at]) { cases += 1 }
    if piece.spells("CASE") { cases -= 1 }
    if cases > 0 { continue }
    if piece.spells("BETWEEN") { return true }
    if cases < 0 or piece.spells_any(connectives) or is_clause_word(piece) { break }
  }

  false
}

fn first_words(pieces: [Piece]) -> List<Text> {
  var words = List<Text>()
  for piece in pieces {
    if piece.is_code() { words.push(piece.capitals()) }
    if words.size == 3 { break }
  }

  words
}
