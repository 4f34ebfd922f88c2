// Writes `x IN ()`, which only SQLite accepts as it is.
//
// The usual `x IN (NULL)` won't do. It's unknown and not false, so its negation would match no
// rows either. Each form here is false, even if x is null.

import ./dialect { Dialect }
import ./piece {
  Piece, cargo, ends_with, has_code, is_cargo, is_qualified, last_code, symbol, word,
}
import ./words/keywords { connectives, is_clause_word }

// This takes a whole statement, since a list's NOT or its operand may be in another fragment.
pub fn write_empty_lists(take pieces: List<Piece>, dialect: Dialect) -> List<Piece> {
  claim cargo(result) == cargo(old pieces)
  claim if (old pieces).has(:dropped_filter) { result.has(:dropped_filter) }
  claim result == old pieces or has_bare_list(code_of(old pieces))

  // No list is missed, however it came to be empty.
  claim dialect == :sqlite or not has_bare_list(code_of(result))

  if not has_empty_list(pieces) { return pieces }

  var written = List<Piece>(), negation = Negation {}
  for at, piece in take pieces {
    invariant cargo(written) == cargo((old pieces)[..at])
    invariant if (old pieces)[..at].has(:dropped_filter) { written.has(:dropped_filter) }
    invariant dialect == :sqlite or not has_bare_list(code_of(written))

    if piece.spells(")") { _ = add_empty_list(edit written, dialect, negation.applies) }
    negation.step_past(piece, is_name: is_qualified(written, written.size))
    written.push(piece)
  }

  written
}

// Whether a NOT applies here, and at each parenthesis that's open.
type Negation { applies: Bool = false, outer: List<Bool> = [] }

fn Negation.step_past(edit self, piece: Piece, is_name: Bool) {
  if piece.spells("(") { @outer.push(@applies) }
  if piece.spells(")") {
    @applies = @outer.pop() else panic("the scanner has paired every parenthesis")
  }

  if is_name { return }
  if piece.spells("NOT") { @applies = true }
  if piece.spells_any(connectives) or is_clause_word(piece) or piece.spells("MATERIALIZED") {
    @applies = @outer.last() == true
  }
}

pub fn has_empty_list(pieces: [Piece]) -> Bool {
  claim result == has_bare_list(code_of(pieces))

  for at, piece in pieces {
    invariant not has_bare_list(code_of(pieces[..at]))

    if piece.spells(")") and awaits_list(pieces[..at]) { return true }
  }

  false
}

pub fn awaits_list(pieces: [Piece]) -> Bool {
  claim result == opens_list(code_of(pieces))
  claim if result { has_code(pieces) }

  ending(pieces, "(") is some(open_at) and ending(pieces[..open_at], "IN") is not none
}

// Completes the `IN (` that `pieces` ends with, up to its `)`, and records whether that's a filter.
// Returns false if there's none.
fn add_empty_list(edit pieces: List<Piece>, dialect: Dialect, is_under_not: Bool) -> Bool {
  spec before = code_of(old pieces)
  spec is_negated = before is [.., keyword, _, _] and keyword.spells("NOT")

  claim result == opens_list(before)
  claim if not result { pieces == old pieces }
  claim cargo(pieces) == cargo(old pieces)
  claim if (old pieces).has(:dropped_filter) { pieces.has(:dropped_filter) }

  // The list has no members, and a NOT IN is recorded as no filter at all.
  claim if result { is_completed(before, code_of(pieces), is_negated, dialect) }
  claim if result {
    pieces.last()
      == if is_negated or is_under_not { Piece.dropped_filter } else { Piece.kept_filter }
  }

  open_at = ending(pieces, "(") else return false
  in_at = ending(pieces[..open_at], "IN") else return false
  not_at = ending(pieces[..in_at], "NOT")
  nulls = "NULL" + ", NULL".repeat(row_width(pieces[..not_at else in_at]) - 1)

  // Each is one symbol, so that the check on writes doesn't take its WHERE for the caller's.
  match dialect {
    :sqlite => {}
    :mysql | :oracle => pieces.push(symbol("SELECT {nulls} FROM DUAL WHERE 1 = 0"))
    :sql_server => pieces.push(symbol("SELECT {nulls} WHERE 1 = 0"))

    // Postgres would take a subquery's NULL for text, but gives an array the type of x.
    :postgres => {
      if not_at is some(at) {
        proof replaces_code(pieces, in_at, word("ALL"))
        pieces[in_at] = word("ALL")
        proof replaces_code(pieces, at, symbol("<>"))
        pieces[at] = symbol("<>")
        prove code_of(pieces)
          == before[..before.size - 3] + [symbol("<>"), word("ALL"), before[before.size - 1]]
      } else {
        proof replaces_code(pieces, in_at, word("= ANY"))
        pieces[in_at] = word("= ANY")
        prove code_of(pieces)
          == before[..before.size - 2] + [word("= ANY"), before[before.size - 1]]
      }

      pieces.push(symbol(`'{}'`))
      prove is_completed(before, code_of(pieces), is_negated, dialect)
    }
  }

  // An empty NOT IN matches every row, so it's no filter at all. Any other NOT may do the same.
  spec completed = pieces
  pieces.push(if not_at is none and not is_under_not { :kept_filter } else { :dropped_filter })
  prove code_of(pieces) == code_of(completed)
  true
}

// The position of `text`, if it's the last of the code.
fn ending(pieces: [Piece], text: Str) -> Int? {
  claim (result is not none) == (code_of(pieces).last() is some(last) and last.spells(text))
  claim if result is some(found) {
    0 <= found < pieces.size
      and code_of(pieces) == code_of(pieces[..found]) + [pieces[found]]
      and code_of(pieces[found + 1..]).size == 0
  }

  at = try last_code(pieces)
  if pieces[at].spells(text) { at } else { none }
}

// After any other word, a parenthesis holds a function's arguments.
const before_row: [Str] = [
  "(", ",", "=", "ROW", "SELECT", "DISTINCT", "WHERE", "HAVING", "ON", "BY", "WHEN", "THEN", "ELSE",
  "AND", "OR", "XOR", "NOT",
]

// The number of columns in the operand that `pieces` ends with: 2 for `(a, b)`, and 1 for
// `f(a, b)`.
fn row_width(pieces: [Piece]) -> Int {
  claim result >= 1

  (open_at, close_at) = final_parentheses(pieces) else return 1
  if last_code(pieces[..open_at]) is some(at) and not pieces[at].spells_any(before_row) { return 1 }

  var inside = pieces[open_at + 1..close_at]
  while final_parentheses(inside) is some((start, end)) and last_code(inside[..start]) is none {
    decreases inside.size

    inside = inside[start + 1..end]
  }

  column_count(inside)
}

// The positions of the pair that the code ends with.
fn final_parentheses(pieces: [Piece]) -> (Int, Int)? {
  close_at = try ending(pieces, ")")
  var depth = 0
  for at in reverse 0..close_at {
    depth += pieces[at].depth_change()
    if depth == 1 { return (at, close_at) }
  }

  panic("the scanner has paired every parenthesis")
}

// In a subquery, only the commas between the columns that it selects count.
fn column_count(row: [Piece]) -> Int {
  var depth = 0, count = 1
  for at, piece in row {
    depth += piece.depth_change()
    if depth == 0 and piece.spells(",") { count += 1 }
    if depth > 0 or is_qualified(row, at) { continue }
    if piece.spells("SELECT") { count = 1 }
    if piece.spells_any(["FROM", "BY"]) and not ends_with(row[..at], ["DISTINCT"]) { break }
  }

  count
}

spec fn code_of(pieces: [Piece]) -> [Piece] { pieces.filter(piece => piece.is_code()) }

spec fn opens_list(code: [Piece]) -> Bool {
  code is [.., keyword, open] and keyword.spells("IN") and open.spells("(")
}

spec fn has_bare_list(code: [Piece]) -> Bool {
  any at in 2..code.size {
    code[at - 2].spells("IN") and code[at - 1].spells("(") and code[at].spells(")")
  }
}

// `before` ends with `IN (` or `NOT IN (`.
spec fn is_completed(before: [Piece], after: [Piece], is_negated: Bool, dialect: Dialect) -> Bool {
  match dialect {
    :sqlite => after == before
    :mysql | :oracle => adds_subquery(before, after, " FROM DUAL WHERE 1 = 0")
    :sql_server => adds_subquery(before, after, " WHERE 1 = 0")
    :postgres => {
      comparison: [Piece] = if is_negated { [symbol("<>"), word("ALL")] } else { [word("= ANY")] }
      kept = before.size - comparison.size - 1
      kept >= 0 and after == before[..kept] + comparison + [before[before.size - 1], symbol(`'{}'`)]
    }
  }
}

spec fn adds_subquery(before: [Piece], after: [Piece], end: Str) -> Bool {
  after is [.., :token(last)]
    and after[..after.size - 1] == before
    and last.text.starts_with("SELECT NULL")
    and last.text.ends_with(end)
}

proof fn replaces_code(pieces: [Piece], at: Int, piece: Piece) {
  require 0 <= at < pieces.size, pieces[at].is_code(), piece.is_code()

  claim if not is_cargo(pieces[at]) and not is_cargo(piece) {
    cargo(pieces.with_item_at(at, piece)) == cargo(pieces)
  }

  claim code_of(pieces[..at]).size < code_of(pieces).size
  claim code_of(pieces.with_item_at(at, piece))
    == code_of(pieces).with_item_at(code_of(pieces[..at]).size, piece)
}
