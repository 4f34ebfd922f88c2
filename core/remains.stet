// Finds the remains of a query that has lost its start, of an INSERT that has lost its VALUES, or
// of a FILTER that has lost its inside.

import ./look_back { look_back }
import ./piece { Piece, ends_with, is_intact, is_qualified, last_code, starts_with }
import ./refusal { Refusal }
import ./stretches { Stretch, stretches }
import ./words/keywords { is_clause_word, verbs }
import ./words/names { may_await_name }
import ./words/set_operators { reserved_set_operators }

pub fn stray_in_remains(pieces: [Piece]) -> Refusal? {
  claim if is_intact(pieces) { result is none }

  for stretch in stretches(pieces) {
    if has_lost_values(stretch) { return :stray_keyword("INSERT") }
    if has_lost_start(stretch) { return :stray_keyword(stretch.after[0].capitals()) }
    if is_empty_filter(stretch) { return :stray_keyword("FILTER") }
  }

  none
}

fn has_lost_values(stretch: Stretch) -> Bool {
  (stretch.after.is_empty() or starts_with(stretch.after, [";", ")", "RETURNING", "ON"]))
    and stretch.lost().any(piece => piece.spells("VALUES"))
    and progress_of(stretch.before) == :insert_without_source
}

fn has_lost_start(stretch: Stretch) -> Bool {
  Stretch { before, after, .. } = stretch
  is_operand = starts_with(after, reserved_set_operators)
  if not is_operand and not starts_with(after, ["WHERE", "RETURNING"]) { return false }
  lost = stretch.lost()

  // Each of these has a query of its own after it, whatever came before. The verb that was lost
  // shows that a MINUS is no name.
  if starts_with(lost, verbs)
      and ends_with(before, ["AS", "MINUS", "BEGIN", "DO", "THEN", "ELSE"]) {
    return true
  }

  had_start =
    lost.any(piece => piece.spells_any(verbs)) or (is_operand and starts_with(lost, ["("]))
  had_start and progress_of(before) != :begun
}

// A function may be named `filter` too.
fn is_empty_filter(stretch: Stretch) -> Bool {
  Stretch { before, after, .. } = stretch
  if not (starts_with(after, [")"]) and ends_with(before, ["("])) { return false }
  open_at = last_code(before) else return false
  at = last_code(before[..open_at]) else return false
  before[at].spells("FILTER") and not may_await_name(before[..at])
}

// A query that has begun may be an alternative to the one that's absent. WITH queries and words
// such as EXPLAIN don't begin one.
type Progress = not_begun | insert_without_source | begun

// Of the query or the write that `pieces` end in.
fn progress_of(pieces: [Piece]) -> Progress {
  var has_named_query = false
  for at in look_back(pieces) {
    piece = pieces[at]
    if not piece.is_code() { continue }
    (before, after) = (pieces[..at], pieces[at + 1..])
    if is_qualified(pieces, at) or ends_with(before, ["INTO"]) { continue }
    match piece.capitals() {
      word if word == ";" or reserved_set_operators.has(word) => break
      "INSERT" if not starts_with(after, ["("]) or ends_with(before, ["THEN"]) =>
        return :insert_without_source
      "(" if starts_with(after, ["SELECT", "WITH", "VALUES", "TABLE", "("]) => {
        // It's the query itself, as in `CREATE VIEW v AS (…)`, unless a WITH turns up.
        if not ends_with(before, ["AS", "MATERIALIZED"]) { return :begun }
        has_named_query = true
      }
      "WITH" => has_named_query = false
      "VALUE" if starts_with(after, ["("]) => return :begun
      "VALUES" | "TABLE" | "SET" | "EXEC" | "EXECUTE" | "SHOW" | "FROM" | "END" => return :begun
      else => if is_clause_word(piece) { return :begun }
    }
  }

  if has_named_query { :begun } else { :not_begun }
}
