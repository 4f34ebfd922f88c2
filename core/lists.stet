// Finds a handwritten SET, ORDER BY, GROUP BY or comma that a gap has left stray.

import ./look_back { look_back }
import ./piece { Piece, ends_with, has_code, is_intact, is_qualified, last_code, starts_with }
import ./refusal { Refusal }
import ./stretches { Stretch, stretches }
import ./words/clauses { begins_clause, ends_list, open_clause }
import ./words/names { awaits_operand, is_name_in_expression }

// This takes a statement whose gaps are closed, since a WHERE that's put back ends a list too.
pub fn stray_in_lists(pieces: [Piece]) -> Refusal? {
  claim if is_intact(pieces) { result is none }

  for stretch in stretches(pieces) {
    if stray_beside(stretch) is some(why) { return why }
  }

  none
}

fn stray_beside(stretch: Stretch) -> Refusal? {
  Stretch { before, after, .. } = stretch
  keyword = list_keyword(before)
  if keyword == "SET" {
    first = after.find_where(piece => piece.is_code() and not piece.spells(",")) else after.size
    if ends_list(after[first..]) { return :nothing_to_set }
  }

  if starts_with(after, [","]) {
    awaits_item =
      keyword is not none or ends_with(before, ["(", "[", ",", ";"]) or not has_code(before)
    has_lost_list = open_list(stretch.lost()) is some(gone) and open_list(before) != gone
    return if awaits_item or has_lost_list { :stray_keyword(",") } else { none }
  }

  waiting = if ends_with(before, [","]) { "," } else { try keyword }
  if waiting is "," | "ORDER BY" | "GROUP BY" and ends_list(after) {
    :stray_keyword(waiting)
  } else {
    none
  }
}

// The keyword that the code ends with, if it's one that begins a list.
fn list_keyword(pieces: [Piece]) -> Text? {
  at = try last_code(pieces)
  if is_qualified(pieces, at) { return none }
  before = pieces[..at]
  previous = if last_code(before) is some(last) { before[last].capitals() } else { "" }
  word = pieces[at].capitals()
  is_keyword = match (previous, word) {
    (_, "BY") => return "{previous} BY"
    ("GRANT" | "REVOKE" | ",", "SELECT") => false
    (_, "SELECT" | "DISTINCT" | "FROM" | "USING" | "INTO" | "WITH") => true
    ("SELECT", "ALL") | ("WITH", "RECURSIVE") | ("KEY", "UPDATE") | ("(", "VALUES") => true

    // These can be the names of columns and tables too.
    (_, "VALUES" | "RETURNING" | "LIMIT") => not awaits_operand(before)
    (_, "SET") => not awaits_operand(before)
      and open_clause(before) is not some("SELECT" | "DELETE" | "RETURNING")
    else => false
  }

  if is_keyword { word } else { none }
}

// The keyword of the clause that `pieces` end in, if it's a list that a statement can do without.
fn open_list(pieces: [Piece]) -> Text? {
  for at in look_back(pieces) {
    piece = pieces[at]
    is_candidate = piece.spells("BY")
      or (piece.spells_any(["SET", "RETURNING", "LIMIT"])
        and not is_name_in_expression(pieces[at..]))
    if is_candidate and list_keyword(pieces[..at + 1]) is some(keyword) { return keyword }
    if begins_clause(pieces, at) { break }
  }

  none
}
