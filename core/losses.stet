// Decides when a statement has lost a filter.
//
// A loss is recorded as a `dropped_filter` piece, where the filter was, by the first stage that can
// see it. A later stage may record it again. In their order:
//
//   Recorded by         For                                               Decided by
//   Template.drop_out   An absent text that was a filter, or had one      text_loses_filter
//   with_keyword        The same for a clause whose body has dropped out  clause_loses_filter
//   join_filters        An AND or OR group with no filter left in it      group_loses_filters
//   record_losses       A filter that went with a whole subquery, or      lost_subqueries,
//                       from beside MySQL's && or ||                      lost_operands
//   close_gaps          A gap that needs repair, as only a filter's does  repair_for
//   add_empty_list      An empty list under a NOT, which matches all      Negation
//
// A record refuses nothing by itself. `outline_of` turns it into a mark, and `has_unfiltered_write`
// weighs it by its clause, and has a Ledger set it against the filters that are left. Those are the
// values in conditions, and the `kept_filter` pieces of group members and of other empty lists. If
// none makes up for it, `checked_pieces` refuses the write.

import ./nesting { is_alike }
import ./outline { is_constant_member }
import ./piece { Piece, has_dropped_out, has_gap, is_qualified, starts_with }
import ./stretches { stretches }
import ./template { Fill }
import ./words/absent { was_filter }
import ./words/keywords { verbs }
import ./words/link_signs { strands_sign }
import ./words/set_operators { widening_set_operators }

// `gaps` are what an absent text leaves. A fragment that took the text with it passes on its loss.
pub fn text_loses_filter(gaps: [Piece], fills: Map<Text, Fill>) -> Bool {
  gaps.any(gap => was_filter(gap.lost_code()))
    or fills.any((_, fill) => fill is :absent(inner) and inner.has(:dropped_filter))
}

// `gap` is what the keyword and the body leave.
pub fn clause_loses_filter(keyword: [Piece], body: [Piece], gap: Piece) -> Bool {
  was_filter(gap.lost_code())
    or keyword.any(piece => piece.spells_any(["WHERE", "HAVING", "AND", "OR"]))
    or body.has(:dropped_filter)
}

// For an AND or OR group that stays, if only as `1 = 1`. One that drops out is always a lost
// filter.
pub fn group_loses_filters(members: [List<Piece>]) -> Bool {
  members.any(member => has_dropped_out(member))
    and members.all(member => is_constant_member(member))
}

// Records the losses that a fragment couldn't tell by itself, as it dropped out. They only show
// from the code around its gap.
pub fn record_losses(take pieces: List<Piece>) -> List<Piece> {
  claim is_alike(result, old pieces)

  if not has_gap(pieces) { return pieces }
  losses = Set.of(lost_operands(pieces) + lost_subqueries(pieces))
  if losses.is_empty() { return pieces }

  var recorded = List<Piece>()
  for at, piece in take pieces {
    invariant is_alike(recorded, (old pieces)[..at])

    recorded.push(piece)
    if losses.has(at) { recorded.push(:dropped_filter) }
  }

  recorded
}

// Whether there may be one to record, once the rest of the statement is known.
pub fn may_have_loss(pieces: [Piece]) -> Bool {
  has_filtered_gap(pieces) or not lost_operands(pieces).is_empty()
}

// The last positions of the stretches that strand one of MySQL's signs.
fn lost_operands(pieces: [Piece]) -> List<Int> {
  stretches(pieces).filter(stretch => strands_sign(stretch)).map(stretch => stretch.end() - 1)
}

fn has_filtered_gap(pieces: [Piece]) -> Bool {
  pieces.any(piece => piece.lost_code().has(:inner_filter))
}

// The positions of the gaps that had a filter in a subquery that chose rows.
fn lost_subqueries(pieces: [Piece]) -> List<Int> {
  if not has_filtered_gap(pieces) { return [] }

  // The clauses are read as they were written, with nothing left out.
  var found = List<Int>(), chooses_rows = false, outer = List<Bool>(), before = ""
  for at, piece in pieces {
    if piece.spells("(") { outer.push(chooses_rows) }
    if piece.spells(")") {
      chooses_rows = outer.pop() else panic("the scanner has paired every parenthesis")
    }

    written = if piece.is_code() { pieces[at..at + 1] } else { piece.lost_code() }
    own = own_size(written)
    for position, part in written {
      if part is :inner_filter and position < own and chooses_rows { found.push(at) }
      word: Text = if is_qualified(pieces, at) { "" } else { part.capitals() }
      chooses_rows = chooses_rows_after(before, word) else chooses_rows
      before = word
    }
  }

  found
}

const other_query_starts: [Str] = verbs + ["INSERT", "MERGE"] + widening_set_operators

// How much of a gap's code was part of the query around it. A whole other query has filters of its
// own, and so does a whole WHEN.
fn own_size(lost: [Piece]) -> Int {
  if starts_with(lost, ["WHEN"]) { return 0 }
  end = lost.find_where(piece => piece.spells_any(other_query_starts)) else return lost.size
  if starts_with(lost, ["WITH", "(", ";"]) { 0 } else { end }
}

// A subquery chooses rows as a WITH query, as a table or in a condition. Elsewhere it only computes
// a value. Returns none if the word begins no clause.
fn chooses_rows_after(before: Str, word: Str) -> Bool? {
  match word {
    "FROM" | "ON" if before == "DISTINCT" => none
    "WITH" | "WHERE" | "HAVING" | "ON" => true
    "UPDATE" | "FROM" | "USING" | "JOIN" | "STRAIGHT_JOIN" | "APPLY" => true
    "SELECT" | "SET" | "VALUES" | "RETURNING" | "OUTPUT" | ";" => false
    "BY" | "LIMIT" | "OFFSET" | "FETCH" => false
    else => none
  }
}
