// What an absent fragment was, going by the code that its gap has kept (`gap_of` in piece.stet).

import ../meaning { is_filter_word }
import ../piece { Piece, begins_or_ends_with, ends_with, is_qualified, starts_with, word }
import ./clauses { awaits_and, ends_condition, is_expression }
import ./keywords {
  filter_keywords, first_words, is_clause_word, links, starts_with_operator, verbs,
}
import ./names { awaits_expression, awaits_operand }
import ./set_operators { narrowing_set_operators }

pub fn changes_clause(lost: [Piece]) -> Bool {
  not lost.is_empty() and (ends_condition(lost) or lost.any(is_clause_word))
}

// Whether a gap's code was a filter of the statement around it.
pub fn was_filter(lost: [Piece]) -> Bool {
  claim if lost is [:token(first), ..] and is_filter_word(first) { result }

  if begins_or_ends_with(lost, links) { return true }

  // A filter's keyword may be anywhere in the gap, until another statement begins there.
  for at, piece in lost {
    if piece.spells_any(verbs) or is_upsert(lost[at..]) { break }
    if begins_filter(lost[at..]) and not awaits_expression(lost[..at]) { return true }
  }

  false
}

// Whether there's a filter at any depth, even one that has dropped out.
pub fn has_filter(pieces: [Piece]) -> Bool {
  has_own_filter(pieces) or pieces.any(piece => has_own_filter(piece.lost_code()))
}

fn has_own_filter(pieces: [Piece]) -> Bool {
  for at, piece in pieces {
    if piece is :dropped_filter | :inner_filter { return true }
    if not piece.is_code() or is_qualified(pieces, at) { continue }
    if begins_filter(pieces[at..]) and not awaits_expression(pieces[..at]) { return true }
  }

  false
}

const filter_starts: [Str] = filter_keywords + narrowing_set_operators + ["NATURAL", "LATERAL"]

// Some joins have a condition without an ON.
fn begins_filter(lost: [Piece]) -> Bool {
  starts_with(lost, filter_starts)
    or (starts_with(lost, ["USING"]) and starts_with(lost[1..], ["("]))
    or (starts_with(lost, ["CROSS"]) and starts_with(lost[1..], ["APPLY"]))
    or (starts_with(lost, ["START"]) and starts_with(lost[1..], ["WITH"]))
}

fn is_upsert(lost: [Piece]) -> Bool {
  starts_with(lost, ["ON"])
    and starts_with(lost[1..], ["CONFLICT", "DUPLICATE"])
    and not is_expression(lost[1..])
}

// Whether a gap's code had an operator whose other operand is outside it. A link doesn't count,
// since its operands are whole conditions.
pub fn had_outside_operand(lost: [Piece]) -> Bool {
  (starts_with_operator(first_words(lost)) and not starts_with(lost, links))
    or (awaits_expression(lost) and not ends_with(lost, links) and not changes_clause(lost))
}

// Whether a gap's code was a filtered subquery that came next in a list of tables, with no JOIN.
pub fn was_listed_table(before: [Piece], lost: [Piece]) -> Bool {
  starts_with(lost, [",", "("])
    and lost.has(:inner_filter)
    and not was_filter(lost)
    and not awaits_operand(before)
}

// Whether a gap's code stopped partway through a filter, so that what follows is the rest of it. A
// final NOT belongs to what follows it, and a BETWEEN's AND doesn't join two filters.
pub fn ends_inside_filter(lost: [Piece]) -> Bool {
  if ends_with(lost, ["NOT", "BETWEEN"]) { return true }
  at = lost.find_last_where(piece => piece.spells("BETWEEN")) else return false
  not lost[at..lost.size - 1].any(piece => piece.spells("AND"))
}

// Whether it has an AND that a BETWEEN before it would take for its own.
pub fn ends_lower_bound(lost: [Piece]) -> Bool {
  for at, piece in lost {
    if piece.spells("AND") and awaits_and([word("BETWEEN")] + lost[..at]) { return true }
  }

  false
}
