// Joins the filters that stay, across the gaps that absent ones have left.

import ./keywords {
  awaits_expression, connectives, ends_condition, filter_keywords, is_clause_word, is_expression,
  open_clause, verbs,
}
import ./piece { Piece, ends_with, last_code, space, starts_with }
import ./refusal { Refusal }

// The refusal is returned with the pieces, since the check on writes comes before it.
pub data Closed { pieces: List<Piece>, refusal: Refusal? }

// What happens to the code after a gap.
type Repair =
  | keep
  | drop_connective
  | restore(Piece)  // It gets this keyword, in place of its own AND or OR if it has one.
  | refuse(Refusal)

pub fn close_gaps(take pieces: List<Piece>) -> Closed {
  if not needs_repair(pieces) { return Closed { pieces, refusal: none } }

  var closed = List<Piece>(), refusal: Refusal? = none, done = 0
  for (start, end) in stretches(pieces) {
    closed.extend(pieces[done..end])
    done = end
    match repair_for(closed, pieces, start, end) {
      :keep => continue
      :drop_connective => {
        done += 1
        if pieces.get(done) is some(next) and next.is_space() { done += 1 }
      }
      :restore(keyword) => {
        refusal = refusal else stray_keyword(closed)
        closed.push(keyword)
        if starts_with(pieces[end..], connectives) { done += 1 } else { closed.push(space()) }
      }
      :refuse(why) => refusal = refusal else why
    }

    // Only a filter leaves a gap that needs repair.
    closed.push(:dropped_filter)
  }

  closed.append(pieces.split_off(done))
  Closed { pieces: closed, refusal }
}

pub fn needs_repair(pieces: [Piece]) -> Bool {
  stretches(pieces)
    .any(((start, end)) => repair_for(pieces[..start], pieces, start, end) is not :keep)
}

// Each runs from a gap to the next piece of code, and may have more gaps in it.
fn stretches(pieces: [Piece]) -> List<(Int, Int)> {
  var found = List<(Int, Int)>(), end = 0
  while pieces[end..].find_where(piece => piece is :gap(_) | :operand_start) is some(distance) {
    start = end + distance
    end = start + (pieces[start..].find_where(piece => piece.is_code()) else (pieces.size - start))
    found.push((start, end))
  }

  found
}

// `closed` is what's before the stretch, with its own repairs made.
fn repair_for(closed: [Piece], pieces: [Piece], start: Int, end: Int) -> Repair {
  if ends_condition(pieces[end..]) {
    check_ending(pieces[..start], pieces[end..])
  } else {
    place_filter(closed, pieces[start..end], pieces[end..])
  }
}

// No condition follows the gap, so nothing before it may be waiting for one.
fn check_ending(before: [Piece], after: [Piece]) -> Repair {
  end = if starts_with(after, [")"]) {
    1 + (before.find_last_where(piece => piece.is_code() and not piece.spells("(")) else -1)
  } else {
    before.size
  }

  :refuse(stray_keyword(before[..end]) else return :keep)
}

fn stray_keyword(before: [Piece]) -> Refusal? {
  if not awaits_condition(before) { return none }
  at = try last_code(before)

  // An ON that follows no clause is a setting, as in `SET NOCOUNT ON`.
  if before[at].spells("ON") and open_clause(before[..at]) is none | some(";") { return none }
  :stray_keyword(before[at].capitals())
}

// Finds the place of what may be a filter, after the gaps in `between`.
fn place_filter(before: [Piece], between: [Piece], after: [Piece]) -> Repair {
  lost = between.flat_map(piece => piece.lost_code())
  is_linked = starts_with(after, connectives) or awaits_condition(lost)
  if is_linked and is_half_a_filter(lost) { return :refuse(:unplaced_filter) }

  if between.find_last_where(piece => changes_clause(piece.lost_code())) is some(at) {
    clause = between[at].lost_code()
    had_filter = starts_with(clause, filter_keywords) and not awaits_expression(before)
    if is_linked or (had_filter and starts_with(after, ["NOT"])) {
      if reopen(clause, before, between[..at]) is some(repair) { return repair }
    } else if had_filter and is_expression(after) {
      return :refuse(:unplaced_filter)  // It may be the rest of the absent filter.
    }
  }

  if is_linked { relink(before, between, lost, after) } else { :keep }
}

fn awaits_condition(pieces: [Piece]) -> Bool {
  ends_with(pieces, connectives) or ends_with(pieces, filter_keywords) or ends_with(pieces, ["NOT"])
}

// A final NOT belongs to what follows it, and a BETWEEN's AND doesn't join two filters.
fn is_half_a_filter(lost: [Piece]) -> Bool {
  if ends_with(lost, ["NOT", "BETWEEN"]) { return true }
  at = lost.find_last_where(piece => piece.spells("BETWEEN")) else return false
  not lost[at..lost.size - 1].any(piece => piece.spells("AND"))
}

fn changes_clause(lost: [Piece]) -> Bool {
  not lost.is_empty() and (ends_condition(lost) or lost.any(is_clause_word))
}

// Gives a filter the keyword of its `clause`, which has dropped out after the `earlier` gaps.
// Returns none if an alternative to that clause has already opened it.
fn reopen(clause: [Piece], before: [Piece], earlier: [Piece]) -> Repair? {
  // A keyword can't be parted from the join or the statement that it belongs to.
  if not starts_with(clause, filter_keywords) or clause[1..].any(is_clause_word) {
    return :refuse(:unplaced_filter)
  }

  is_on = clause[0].spells("ON")
  has_lost_owner = earlier.any(gap => gap.lost_code()
    .any(piece => { piece.spells_any(verbs) or (is_on and piece.spells("JOIN")) }))

  if open_clause(before) != clause[0].capitals() and not has_lost_owner {
    return :restore(clause[0])
  }

  // A second ON needn't be an alternative, since joins can nest.
  if is_on or has_lost_owner { :refuse(:unplaced_filter) } else { none }
}

// Joins a filter to what's before it in the same clause.
fn relink(before: [Piece], between: [Piece], lost: [Piece], after: [Piece]) -> Repair {
  is_first = between is [:operand_start, ..]
    or ends_with(before, filter_keywords)
    or ends_with(before, ["(", "WHEN"])
    or (last_code(before) is none and not starts_with(lost, connectives))

  has_connective = starts_with(after, connectives)
  if is_first {
    return if has_connective { :drop_connective } else { :keep }
  }

  // An AND or an OR can pass to a filter that has none, but a NOT would change its meaning.
  if stray_keyword(before) is some(why) {
    return if has_connective or ends_with(before, ["NOT"]) { :refuse(why) } else { :keep }
  }

  if has_connective or not starts_with(lost, connectives) { return :keep }

  // What dropped out had the AND or OR on both of its sides.
  if ends_with(lost, [lost[0].capitals()]) { :restore(lost[0]) } else { :refuse(:unplaced_filter) }
}
