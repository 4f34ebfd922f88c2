// Joins the filters that stay, across the gaps that absent ones have left.

import ./piece {
  Piece, cargo, ends_with, has_code, has_outer, is_intact, last_code, space, starts_with,
}
import ./refusal { Refusal }
import ./stretches { Stretch, stretches }
import ./words/absent { changes_clause, ends_inside_filter, ends_lower_bound }
import ./words/clauses { awaits_and, ends_condition, is_expression, open_clause }
import ./words/keywords { connectives, filter_keywords, is_clause_word, verbs }
import ./words/names { awaits_condition, awaits_expression }

// The refusal is returned with the pieces, since the check on writes comes before it.
pub data Closed { pieces: List<Piece>, refusal: Refusal? }

// What happens to the code after a gap.
type Repair =
  | keep
  | drop_connective
  | restore(Piece)  // It gets this keyword, in place of its own AND or OR if it has one.
  | refuse(Refusal)

pub fn close_gaps(take pieces: List<Piece>) -> Closed {
  // Every value, string and comment is kept, in order. So is all else but spaces and linking words.
  claim cargo(result.pieces) == cargo(old pieces)
  claim fixed(result.pieces) == fixed(old pieces)

  // No record of a dropped filter is lost or moved, and any repair or refusal leaves one.
  claim keeps_drops(old pieces, result.pieces)
  claim result.pieces.has(:dropped_filter) or result == Closed { pieces: old pieces, refusal: none }

  // Where nothing has dropped out, nothing is changed or refused.
  claim if is_intact(old pieces) { result == Closed { pieces: old pieces, refusal: none } }
  claim result.refusal is none | some(:unplaced_filter | :stray_keyword(_))

  if not needs_repair(pieces) { return Closed { pieces, refusal: none } }

  var closed = List<Piece>(), refusal: Refusal? = none, done = 0
  for stretch in stretches(pieces) {
    invariant 0 <= done <= pieces.size
    invariant fixed(closed) == fixed(pieces[..done])
    invariant closed.has(:dropped_filter) or (closed == pieces[..done] and refusal is none)
    invariant keeps_drops(pieces[..done], closed)

    end = stretch.end()
    proof copying_keeps_drops(pieces[..done], closed, pieces[done..max(done, end)])
    closed.extend(pieces[done..end])
    spec copied = closed
    done = end
    match repair_for(stretch, closed) {
      :keep => continue
      :drop_connective => {
        done += 1
        if pieces.get(done) is some(next) and next.is_space() { done += 1 }
      }
      :restore(keyword) => {
        refusal = refusal else stray_keyword(closed)
        closed.push(keyword)
        if starts_with(stretch.after, connectives) { done += 1 } else { closed.push(space()) }
      }
      :refuse(why) => refusal = refusal else why
    }

    // Only a filter leaves a gap that needs repair, so this records its loss.
    closed.push(:dropped_filter)
    prove fixed(closed) == fixed(copied) and copied.is_prefix_of(closed)
    prove every piece in pieces[end..done] { piece.is_space() or is_link(piece) }
    proof repairing_keeps_drops(pieces[..end], pieces[end..done], copied, closed[copied.size..])
  }

  proof copying_keeps_drops(pieces[..done], closed, pieces[done..])
  closed.append(pieces.split_off(done))
  proof cargo_is_fixed(closed)
  proof cargo_is_fixed(old pieces)
  Closed { pieces: closed, refusal }
}

pub fn needs_repair(pieces: [Piece]) -> Bool {
  stretches(pieces).any(stretch => repair_for(stretch, stretch.before) is not :keep)
}

// Whether one of the `links` stands outside all parentheses, or will once the gaps are closed.
pub fn is_joined_by(condition: [Piece], links: [Str]) -> Bool {
  claim if result { has_code(condition) }

  if has_outer(condition, links) { return true }

  var depth = 0, counted = 0
  for stretch in stretches(condition) {
    for piece in stretch.before[counted..] { depth += piece.depth_change() }
    counted = stretch.start()
    had_link = stretch.inside.any(gap => ends_with(gap.lost_code(), links))
    if depth > 0 or not had_link or not has_code(stretch.before) { continue }
    repair = repair_for(stretch, stretch.before)
    if repair is :restore(link) and link.spells_any(links) { return true }
  }

  false
}

// `closed` is what's before the stretch, with its own repairs made.
fn repair_for(stretch: Stretch, closed: [Piece]) -> Repair {
  claim if result is :drop_connective { starts_with(stretch.after, connectives) }
  claim if result is :restore(keyword) { is_link(keyword) }

  Stretch { before, inside, after } = stretch
  lost = stretch.lost()
  if broken_between(before, lost, after) is some(why) { return :refuse(why) }
  if ends_condition(after) {
    check_ending(before, after)
  } else {
    place_filter(closed, inside, lost, after)
  }
}

// A BETWEEN that has lost a bound would take the next filter for it.
fn broken_between(before: [Piece], lost: [Piece], after: [Piece]) -> Refusal? {
  claim result is none | some(:stray_keyword(_))

  is_linked = starts_with(after, connectives) or ends_with(lost, connectives)
  lacks_low = ends_with(before, ["BETWEEN"]) and (is_linked or ends_condition(after))
  if lacks_low or (ends_lower_bound(lost) and awaits_and(before)) {
    return :stray_keyword("BETWEEN")
  }

  at = try last_code(before)
  lacks_high = is_linked and before[at].spells("AND") and awaits_and(before[..at])
  if lacks_high { :stray_keyword("AND") } else { none }
}

// No condition follows the gap, so nothing before it may be waiting for one.
fn check_ending(before: [Piece], after: [Piece]) -> Repair {
  end = if starts_with(after, [")"]) {
    1 + (before.find_last_where(piece => piece.is_code() and not piece.spells("(")) else -1)
  } else {
    before.size
  }

  :refuse(stray_keyword(before[..end]) else return :keep)
}

fn stray_keyword(before: [Piece]) -> Refusal? {
  if not awaits_condition(before) { return none }
  at = try last_code(before)

  // An ON that follows no clause is a setting, as in `SET NOCOUNT ON`.
  if before[at].spells("ON") and open_clause(before[..at]) is none | some(";") { return none }
  :stray_keyword(before[at].capitals())
}

// Finds the place of what may be a filter, after the gaps in `between`.
fn place_filter(before: [Piece], between: [Piece], lost: [Piece], after: [Piece]) -> Repair {
  is_linked = starts_with(after, connectives) or awaits_condition(lost)
  if is_linked and ends_inside_filter(lost) { return :refuse(:unplaced_filter) }

  if between.find_last_where(piece => changes_clause(piece.lost_code())) is some(at) {
    clause = between[at].lost_code()
    had_filter = starts_with(clause, filter_keywords) and not awaits_expression(before)
    if is_linked or (had_filter and starts_with(after, ["NOT"])) {
      if reopen(clause, before, between[..at]) is some(repair) { return repair }
    } else if had_filter and is_expression(after) {
      return :refuse(:unplaced_filter)  // It may be the rest of the absent filter.
    }
  }

  if is_linked { relink(before, between, lost, after) } else { :keep }
}

// Gives a filter the keyword of its `clause`, which has dropped out after the `earlier` gaps.
// Returns none if an alternative to that clause has already opened it.
fn reopen(clause: [Piece], before: [Piece], earlier: [Piece]) -> Repair? {
  // A keyword can't be parted from the join or the statement that it belongs to.
  if not clause[0].spells_any(filter_keywords) or clause[1..].any(is_clause_word) {
    return :refuse(:unplaced_filter)
  }

  is_on = clause[0].spells("ON")
  has_lost_owner = earlier.any(gap => gap.lost_code()
    .any(piece => { piece.spells_any(verbs) or (is_on and piece.spells("JOIN")) }))

  if open_clause(before) != clause[0].capitals() and not has_lost_owner {
    return :restore(clause[0])
  }

  // A second ON needn't be an alternative, since joins can nest.
  if is_on or has_lost_owner { :refuse(:unplaced_filter) } else { none }
}

// Joins a filter to what's before it in the same clause.
fn relink(before: [Piece], between: [Piece], lost: [Piece], after: [Piece]) -> Repair {
  is_first = between is [:operand_start, ..]
    or ends_with(before, filter_keywords)
    or ends_with(before, ["(", "WHEN"])
    or (last_code(before) is none and not starts_with(lost, connectives))

  has_connective = starts_with(after, connectives)
  if is_first {
    return if has_connective { :drop_connective } else { :keep }
  }

  // An AND or an OR can pass to a filter that has none, but a NOT would change its meaning.
  if stray_keyword(before) is some(why) {
    return if has_connective or ends_with(before, ["NOT"]) { :refuse(why) } else { :keep }
  }

  link = lost.first() else return :keep
  if has_connective or not link.spells_any(connectives) { return :keep }

  // What dropped out had the AND or OR on both of its sides.
  if ends_with(lost, [link.capitals()]) { :restore(link) } else { :refuse(:unplaced_filter) }
}

spec fn is_link(piece: Piece) -> Bool {
  piece.spells_any(connectives) or piece.spells_any(filter_keywords)
}

// What a repair can neither add nor remove.
spec fn fixed(pieces: [Piece]) -> [Piece] {
  pieces.filter(piece => not (piece.is_space() or is_link(piece) or piece is :dropped_filter))
}

spec fn keeps_drops(before: [Piece], after: [Piece]) -> Bool {
  every place in drop_places(before) { drop_places(after).has(place) }
}

// For each record of a dropped filter, the number of fixed pieces before it.
spec fn drop_places(pieces: [Piece]) -> [Int] {
  last = pieces.last() else return []
  earlier = pieces[..pieces.size - 1]
  drop_places(earlier) + if last is :dropped_filter { [fixed(earlier).size] } else { [] }
}

proof fn cargo_is_fixed(pieces: [Piece]) { claim cargo(fixed(pieces)) == cargo(pieces) }

proof fn copying_keeps_drops(before: [Piece], after: [Piece], more: [Piece]) {
  require keeps_drops(before, after), fixed(before) == fixed(after)

  claim keeps_drops(before + more, after + more)

  if more.size > 0 { copying_keeps_drops(before, after, more[..more.size - 1]) }
}

proof fn repairing_keeps_drops(before: [Piece], skipped: [Piece], after: [Piece], added: [Piece]) {
  require keeps_drops(before, after), not skipped.has(:dropped_filter)
  decreases skipped.size + added.size

  claim keeps_drops(before + skipped, after + added)

  if skipped.size > 0 {
    repairing_keeps_drops(before, skipped[..skipped.size - 1], after, added)
  } else if added.size > 0 {
    repairing_keeps_drops(before, skipped, after, added[..added.size - 1])
  }
}
