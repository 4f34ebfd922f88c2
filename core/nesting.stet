// Keeps each nested condition whole beside an AND or a NOT, whichever fragment has that word.

import ./gaps { is_joined_by }
import ./piece {
  Piece, cargo, ends_with, has_code, has_gap, is_cargo, is_intact, last_code, starts_with,
  starts_with_gap, symbol,
}
import ./words/absent { changes_clause }
import ./words/clauses {
  awaits_and, completes_not, final_condition, first_condition_end, may_be_in_filter,
}
import ./words/keywords { alternations, connectives, is_clause_word }
import ./words/names { awaits_condition }

// Removes the edges of the blanks, once the text around them is complete. That's when it fills
// another blank, or is the whole statement, so no blank here is inside another.
pub fn enclose_nested(take pieces: List<Piece>) -> List<Piece> {
  claim is_alike(result, old pieces)

  if not pieces.has(:blank_start) { return pieces }

  var done = List<Piece>(), start = 0
  for at in 0..pieces.size {
    // Pieces are moved out as the loop passes them, so only those ahead are as they were.
    invariant pieces.size == (old pieces).size and pieces[at..] == (old pieces)[at..]

    // Only the edges go, and only parentheses and an operand's start are added.
    invariant is_alike(done, (old pieces)[..at])

    match replace(edit pieces[at], :blank_end) {
      :blank_start => start = done.size
      :blank_end => {
        enclose_first(edit done, start)
        enclose_final(edit done, start, pieces[at + 1..])
      }
      piece => done.push(piece)
    }
  }

  done
}

// Lets an AND or a NOT apply to all of the first condition of the blank that begins at `start`.
fn enclose_first(edit pieces: List<Piece>, start: Int) {
  require 0 <= start <= pieces.size

  claim is_alike(pieces, old pieces) and pieces.size >= (old pieces).size

  if operators_split_by(pieces[..start]) is some(operators) {
    end = start + first_condition_end(pieces[start..])
    if is_joined_by(pieces[start..end], operators) and not completes_not(pieces[start..end]) {
      // A BETWEEN that has lost its AND has to stay beside the gap, so that it's refused.
      insert_parentheses(
        edit pieces,
        start,
        if awaits_and(pieces[start..end]) { pieces.size } else { end },
      )
      return
    }
  }

  if ends_with(pieces[..start], ["AND", "OR", "NOT"]) and starts_with_gap(pieces[start..]) {
    insert(edit pieces, start, :operand_start)
  }
}

// An AND that has dropped out counts, since it may be put back. One before an absent clause
// doesn't.
fn operators_split_by(before: [Piece]) -> [Str]? {
  lost = before[last_code(before) else 0..].flat_map(piece => piece.lost_code())
  if ends_with(lost, ["AND"]) { return alternations }
  if lost.any(is_clause_word) { return none }
  if ends_with(before, ["NOT"]) { return connectives }
  if ends_with(before, ["AND"]) { alternations } else { none }
}

// Lets an AND that comes `after` apply to all of the blank's last condition, as in
// `WHERE (a OR b)`.
fn enclose_final(edit pieces: List<Piece>, start: Int, after: [Piece]) {
  require 0 <= start <= pieces.size

  claim is_alike(pieces, old pieces) and pieces.size >= (old pieces).size

  if not meets_and(pieces, after) { return }
  (from, to) = final_condition(pieces[start..]) else return
  condition = pieces[start + from..start + to]
  is_partial = completes_not(condition) or awaits_condition(condition)
  if is_joined_by(condition, alternations) and not is_partial and not awaits_and(condition) {
    insert_parentheses(edit pieces, start + from, start + to)
  }
}

// One that has dropped out counts, since a later filter may get it.
fn meets_and(before: [Piece], after: [Piece]) -> Bool {
  next = after.find_where(piece => piece.is_code() or starts_with(piece.lost_code(), ["AND"]))
  at = next else return false
  if after[at].is_code() and not after[at].spells("AND") { return false }

  // After an absent WHERE, it becomes that keyword, unless this is in an alternative to it.
  not after[..at].any(gap => changes_clause(gap.lost_code())) or may_be_in_filter(before)
}

fn insert_parentheses(edit pieces: List<Piece>, start: Int, end: Int) {
  proved require 0 <= start <= end <= pieces.size and has_code(pieces)

  claim is_alike(pieces, old pieces) and pieces.size >= (old pieces).size

  insert(edit pieces, end, symbol(")"))
  insert(edit pieces, start, symbol("("))
}

fn insert(edit pieces: List<Piece>, at: Int, take piece: Piece) {
  proved require 0 <= at <= pieces.size and not is_cargo(piece)
  proved require (piece is :token(_) and has_code(pieces))
    or (piece == :operand_start and has_gap(pieces))

  claim is_alike(pieces, old pieces) and pieces.size > (old pieces).size

  pieces.insert(at, piece)
}

// They differ in nothing that other claims speak of.
pub spec fn is_alike(new: [Piece], pieces: [Piece]) -> Bool {
  cargo(new) == cargo(pieces)
    and has_code(new) == has_code(pieces)
    and has_gap(new) == has_gap(pieces)
    and (is_intact(new) or not is_intact(pieces))
    and (new.has(:dropped_filter) or not pieces.has(:dropped_filter))
}
