// Keeps each nested condition whole beside an AND or a NOT, whichever fragment has that word.

import ./keywords {
  awaits_and, changes_clause, completes_not, connectives, final_condition, first_condition_end,
  is_in_filter,
}
import ./piece {
  Piece, as_operand, cargo, cargo_splits, ends_with, has_code, has_gap, has_outer, last_code,
  starts_with, symbol,
}

// Removes the edges of the blanks, once the text around them is complete. That's when it fills
// another blank, or is the whole statement, so no blank here is inside another.
pub fn enclose_nested(take pieces: List<Piece>) -> List<Piece> {
  if not pieces.has(:blank_start) { return pieces }

  var done = List<Piece>(), start = 0
  for at, piece in pieces {
    match piece {
      :blank_start => start = done.size
      :blank_end => {
        inner = enclose_first(done.split_off(start), done)
        done.append(enclose_final(inner, done, pieces[at + 1..]))
      }
      else => done.push(piece)
    }
  }

  done
}

// Lets an AND or a NOT that's `before` apply to all of the first condition.
fn enclose_first(take inner: List<Piece>, before: [Piece]) -> List<Piece> {
  end = first_condition_end(inner)
  if would_be_split(inner[..end], before) { return enclose_range(inner, 0, end) }
  if ends_with(before, ["AND", "OR", "NOT"]) { as_operand(inner) } else { inner }
}

fn would_be_split(condition: [Piece], before: [Piece]) -> Bool {
  if completes_not(condition) { return false }
  if ends_with(before, ["NOT"]) { return has_outer(condition, connectives) }
  has_outer(condition, ["OR", "XOR"]) and ends_with_and(before)
}

// One that has dropped out counts, since it may be put back.
fn ends_with_and(before: [Piece]) -> Bool {
  gaps = before[last_code(before) else 0..]
  ends_with(before, ["AND"]) or gaps.any(gap => ends_with(gap.lost_code(), ["AND"]))
}

// Lets an AND that comes `after` apply to all of the last condition, as in `WHERE (a OR b)`.
fn enclose_final(take inner: List<Piece>, before: [Piece], after: [Piece]) -> List<Piece> {
  (start, end) = final_condition(inner) else return inner
  condition = inner[start..end]
  if not has_outer(condition, ["OR", "XOR"]) { return inner }

  is_partial =
    completes_not(condition) or ends_with(condition, connectives) or awaits_and(condition)
  if is_partial or not meets_and(inner, before, after) { return inner }
  enclose_range(inner, start, end)
}

// One that has dropped out counts, since a later filter may get it.
fn meets_and(inner: [Piece], before: [Piece], after: [Piece]) -> Bool {
  next = after.find_where(piece => piece.is_code() or starts_with(piece.lost_code(), ["AND"]))
  at = next else return false
  if after[at].is_code() and not after[at].spells("AND") { return false }

  // After an absent WHERE, it becomes that keyword, unless this is in an alternative to it.
  not after[..at].any(gap => changes_clause(gap.lost_code()))
    or (is_in_filter(inner) else is_in_filter(before) else true)
}

fn enclose_range(take pieces: List<Piece>, start: Int, end: Int) -> List<Piece> {
  proof cargo_splits(pieces, end)
  pieces.insert(end, symbol(")"))
  proof cargo_splits(pieces, start)
  pieces.insert(start, symbol("("))
  pieces
}
