// MySQL's `&&` for AND and `||` for OR. The scanner makes each a token only for MySQL, so nothing
// here applies to another database.
//
// A rule that only asks whether conditions are joined uses `links`, which has these too. They
// differ from AND and OR in the two rules below, and in that they're never removed, put back or
// given parentheses. conjuncts.stet says what they mean for batches.

import ../piece { Piece, begins_or_ends_with, ends_with, has_code, starts_with }
import ../stretches { Stretch }
import ./clauses { ends_condition }
import ./keywords { links }
import ./names { awaits_condition }

pub const link_signs: [Str] = ["&&", "||"]

// Whether a gap leaves a handwritten sign with no condition on one side, so that a filter is lost.
// Beside an AND or an OR, close_gaps sees that as it makes its repair.
pub fn strands_sign(stretch: Stretch) -> Bool {
  Stretch { before, after, .. } = stretch
  lacks_left = starts_with(after, link_signs)
    and (awaits_condition(before) or ends_with(before, ["(", "WHEN"]) or not has_code(before))
  lacks_right =
    ends_with(before, link_signs) and (ends_condition(after) or starts_with(after, links))
  lacks_left or lacks_right
}

// Whether the signs separate a statement's conditions, for the check on writes. One that has lost a
// filter with its sign is judged as it would be with AND. Any other gets the stricter reading, in
// which `NOT (a = :a && id IN ())` has no separate filter.
pub fn signs_separate_conditions(pieces: [Piece]) -> Bool {
  pieces.any(piece => begins_or_ends_with(piece.lost_code(), link_signs))
}
