// Takes a tree through each stage and check, up to where its placeholders are numbered.

import ./dialect { Dialect }
import ./expansion { expand }
import ./gaps { Closed, close_gaps }
import ./guard { has_unfiltered_write }
import ./lists { stray_in_lists }
import ./losses { record_losses }
import ./membership { write_empty_lists }
import ./nesting { enclose_nested }
import ./outline { outline_of }
import ./piece { Piece, has_dropped_out }
import ./refusal { Refusal }
import ./remains { stray_in_remains }
import ./statement { check_string_ends }
import ./tree { Node }

// Returns the pieces, and the values that they refer to.
pub fn checked_pieces<T: Owned + Copy>(
  node: Node<T>,
  dialect: Dialect,
  allow_unfiltered: Bool,
) -> (List<Piece>, List<T>) {
  var values = List<T>()
  flat = record_losses(enclose_nested(expand(node, dialect, edit values)))
  if has_dropped_out(flat) { fail Refusal.empty_statement }
  Closed { pieces: closed, refusal: objection } = close_gaps(flat)
  if has_dropped_out(closed) { fail Refusal.empty_statement }  // It may have lost a lone AND.
  stray = objection else stray_in_lists(closed)
  remains = stray_in_remains(closed)
  pieces = write_empty_lists(closed, dialect)
  if not allow_unfiltered and has_unfiltered_write(outline_of(pieces)) {
    fail Refusal.unfiltered_write
  }

  if stray is some(why) { fail why }
  check_string_ends(pieces)
  if remains is some(why) { fail why }
  (pieces, values)
}
