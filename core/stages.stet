// Takes a tree through each stage and check, up to where its placeholders are numbered.

import ./dialect { Dialect }
import ./expansion { expand }
import ./gaps { Closed, close_gaps }
import ./guard { has_unfiltered_write }
import ./lists { stray_in_lists }
import ./losses { record_losses }
import ./membership { write_empty_lists }
import ./nesting { enclose_nested }
import ./outline { outline_of }
import ./piece { Piece, has_dropped_out }
import ./refusal { Refusal }
import ./remains { stray_in_remains }
import ./statement { check_string_ends }
import ./tree { Node }

// Returns the pieces, and the values that they refer to. Of several refusals, the first is given:
//   1. A mistake in one fragment, such as bad SQL, an unbound blank or a bad row, and a blank or a
//      SET clause that's left empty.
//   2. A statement that has dropped out.
//   3. An unfiltered write, unless that's allowed.
//   4. A filter that has lost its place, or a keyword that has lost its condition.
//   5. A handwritten list that has lost an item.
//   6. A string that would continue another fragment's.
//   7. The remains of a statement.
// The callers go on to refuse a blank that can't be split, and then too many values.
pub fn checked_pieces<T: Owned + Copy>(
  node: Node<T>,
  dialect: Dialect,
  allow_unfiltered: Bool,
) -> (List<Piece>, List<T>) {
  var values = List<T>()
  flat = record_losses(enclose_nested(expand(node, dialect, edit values)))
  if has_dropped_out(flat) { fail Refusal.empty_statement }
  Closed { pieces: closed, refusal: filter_refusal } = close_gaps(flat)
  if has_dropped_out(closed) { fail Refusal.empty_statement }  // It may have lost a lone AND.

  // These wait for their turn below. They're worked out now for speed: the next stage takes
  // `closed`, so reading it any later would copy every statement.
  filter_or_list_refusal = filter_refusal else stray_in_lists(closed)
  remains_refusal = stray_in_remains(closed)

  // The check on writes needs the records that the empty lists leave.
  pieces = write_empty_lists(closed, dialect)
  if not allow_unfiltered and has_unfiltered_write(outline_of(pieces)) {
    fail Refusal.unfiltered_write
  }

  if filter_or_list_refusal is some(why) { fail why }
  check_string_ends(pieces)
  if remains_refusal is some(why) { fail why }
  (pieces, values)
}
