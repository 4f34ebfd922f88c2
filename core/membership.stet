// Writes `x IN ()`, which only SQLite accepts as it is.
//
// The usual `x IN (NULL)` won't do. It's unknown and not false, so its negation would match no
// rows either. Each form here is false, even if x is null.

import ./dialect { Dialect }
import ./piece { Piece, last_code, symbol, word }

// Completes the `IN (` that `pieces` ends with, up to its `)`. Returns false if there's none.
pub fn add_empty_list(edit pieces: List<Piece>, dialect: Dialect) -> Bool {
  open_at = ending(pieces, "(") else return false
  in_at = ending(pieces[..open_at], "IN") else return false
  not_at = ending(pieces[..in_at], "NOT")
  nulls = "NULL" + ", NULL".repeat(row_width(pieces[..not_at else in_at]) - 1)

  // Each is one symbol, so that the check on writes doesn't take its WHERE for the caller's.
  match dialect {
    :sqlite => {}
    :mysql | :oracle => pieces.push(symbol("SELECT {nulls} FROM DUAL WHERE 1 = 0"))
    :sql_server => pieces.push(symbol("SELECT {nulls} WHERE 1 = 0"))

    // Postgres would take a subquery's NULL for text, but gives an array the type of x.
    :postgres => {
      if not_at is some(at) {
        pieces[at] = symbol("<>")
        pieces[in_at] = word("ALL")
      } else {
        pieces[in_at] = word("= ANY")
      }

      pieces.push(symbol(`'{}'`))
    }
  }

  // An empty NOT IN matches every row, so it's no filter at all.
  pieces.push(if not_at is none { :kept_filter } else { :dropped_filter })
  true
}

// The position of `text`, if it's the last of the code.
fn ending(pieces: [Piece], text: Str) -> Int? {
  at = try last_code(pieces)
  if pieces[at].spells(text) { at } else { none }
}

// After any other word, a parenthesis holds a function's arguments.
const before_row: [Str] = ["(", ",", "SELECT", "WHERE", "HAVING", "ON", "WHEN", "AND", "OR", "NOT"]

// The number of columns in the operand that `pieces` ends with: 2 for `(a, b)`, and 1 for
// `f(a, b)`.
fn row_width(pieces: [Piece]) -> Int {
  close_at = ending(pieces, ")") else return 1
  var depth = 0, width = 1
  for at in reverse 0..close_at {
    depth += pieces[at].depth_change()
    if depth == 0 and pieces[at].spells(",") { width += 1 }
    if depth == 1 {
      before = last_code(pieces[..at]) else return width
      return if pieces[before].spells_any(before_row) { width } else { 1 }
    }
  }

  panic("the scanner has paired every parenthesis")
}
