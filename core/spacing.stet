// Puts a statement on one line, as far as its strings and comments allow.

import ./dialect { Dialect }
import ./piece { Piece, cargo, space }
import ./scanner { Token }
import ./statement { slots_in }

// Shortens each run of space between tokens to one character, and removes those at the ends.
// It leaves out the pieces that have no text, so it has to come after every check.
pub fn on_one_line(take pieces: List<Piece>, dialect: Dialect) -> List<Piece> {
  // Only space changes, and two neighbors have some between them just if they did before.
  claim solid(result) == solid(old pieces) and cargo(result) == cargo(old pieces)
  claim slots_in(result) == slots_in(old pieces)
  claim partings(result) == partings(old pieces)
  claim every at in 0..result.size { is_solid(result[at]) or is_single_space(result, at, dialect) }

  // A line comment's line break is never turned into a space.
  claim every at in 1..result.size { result[at] != space() or not is_line_comment(result[at - 1]) }

  var written = List<Piece>(), run = ""
  for done, piece in take pieces {
    invariant solid(written) == solid((old pieces)[..done])
    invariant cargo(written) == cargo((old pieces)[..done])
    invariant slots_in(written) == slots_in((old pieces)[..done])
    invariant partings(written) == partings((old pieces)[..done])
    invariant ends_in_space((old pieces)[..done]) == (run.size > 0)
    invariant written.size == 0 or is_solid(written[written.size - 1])
    invariant every at in 0..written.size {
      is_solid(written[at]) or is_single_space(written, at, dialect)
    }

    invariant every at in 1..written.size {
      written[at] != space() or not is_line_comment(written[at - 1])
    }

    match piece {
      :token(Token { kind: :space, text }) => run.add(text)
      :token(_) | :value(_) => {
        if written.last() is some(last) and not run.is_empty() {
          written.push(space(if needs_line_break(last, run, piece, dialect) { "\n" } else { " " }))
        }

        written.push(piece)
        run.clear()
      }
      :kept_filter
        | :dropped_filter
        | :gap(_)
        | :inner_filter
        | :operand_start
        | :blank_start
        | :blank_end => {}
    }
  }

  written
}

// Without one, a line comment would swallow what follows it. And Postgres joins `'a'` and `'b'`
// into one string only if they're on different lines.
fn needs_line_break(before: Piece, run: Str, after: Piece, dialect: Dialect) -> Bool {
  match before {
    :token(Token { kind: :comment, text }) => not text.starts_with("/*")
    :token(Token { kind: :quoted, text }) => dialect == :postgres
      and text.ends_with("'")
      and (run.has('\n') or run.has('\r'))
      and after is :token(next)
      and next.text.starts_with("'")
    else => false
  }
}

spec fn solid(pieces: [Piece]) -> [Piece] { pieces.filter(piece => is_solid(piece)) }

spec fn is_solid(piece: Piece) -> Bool {
  piece is :value(_) or (piece is :token(token) and token.kind != :space)
}

// For each solid piece, whether space parts it from an earlier one.
spec fn partings(pieces: [Piece]) -> [Bool] {
  claim result.size == solid(pieces).size

  last = pieces.last() else return []
  earlier = pieces[..pieces.size - 1]
  if not is_solid(last) { return partings(earlier) }
  partings(earlier) + [solid(earlier).size > 0 and ends_in_space(earlier)]
}

spec fn ends_in_space(pieces: [Piece]) -> Bool {
  last = pieces.last() else return false
  if is_solid(last) { return false }
  (last is :token(token) and token.text.size > 0) or ends_in_space(pieces[..pieces.size - 1])
}

// One character between solid pieces, which is a newline only in the two places that may need one.
spec fn is_single_space(pieces: [Piece], at: Int, dialect: Dialect) -> Bool {
  if not (0 < at < pieces.size - 1) { return false }
  (before, after) = (pieces[at - 1], pieces[at + 1])
  may_break = is_line_comment(before)
    or (dialect == :postgres
      and before is :token(first)
      and after is :token(second)
      and first.text.ends_with("'")
      and second.text.starts_with("'"))
  is_solid(before)
    and is_solid(after)
    and (pieces[at] == space(" ") or (may_break and pieces[at] == space("\n")))
}

spec fn is_line_comment(piece: Piece) -> Bool {
  piece is :token(token) and token.kind == :comment and token.text.bytes is not ['/', '*', ..]
}
