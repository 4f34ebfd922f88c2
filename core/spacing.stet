// Puts a statement on one line, as far as its strings and comments allow.

import ./dialect { Dialect }
import ./piece { Piece, space }
import ./scanner { Token }

// Shortens each run of space between tokens to one character, and removes those at the ends.
// It leaves out the pieces that have no text, so it has to come after every check.
pub fn on_one_line(take pieces: List<Piece>, dialect: Dialect) -> List<Piece> {
  var written = List<Piece>(), run = ""
  for piece in take pieces {
    match piece {
      :token(Token { kind: :space, text }) => run.add(text)
      :token(_) | :value(_) => {
        if written.last() is some(last) and not run.is_empty() {
          written.push(space(if needs_line_break(last, run, piece, dialect) { "\n" } else { " " }))
        }

        written.push(piece)
        run.clear()
      }
      :kept_filter | :dropped_filter | :gap(_) | :operand_start | :blank_start | :blank_end => {}
    }
  }

  written
}

// Without one, a line comment would swallow what follows it. And Postgres joins `'a'` and `'b'`
// into one string only if they're on different lines.
fn needs_line_break(before: Piece, run: Str, after: Piece, dialect: Dialect) -> Bool {
  match before {
    :token(Token { kind: :comment, text }) => not text.starts_with("/*")
    :token(Token { kind: :quoted, text }) => dialect == :postgres
      and text.ends_with("'")
      and (run.has('\n') or run.has('\r'))
      and after is :token(next)
      and next.text.starts_with("'")
    else => false
  }
}
