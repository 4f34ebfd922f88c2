// Walks back through the level of parentheses that some code ends in.

import ./piece { Piece }

// `rest` is what's still to be visited.
pub type LookBack { rest: [Piece] }

// Gives the positions of the code and the gaps, from the last back to the parenthesis that's open.
// Of a pair that has closed, it gives only the `(`.
pub fn look_back(pieces: [Piece]) -> LookBack { LookBack { rest: pieces } }

pub LookBack is Iterator {
  fn next(edit self) -> Int? {
    claim if result is some(at) { 0 <= at < (old @rest).size and @rest.size == at }

    var depth = 0
    for at, piece in reverse @rest {
      depth += piece.depth_change()
      if depth > 0 { break }
      if depth == 0 and (piece.is_code() or piece is :gap(_)) {
        @rest = @rest[..at]
        return at
      }
    }

    none
  }
}
