// Finds the places in a statement where something has dropped out.

import ./piece { Piece, is_intact }

// `inside` runs from a gap to the next piece of code, and may have more gaps in it. `before` and
// `after` are all the other pieces.
pub data Stretch { before: [Piece], inside: [Piece], after: [Piece] }

pub fn Stretch.start(self) -> Int { @before.size }

pub fn Stretch.end(self) -> Int { @before.size + @inside.size }

// The code that has dropped out here.
pub fn Stretch.lost(self) -> List<Piece> { @inside.flat_map(piece => piece.lost_code()) }

pub fn stretches(pieces: [Piece]) -> List<Stretch> {
  claim every stretch in result {
    0 <= stretch.start() < stretch.end() <= pieces.size
      and (stretch.end() == pieces.size or pieces[stretch.end()].is_code())
      and stretch.after == pieces[stretch.end()..]
  }

  claim if is_intact(pieces) { result.is_empty() }
  claim terminates

  var found = List<Stretch>(), end = 0
  while pieces[end..].find_where(piece => piece is :gap(_) | :operand_start) is some(distance) {
    start = end + distance
    end = start + (pieces[start..].find_where(piece => piece.is_code()) else (pieces.size - start))
    found.push(Stretch {
      before: pieces[..start],
      inside: pieces[start..end],
      after: pieces[end..],
    })
  }

  found
}
