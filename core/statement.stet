// Numbers a statement's placeholders, and puts its values in the same order.

import ./dialect { Dialect }
import ./piece { Piece, Slot }

pub data Statement<T: Owned> { text: Text, values: List<T> }

// `numbers` has an item for each placeholder, from left to right. `sent` has one for each value
// that the database is given.
data Numbering { numbers: List<Int>, sent: List<Slot> }

pub fn assemble<T: Owned + Copy>(pieces: [Piece], values: [T], dialect: Dialect) -> Statement<T> {
  numbering = number(slots_of(pieces), dialect.shares_numbers)
  Statement {
    text: spell(pieces, numbering.numbers, dialect),
    values: numbering.sent.map(slot => values[slot]),
  }
}

fn slots_of(pieces: [Piece]) -> List<Slot> {
  pieces.filter_map(piece => if piece is :value(slot) { some(slot) } else { none })
}

fn number(slots: [Slot], shares_numbers: Bool) -> Numbering {
  var numbers = List<Int>(), sent = List<Slot>(), known = Map<Slot, Int>()
  for slot in slots {
    if known.get(slot) is some(earlier) {
      numbers.push(earlier)
    } else {
      sent.push(slot)
      numbers.push(sent.size)
      if shares_numbers { known[slot] = sent.size }
    }
  }

  Numbering { numbers, sent }
}

fn spell(pieces: [Piece], numbers: [Int], dialect: Dialect) -> Text {
  var text = "", written = 0
  for piece in pieces {
    match piece {
      :token(token) => text.add(token.text)
      :value(_) => {
        text.add(dialect.placeholder(numbers[written]))
        written += 1
      }
      :kept_filter | :dropped_filter => {}
    }
  }

  text
}
