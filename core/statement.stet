// Numbers a statement's placeholders, and puts its values in the same order.

import ./dialect { Dialect }
import ./meaning { Item, carries }
import ./piece { Piece, Slot }
import ./scanner { BadSql, Token, continuation }

pub data Statement<T: Owned> { text: Text, values: List<T> }

// `numbers` has an item for each placeholder, from left to right. `sent` has one for each value
// that the database is given.
data Numbering { numbers: List<Int>, sent: List<Slot> }

pub fn assemble<T: Owned + Copy>(pieces: [Piece], values: [T], dialect: Dialect) -> Statement<T> {
  spec slots = slots_in(pieces)
  spec numbers = number(slots_of(pieces), dialect.shares_numbers).numbers

  // The text is the tokens and the placeholders, whatever the values are.
  claim result.text == spelled(pieces, numbers, dialect)

  // Each placeholder's number leads to its own value.
  claim numbers.size == slots.size
  claim every at, slot in slots { identical(result.values[numbers[at] - 1], values[slot]) }

  // These databases go by a placeholder's position, and take exactly one value for each.
  claim if dialect is :mysql | :sqlite | :oracle {
    result.values.size == slots.size and every at, n in numbers { n == at + 1 }
  }

  claim result.is_assembly(pieces, values, numbers, dialect)

  // Of the pieces, only their slots decide which values are sent.
  claim identical(
    result.values,
    number(slots_of(pieces), dialect.shares_numbers).sent.map(slot => values[slot]),
  )

  numbering = number(slots_of(pieces), dialect.shares_numbers)
  Statement {
    text: spell(pieces, numbering.numbers, dialect),
    values: numbering.sent.map(slot => values[slot]),
  }
}

// In Postgres, another fragment's string could continue an `E'…'`, and would get its escapes.
pub fn check_string_ends(pieces: [Piece]) fails BadSql {
  for at, piece in pieces {
    :token(Token { kind: :quoted, text }) = piece else continue
    if text.bytes is ['e' | 'E', ..] and continuation(up_to_code(pieces[at + 1..]), 0) is not none {
      fail BadSql { flaw: :unclosed_quote, text, at: 0 }
    }
  }
}

// The text of the tokens up to the end of the first code.
fn up_to_code(pieces: [Piece]) -> Text {
  var text = ""
  for piece in pieces {
    if piece is :token(token) { text.add(token.text) }
    if piece.is_code() { break }
  }

  text
}

fn slots_of(pieces: [Piece]) -> List<Slot> {
  claim result == slots_in(pieces)

  var slots = List<Slot>()
  for piece in pieces {
    if piece is :value(slot) { slots.push(slot) }
  }

  slots
}

fn number(slots: [Slot], shares_numbers: Bool) -> Numbering {
  claim result.numbers.size == slots.size
  claim every at, n in result.numbers {
    1 <= n <= result.sent.size and result.sent[n - 1] == slots[at]
  }

  claim every n in 1..=result.sent.size { result.numbers.has(n) }
  claim if not shares_numbers {
    result.sent.size == slots.size and every at, n in result.numbers { n == at + 1 }
  }

  var numbers = List<Int>(), sent = List<Slot>(), known = Map<Slot, Int>()
  for done, slot in slots {
    invariant numbers.size == done
    invariant every key, n in known { 1 <= n <= sent.size and sent[n - 1] == key }
    invariant if not shares_numbers {
      known.size == 0 and sent.size == done and every at, n in numbers { n == at + 1 }
    }

    if known.get(slot) is some(earlier) {
      numbers.push(earlier)
    } else {
      sent.push(slot)
      numbers.push(sent.size)
      if shares_numbers { known[slot] = sent.size }
    }
  }

  Numbering { numbers, sent }
}

fn spell(pieces: [Piece], numbers: [Int], dialect: Dialect) -> Text {
  claim result == spelled(pieces, numbers, dialect)

  var text = "", written = 0
  for at, piece in pieces {
    invariant written == slots_in(pieces[..at]).size

    match piece {
      :token(token) => text.add(token.text)
      :value(_) => {
        text.add(dialect.placeholder(numbers[written]))
        written += 1
      }
      :kept_filter
        | :dropped_filter
        | :gap(_)
        | :inner_filter
        | :operand_start
        | :blank_start
        | :blank_end => {}
    }
  }

  text
}

// The text has each string and comment among the items, and a placeholder for each value, in order.
pub spec fn Statement.has_items<T: Owned>(self, items: [Item<T>], dialect: Dialect) -> Bool {
  any pieces: List<Piece> {
    any values: List<T> {
      any numbers: List<Int> {
        carries(pieces, values, items) and @is_assembly(pieces, values, numbers, dialect)
      }
    }
  }
}

// Each placeholder leads to the value in its slot, and no value is sent without a placeholder.
pub spec fn Statement.is_assembly<T: Owned>(
  self,
  pieces: [Piece],
  values: [T],
  numbers: [Int],
  dialect: Dialect,
) -> Bool {
  slots = slots_in(pieces)
  goes_by_position = dialect is :mysql | :sqlite | :oracle
  @text == spelled(pieces, numbers, dialect)
    and numbers.size == slots.size
    and (every n in 1..=@values.size { numbers.has(n) })
    and every at, n in numbers {
      1 <= n <= @values.size
        and (n == at + 1 or not goes_by_position)
        and identical(@values.get(n - 1), values.get(slots[at]))
    }
}

pub spec fn slots_in(pieces: [Piece]) -> [Slot] {
  last = pieces.last() else return []
  earlier = slots_in(pieces[..pieces.size - 1])
  if last is :value(slot) { earlier + [slot] } else { earlier }
}

spec fn spelled(pieces: [Piece], numbers: [Int], dialect: Dialect) -> [u8] {
  last = pieces.last() else return []
  earlier = pieces[..pieces.size - 1]
  spelled(earlier, numbers, dialect) + match last {
    :token(token) => token.text.bytes
    :value(_) => in_style(dialect, numbers.get(slots_in(earlier).size) else 0)
    :kept_filter
      | :dropped_filter
      | :gap(_)
      | :inner_filter
      | :operand_start
      | :blank_start
      | :blank_end => []
  }
}

spec fn in_style(dialect: Dialect, n: Int) -> [u8] {
  match dialect {
    :postgres => "$".bytes + signed_decimal(n)
    :mysql | :sqlite => "?".bytes
    :sql_server => "@p".bytes + signed_decimal(n)
    :oracle => ":".bytes + signed_decimal(n)
  }
}
