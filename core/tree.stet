// What a caller composes. Nothing is scanned until the dialect is known.

import ./groups { Joiner }
import ./refusal { Refusal }

// The texts arrive as Literals, but a package that stored one would need its users' full trust.
pub type Node<T: Owned> =
  | text(Text, List<Binding<T>>)
  | group(Joiner, List<Node<T>>)
  | clause(Text, Node<T>)

pub data Binding<T: Owned> { name: Text, filling: Filling<T>, is_splittable: Bool = false }

pub type Filling<T: Owned> =
  | absent
  | one(T)
  | many(List<T>)
  | rows(List<List<T>>)
  | nested(Node<T>)
  | optional_nested(Node<T>)

// Whole clauses can be left out of the text around them, and expressions can't.
pub fn Node.may_leave_gap(self) -> Bool {
  match self {
    :text(text, _) => text.is_blank()
    :group(joiner, _) => joiner == :sequence
    :clause(_, _) => true
  }
}

// The number of values in each item of a list or of rows. With no rows, it's taken to be 1.
pub fn Filling.item_width(self) -> Size {
  if self is :rows([first, ..]) { first.size } else { 1 }
}

pub fn Binding.check_rows(self) fails Refusal {
  claim succeeds == (@filling is not :rows(_) or (@filling is :rows(given) and are_even(given)))

  // It names the blank, and the first row that spoils the ones before it.
  claim if fails why {
    why is :bad_row(name, number)
      and name == @name
      and @filling is :rows(given)
      and 1 <= number <= given.size
      and are_even(given[..number - 1])
      and not are_even(given[..number])
  }

  :rows(rows) = @filling else return
  if rows.find_where(row => row.is_empty() or row.size != rows[0].size) is some(at) {
    fail :bad_row(@name, at + 1)
  }
}

// They all have one width, which isn't 0.
pub spec fn are_even<T: Owned>(rows: [List<T>]) -> Bool {
  every row in rows { row.size > 0 and row.size == rows[0].size }
}
