// What a caller composes. Nothing is scanned until the dialect is known.

import ./groups { Joiner }

pub type Node<T: Owned> =
  | text(Literal, List<Binding<T>>)
  | group(Joiner, List<Node<T>>)
  | clause(Literal, Node<T>)

pub data Binding<T: Owned> { name: Literal, filling: Filling<T> }

pub type Filling<T: Owned> =
  | absent
  | one(T)
  | many(List<T>)
  | nested(Node<T>)
  | optional_nested(Node<T>)

// Whole clauses can be left out of the text around them, and expressions can't.
pub fn Node.may_leave_gap(self) -> Bool {
  match self {
    :text(text, _) => text.is_blank()
    :group(joiner, _) => joiner == :sequence
    :clause(_, _) => true
  }
}
