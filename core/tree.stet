// What a caller composes. Nothing is scanned until the dialect is known.

import ./groups { Joiner }

// The texts arrive as Literals, but a package that stored one would need its users' full trust.
pub type Node<T: Owned> =
  | text(Text, List<Binding<T>>)
  | group(Joiner, List<Node<T>>)
  | clause(Text, Node<T>)

pub data Binding<T: Owned> { name: Text, filling: Filling<T> }

pub type Filling<T: Owned> =
  | absent
  | one(T)
  | many(List<T>)
  | nested(Node<T>)
  | optional_nested(Node<T>)

// Whole clauses can be left out of the text around them, and expressions can't.
pub fn Node.may_leave_gap(self) -> Bool {
  match self {
    :text(text, _) => text.is_blank()
    :group(joiner, _) => joiner == :sequence
    :clause(_, _) => true
  }
}
