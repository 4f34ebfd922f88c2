// What a caller composes. Nothing is scanned until the dialect is known.

import ./groups { Joiner }

pub type Node<T: Owned> =
  | text(Literal, List<Binding<T>>)
  | group(Joiner, List<Node<T>>)
  | clause(Literal, Node<T>)

pub data Binding<T: Owned> { name: Literal, filling: Filling<T> }

pub type Filling<T: Owned> = absent | one(T)
