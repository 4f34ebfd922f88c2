// What a caller composes. Nothing is scanned until the dialect is known.

pub type Node<T: Owned> = | text(Literal, List<Binding<T>>)

pub data Binding<T: Owned> { name: Literal, filling: Filling<T> }

pub type Filling<T: Owned> = | one(T)
