// Finds the splittable blank that stays, by rendering the statement with one stand-in for its
// items. So whether it can be split never depends on how many it has.

import ./dialect { Dialect }
import ./levels { words_around }
import ./refusal { Refusal }
import ./splitting { Role, role_of }
import ./stages { checked_pieces }
import ./statement { assemble }
import ./tree { Binding, Filling, Node }

// Each batch sends `other_values`, as well as its share of the filling.
pub data Split<T: Owned> { filling: Filling<T>, role: Role, other_values: Size }

// Returns none if no splittable blank stays.
pub fn find_split<T: Owned + Copy>(
  node: Node<T>,
  dialect: Dialect,
  allow_unfiltered: Bool,
) -> Split<T>? {
  var marked = List<Binding<T>>()
  trial = with_stand_ins(node, edit marked)
  split_in(trial, marked, dialect, allow_unfiltered) catch Refusal(why) {
    // Ordinary rendering's refusal comes first, unless it's of the rows that an INSERT may lack.
    _ = checked_pieces(node, dialect, allow_unfiltered) catch Refusal.empty_blank(name) {
      lacks_rows = marked.any(binding => binding.name == name and binding.filling is :rows([]))
      if why is :unsplittable(_) or not lacks_rows { fail Refusal.empty_blank(name) }
    }

    fail why
  }
}

fn split_in<T: Owned + Copy>(
  trial: Node<Int>,
  marked: [Binding<T>],
  dialect: Dialect,
  allow_unfiltered: Bool,
) -> Split<T>? {
  for binding in marked { binding.check_rows() }
  (pieces, sources) = checked_pieces(trial, dialect, allow_unfiltered)
  var stand_ins = List<(Int, Int)>()
  for at, piece in pieces {
    if piece is :value(slot) and sources[slot] != unmarked { stand_ins.push((at, sources[slot])) }
  }

  (first, source) = try stand_ins.first()
  (last, _) = try stand_ins.last()
  Binding { name, filling, .. } = marked[source]

  // Any more are from a second use, or a second blank.
  if stand_ins.size > filling.item_width() { fail Refusal.unsplittable(name) }

  // A row's own parentheses are part of the blank.
  is_rows = filling is :rows(_)
  words = words_around(pieces, first - Int(is_rows), last + 1 + Int(is_rows))
  Split {
    filling,
    role: role_of(words, is_rows, dialect) else fail Refusal.unsplittable(name),
    other_values: assemble(pieces, sources, dialect).values.count(each => each == unmarked),
  }
}

const unmarked = -1

// Each value becomes the position of its binding in `marked`, or else `unmarked`.
fn with_stand_ins<T: Owned + Copy>(node: Node<T>, edit marked: List<Binding<T>>) -> Node<Int> {
  match node {
    // allow(deep-input): It goes only as deep as the tree that the caller built.
    :text(text, bindings) => :text(text, bindings.map(binding => {
      Binding { name: binding.name, filling: stand_in(binding, edit marked) }
    }))
    :group(joiner, members) =>
      :group(joiner, members.map(member => with_stand_ins(member, edit marked)))
    :clause(keyword, body) => :clause(keyword, with_stand_ins(body, edit marked))
  }
}

fn stand_in<T: Owned + Copy>(binding: Binding<T>, edit marked: List<Binding<T>>) -> Filling<Int> {
  if binding.is_splittable {
    item = List<Int>.filled(binding.filling.item_width(), marked.size)
    marked.push(binding)
    return if binding.filling is :rows(_) { :rows([item]) } else { :many(item) }
  }

  match binding.filling {
    :absent => :absent
    :one(_) => :one(unmarked)
    :many(items) => :many(List.filled(items.size, unmarked))
    :rows(rows) => :rows(rows.map(row => List.filled(row.size, unmarked)))
    :nested(node) => :nested(with_stand_ins(node, edit marked))
    :optional_nested(node) => :optional_nested(with_stand_ins(node, edit marked))
  }
}
