// Flattens a tree of fragments into pieces.

import ./dialect { Dialect }
import ./groups { Joiner }
import ./piece { Piece, is_empty }
import ./template { Fill, Template }
import ./tree { Binding, Filling, Node }

// Adds the tree's values to `values`, and returns pieces that refer to them by position.
pub fn expand<T: Owned + Copy>(
  node: Node<T>,
  dialect: Dialect,
  edit values: List<T>,
) -> List<Piece> {
  claim terminates

  pieces = match node {
    // allow(deep-input): It goes only as deep as the tree that the caller built.
    :text(text, bindings) => expand_text(text, bindings, dialect, edit values)
    :group(joiner, members) => expand_group(joiner, members, dialect, edit values)
    :clause(keyword, body) => {
      keyword_pieces = Template.new(keyword, [], dialect).fill(Map(), dialect)
      groups.with_keyword(keyword_pieces, expand(body, dialect, edit values))
    }
  }

  // A blank text and a group with no members drop out too.
  if pieces.is_empty() { [:gap([])] } else { pieces }
}

fn expand_group<T: Owned + Copy>(
  joiner: Joiner,
  members: [Node<T>],
  dialect: Dialect,
  edit values: List<T>,
) -> List<Piece> {
  var expanded = List<List<Piece>>()
  for member in members { expanded.push(expand(member, dialect, edit values)) }
  if joiner.is_logical() {
    groups.join_filters(joiner, expanded)
  } else {
    groups.join(joiner, expanded)
  }
}

fn expand_text<T: Owned + Copy>(
  text: Str,
  bindings: [Binding<T>],
  dialect: Dialect,
  edit values: List<T>,
) -> List<Piece> {
  scanned = Template.new(text, bindings.map(binding => binding.name), dialect)

  // Each binding is expanded once, so a blank that's used twice refers to the same slots.
  var fills = Map<Text, Fill>()
  for binding in bindings {
    fills[binding.name] = expand_filling(binding.filling, dialect, edit values)
  }

  scanned.fill(fills, dialect)
}

fn expand_filling<T: Owned + Copy>(
  filling: Filling<T>,
  dialect: Dialect,
  edit values: List<T>,
) -> Fill {
  match filling {
    :absent => :absent([])
    :one(value) => :placeholders([store(value, edit values)])
    :many(items) if items.is_empty() => :empty
    :many(items) =>
      :placeholders(groups.join(:commas, items.map(item => [store(item, edit values)])))
    :nested(node) => {
      pieces = expand(node, dialect, edit values)
      if is_empty(pieces) and not node.may_leave_gap() { :empty } else { :fragment(pieces) }
    }
    :optional_nested(node) => {
      pieces = expand(node, dialect, edit values)
      if is_empty(pieces) { :absent(pieces) } else { :fragment(pieces) }
    }
  }
}

fn store<T: Owned>(take value: T, edit values: List<T>) -> Piece {
  values.push(value)
  :value(values.size - 1)
}
