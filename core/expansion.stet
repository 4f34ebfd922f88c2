// Flattens a tree of fragments into pieces.

import ./dialect { Dialect }
import ./groups { Joiner }
import ./piece { Piece, space }
import ./refusal { Refusal }
import ./scanner { Token, scan }
import ./tree { Binding, Filling, Node }

// Adds the tree's values to `values`, and returns pieces that refer to them by position.
pub fn expand<T: Owned + Copy>(
  node: Node<T>,
  dialect: Dialect,
  edit values: List<T>,
) -> List<Piece> {
  match node {
    :text(text, bindings) => expand_text(text, bindings, dialect, edit values)
    :group(joiner, members) => expand_group(joiner, members, dialect, edit values)
    :clause(keyword, body) => {
      keyword_pieces = expand_text(keyword, [], dialect, edit values)
      groups.with_keyword(keyword_pieces, expand(body, dialect, edit values))
    }
  }
}

fn expand_group<T: Owned + Copy>(
  joiner: Joiner,
  members: [Node<T>],
  dialect: Dialect,
  edit values: List<T>,
) -> List<Piece> {
  var expanded = List<List<Piece>>()
  for member in members {
    pieces = expand(member, dialect, edit values)
    expanded.push(if joiner.is_logical() { groups.enclose(pieces) } else { pieces })
  }

  joined = groups.join(joiner, expanded)
  if joiner.is_logical() { groups.enclose(joined) } else { joined }
}

fn expand_text<T: Owned + Copy>(
  text: Str,
  bindings: [Binding<T>],
  dialect: Dialect,
  edit values: List<T>,
) -> List<Piece> {
  tokens = joinable_tokens(text, dialect)
  names = Set.of(tokens.filter_map(token => token.blank_name()))

  // Each binding is expanded once, so a blank that's used twice refers to the same slots.
  var fillings = Map<Text, List<Piece>>()
  for binding in bindings {
    if not names.has(binding.name) { fail Refusal.unused_binding(binding.name) }
    if fillings.has(binding.name) { fail Refusal.duplicate_binding(binding.name) }
    fillings[binding.name] = expand_filling(binding.filling, edit values)
  }

  var pieces = List<Piece>()
  for at, token in tokens {
    if token.blank_name() is some(name) {
      filling = fillings.get(name) else fail Refusal.unbound_blank(name)
      if at > 0 and tokens[at - 1].kind is :word | :blank { pieces.push(space()) }
      pieces.extend(filling)
    } else {
      pieces.push(:token(token))
    }
  }

  if bindings.any(binding => binding.filling is :absent) { [] } else { pieces }
}

fn expand_filling<T: Owned + Copy>(filling: Filling<T>, edit values: List<T>) -> List<Piece> {
  match filling {
    :absent => []
    :one(value) => [store(value, edit values)]
  }
}

fn store<T: Owned>(take value: T, edit values: List<T>) -> Piece {
  values.push(value)
  :value(values.size - 1)
}

// Trims the text, and ends a final line comment so that it can't swallow the next fragment.
fn joinable_tokens(text: Str, dialect: Dialect) -> List<Token> {
  var tokens = scan(text.trim(), dialect)
  if tokens.last() is some(last) and last.kind == :comment and not last.text.starts_with("/*") {
    tokens.push(Token { kind: :space, text: "\n" })
  }

  tokens
}
