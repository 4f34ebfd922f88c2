// What a tree of fragments should come to, with no pieces, slots or gaps. Only claims use this.

import ./dialect { Dialect }
import ./piece { Piece, cargo }
import ./scanner { Token, scan }
import ./tree { Binding, Filling, Node }

// A bound value, or else a string, a quoted name or a comment.
pub spec type Item<T: Owned> = value(T) | verbatim(Text)

// The items of the fragments that stay, from left to right. A fragment that drops out because of
// what it holds leaves that one's comments.
pub spec fn items_of<T: Owned>(node: Node<T>, dialect: Dialect) -> [Item<T>] {
  match node {
    :text(text, bindings) if bindings.any(binding => is_absent(binding.filling, dialect)) =>
      items_left_by_text(
        text,
        bindings.map(binding => binding.name),
        bindings.map(binding => items_left_by_filling(binding.filling, dialect)),
        dialect,
      )
    :text(text, bindings) => items_in_text(
      text,
      bindings.map(binding => binding.name),
      bindings.map(binding => items_in_filling(binding.filling, dialect)),
      dialect,
    )
    :group(_, members) => members.flat_map(member => items_of(member, dialect))
    :clause(_, body) if drops_out(body, dialect) => items_of(body, dialect)
    :clause(keyword, body) => items_in_text<T>(keyword, [], [], dialect) + items_of(body, dialect)
  }
}

pub spec fn items_left_by_filling<T: Owned>(filling: Filling<T>, dialect: Dialect) -> [Item<T>] {
  if filling is :optional_nested(node) and drops_out(node, dialect) {
    items_of(node, dialect)
  } else {
    []
  }
}

pub spec fn items_in_filling<T: Owned>(filling: Filling<T>, dialect: Dialect) -> [Item<T>] {
  match filling {
    :absent => []
    :one(value) => [:value(value)]
    :many(values) => items_in_list(values)
    :rows(rows) => rows.flat_map(row => items_in_list(row))
    :nested(node) | :optional_nested(node) => items_of(node, dialect)
  }
}

pub spec fn items_in_list<T: Owned>(values: [T]) -> [Item<T>] {
  values.map(value => Item<T>.value(value))
}

// `bound` has the items for each of the `names`.
pub spec fn items_in_text<T: Owned>(
  text: Str,
  names: [Text],
  bound: [[Item<T>]],
  dialect: Dialect,
) -> [Item<T>] {
  tokens_of(text, dialect).flat_map(token => items_in_token(token, names, bound))
}

pub spec fn items_left_by_text<T: Owned>(
  text: Str,
  names: [Text],
  bound: [[Item<T>]],
  dialect: Dialect,
) -> [Item<T>] {
  tokens_of(text, dialect).flat_map(token => items_in_blank(token, names, bound))
}

pub spec fn items_in_token<T: Owned>(token: Token, names: [Text], bound: [[Item<T>]]) -> [Item<T>] {
  if token.kind is :quoted | :comment {
    [:verbatim(token.text)]
  } else {
    items_in_blank(token, names, bound)
  }
}

pub spec fn items_in_blank<T: Owned>(token: Token, names: [Text], bound: [[Item<T>]]) -> [Item<T>] {
  name = token.blank_name() else return []
  at = names.find(name) else return []
  bound.get(at) else []
}

// Something in it has gone, and nothing but comments is left. A list never makes it drop out, even
// an empty one.
pub spec fn drops_out<T: Owned>(node: Node<T>, dialect: Dialect) -> Bool {
  not keeps_code(node, dialect) and not is_whole(node, dialect)
}

// A text keeps none if a binding is absent, and a clause keeps none if its body drops out.
pub spec fn keeps_code<T: Owned>(node: Node<T>, dialect: Dialect) -> Bool {
  match node {
    :text(text, bindings) => not bindings.any(binding => is_absent(binding.filling, dialect))
      and (has_own_code(tokens_of(text, dialect))
        or bindings.any(binding => filling_keeps_code(binding.filling, dialect)))
    :group(_, members) => members.any(member => keeps_code(member, dialect))
    :clause(keyword, body) => keeps_code(body, dialect)
      or (is_whole(body, dialect) and has_own_code(tokens_of(keyword, dialect)))
  }
}

pub spec fn has_own_code(tokens: [Token]) -> Bool {
  tokens.any(token => token.kind is :quoted | :word | :symbol)
}

pub spec fn filling_keeps_code<T: Owned>(filling: Filling<T>, dialect: Dialect) -> Bool {
  match filling {
    :absent => false
    :one(_) => true
    :many(values) => values.size > 0
    :rows(rows) => rows.size > 0
    :nested(node) | :optional_nested(node) => keeps_code(node, dialect)
  }
}

pub spec fn is_absent<T: Owned>(filling: Filling<T>, dialect: Dialect) -> Bool {
  filling is :absent or (filling is :optional_nested(node) and drops_out(node, dialect))
}

// No fragment drops out, at any depth. A blank text does, and so does a group with no members.
// Only a sequence can be made of comments alone.
pub spec fn is_whole<T: Owned>(node: Node<T>, dialect: Dialect) -> Bool {
  match node {
    :text(text, bindings) => tokens_of(text, dialect).any(token => token.kind != :space)
      and bindings.all(binding => is_whole_filling(binding.filling, dialect))
    :group(joiner, members) => members.size > 0
      and members.all(member => is_whole(member, dialect))
      and (joiner == :sequence or members.any(member => keeps_code(member, dialect)))
    :clause(_, body) => is_whole(body, dialect)
  }
}

pub spec fn is_whole_filling<T: Owned>(filling: Filling<T>, dialect: Dialect) -> Bool {
  match filling {
    :absent => false
    :one(_) | :many(_) | :rows(_) => true
    :nested(node) | :optional_nested(node) => is_whole(node, dialect)
  }
}

// A filter plainly drops out: a whole AND or OR group, or a clause or a text that has its keyword.
// This leaves out one inside a text that drops out for some other binding.
pub spec fn loses_filter<T: Owned>(node: Node<T>, dialect: Dialect) -> Bool {
  match node {
    :text(text, bindings) => {
      has_absent = bindings.any(binding => is_absent(binding.filling, dialect))
      (has_absent and tokens_of(text, dialect) is [first, ..] and is_filter_word(first))
        or bindings.any(
          binding => filling_loses_filter(binding.filling, dialect)
            and is_absent(binding.filling, dialect) == has_absent
        )
    }
    :group(joiner, members) => (joiner is :all_of | :any_of and drops_out(node, dialect))
      or members.any(member => loses_filter(member, dialect))
    :clause(keyword, body) => loses_filter(body, dialect)
      or (drops_out(body, dialect)
        and tokens_of(keyword, dialect).any(token => is_filter_word(token)))
  }
}

// A nested expression that drops out is either refused or an empty list.
pub spec fn filling_loses_filter<T: Owned>(filling: Filling<T>, dialect: Dialect) -> Bool {
  match filling {
    :absent | :one(_) | :many(_) | :rows(_) => false
    :nested(node) => loses_filter(node, dialect)
      and (node is :clause(_, _) | :group(:sequence, _) or not drops_out(node, dialect))
    :optional_nested(node) => loses_filter(node, dialect)
  }
}

pub spec fn is_filter_word(token: Token) -> Bool {
  token.spells("WHERE") or token.spells("HAVING") or token.spells("AND") or token.spells("OR")
}

// The scanner has claims of its own.
pub spec fn tokens_of(text: Str, dialect: Dialect) -> [Token] { scanned(text, dialect) else [] }

// The result is optional so that a recursive spec can use it (`stet doc PROVE-MORE.grows`).
pub fn scanned(text: Str, dialect: Dialect) -> List<Token>? {
  scan(text.trim(), dialect) catch _ { none }
}

// The pieces have just these items, once their slots are looked up in `values`.
pub spec fn carries<T: Owned>(pieces: [Piece], values: [T], items: [Item<T>]) -> Bool {
  stand_for(cargo(pieces), values, items)
}

pub spec fn stand_for<T: Owned>(pieces: [Piece], values: [T], items: [Item<T>]) -> Bool {
  pieces.size == items.size and every at, piece in pieces { stands_for(piece, values, items[at]) }
}

pub spec fn stands_for<T: Owned>(piece: Piece, values: [T], item: Item<T>) -> Bool {
  match item {
    :value(value) => piece is :value(slot) and slot < values.size and identical(values[slot], value)
    :verbatim(text) => piece is :token(token) and token.text == text
  }
}
