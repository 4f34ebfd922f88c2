// Flattens a tree of fragments into pieces.

import ./dialect { Dialect }
import ./groups { Joiner, has_filter_word }
import ./meaning {
  Item, carries, filling_keeps_code, filling_loses_filter, has_own_code, is_absent, is_filter_word,
  is_whole, is_whole_filling, items_in_blank, items_in_filling, items_in_list, items_in_text,
  items_in_token, items_left_by_filling, items_left_by_text, items_of, keeps_code, loses_filter,
  stand_for, tokens_of,
}
import ./nesting { enclose_nested }
import ./piece {
  Piece, cargo, has_code, has_dropped_out, has_gap, is_intact, leaves_nothing, symbol,
}
import ./scanner { Token }
import ./template { Fill, Template, brings_code, brings_drop, brings_gap, cargo_for, left_for }
import ./tree { Binding, Filling, Node }

// Adds the tree's values to `values`, and returns pieces that refer to them by position.
pub fn expand<T: Owned + Copy>(
  node: Node<T>,
  dialect: Dialect,
  edit values: List<T>,
) -> List<Piece> {
  // The pieces come to what core/meaning.stet says of the tree. The helpers below each claim their
  // own case of this, since they're part of the recursion.
  claim if succeeds {
    is_expansion(
      result,
      values,
      items_of(node, dialect),
      keeps_code(node, dialect),
      is_whole(node, dialect),
    )
  }

  claim extends(values, old values)
  claim if succeeds and loses_filter(node, dialect) { result.has(:dropped_filter) }
  claim terminates

  match node {
    // allow(deep-input): It goes only as deep as the tree that the caller built.
    :text(text, bindings) => expand_text(text, bindings, dialect, edit values)
    :group(joiner, members) => expand_group(joiner, members, dialect, edit values)
    :clause(keyword, body) => {
      keyword_pieces = expand_keyword(keyword, dialect)
      body_pieces = expand(body, dialect, edit values)
      proof tokens_stand_for(tokens_of(keyword, dialect), Map(), [], [], values)
      groups.with_keyword(keyword_pieces, body_pieces)
    }
  }
}

fn expand_keyword(keyword: Str, dialect: Dialect) -> List<Piece> {
  claim if succeeds {
    cargo(result) == tokens_of(keyword, dialect).flat_map(token => cargo_for(token, Map()))
  }

  claim if succeeds {
    is_intact(result) and has_code(result) == has_own_code(tokens_of(keyword, dialect))
  }

  claim if succeeds and tokens_of(keyword, dialect).any(token => is_filter_word(token)) {
    has_filter_word(result)
  }

  Template.new(keyword, [], dialect).fill(Map())
}

fn expand_group<T: Owned + Copy>(
  joiner: Joiner,
  members: [Node<T>],
  dialect: Dialect,
  edit values: List<T>,
) -> List<Piece> {
  spec has_members = members.any(member => keeps_code(member, dialect))

  claim if succeeds {
    is_expansion(
      result,
      values,
      members.flat_map(member => items_of(member, dialect)),
      has_members,
      members.size > 0
        and members.all(member => is_whole(member, dialect))
        and (joiner == :sequence or has_members),
    )
  }

  claim extends(values, old values)
  claim if succeeds
      and ((joiner.is_logical() and not has_members)
        or members.any(member => loses_filter(member, dialect))) {
    result.has(:dropped_filter)
  }

  var expanded = List<List<Piece>>()
  for done, member in members {
    invariant extends(values, old values) and expanded.size == done
    invariant every at, pieces in expanded {
      if loses_filter(members[at], dialect) { pieces.has(:dropped_filter) }
    }

    invariant every at, pieces in expanded {
      is_expansion(
        pieces,
        values,
        items_of(members[at], dialect),
        keeps_code(members[at], dialect),
        is_whole(members[at], dialect),
      )
    }

    expanded.push(expand(member, dialect, edit values))
  }

  proof members_stand_for(expanded, members, values, dialect)
  if joiner.is_logical() { return groups.join_filters(joiner, expanded) }

  // A group with no members drops out, and a comment is no member.
  var joined = groups.join(joiner, expanded)
  if members.is_empty() or (joiner == :commas and not has_code(joined)) { joined.push(:gap([])) }
  joined
}

fn expand_text<T: Owned + Copy>(
  text: Str,
  bindings: [Binding<T>],
  dialect: Dialect,
  edit values: List<T>,
) -> List<Piece> {
  spec names = bindings.map(binding => binding.name)
  spec bound = bindings.map(binding => items_in_filling(binding.filling, dialect))
  spec left = bindings.map(binding => items_left_by_filling(binding.filling, dialect))
  spec has_absent = bindings.any(binding => is_absent(binding.filling, dialect))
  spec is_code = has_own_code(tokens_of(text, dialect))
    or bindings.any(binding => filling_keeps_code(binding.filling, dialect))
  spec is_all_there = tokens_of(text, dialect).any(token => token.kind != :space)
    and bindings.all(binding => is_whole_filling(binding.filling, dialect))
  spec has_loss = bindings.any(
    binding => filling_loses_filter(binding.filling, dialect)
      and is_absent(binding.filling, dialect) == has_absent
  )

  claim if succeeds and has_absent {
    is_expansion(
      result,
      values,
      items_left_by_text(text, names, left, dialect),
      false,
      is_all_there,
    )
  }

  claim if succeeds and not has_absent {
    is_expansion(result, values, items_in_text(text, names, bound, dialect), is_code, is_all_there)
  }

  claim extends(values, old values)
  claim if succeeds
      and has_absent
      and tokens_of(text, dialect) is [first, ..]
      and is_filter_word(first) {
    result.has(:dropped_filter)
  }

  claim if succeeds and has_loss { result.has(:dropped_filter) }

  scanned = Template.new(text, bindings.map(binding => binding.name), dialect)
  if scanned.tokens.all(token => token.kind == :space) { return [:gap([])] }

  // Each binding is expanded once, so a blank that's used twice refers to the same slots.
  var fills = Map<Text, Fill>()
  for done, binding in bindings {
    invariant extends(values, old values)
    invariant every name, _ in fills { names[..done].has(name) }
    invariant every earlier in bindings[..done] {
      fills.get(earlier.name) is some(fill) and is_fill(fill, values, earlier.filling, dialect)
    }

    binding.check_rows()
    fills[binding.name] = expand_filling(binding.filling, dialect, edit values)
  }

  prove has_absent == any _, fill in fills { fill is :absent(_) }
  prove if has_loss and has_absent { scanned.drops_filter(fills) }
  prove if has_loss and not has_absent { scanned.tokens.any(token => brings_drop(token, fills)) }
  proof tokens_stand_for(scanned.tokens, fills, names, bound, values)
  proof blanks_stand_for(scanned.tokens, fills, names, left, values)
  prove if not has_absent {
    is_code == scanned.tokens.any(token => brings_code(token, fills))
  }

  prove if not has_absent and not is_code and not is_all_there {
    scanned.tokens.any(token => brings_gap(token, fills))
  }

  pieces = scanned.fill(fills)

  // The parts of `is_expansion`, which are quicker to prove one at a time.
  prove if not has_absent {
    carries(pieces, values, items_in_text(text, names, bound, dialect))
  }

  prove if is_all_there { is_intact(pieces) }
  pieces
}

fn expand_filling<T: Owned + Copy>(
  filling: Filling<T>,
  dialect: Dialect,
  edit values: List<T>,
) -> Fill {
  claim if succeeds { is_fill(result, values, filling, dialect) }
  claim extends(values, old values)

  match filling {
    :absent => :absent([])
    :one(value) => :placeholders([store(value, edit values)])
    :many(items) if items.is_empty() => :empty
    :many(items) => :placeholders(store_list(items, edit values))
    :rows(rows) if rows.is_empty() => :empty
    :rows(rows) => :placeholders(store_rows(rows, edit values))
    :nested(node) => {
      pieces = enclose_nested(expand(node, dialect, edit values))
      if leaves_nothing(pieces) and not node.may_leave_gap() { :empty } else { :fragment(pieces) }
    }
    :optional_nested(node) => {
      pieces = enclose_nested(expand(node, dialect, edit values))
      if has_dropped_out(pieces) { :absent(pieces) } else { :fragment(pieces) }
    }
  }
}

fn store_rows<T: Owned + Copy>(rows: [List<T>], edit values: List<T>) -> List<Piece> {
  claim is_expansion(result, values, rows.flat_map(row => items_in_list(row)), rows.size > 0, true)
  claim extends(values, old values)

  var members = List<List<Piece>>()
  for row in rows {
    invariant every member in members { has_code(member) and is_intact(member) }

    members.push([symbol("(")] + store_list(row, edit values) + [symbol(")")])
  }

  groups.join(:commas, members)
}

fn store_list<T: Owned + Copy>(items: [T], edit values: List<T>) -> List<Piece> {
  claim is_expansion(result, values, items_in_list(items), items.size > 0, true)
  claim extends(values, old values)

  var members = List<List<Piece>>()
  for done, item in items {
    invariant every member in members { member is [:value(_)] }
    invariant members.flat_map(member => cargo(member)).size == done

    members.push([store(item, edit values)])
  }

  groups.join(:commas, members)
}

fn store<T: Owned>(take value: T, edit values: List<T>) -> Piece {
  values.push(value)
  :value(values.size - 1)
}

spec fn extends<T: Owned>(values: [T], earlier: [T]) -> Bool {
  earlier.size <= values.size and every at, value in earlier { identical(values[at], value) }
}

spec fn is_expansion<T: Owned>(
  pieces: [Piece],
  values: [T],
  items: [Item<T>],
  is_code: Bool,
  is_all_there: Bool,
) -> Bool {
  carries(pieces, values, items)
    and has_code(pieces) == is_code
    and if is_all_there { is_intact(pieces) } else { is_code or has_gap(pieces) }
}

spec fn is_fill<T: Owned>(fill: Fill, values: [T], filling: Filling<T>, dialect: Dialect) -> Bool {
  stand_for(fill.cargo(), values, items_in_filling(filling, dialect))
    and has_code(fill.pieces()) == filling_keeps_code(filling, dialect)
    and (if is_whole_filling(filling, dialect) {
      fill.is_intact()
    } else {
      fill is :absent(_) or fill.has_gap() or has_code(fill.pieces())
    })
    and (fill.has_drop() or not filling_loses_filter(filling, dialect))
    and (fill is :absent(_)) == is_absent(filling, dialect)
}

proof fn members_stand_for<T: Owned>(
  expanded: [List<Piece>],
  members: [Node<T>],
  values: [T],
  dialect: Dialect,
) {
  require expanded.size == members.size
  require every at, pieces in expanded { carries(pieces, values, items_of(members[at], dialect)) }

  claim stand_for(
    expanded.flat_map(pieces => cargo(pieces)),
    values,
    members.flat_map(member => items_of(member, dialect)),
  )

  if members.size > 0 {
    last = members.size - 1
    members_stand_for(expanded[..last], members[..last], values, dialect)
  }
}

proof fn tokens_stand_for<T: Owned>(
  tokens: [Token],
  fills: Map<Text, Fill>,
  names: [Text],
  bound: [[Item<T>]],
  values: [T],
) {
  require names.size == bound.size, every name, _ in fills { names.has(name) }
  require every at, name in names {
    fills.get(name) is some(fill) and stand_for(fill.cargo(), values, bound[at])
  }

  claim stand_for(
    tokens.flat_map(token => cargo_for(token, fills)),
    values,
    tokens.flat_map(token => items_in_token(token, names, bound)),
  )

  if tokens.last() is some(last) {
    earlier = tokens[..tokens.size - 1]
    tokens_stand_for(earlier, fills, names, bound, values)
  }
}

proof fn blanks_stand_for<T: Owned>(
  tokens: [Token],
  fills: Map<Text, Fill>,
  names: [Text],
  left: [[Item<T>]],
  values: [T],
) {
  require names.size == left.size, every name, _ in fills { names.has(name) }
  require every at, name in names {
    fills.get(name) is some(fill)
      and stand_for(if fill is :absent(_) { fill.cargo() } else { [] }, values, left[at])
  }

  claim stand_for(
    tokens.flat_map(token => left_for(token, fills)),
    values,
    tokens.flat_map(token => items_in_blank(token, names, left)),
  )

  if tokens.size > 0 {
    blanks_stand_for(tokens[..tokens.size - 1], fills, names, left, values)
  }
}
