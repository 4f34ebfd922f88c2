// Shares a splittable blank's items among the batches.

import ./dialect { Dialect }
import ./refusal { Refusal }
import ./tree { Binding, Filling, Node }

// How many items of `width` values each can go in one batch.
pub fn share_size(width: Size, other_values: Size, limit: Int, dialect: Dialect) -> Int
    fails Refusal {
  require width > 0

  claim if succeeds {
    result > 0 and is_most_that_fit(result, width, other_values, limit, dialect)
  }

  claim if fails why {
    why is :too_many_values(count, given)
      and count == other_values + width
      and given == limit
      and count > limit
  }

  if other_values + width > limit { fail :too_many_values(other_values + width, limit) }
  room = (limit - other_values) / width
  if dialect.max_share is some(most) { min(room, most) } else { room }
}

pub fn shares_of<T: Owned + Copy>(filling: Filling<T>, size: Int) -> List<Filling<T>> {
  require size > 0

  claim are_shares(result, filling, size)

  match filling {
    :many(items) => cut(items, size).map(share => Filling<T>.many(share))
    :rows(rows) => cut(rows, size).map(share => Filling<T>.rows(share))
    :absent | :one(_) | :nested(_) | :optional_nested(_) =>
      panic("only lists and rows are splittable")
  }
}

fn cut<Item: Owned + Copy>(items: [Item], size: Int) -> List<List<Item>> {
  require size > 0

  claim is_cut(result, items, size)

  items.chunks(size).map(share => copy share)
}

// Gives `share` to each splittable binding that has items. Only one of them stays, and this saves
// expanding the others in full for every batch.
pub fn with_share<T: Owned + Copy>(node: Node<T>, share: Filling<T>) -> Node<T> {
  match node {
    // allow(deep-input): It goes only as deep as the tree that the caller built.
    :text(text, bindings) => :text(text, bindings.map(binding => {
      Binding { name: binding.name, filling: filling_with_share(binding, share) }
    }))
    :group(joiner, members) => :group(joiner, members.map(member => with_share(member, share)))
    :clause(keyword, body) => :clause(keyword, with_share(body, share))
  }
}

fn filling_with_share<T: Owned + Copy>(binding: Binding<T>, share: Filling<T>) -> Filling<T> {
  match binding.filling {
    :many([_, ..]) | :rows([_, ..]) if binding.is_splittable => share
    :absent | :one(_) | :many(_) | :rows(_) => binding.filling
    :nested(node) => :nested(with_share(node, share))
    :optional_nested(node) => :optional_nested(with_share(node, share))
  }
}

// In order, they have just the filling's items, with each row whole.
pub spec fn are_shares<T: Owned>(shares: [Filling<T>], filling: Filling<T>, size: Int) -> Bool {
  match filling {
    :many(items) => any parts: List<List<T>> {
      is_cut(parts, items, size) and identical(shares, parts.map(part => Filling<T>.many(part)))
    }
    :rows(rows) => any parts: List<List<List<T>>> {
      is_cut(parts, rows, size) and identical(shares, parts.map(part => Filling<T>.rows(part)))
    }
    :absent | :one(_) | :nested(_) | :optional_nested(_) => false
  }
}

// Each part but the last is full, and none is empty.
spec fn is_cut<Item: Owned>(parts: [List<Item>], items: [Item], size: Int) -> Bool {
  identical(parts.flat_map(part => part), items) and every at, part in parts {
    0 < part.size <= size and (part.size == size or at == parts.size - 1)
  }
}

pub spec fn is_most_that_fit(
  count: Int,
  width: Int,
  others: Int,
  limit: Int,
  dialect: Dialect,
) -> Bool {
  fits(count, width, others, limit, dialect) and not fits(count + 1, width, others, limit, dialect)
}

spec fn fits(count: Int, width: Int, other_values: Int, limit: Int, dialect: Dialect) -> Bool {
  other_values + count * width <= limit and (count <= 1000 or dialect is not :sql_server | :oracle)
}
