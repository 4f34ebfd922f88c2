// How an INSERT's rows are shared among batches.

import fragments {
  Dialect, Fragment, Refusal, clause, list, nested, optional, rows, sequence, sql, value,
}
import ./helpers { absent, shown, shown_batches }

fn splittable_insert(items: List<List<Int>>) -> Fragment<Int> {
  sql("INSERT INTO t VALUES :rows", [rows("rows", items, splittable: true)])
}

test "each batch has the other values, and its own numbering" {
  upsert = sql<Int>("INSERT INTO t (a, b) VALUES :rows ON CONFLICT (a) DO UPDATE SET b = :b", [
    rows("rows", [[1, 2], [3, 4], [5, 6]], splittable: true),
    value("b", 9),
  ])

  expect shown_batches(upsert, 6) == [
    "INSERT INTO t (a, b) VALUES ($1, $2), ($3, $4) ON CONFLICT (a) DO UPDATE SET b = $5 [1, 2, 3, 4, 9]",
    "INSERT INTO t (a, b) VALUES ($1, $2) ON CONFLICT (a) DO UPDATE SET b = $3 [5, 6, 9]",
  ]
  expect shown_batches(upsert, each(7, Int.max_value())) == [shown(upsert)]
  expect shown_batches(upsert, 2) fails Refusal.too_many_values(3, 2)
  expect shown_batches(upsert, Int.min_value()) fails Refusal.too_many_values(3, _)
}

test "ordinary rendering ignores the mark" {
  expect splittable_insert([[1], [2]])
    .render(:postgres, max_values: 1) fails Refusal.too_many_values(2, 1)
  expect shown(splittable_insert([])) fails Refusal.empty_blank("rows")
}

fn share_sizes(count: Size, width: Size, dialect: Dialect, limit: Int? = none) -> List<Int> {
  whole = splittable_insert(List.filled(count, List.filled(width, 0)))
  whole.render_batches(dialect, max_values: limit).map(batch => batch.values.size / width)
}

test "a share has as many rows as its database takes" {
  expect share_sizes(20_000, 5, :sqlite) == [6_553, 6_553, 6_553, 341]
  expect share_sizes(2_500, 2, :sql_server) == [1_000, 1_000, 500]
  expect share_sizes(2_500, 3, :sql_server) == [699, 699, 699, 403]
  expect share_sizes(2_500, 3, :sql_server, 9_000) == [1_000, 1_000, 500]
}

test "no rows give no statements, unless some would have been refused" {
  expect shown_batches(splittable_insert([])).is_empty()

  upsert = sequence<Int>([splittable_insert([]), sql("ON CONFLICT (a) DO UPDATE")])
  expect shown_batches(sequence([
    upsert,
    clause("SET", absent("b = :x")),
  ])) fails Refusal.nothing_to_set
  expect shown_batches(sequence([
    upsert,
    sql("SET b = 1"),
    absent("WHERE c = :x"),
  ])) fails Refusal.unfiltered_write
  expect shown_batches(sequence([splittable_insert([]), sql(", (0)")])) fails Refusal.empty_blank(
    "rows"
  )
  expect shown_batches(sequence([
    splittable_insert([[1]]),
    sql(", (0)"),
  ])) fails Refusal.unsplittable("rows")
}

test "a bad row is counted from the first of all, even if its share is even" {
  expect shown_batches(
    splittable_insert([[1, 2], [3, 4], [5], [6]]),
    each(1, 4),
  ) fails Refusal.bad_row("rows", 3)
  expect shown_batches(splittable_insert([[]])) fails Refusal.bad_row("rows", 1)
}

test "a list is one row of a VALUES, so it can't be split" {
  one_row = sql<Int>(each("INSERT INTO t (a) VALUES (:ids)", "INSERT INTO t (a) VALUES :ids"), [
    list("ids", [1], splittable: true),
  ])

  expect shown_batches(one_row) fails Refusal.unsplittable("ids")
  expect shown(one_row) succeeds
}

test "only a splittable blank that stays counts, at any depth" {
  other =
    sql<Int>("RETURNING :x IN (:ids)", [optional("x", none), list("ids", [8, 9], splittable: true)])
  whole = sql(":insert :other", [
    nested("other", sequence([other])),
    nested("insert", splittable_insert([[1], [2]])),
  ])
  expect shown_batches(whole, 1)
    == ["INSERT INTO t VALUES ($1) [1]", "INSERT INTO t VALUES ($1) [2]"]
}

test "with no splittable blank there's the ordinary statement, or its refusal" {
  plain = sql<Int>("INSERT INTO t VALUES :rows", [rows("rows", [[1], [2]])])
  expect shown_batches(plain, 2) == [shown(plain)]
  expect shown_batches(plain, 1) fails Refusal.too_many_values(2, 1)
}
