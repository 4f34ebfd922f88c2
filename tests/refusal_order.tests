// Which refusal a statement gets if several apply. core/stages.stet states the order.

import fragments { BadSql, Refusal, clause, commas, list, nested, rows, sequence, sql, value }
import ./helpers { absent, outcome, shown, shown_batches, with_ids, with_x }
import ./remains { allowed }

test "a write that has lost all its filters is refused for that first" {
  head: Literal = each("DELETE FROM t WHERE", "DELETE FROM t USING u WHERE t.id = u.id AND")
  deletion = sequence<Int>([sql(head), absent("a = :x")])
  expect deletion.render(:postgres) fails Refusal.unfiltered_write
  expect deletion.render(:postgres, allow_unfiltered: true) fails Refusal.stray_keyword(_)

  filtered = sequence([with_x("DELETE FROM t WHERE b = :x AND", 2), absent("a = :x")])
  expect shown(filtered) fails Refusal.stray_keyword("AND")
}

test "so is one that has also lost an item of a handwritten list" {
  (head, why): (Literal, Refusal) =
    each(("UPDATE t SET", Refusal.nothing_to_set), ("UPDATE t SET a = 1,", :stray_keyword(",")))
  write = sequence<Int>([sql(head), absent("b = :x"), absent("WHERE id = :x")])
  expect shown(write) fails Refusal.unfiltered_write
  expect outcome(() => shown(write, allow_unfiltered: true)) == :refused(why)
}

test "how an update's SET is written decides which refusal comes first" {
  (changes, by_id) = (commas([absent("a = :x")]), absent("WHERE id = :x"))
  expect shown(sequence([
    sql("UPDATE t"),
    clause("SET", changes),
    by_id,
  ])) fails Refusal.nothing_to_set
  expect shown(sequence([sql("UPDATE t SET"), changes, by_id])) fails Refusal.unfiltered_write

  in_text = sql("UPDATE t SET :changes WHERE id = :o", [nested("changes", changes), value("o", 7)])
  expect shown(in_text) fails Refusal.empty_blank("changes")
}

test "every other refusal of the remains comes first" {
  update = clause("UPDATE t SET", commas([absent("a = :x")]))
  expect shown(sequence([update, absent("WHERE a = :x")])) fails Refusal.empty_statement
  expect shown(sequence([
    update,
    absent("WHERE a = :x"),
    sql("AND b"),
  ])) fails Refusal.unplaced_filter
  expect allowed([update, sql("WHERE a AND"), absent("b = :x")]) fails Refusal.stray_keyword("AND")
  expect allowed([update, sql("RETURNING a,"), absent(":x")]) fails Refusal.stray_keyword(",")
  expect shown(sequence([update, sql("WHERE a; DELETE FROM u")])) fails Refusal.unfiltered_write
  expect allowed([
    sql("SELECT count(*) FILTER (WHERE :f)", [nested("f", sql(""))]),
  ]) fails Refusal.stray_keyword("WHERE")
}

test "the remains are refused before the limit, and before a blank that can't be split" {
  upsert = sequence<Int>([
    sql("INSERT INTO t (a, b)"),
    clause("VALUES", commas([])),
    sql("ON CONFLICT (a) DO UPDATE SET b = :o", [value("o", 7)]),
  ])

  expect upsert.render(:postgres, max_values: 0) fails Refusal.stray_keyword("INSERT")

  union = sequence<Int>([
    absent("SELECT id FROM t WHERE a = :x"),
    sql("UNION SELECT id FROM u WHERE id IN (:ids)", [list("ids", [1, 2, 3], splittable: true)]),
  ])

  expect union.render_batches(:postgres) fails Refusal.stray_keyword("UNION")
}

test "unsplittable comes after the other refusals, and before the limit" {
  keeping_none = with_ids("DELETE FROM t WHERE id NOT IN (:ids)", [])
  expect shown_batches(keeping_none) fails Refusal.unfiltered_write
  expect keeping_none.render_batches(:postgres, true) fails Refusal.unsplittable("ids")
  expect shown_batches(with_ids("SELECT 1 WHERE id IN (0, :ids)", [])) fails Refusal.empty_blank(
    "ids"
  )

  stray = sequence<Int>([keeping_none, sql("AND"), absent("a = :x")])
  expect shown_batches(stray) fails Refusal.unfiltered_write
  expect stray.render_batches(:postgres, true) fails Refusal.stray_keyword("AND")
  expect shown_batches(with_ids("SELECT :ids"), 0) fails Refusal.unsplittable("ids")
}

test "every other refusal comes before the limit" {
  update = with_x("UPDATE t SET a = :x", 1)
  expect update.render(:postgres, max_values: 0) fails Refusal.unfiltered_write
  expect update.render(:postgres, true, 0) fails Refusal.too_many_values(1, 0)

  stray = sequence([with_x("WHERE a = :x AND", 1), absent("b = :x")])
  expect stray.render(:postgres, max_values: 0) fails Refusal.stray_keyword("AND")

  uneven = sql<Int>("VALUES :rows", [rows("rows", [[1], [2, 3]])])
  expect uneven.render(:postgres, max_values: 0) fails Refusal.bad_row("rows", 2)

  continued = sequence<Int>([with_x("SELECT :x, E'a' -- why", 1), sql("'b'")])
  expect continued.render(:postgres, max_values: 0) fails BadSql { flaw: :unclosed_quote, .. }
}
