// OFFSET begins a clause whose values are no filters, but it can be a name too.

import fragments { Dialect, Refusal, list, nested, sequence, sql, value }
import ./helpers { absent, shown, with_x }

test "a value in an OFFSET is no filter, even in a CAST or a function" {
  (text, offset): (Literal, Str) = each(
    ("DELETE FROM t WHERE id IN (SELECT id FROM t :f OFFSET CAST(:n AS int))", "CAST($1 AS int)"),
    ("DELETE FROM t WHERE id IN (SELECT id FROM t :f OFFSET coalesce(:n, 0))", "coalesce($1, 0)"),
  )

  filters = sequence<Int>([sql("WHERE 1 = 1"), absent("AND a = :x")])
  deletion = sql(text, [nested("f", filters), value("n", 0)])
  expect shown(deletion) fails Refusal.unfiltered_write
  expect shown(sequence([deletion, with_x("AND owner = :x", 7)]))
    == "DELETE FROM t WHERE id IN (SELECT id FROM t WHERE 1 = 1 OFFSET {offset}) AND owner = $2 [0, 7]"
}

const amounts: [Literal] = [
  "CAST(:x AS int)",
  "mod(:x, 10)",
  "app.skipped(:x)",
  `"skipped"(:x)`,
  "page * :x",
  "'5'::int + :x",
  "CASE WHEN :x > 0 THEN 1 END",
  "+:x",
  "- -:x",
  "(SELECT n FROM v WHERE k = :x)",
  "/* why */ abs(:x) ROWS",
]

// Each is left of a query's filters, before the OFFSET.
const remains: [Literal] = [
  "WHERE 1 = 1",
  "WHERE u.a = t.a",
  "WHERE a IS NOT NULL",
  "WHERE a = 'b'",
  "WHERE a IN (1)",
  "WHERE a = b[1]",
  "WHERE a = u.zone",
  "GROUP BY id HAVING count(*) > 0.",
  "JOIN v ON u.a = v.a",
]

fn delete_with_offset(start: Literal, amount: Literal) -> Text {
  query = sequence<Int>([sql(start), absent("AND a = :x"), sql("offset"), with_x(amount, 3)])
  shown(sql("DELETE FROM t WHERE id IN (SELECT id FROM u :f)", [nested("f", query)]))
}

test "no value in an OFFSET is a filter, whatever is around it" {
  expect delete_with_offset(each(remains), each(amounts)) fails Refusal.unfiltered_write
}

test "nor is one in a call, after a keyword that's stray or a column that's named like one" {
  start: Literal = each("WHERE", "WHERE 1 = 1 AND", "WHERE a = zone")
  expect delete_with_offset(start, "coalesce(:x, 0)") fails Refusal.unfiltered_write
}

test "a column named offset can be a filter" {
  expect shown(sql("DELETE FROM t WHERE 5 < offset")) succeeds

  lost = nested("f", sequence([absent("AND a = :x")]))
  expect shown(sql("DELETE FROM t WHERE offset = :k :f", [value("k", 3), lost])) succeeds
}

test "a column or a table named offset is treated like any other" {
  text: Literal = each(
    "DELETE FROM t WHERE :c GLOB :k :f",
    "DELETE FROM t WHERE :c REGEXP (:k) :f",
    "DELETE FROM t WHERE :c + 1 = :k :f",
    "DELETE FROM t WHERE :c IN (:k) :f",
    "DELETE FROM t WHERE :c NOT IN (:k) :f",
    "DELETE FROM t WHERE :c AND (a = :k) :f",
    "DELETE FROM t WHERE a DIV :c - 1 = :k :f",
    "DELETE FROM t WHERE a ^ :c + 1 = :k :f",
    "DELETE FROM t WHERE a + INTERVAL :c DAY < :k :f",
    "DELETE FROM t WHERE a AT TIME ZONE :c + b < :k :f",
    "DELETE FROM t WHERE a IS DISTINCT FROM :c - :k :f",
    "DELETE FROM t WHERE CASE WHEN a THEN :c ELSE (b) END = :k :f",
    "DELETE t FROM t JOIN :c o ON a = :k :f WHERE old",
    "UPDATE t SET a = :c FROM (u JOIN v ON a = :k :f) WHERE old",
  )

  lost = nested("f", sequence([absent("AND a = :x")]))
  dialect = each(Dialect.all)
  plain = shown(sql(text, [lost, value("k", 3), nested("c", sql("plain"))]), dialect)
  expect shown(sql(text, [lost, value("k", 3), nested("c", sql("offset"))]), dialect)
    == plain.replace("plain", "offset")
}

test "SQL Server's OFFSET stays when the first filter and the FETCH drop out" {
  page = sequence<Int>([
    sql("SELECT id FROM t"),
    absent("WHERE a = :x"),
    sql("AND owner = :o", [value("o", 7)]),
    sql("ORDER BY id OFFSET :n ROWS", [value("n", 20)]),
    absent("FETCH NEXT :x ROWS ONLY"),
  ])

  expect shown(page, :sql_server)
    == "SELECT id FROM t WHERE owner = @p1 ORDER BY id OFFSET @p2 ROWS [7, 20]"
}

test "an offset that's only likely to be a column is one for a write's filters, and stops a split" {
  deletion = sequence([
    sql("DELETE FROM t WHERE a DIV offset - 1 IN (:ids)", [list("ids", [7], splittable: true)]),
    absent("AND a = :x"),
  ])

  expect shown(deletion, :mysql) == "DELETE FROM t WHERE a DIV offset - 1 IN (?) [7]"
  expect deletion.render_batches(:mysql) fails Refusal.unsplittable("ids")
}
