// What README.md says under "Known problems": each as it works today, and the way around it.

import fragments {
  Refusal, all_of, any_of, clause, list, nested, optional_nested, rows, sequence, sql, value,
}
import ./helpers { absent, shown, shown_batches, with_no_ids, with_x }

test "these writes have a separate filter with a value, and can still change every row" {
  either =
    sql<Int>("DELETE FROM t WHERE a = :a OR id NOT IN (:keep)", [value("a", 1), list("keep", [])])
  expect shown(either, :sqlite) == "DELETE FROM t WHERE a = ? OR id NOT IN () [1]"

  text: Literal =
    "WITH h AS (SELECT id FROM t :f) DELETE FROM t WHERE id + :n IN (SELECT id FROM h)"
  named = sql(text, [value("n", 0), nested("f", clause("WHERE", absent("owner = :x")))])
  expect shown(named)
    == "WITH h AS (SELECT id FROM t) DELETE FROM t WHERE id + $1 IN (SELECT id FROM h) [0]"
}

test "these empty lists let a write change every row, unless they're written as NOT IN" {
  text: Literal = each(
    "DELETE FROM t WHERE (id IN (:ids)) IS NOT TRUE",
    "DELETE FROM t WHERE (id IN (:ids)) = FALSE",
    "DELETE FROM t WHERE !(id IN (:ids))",
    "DELETE FROM t WHERE id <> ALL (SELECT id FROM t WHERE id IN (:ids))",
    "DELETE FROM t WHERE NOT CASE WHEN a = 1 AND id IN (:ids) THEN 1 ELSE 0 END",
    "WITH k AS (SELECT id FROM t WHERE id IN (:ids)) DELETE FROM t WHERE id NOT IN (SELECT id FROM k)",
  )

  expect shown(with_no_ids(text), :mysql) succeeds
  expect shown(sql("DELETE FROM t WHERE NOT (a = :a AND id IN (:ids))", [
    value("a", 1),
    list("ids", []),
  ])) succeeds
  expect shown(with_no_ids("DELETE FROM t WHERE id NOT IN (:ids)")) fails Refusal.unfiltered_write
}

test "an empty list is noticed if it comes first in a CASE, or is in the NOT IN's own subquery" {
  text: Literal = each(
    "DELETE FROM t WHERE NOT CASE WHEN id IN (:ids) AND a = 1 THEN 1 ELSE 0 END",
    "DELETE FROM t WHERE id NOT IN (SELECT id FROM t WHERE id IN (:ids))",
  )

  expect shown(with_no_ids(text)) fails Refusal.unfiltered_write
}

test "an absent OFFSET, or a MERGE's whole absent WHEN, isn't a lost filter" {
  skip = nested("skip", clause("OFFSET", absent(":x")))
  expect shown(sql("DELETE FROM t WHERE id IN (SELECT id FROM t ORDER BY id DESC :skip)", [
    skip,
  ])) succeeds

  spare = absent("WHEN MATCHED AND t.a <> :x THEN DO NOTHING")
  merge = sql<Int>("MERGE INTO t USING u ON t.id = u.id")
  expect shown(sequence([merge, spare, sql("WHEN MATCHED THEN DELETE")])) succeeds
  expect shown(sequence([
    merge,
    sql("WHEN MATCHED"),
    absent("AND t.a = :x"),
    sql("THEN DELETE"),
  ])) fails Refusal.unfiltered_write
}

test "a value in an unknown clause is a filter, but not after a semicolon" {
  deletion = sequence<Int>([sql("DELETE FROM t WHERE 1 = 1"), absent("AND a = :x")])
  expect shown(sequence([deletion, with_x("EXEC log_it :x", 1)]), :sql_server) succeeds
  expect shown(
    sequence([deletion, with_x("; EXEC log_it :x", 1)]),
    :sql_server,
  ) fails Refusal.unfiltered_write
  expect shown(sequence([deletion, with_x("RETURN id INTO :x", 1)]), :oracle) succeeds
  expect shown(
    sequence([deletion, with_x("RETURNING id INTO :x", 1)]),
    :oracle,
  ) fails Refusal.unfiltered_write

  grouped = sequence<Int>([sql("DELETE FROM t"), clause("WHERE", all_of([absent("a = :x")]))])
  expect shown(
    sequence([grouped, with_x("LOG ERRORS INTO e (:x)", 1)]),
    :oracle,
  ) fails Refusal.unfiltered_write
}

test "a constant WHERE passes if its semicolon drops out with the next statement" {
  next = absent(each("; SELECT id FROM u WHERE k = :x", "; SELECT id FROM u LIMIT :x"))
  expect shown(sequence([sql("DELETE FROM t WHERE 1 = 1"), next])) == "DELETE FROM t WHERE 1 = 1 []"

  ended =
    sequence<Int>([sql("DELETE FROM t WHERE 1 = 1;"), absent("SELECT id FROM u WHERE k = :x")])
  expect shown(ended) fails Refusal.unfiltered_write
}

test "MySQL's upsert isn't checked, but can drop out with its filters" {
  filters = clause("WHERE", absent("a = :x"))
  text: Literal = "INSERT INTO t SELECT * FROM u :f ON DUPLICATE KEY UPDATE a = 1"
  expect shown(sql(text, [nested("f", filters)]), :mysql) succeeds
  expect shown(sql(text, [optional_nested("f", filters)]), :mysql) fails Refusal.empty_statement
}

test "any filter that's left is enough, unless a group is in a nested blank" {
  chosen = any_of([absent("id = :x")])
  expect shown(sequence([
    sql("DELETE FROM t"),
    clause("WHERE", all_of([sql("deleted = 0"), chosen])),
  ])) == "DELETE FROM t WHERE (deleted = 0) []"
  expect shown(sql("DELETE FROM t WHERE deleted = 0 AND :f", [
    nested("f", chosen),
  ])) fails Refusal.empty_blank("f")
}

test "these batches differ from the one statement" {
  limited: Literal = "DELETE FROM t WHERE id IN (SELECT id FROM t LIMIT 2) AND id IN (:ids)"
  expect shown_batches(sql(limited, [list("ids", [1, 2], splittable: true)]), 1).size == 2

  top = sql<Int>("INSERT TOP (1) INTO t VALUES :r", [rows("r", [[1], [2]], splittable: true)])
  expect top.render_batches(:sql_server, max_values: 1).size == 2
}

test "these statements change their meaning, unless they're written another way" {
  either = sql<Int>("a OR b")
  expect shown(sql("mine && :c", [nested("c", either)]), :mysql) == "mine && a OR b []"
  expect shown(sequence([clause("WHEN", either), sql("AND c")])) == "WHEN a OR b AND c []"
  expect shown(sequence([clause("WHEN", all_of([either])), sql("AND c")]))
    == "WHEN (a OR b) AND c []"
  expect shown(sequence([sql("SELECT a"), absent(", b + :x,"), sql("c FROM t")]))
    == "SELECT a c FROM t []"
  expect shown(sequence([sql("SELECT id FROM t"), absent("WHERE a = :x &&"), sql("b")]), :mysql)
    == "SELECT id FROM t b []"

  union = absent("UNION SELECT id FROM u JOIN v ON k = :x")
  expect shown(sequence([sql("SELECT id FROM t"), union, sql("WHERE b = 1")]))
    == "SELECT id FROM t WHERE b = 1 []"
}

test "these aren't SQL, unless they're written another way" {
  hit = sequence<Int>([absent("a = :x"), sql("AND b = 1")])
  expect shown(sql("SELECT id, :f", [nested("f", hit)])) == "SELECT id, AND b = 1 []"
  expect shown(sql("SELECT id, (:f)", [nested("f", hit)])) == "SELECT id, (b = 1) []"

  head = sequence<Int>([sql("SELECT id FROM t"), absent("WHERE a = :x AND")])
  expect shown(sequence([head, sql("output GLOB 'a*'")])) == "SELECT id FROM t output GLOB 'a*' []"
  expect shown(sequence([head, sql("t.output GLOB 'a*'")]))
    == "SELECT id FROM t WHERE t.output GLOB 'a*' []"
}

test "these are refused needlessly, unless they're written another way" {
  expect shown(sequence([
    sql("SELECT 1 WHERE id IN"),
    with_no_ids("(:ids)"),
  ])) fails Refusal.empty_blank("ids")
  expect shown(sequence([sql("SELECT 1 WHERE id"), with_no_ids("IN (:ids)")])) succeeds

  expect shown(sql("SELECT id FROM #update"), :sql_server) fails Refusal.unfiltered_write
  expect shown(sql("SELECT id FROM [#update]"), :sql_server) succeeds
  expect shown(sql("SELECT count(*) AS delete FROM t")) fails Refusal.unfiltered_write
  expect shown(sql(`SELECT count(*) AS "delete" FROM t`)) succeeds
}
