// An empty membership list matches no rows, in each database's own form.

import fragments {
  Binding, Dialect, Refusal, all_of, clause, commas, drawn_sql, list, nested, sequence, sql,
}
import ./helpers { absent, outcome, shown, with_no_ids }

fn text_with_no_ids(text: Literal, dialect: Dialect) -> Text {
  with_no_ids(text).render(dialect).text
}

test "an empty membership list is written as each database needs" {
  expect text_with_no_ids("a IN (:ids)", :postgres) == `a = ANY ('{}')`
  expect text_with_no_ids("a IN (:ids)", :sqlite) == "a IN ()"
  expect text_with_no_ids("a IN (:ids)", :sql_server) == "a IN (SELECT NULL WHERE 1 = 0)"
  expect text_with_no_ids("a IN (:ids)", each(:mysql, :oracle))
    == "a IN (SELECT NULL FROM DUAL WHERE 1 = 0)"
}

test "NOT IN is found in any case, and past comments" {
  expect text_with_no_ids("a not /* b */ in( :ids )", :postgres) == `a <> /* b */ ALL(  '{}')`
  expect text_with_no_ids("NOT a IN (:ids)", :postgres) == `NOT a = ANY ('{}')`
  expect text_with_no_ids("a NOT IN (:ids)", :sql_server) == "a NOT IN (SELECT NULL WHERE 1 = 0)"
}

test "an empty list is refused anywhere else" {
  text: Literal = each(":ids", "VALUES (:ids)", "a IN (1, :ids)", "a IN (:ids, 1)", `"IN" (:ids)`)
  expect text_with_no_ids(text, each(Dialect.all)) fails Refusal.empty_blank("ids")
}

fn without_owner(text: Literal, dialect: Dialect) -> Text {
  shown(sql(text, [list("ids", []), nested("f", sequence([absent("AND owner = :x")]))]), dialect)
}

test "an empty list makes up for a lost filter only where a value would, in every dialect" {
  dialect = each(Dialect.all)
  text: Literal = each(
    "DELETE t FROM t LEFT JOIN u ON u.id IN (:ids) WHERE old :f",
    "DELETE FROM t WHERE flag IN (SELECT id IN (:ids) FROM u WHERE old :f)",
  )

  expect without_owner(text, dialect) fails Refusal.unfiltered_write
  expect without_owner("DELETE FROM t WHERE id IN (:ids) :f", dialect) succeeds
}

test "an empty NOT IN is one even if its NOT is in another fragment" {
  in_keep = sql<Int>("IN (:keep)", [list("keep", [])])
  filter = each(
    sequence([sql<Int>("id NOT"), in_keep]),
    sql("id NOT :f", [nested("f", in_keep)]),
    sequence([sql<Int>("id"), clause("NOT", in_keep)]),
  )
  deletion = sequence<Int>([sql("DELETE FROM t WHERE"), each(filter, all_of([filter]))])
  expect shown(deletion, :sqlite) fails Refusal.unfiltered_write
  expect shown(filter) == `id <> ALL ('{}') []`
}

test "an IN is empty too if all that it held was a clause or a sequence that dropped out" {
  rows = nested("rows", each(clause("VALUES", commas<Int>([])), sequence([absent("SELECT :x")])))
  deletion = sql("DELETE FROM t WHERE id NOT IN (:rows)", [rows])
  expect shown(deletion, :sqlite) fails Refusal.unfiltered_write
  expect shown(sql("id IN (:rows)", [rows])) == `id = ANY ('{}') []`
}

test "only a row's or a subquery's columns count toward an empty list's width" {
  expect text_with_no_ids("WHERE (a, b) NOT IN (:ids)", :oracle).contains("(SELECT NULL, NULL FROM")
  expect text_with_no_ids("f(a, b) IN (:ids)", :oracle).contains("(SELECT NULL FROM")

  latest = text_with_no_ids("WHERE (SELECT a FROM u ORDER BY b, c LIMIT 1) IN (:ids)", :mysql)
  expect latest.ends_with("IN (SELECT NULL FROM DUAL WHERE 1 = 0)")
}

test "an empty list has its operand's width, wherever a condition can begin" {
  text: Literal = each(
    "SELECT :f IN (:x)",
    "SELECT DISTINCT :f IN (:x)",
    "WHERE :f NOT IN (:x)",
    "HAVING :f IN (:x)",
    "ON :f IN (:x)",
    "WHEN :f IN (:x)",
    "THEN :f IN (:x)",
    "ELSE :f IN (:x)",
    "ORDER BY :f IN (:x)",
    "SET c = :f IN (:x)",
    "c AND :f IN (:x)",
    "c OR :f IN (:x)",
    "c XOR :f IN (:x)",
    "NOT :f IN (:x)",
    "c, :f IN (:x)",
    "(:f IN (:x))",
  )

  (operand, width): (Literal, Int) = each(
    ("a", 1),
    ("f(a, b)", 1),
    ("f((a, b))", 1),
    ("(a, b)", 2),
    ("((a, b))", 2),
    ("((a, b) = (c, d))", 1),
    ("ROW(a, f(b, c), d)", 3),
    ("(a IS DISTINCT FROM b, t.from, t.select)", 3),
    ("(SELECT a FROM u, v)", 1),
    ("(SELECT a, b FROM u GROUP BY a, b LIMIT 1, 1)", 2),
    ("(SELECT a, b UNION SELECT c, d ORDER BY 1, 2)", 2),
    ("(WITH u AS (SELECT 1), v AS (SELECT 2) SELECT a FROM u)", 1),
  )

  written = shown(sql<Int>(text, [nested("f", sql(operand)), list("x", [])]), :mysql)
  expect written.contains("(SELECT {List.filled(width, "NULL").join(", ")} FROM DUAL")
}

// Each may be cut into fragments at any of its bars.
const membership_parts: [Str] = [
  "id|IN (:x)",
  "id|NOT|IN (:x)",
  "(a, b)|not|/* why */|in (:x)|AND|c",
  "c|OR|coalesce|(a, b)|IN (:x)",
]

test "an empty list is treated the same however it's made, and wherever its filter is cut" (
  cuts: [Bool; 6],
  is_nested: Bool,
  dialect: Dialect,
) {
  parts = each(membership_parts).split('|').list()
  no_items = each(
    list<Int>("x", []),
    nested("x", commas<Int>([])),
    nested("x", sequence<Int>([])),
    nested("x", clause("VALUES", commas<Int>([]))),
  )

  var cut = sequence<Int>([]), start = 0
  for at in 0..parts.size {
    if not cuts[at] and at < parts.size - 1 { continue }
    text = parts[start..at + 1].join(" ")
    bindings: List<Binding<Int>> = if text.contains(":x") { [no_items] } else { [] }
    next = drawn_sql(text, bindings)
    cut = if is_nested and start > 0 {
      sql(":f :g", [nested("f", cut), nested("g", next)])
    } else {
      sequence([cut, next])
    }

    start = at + 1
  }

  whole = drawn_sql(parts.join(" "), [list<Int>("x", [])])
  for head in [sql<Int>("SELECT 1 WHERE"), sql<Int>("DELETE FROM t WHERE")] {
    expect outcome(() => shown(sequence([head, all_of([cut])]), dialect))
      == outcome(() => shown(sequence([head, all_of([whole])]), dialect))
  }
}
