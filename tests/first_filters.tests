// When the first filters of a WHERE, HAVING or ON drop out, the first that stays takes their place.

import fragments {
  Fragment, Refusal, all_of, clause, nested, optional, optional_nested, sequence, sql,
}
import ./helpers { absent, shown, with_x }

pub const joined: Literal = "SELECT id FROM t LEFT JOIN u ON uid = id"

pub fn no_where() -> Fragment<Int> { clause("WHERE", absent("a = :x")) }

pub fn and_b(x: Int? = 2) -> Fragment<Int> { clause("AND", with_x("b = :x", x)) }

test "the first filter that stays gets the WHERE" {
  first = each(
    no_where(),
    clause("WHERE NOT", all_of<Int>([])),
    clause("WHERE NOT", sequence<Int>([])),
    absent("WHERE NOT a BETWEEN 1 AND :x"),
    absent("WHERE u.on IS DISTINCT FROM CASE WHEN c THEN (SELECT 1 WHERE :x) END"),
    sql(":first", [optional_nested("first", no_where())]),
    sql<Int>(":first AND a = :x", [nested("first", sql("WHERE c")), optional("x", none)]),
  )

  expect shown(sequence([sql(joined), first, and_b()])) == "{joined} WHERE (b = $1) [2]"
}

test "an update's second filter doesn't become part of its assignment" {
  head = with_x("UPDATE t SET price = :x", 950)
  update = sequence([head, no_where(), and_b()]).render(:sqlite, each(false, true))
  expect update.text == "UPDATE t SET price = ? WHERE (b = ?)" and update.values == [950, 2]

  unfiltered = sequence([head, no_where(), and_b(none)])
  expect unfiltered.render(:sqlite) fails Refusal.unfiltered_write
  expect unfiltered.render(:sqlite, allow_unfiltered: true).text == "UPDATE t SET price = ?"
}

test "it loses its AND, and keeps its NOT" {
  not_b = clause("AND NOT", with_x("b = :x", 2))
  filters = sequence([absent("a = :x"), not_b, clause("AND", with_x("a = :x", 3))])
  expect shown(sequence([sql("SELECT id FROM t"), clause("WHERE", filters)]))
    == "SELECT id FROM t WHERE NOT (b = $1) AND (a = $2) [2, 3]"
}

test "a keyword may begin a nested fragment's own text" {
  filters = sequence([absent("HAVING sum(b) > :x"), with_x("or count(*) > :x", 5)])
  expect shown(sql("SELECT a FROM t GROUP BY a :h ORDER BY a", [nested("h", filters)]))
    == "SELECT a FROM t GROUP BY a HAVING count(*) > $1 ORDER BY a [5]"
}

test "an OR that becomes the WHERE isn't put in parentheses" {
  filters = sequence([no_where(), sql<Int>("OR b")])
  expect shown(sql("FROM t :f AND c", [nested("f", filters)])) == "FROM t WHERE b AND c []"
  expect shown(sql<Int>("FROM t :f :g AND c", [nested("f", no_where()), nested("g", sql("OR b"))]))
    == "FROM t WHERE b AND c []"
}

test "comments stay where they were" {
  expect shown(sequence([sql("FROM t -- one"), no_where(), sql("/* two */ AND/* three */b")]))
    == "FROM t -- one\n /* two */ WHERE/* three */b []"
}

test "a filter stays in its own clause" {
  no_and = clause("AND", absent("a = :x"))
  expect shown(sequence([sql(joined), no_and, and_b(), no_where()])) == "{joined} AND (b = $1) [2]"
  expect shown(sequence([sql("FROM t"), no_where(), absent("HAVING a = :x"), and_b()]))
    == "FROM t HAVING (b = $1) [2]"
  expect shown(sequence([sql("FROM t"), no_where(), sql("GROUP BY a HAVING c"), and_b()]))
    == "FROM t GROUP BY a HAVING c AND (b = $1) [2]"
  expect shown(sequence([sql("FROM t"), absent("JOIN u ON a = :x"), no_where(), and_b()]))
    == "FROM t WHERE (b = $1) [2]"
}

test "a filter doesn't move into or out of a subquery" {
  expect shown(sql("WHERE EXISTS (SELECT 1 :f) AND b", [nested("f", no_where())]))
    == "WHERE EXISTS (SELECT 1) AND b []"
  expect shown(sql("WHERE EXISTS (SELECT 1 :f AND b)", [nested("f", no_where())]))
    == "WHERE EXISTS (SELECT 1 WHERE b) []"
  expect shown(sql("WHERE count(*) FILTER (:f)", [nested("f", sequence([no_where(), and_b()]))]))
    == "WHERE count(*) FILTER (WHERE (b = $1)) [2]"
  expect shown(sequence([sql("SELECT 1"), no_where(), sql("UNION (SELECT a AND b)")]))
    == "SELECT 1 UNION (SELECT a AND b) []"
}

test "the first filter of an operand may drop out too" {
  filters = sequence([absent("a = :x"), sql<Int>(each("AND b", "OR b", "XOR b"))])
  expect shown(all_of([sql("c"), filters])) == "((c) AND (b)) []"
  expect shown(clause("NOT", filters)) == "NOT (b) []"
  expect shown(sql("c OR :f", [nested("f", filters)])) == "c OR b []"
  expect shown(sql("CASE WHEN :f THEN 1 END", [nested("f", filters)]))
    == "CASE WHEN b THEN 1 END []"
}

test "a nested fragment after an AND may lose its first filter" {
  filters = sequence([absent("a = :x"), sql<Int>("AND b")])
  expect shown(sql("c AND :f", [nested("f", filters)])) == "c AND b []"
}

test "a WHERE isn't given twice, if one of two alternatives is absent" {
  expect shown(sequence([sql("SELECT 1 WHERE c"), no_where(), and_b()]))
    == "SELECT 1 WHERE c AND (b = $1) [2]"
  expect shown(sequence([sql("SELECT 1 WHERE c UNION SELECT 2"), no_where(), and_b()]))
    == "SELECT 1 WHERE c UNION SELECT 2 WHERE (b = $1) [2]"
}

test "a filter that begins with NOT needs no AND to lose" {
  expect shown(sequence([sql("FROM t"), no_where(), clause("NOT", sql("b"))]))
    == "FROM t WHERE NOT (b) []"
}

test "a filter that had an AND on both sides leaves one" {
  expect shown(sequence([sql("WHERE c"), absent("and a = :x AND"), sql("b")])) == "WHERE c and b []"
}

test "the ON of DISTINCT ON has no filters" {
  expect shown(sequence([sql("SELECT DISTINCT"), clause("ON", absent("(:x)")), sql("t.a FROM t")]))
    == "SELECT DISTINCT t.a FROM t []"
}

test "text that only joins tables doesn't become a write's filter by taking its place" {
  filters = sequence([absent("u.owner = :x"), sql<Int>("AND t.id = u.id")])
  rest = each(
    sequence([no_where(), sql<Int>("AND t.id = u.id")]),
    clause("WHERE", filters),
    clause("WHERE", all_of([filters])),
  )

  head = with_x("WITH u AS (SELECT * FROM v WHERE :x) DELETE FROM t USING u", 1)
  expect shown(sequence([head, rest])) fails Refusal.unfiltered_write
}
