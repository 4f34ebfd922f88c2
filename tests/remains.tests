// What's left of a statement that has lost its start, its VALUES or the inside of a FILTER.

import fragments {
  Fragment, Refusal, clause, commas, nested, optional_nested, optional_rows, sequence, sql,
}
import ./helpers { absent, outcome, shown, with_x }

// Allowing an unfiltered write lifts none of these refusals.
pub fn allowed(parts: List<Fragment<Int>>) -> Text {
  shown(sequence(parts), allow_unfiltered: true)
}

fn no_values() -> Fragment<Int> { clause("VALUES", commas([])) }

test "the remains of a statement are refused, by the word that's stray" {
  update = clause("UPDATE t SET", commas([absent("a = :x")]))
  expect allowed([update, with_x("WHERE owner = :x", 7)]) fails Refusal.stray_keyword("WHERE")
  expect allowed([
    clause("DELETE FROM t WHERE", absent("a = :x")),
    sql("RETURNING id"),
  ]) fails Refusal.stray_keyword("RETURNING")
  expect allowed([
    absent("SELECT id FROM t WHERE a = :x"),
    clause("UNION", sql("SELECT id FROM u")),
  ]) fails Refusal.stray_keyword("UNION")
  expect allowed([sql("INSERT INTO t (a, b)"), no_values()]) fails Refusal.stray_keyword("INSERT")

  filter = nested("f", clause("WHERE", absent("a = :x")))
  expect allowed([sql("SELECT count(*) FILTER (:f) FROM t", [filter])]) fails Refusal.stray_keyword(
    "FILTER"
  )
}

expect "{Refusal.stray_keyword("INSERT")}" == "the VALUES of an INSERT have dropped out"

expect "{Refusal.stray_keyword("UNION")}"
  == "the start of the query or write before UNION has dropped out"

test "a statement that's whole without what's absent isn't" {
  expect shown(sequence([absent("SELECT a FROM t WHERE b = :x"), sql("SELECT a FROM u")]))
    == "SELECT a FROM u []"
  expect shown(sequence([
    sql("SELECT a FROM t"),
    clause("UNION", absent("SELECT a FROM u WHERE b = :x")),
  ])) == "SELECT a FROM t []"
  expect shown(sequence([sql("INSERT INTO t (a, b)"), no_values(), sql("SELECT a, b FROM u")]))
    == "INSERT INTO t (a, b) SELECT a, b FROM u []"
}

// The tests below put each kind of loss in each kind of place. It's refused just if no alternative
// to what's absent stays, on either side of it.

type Alternative = no_alternative | before | after

fn with_alternative(
  place: Literal,
  gone: Fragment<Int>,
  other: Literal,
  side: Alternative,
  rest: Literal,
) -> Fragment<Int> {
  var parts: List<Fragment<Int>> = [gone, sql("/* why */"), sql(rest)]
  match side {
    :no_alternative => {}
    :before => parts.insert(0, sql(other))
    :after => parts.insert(1, sql(other))
  }

  sql(place, [nested("f", sequence(parts))])
}

fn expect_stray(whole: Fragment<Int>, word: Str, side: Alternative) {
  if side == :no_alternative {
    expect outcome(() => allowed([whole])) == :refused(:stray_keyword(word))
  } else {
    expect whole.render(:postgres, allow_unfiltered: true) succeeds
  }
}

const query_places: [Literal] = [
  ":f",
  "DELETE FROM v WHERE b; :f",
  "EXPLAIN ANALYZE :f",
  "WITH g AS (SELECT 1), h (a) AS MATERIALIZED (SELECT 2) :f",
  "WITH g AS (:f) SELECT 1",
  "SELECT 1 WHERE a IN (:f)",
  "SELECT * FROM v union all :f",
  "SELECT * FROM v MINUS :f",
  "INSERT INTO v (a) :f",
  "CREATE TABLE v AS :f",
  "IF a THEN :f",
]

test "a query or a write that has lost its start is refused, wherever it is" {
  gone = each(
    absent("select :x FROM t"),
    absent("DELETE FROM t USING f(:x)"),
    clause("UPDATE t SET", commas([absent("a = :x")])),
    sql("SELECT a FROM t :f", [optional_nested("f", clause("WHERE", absent("a = :x")))]),
  )

  (rest, word): (Literal, Str) = each(
    ("where b", "WHERE"),
    ("RETURNING id", "RETURNING"),
    ("UNION ALL SELECT 3", "UNION"),
    ("INTERSECT SELECT 3", "INTERSECT"),
    ("EXCEPT (SELECT 3)", "EXCEPT"),
  )

  side = each(Alternative.all)
  expect_stray(
    with_alternative(each(query_places), gone, "SELECT a FROM u", side, rest),
    word,
    side,
  )
}

test "any kind of query can be the one that stays" {
  other: Literal = each(
    "SELECT *",
    "(SELECT 1)",
    "((SELECT 1) UNION (SELECT 2))",
    "WITH g AS (SELECT 1) (SELECT 2)",
    "CREATE VIEW v AS (SELECT 1)",
    "VALUES (1)",
    "TABLE u",
    "SELECT INSERT(a, 1, 1, b), t.union, CASE WHEN a THEN INSERT(a, 1, 1, b) END",
    "SELECT a FROM u minus",
  )

  gone = absent(each("UNION SELECT :x", "(SELECT :x)"))
  side = each(Alternative.all)
  expect_stray(with_alternative(":f", gone, other, side, "UNION SELECT 3"), "UNION", side)
}

test "an INSERT that has lost its VALUES is refused, unless it has another source" {
  place: Literal = each(
    "INSERT INTO t :f",
    "SELECT 1; insert or replace into s.values AS n (a, b) :f;",
    "WITH g AS (SELECT 1) INSERT INTO show (a) OVERRIDING SYSTEM VALUE :f",
    "WITH g AS (INSERT INTO t (a) :f) SELECT 1",
    "MERGE INTO t USING u ON b WHEN NOT MATCHED THEN INSERT (a) :f",
  )

  gone = each(no_values(), absent("values (1), (:x)"), absent("(a) VALUES (:x) RETURNING a"))
  other: Literal = each(
    "VALUES (1)",
    "VALUE (1)",
    "DEFAULT VALUES",
    "SELECT 1",
    "(SELECT 1)",
    "TABLE u",
    "SET a = 1",
    "EXEC p",
  )

  rest: Literal = each("", "RETURNING id", "ON CONFLICT DO NOTHING")
  side = each(Alternative.all)
  expect_stray(with_alternative(place, gone, other, side, rest), "INSERT", side)
}

test "a FILTER that has been emptied is refused" {
  place: Literal =
    each("SELECT count(*) filter (:f) OVER ()", "HAVING sum(a) FILTER /* why */ (:f) > 1")
  gone = each(absent("WHERE a = :x"), clause("WHERE", commas<Int>([])), sql<Int>(""))
  side = each(Alternative.all)
  expect_stray(with_alternative(place, gone, "WHERE b", side, ""), "FILTER", side)
}

test "a function may be named filter" {
  call: Literal = each("SELECT filter(:f)", "SELECT * FROM filter(:f)", "SELECT app.filter(:f)")
  expect shown(sql(call, [nested("f", sequence([absent(":x")]))])) succeeds
}

test "the remains aren't checked where nothing has dropped out of them" {
  text: Literal =
    each("WHERE a", "UNION SELECT 1", "INSERT INTO t (a)", "SELECT count(*) FILTER ()")
  expect shown(sequence([sql(text), absent("LIMIT :x")])) == "{text} []"
}

test "what's left before Oracle's MINUS isn't refused, as it is before EXCEPT" {
  first = absent("SELECT a FROM t WHERE b = :x")
  expect shown(sequence([first, sql("MINUS SELECT a FROM u")]), :oracle)
    == "MINUS SELECT a FROM u []"

  except = sequence([first, sql<Int>("EXCEPT SELECT a FROM u")])
  expect shown(except, :oracle) fails Refusal.stray_keyword("EXCEPT")
}

test "they're refused in batches too" {
  insert = sequence<Int>([
    sql("INSERT INTO t (a)"),
    clause("VALUES", sql(":r", [optional_rows<Int>("r", none, splittable: true)])),
  ])
  expect insert.render_batches(:postgres) fails Refusal.stray_keyword("INSERT")
}
