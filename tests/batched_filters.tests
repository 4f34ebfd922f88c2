// Which `IN (…)` filters can be split into batches, and what each batch has.

import fragments {
  Binding, Dialect, Fragment, Refusal, all_of, any_of, clause, list, nested, optional_rows,
  sequence, sql, value,
}
import ./helpers { absent, shown, shown_batches, with_ids, with_x }

fn deletions(owner: Int?, ids: List<Int>?) -> List<Text> {
  filters = all_of([with_x("owner = :x", owner), with_ids("id IN (:ids)", ids)])
  shown_batches(sequence([sql("DELETE FROM t"), clause("WHERE", filters)]), 3)
}

test "each batch has the other filters" {
  expect deletions(7, [1, 2, 3, 4, 5]) == [
    "DELETE FROM t WHERE ((owner = $1) AND (id IN ($2, $3))) [7, 1, 2]",
    "DELETE FROM t WHERE ((owner = $1) AND (id IN ($2, $3))) [7, 3, 4]",
    "DELETE FROM t WHERE ((owner = $1) AND (id IN ($2))) [7, 5]",
  ]
}

test "an empty or absent list gives the one ordinary statement" {
  expect deletions(7, []) == [`DELETE FROM t WHERE ((owner = $1) AND (id = ANY ('{}'))) [7]`]
  expect deletions(7, none) == ["DELETE FROM t WHERE (owner = $1) [7]"]
  expect deletions(none, none) fails Refusal.unfiltered_write
}

test "Oracle gets at most 1,000 ids in a batch" {
  deletion = with_ids("DELETE FROM t WHERE id IN (:ids)", List.filled(2_500, 0))
  expect deletion.render_batches(:oracle).map(batch => batch.values.size) == [1_000, 1_000, 500]
}

test "an IN's rows stay whole, and need its own parentheses" {
  keys = optional_rows<Int>("keys", [[1, 2], [3, 4]], splittable: true)
  expect shown_batches(sql("DELETE FROM t WHERE (a, b) IN (:keys)", [keys]), 3) == [
    "DELETE FROM t WHERE (a, b) IN (($1, $2)) [1, 2]",
    "DELETE FROM t WHERE (a, b) IN (($1, $2)) [3, 4]",
  ]
  expect shown_batches(sql("DELETE FROM t WHERE a IN :keys", [keys])) fails Refusal.unsplittable(
    "keys"
  )
}

fn expect_split(text: Literal, dialect: Dialect = :postgres) {
  expect with_ids(text, [1, 2]).render_batches(dialect, max_values: 1)
    == [with_ids(text, [1]).render(dialect), with_ids(text, [2]).render(dialect)]
  expect with_ids(text).render_batches(dialect).size == 1
}

fn expect_unsplittable(text: Literal, dialect: Dialect = :postgres) {
  for allow_unfiltered in [false, true] {
    expect with_ids(text).render_batches(dialect, allow_unfiltered) fails Refusal.unsplittable(
      "ids"
    )
  }

  expect with_ids(text).render(dialect) succeeds
}

test "an IN can be split if every row has to meet it" {
  expect_split(
    each(
      "SELECT id FROM t WHERE (a = 1 OR b = 2) AND id IN (:ids)",
      "select id from t where ((a and (id in /* or */ ( :ids ))) and not b); -- limit 1",
      "SELECT id FROM t WHERE a BETWEEN 1 AND 2 AND id IN (:ids) AND b NOT BETWEEN 1 AND 2",
      "SELECT id FROM t WHERE CASE WHEN a OR b THEN 1. END = 1 AND id IN (:ids) AND c = ARRAY[1, 2]",
      "SELECT id FROM t WHERE CASE WHEN a = 1 THEN b ELSE end END IN (:ids)",
      "SELECT id FROM t WHERE lower(doc->'a'->>'b') || (n >> 1)::text IN (:ids)",
      "SELECT count(DISTINCT a) FILTER (WHERE b OR c) FROM t WHERE id IN (:ids)",
      "SELECT a IS DISTINCT FROM b FROM t JOIN u ON c OR d WHERE id IN (:ids) FOR NO KEY UPDATE",
      "SELECT top, minus FROM t WHERE match IN (:ids) AND offset > 1 AND t.limit AND 'OR' = rownum",
      "SELECT id FROM (SELECT DISTINCT id FROM u UNION SELECT 1 LIMIT 9) u WHERE id IN (:ids)",
      "WITH h AS (SELECT a FROM u GROUP BY a) DELETE FROM t WHERE id IN (:ids) AND a IN (TABLE h)",
      "UPDATE t SET offset = a OR b, end = 1 WHERE id IN (:ids) RETURNING offset, a OR b",
    )
  )
}

test "an IN can't be split if it's negated, or only part of its condition" {
  expect_unsplittable(
    each(
      "DELETE FROM t WHERE id NOT IN (:ids)",
      "DELETE FROM t WHERE NOT id IN (:ids)",
      "DELETE FROM t WHERE NOT (a = 1 AND id IN (:ids))",
      "UPDATE t SET n = n + 1 WHERE a = 1 OR b = 2 AND id IN (:ids)",
      "SELECT id FROM t WHERE (id IN (:ids)) AND a IS DISTINCT FROM output OR b",
      "SELECT id FROM t WHERE id IN (:ids) AND a = 1.OR b",
      "SELECT id FROM t WHERE id IN (:ids) AND return XOR b",
      "SELECT id FROM t WHERE id IN (:ids) AND a IS DISTINCT FROM return + 1 OR b",
      "SELECT id FROM t WHERE id IN (:ids) AND 2 ^ return > 1 OR b",
      "SELECT id FROM t WHERE id IN (:ids) IS NOT TRUE",
      "SELECT id FROM t WHERE (id IN (:ids)) = FALSE",
      "SELECT id FROM t WHERE flag <> id IN (:ids)",
      "SELECT id FROM t WHERE flag IS DISTINCT FROM id IN (:ids)",
      "SELECT id FROM t WHERE flag BETWEEN a AND (id IN (:ids))",
      "SELECT id FROM t WHERE CASE WHEN a AND id IN (:ids) AND b THEN FALSE ELSE TRUE END",
      "SELECT id FROM t WHERE flags = ARRAY[a AND id IN (:ids) AND b]",
      "SELECT id FROM t WHERE negate(id IN (:ids))",
      "SELECT id FROM t WHERE id IN (0, :ids)",
      "SELECT id FROM t WHERE (a, b) IN ((:ids))",
      "SELECT id FROM t WHERE s.in(:ids)",
    )
  )
}

test "an IN can't be split outside a lone query's outermost WHERE" {
  expect_unsplittable(
    each(
      "SELECT id FROM t WHERE a IN (SELECT a FROM u WHERE id IN (:ids))",
      "SELECT id FROM t WHERE (SELECT count(*) = 0 FROM u WHERE a AND id IN (:ids))",
      "SELECT id IN (:ids) FROM t WHERE a IN (1)",
      "SELECT id FROM t LEFT JOIN u ON u.id IN (:ids) WHERE (a)",
      "SELECT id FROM t WHERE a = 1 CONNECT BY PRIOR id = parent AND id IN (:ids)",
      "DELETE FROM t WHERE a = 1 RETURNING b AND id IN (:ids)",
      "INSERT INTO u SELECT id FROM t WHERE id IN (:ids)",
      "INSERT INTO t VALUES (1) ON CONFLICT (a) DO UPDATE SET b = 1 WHERE id IN (:ids)",
      "CREATE TABLE u AS SELECT id FROM t WHERE id IN (:ids)",
      "UPDATE c SET n = n + 1 WHERE k = 1; DELETE FROM t WHERE id IN (:ids)",
      "WITH u AS (UPDATE c SET n = n + 1 WHERE k = 1) DELETE FROM t WHERE id IN (:ids)",
      "WHERE id IN (:ids)",
    )
  )
}

test "a query can't be split if it compares, sorts or limits its rows" {
  expect_unsplittable(
    each(
      "SELECT DISTINCT a FROM t WHERE id IN (:ids)",
      "SELECT a FROM t WHERE id IN (:ids) AND b GROUP BY a",
      "SELECT 1 FROM t WHERE id IN (:ids) AND b HAVING count(*) > 1",
      "SELECT id FROM t WHERE id IN (:ids) WINDOW w AS () ORDER BY a",
      "SELECT id FROM t WHERE id IN (:ids) LIMIT 10",
      "SELECT id FROM t WHERE id IN (:ids) AND b OFFSET +1",
      "SELECT id FROM t WHERE id IN (:ids) FOR UPDATE FETCH FIRST ROW ONLY",
      "DELETE FROM t WHERE id IN (:ids) RETURNING * LIMIT 1",
      "SELECT id FROM t WHERE id IN (:ids) AND b UNION VALUES (1)",
      "SELECT id FROM u EXCEPT SELECT id FROM t WHERE id IN (:ids)",
      "SELECT id FROM t WHERE id IN (:ids) AND a = 1 MINUS (SELECT id FROM u)",
    )
  )
}

test "each database's own words are known" {
  expect_unsplittable("DELETE FROM t WHERE a = 1 || b = 2 AND id IN (:ids)", :mysql)
  expect_split("DELETE FROM t WHERE a = 1 | b && id IN (:ids)", :mysql)
  expect_unsplittable("SELECT SQL_NO_CACHE DISTINCTROW a FROM t WHERE id IN (:ids)", :mysql)
  expect_unsplittable("SELECT TOP 5 id FROM t WHERE id IN (:ids)", :sql_server)
  expect_unsplittable("DELETE TOP (5) FROM t WHERE id IN (:ids)", :sql_server)
  expect_unsplittable("DELETE FROM t WHERE id IN (:ids) AND a = 1 SELECT 1", :sql_server)
  expect_split("UPDATE t SET a = @limit WHERE id IN (:ids) OPTION (RECOMPILE)", :sql_server)
  expect_unsplittable("SELECT UNIQUE a FROM t WHERE id IN (:ids)", :oracle)
  expect_unsplittable("SELECT a FROM t WHERE ((rownum <= 5) AND (id IN (:ids)))", :oracle)
  expect_split("SELECT a FROM (SELECT * FROM t WHERE (rownum <= 5)) WHERE id IN (:ids)", :oracle)
}

test "only one splittable blank may stay, and be used once" {
  filter = with_ids("id IN (:ids)")
  condition = each<Fragment<Int>>(
    with_ids("a IN (:ids) AND b IN (:ids)", each([1], [])),
    all_of([filter, filter]),
    sql(":f AND :f", [nested("f", filter)]),
    all_of([filter, sql("b IN (:more)", [list("more", [], splittable: true)])]),
  )

  query = sequence<Int>([sql("SELECT id FROM t WHERE"), condition])
  expect shown_batches(query) fails Refusal.unsplittable("ids")
  expect shown(query) succeeds
}

fn either(a: Int?) -> List<Text> {
  filters = any_of([with_x("a = :x", a), with_ids("id IN (:ids)")])
  shown_batches(sequence([sql("SELECT id FROM t WHERE"), filters, absent("LIMIT :x")]))
}

test "what has dropped out doesn't stop a split" {
  expect either(none) == ["SELECT id FROM t WHERE (id IN ($1)) [1]"]
  expect either(7) fails Refusal.unsplittable("ids")
}

fn three_ids() -> Binding<Int> { list("ids", [1, 2, 3], splittable: true) }

test "a nested OR keeps its parentheses in each batch" {
  condition = sequence<Int>([sql("a = 1"), absent("OR b = :x OR"), sql("c = 2")])
  deletion =
    sql("DELETE FROM t WHERE :either AND id IN (:ids)", [nested("either", condition), three_ids()])

  expect shown_batches(deletion, 2) == [
    "DELETE FROM t WHERE (a = 1 OR c = 2) AND id IN ($1, $2) [1, 2]",
    "DELETE FROM t WHERE (a = 1 OR c = 2) AND id IN ($1) [3]",
  ]
}

test "the list that's split makes up for a filter that went with a WITH query" {
  head = sequence<Int>([
    absent("WITH u AS (SELECT id FROM v WHERE k = :x)"),
    sql("DELETE FROM t WHERE id IN (SELECT id FROM u)"),
  ])

  expect shown_batches(sequence([head, with_ids("AND a IN (:ids)", [1, 2, 3])]), 2) == [
    "DELETE FROM t WHERE id IN (SELECT id FROM u) AND a IN ($1, $2) [1, 2]",
    "DELETE FROM t WHERE id IN (SELECT id FROM u) AND a IN ($1) [3]",
  ]

  unfiltered = sequence([head, with_ids("AND a IN (:ids)", none)])
  expect shown_batches(unfiltered, 2) fails Refusal.unfiltered_write
}

test "an IN can be split after MySQL's && and an absent filter, but not after its ||" {
  head = sequence([sql("DELETE FROM t WHERE owner = :o", [value("o", 7)]), absent("&& a = :x")])
  expect shown_batches(sequence([head, sql("&& id IN (:ids)", [three_ids()])]), 3, :mysql) == [
    "DELETE FROM t WHERE owner = ? && id IN (?, ?) [7, 1, 2]",
    "DELETE FROM t WHERE owner = ? && id IN (?) [7, 3]",
  ]

  after_or = sequence([head, sql("|| id IN (:ids)", [three_ids()])])
  expect shown_batches(after_or, 3, :mysql) fails Refusal.unsplittable("ids")
}

test "a column named offset doesn't stop a split, and an OFFSET clause does" {
  deletion = sequence([
    sql("DELETE FROM t WHERE offset + 1 > :o", [value("o", 7)]),
    absent("AND a = :x"),
    sql("AND id IN (:ids)", [three_ids()]),
  ])

  expect shown_batches(deletion, 3, :sqlite) == [
    "DELETE FROM t WHERE offset + 1 > ? AND id IN (?, ?) [7, 1, 2]",
    "DELETE FROM t WHERE offset + 1 > ? AND id IN (?) [7, 3]",
  ]

  text: Literal = "SELECT id FROM t WHERE id IN (:ids) OFFSET coalesce(:o, 0)"
  expect shown_batches(sql(text, [three_ids(), value("o", 7)])) fails Refusal.unsplittable("ids")
}
