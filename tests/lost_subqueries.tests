// A write's filter can drop out with the whole WITH query or subquery that it's in.

import fragments {
  Fragment, Refusal, all_of, clause, commas, nested, optional_nested, sequence, sql,
}
import ./helpers { absent, shown, with_x }

test "a filter counts as lost if its whole WITH query is absent" {
  deletion = sequence<Int>([
    absent("WITH u AS (SELECT * FROM main.u WHERE k = :x)"),
    sql("DELETE FROM t WHERE id IN (SELECT id FROM u)"),
  ])

  expect shown(deletion) fails Refusal.unfiltered_write
  expect deletion.render(:postgres, allow_unfiltered: true).text
    == "DELETE FROM t WHERE id IN (SELECT id FROM u)"
}

test "so does one whose whole FROM or CROSS JOIN is absent" {
  source = each(
    absent("FROM (SELECT id FROM u WHERE k = :x) v"),
    absent("CROSS JOIN (SELECT id FROM u WHERE k = :x) v"),
  )

  head = sequence<Int>([sql("UPDATE t SET a = 1"), source])
  expect shown(sequence([head, sql("WHERE old")])) fails Refusal.unfiltered_write
  expect shown(sequence([head, with_x("WHERE owner = :x", 7)]))
    == "UPDATE t SET a = 1 WHERE owner = $1 [7]"
}

// The tests below put each kind of subquery in each kind of place.

const filtered_queries: [Literal] = [
  "SELECT id FROM u WHERE k = :x",
  "select id from u group by id having count(*) > :x",
  "SELECT id FROM u JOIN w ON k = :x",
  "SELECT id FROM (SELECT id FROM u WHERE k = :x) w LIMIT 5",
  "SELECT 1 UNION SELECT id FROM u WHERE k = :x",
  "SELECT id FROM u EXCEPT SELECT :x",
  "WITH w AS (SELECT id FROM u WHERE k = :x) SELECT id FROM w",
]

const unfiltered_queries: [Literal] = [
  "SELECT :x AS id",
  "VALUES (:x)",
  "SELECT DISTINCT ON (id) id, u.where, 'WHERE' FROM u /* WHERE */ LIMIT :x",
]

// A write, and the part that's absent from its :f. That has a subquery in :q.
type Place = (Literal, Literal)

const places_that_choose_rows: [Place] = [
  (":f DELETE FROM t WHERE id IN (SELECT id FROM u)", "WITH u AS (:q)"),
  ("SELECT 1 :f DELETE FROM t WHERE old", ";WITH u AS (:q)"),
  ("WITH g AS (SELECT 1) :f UPDATE t SET a = 1 WHERE old", ", u AS NOT MATERIALIZED (:q)"),
  ("WITH :f g AS (SELECT 1) DELETE FROM t WHERE old", "u (id) AS (:q), h AS (SELECT 2),"),
  ("DELETE FROM t WHERE id IN (:f SELECT id FROM u)", "with u as (:q)"),
  ("UPDATE t SET a = 1 :f WHERE old", "FROM (:q) v"),
  ("UPDATE t SET a = 1 :f WHERE old", ", b = 2 FROM w, (:q) v"),
  ("UPDATE t SET a = 1 :f WHERE old", ", b = CASE WHEN c THEN 2 END FROM (:q) v"),
  ("UPDATE t SET a = (1) FROM w :f WHERE old", ", (:q) AS v"),
  ("UPDATE t :f SET a = 1 WHERE old", ", (:q) v"),
  ("DELETE FROM t :f WHERE old", "USING w, (:q) v"),
  ("DELETE t FROM t JOIN w ON t.set = w.by :f WHERE old", ", (:q) v"),
  ("DELETE t FROM t :f WHERE old", "JOIN (:q) v"),
  ("DELETE FROM t WHERE id IN (SELECT id FROM w :f)", "CROSS JOIN (:q) v"),
  ("DELETE FROM t WHERE id IN (SELECT id FROM w :f)", "CROSS JOIN (:q) v UNION SELECT 1"),
  ("DELETE FROM t WHERE id IN (SELECT id FROM w :f)", "CROSS JOIN unnest(ARRAY(:q)) v FOR UPDATE"),
  ("DELETE FROM t WHERE id IN (SELECT id FROM :f w)", "(:q) v,"),
  ("DELETE FROM t WHERE id IN (SELECT DISTINCT (id) FROM w :f)", ", (:q) v"),
  ("DELETE FROM t WHERE id :f", "IN (:q)"),
]

const other_places: [Place] = [
  ("UPDATE t SET a = 1 :f WHERE old", ", n = (:q)"),
  ("UPDATE t SET :f a = 1 WHERE old", "n = (:q),"),
  ("UPDATE t SET a = b IS DISTINCT FROM c :f WHERE old", "+ (:q)"),
  ("UPDATE t SET a = (SELECT count(*) FROM w :f) WHERE old", "CROSS JOIN (:q) v"),
  ("DELETE FROM t WHERE old :f", "RETURNING (:q)"),
  ("DELETE FROM t WHERE old RETURNING id :f", ", (:q) AS v"),
  ("DELETE FROM t WHERE old :f LIMIT 5", "ORDER BY (:q)"),
  ("DELETE FROM t WHERE old :f", "LIMIT (:q)"),
  ("DELETE FROM t WHERE EXISTS (SELECT (SELECT 1 FROM v) :f FROM w)", ", (:q) AS v"),
  ("DELETE FROM t WHERE id IN (SELECT id FROM w :f)", "UNION (:q)"),
  ("DELETE FROM t WHERE id IN (SELECT id FROM w :f)", "UNION SELECT id FROM (:q) v"),
  ("DELETE FROM t WHERE id IN (:f (SELECT id FROM w))", "(:q) UNION"),
  (":f DELETE FROM t WHERE old", "WITH u AS (:q) SELECT id FROM u;"),
  (":f DELETE FROM t WHERE old", "DELETE FROM w USING (:q) v;"),
  ("MERGE t USING w ON b :f WHEN MATCHED THEN DELETE", "WHEN MATCHED AND EXISTS (:q) THEN DELETE"),
  (
    "MERGE t USING w ON b :f WHEN MATCHED THEN DELETE",
    "WHEN NOT MATCHED THEN INSERT VALUES ((:q))",
  ),
]

// The absent blank is in the part's own text, or in a fragment that takes the part with it.
fn without_part(place: Place, query: Literal) -> Fragment<Int> {
  (write, part) = place
  q = each(
    optional_nested("q", absent(query)),
    optional_nested("q", clause("SELECT id FROM", sql("(:w) w", [
      optional_nested("w", absent(query)),
    ]))),
  )

  sql(write, [nested("f", sequence([sql(part, [q])]))])
}

test "a write is refused just if the subquery that it lost had a filter, and chose its rows" {
  chooses_rows = each(true, false)
  has_filter = each(true, false)
  place = each(if chooses_rows { places_that_choose_rows } else { other_places })
  write = without_part(place, each(if has_filter { filtered_queries } else { unfiltered_queries }))
  if chooses_rows and has_filter {
    expect shown(write) fails Refusal.unfiltered_write
  } else {
    expect shown(write) succeeds
  }
}

test "a separate filter with a value makes up for it" {
  write = without_part(each(places_that_choose_rows), each(filtered_queries))
  expect shown(sequence([write, with_x("AND owner = :x", 7)])).ends_with(" AND owner = $1 [7]")
}

test "it's the same if the subquery drops out of a clause or a group" {
  table_v = absent("(SELECT id FROM u WHERE k = :x) v")
  source = each<Fragment<Int>>(
    clause("FROM", table_v),
    clause("FROM", commas([sql("w"), table_v])),
    clause("FROM", commas([absent("f(:x) w"), table_v])),
  )

  update = sequence<Int>([sql("UPDATE t SET a = 1"), source, sql("WHERE old")])
  expect shown(update) fails Refusal.unfiltered_write

  changes = commas([absent("n = (SELECT 1 FROM u WHERE k = :x)"), sql<Int>("a = 1")])
  expect shown(sequence([sql("UPDATE t"), clause("SET", changes), sql("WHERE old")]))
    == "UPDATE t SET a = 1 WHERE old []"
}

test "an outer join's ON doesn't make up for a table that came after it" {
  join = with_x("w LEFT JOIN z ON j = :x", 1)
  tables = each(
    sequence([join, absent(", (SELECT id FROM u WHERE k = :x) v")]),
    commas([join, absent("(SELECT id FROM u WHERE k = :x) v")]),
  )

  deletion = sql("DELETE FROM t USING :f WHERE old", [nested("f", tables)])
  expect shown(deletion) fails Refusal.unfiltered_write
}

test "a member of a group is no filter once it has lost such a subquery" {
  join = nested("f", sequence([absent("CROSS JOIN (SELECT 1 WHERE k = :x) v")]))
  member = sql("id IN (SELECT id FROM w :f) AND t.id = u.id", [join])
  deletion = sequence<Int>([sql("DELETE FROM t USING u"), clause("WHERE", all_of([member]))])
  expect shown(deletion) fails Refusal.unfiltered_write
}
