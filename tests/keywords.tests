// No proof says which words SQL has, so these tests try the ones that the package knows.

import fragments { Refusal, nested, sequence, sql }
import ./helpers { absent, shown, with_x }

test "each word that follows a condition shows that a WHERE has none" {
  rest: [Literal] = [
    "FETCH FIRST 1 ROW ONLY",
    "QUALIFY b",
    "OPTION (RECOMPILE)",
    "WITH CHECK OPTION",
    "INTO v",
    "OUTPUT b",
    "INTERSECT SELECT 2",
    "EXCEPT SELECT 2",
    "MINUS SELECT 2",
    "JOIN v",
    "STRAIGHT_JOIN v",
    "INNER JOIN v",
    "OUTER APPLY v",
    "CROSS JOIN v",
    "NATURAL JOIN v",
    "RIGHT JOIN v",
    "FULL OUTER JOIN v",
    "INSERT INTO v",
    "UPDATE v SET a = 1 WHERE b",
    "DELETE FROM v WHERE b",
    "DO NOTHING",
    "END",
    "ELSE 1",
    "ON CONFLICT DO NOTHING",
    "SELECT 2",
    "FROM v",
    "CONNECT BY b",
    "START WITH b",
    "LOCK IN SHARE MODE",
  ]

  query = sequence<Int>([sql("SELECT 1 WHERE"), absent("a = :x"), sql(each(rest))])
  expect query.render(:postgres, allow_unfiltered: true) fails Refusal.stray_keyword("WHERE")
}

test "such a word may also be a column or a function" {
  condition: Literal = each(
    "end LIKE b",
    "end ILIKE b",
    "end BETWEEN b AND c",
    "end COLLATE c = b",
    "INSERT(a, 1, 1, b) = c",
    "UPDATE(a)",
  )

  query = sequence<Int>([sql("WHERE"), absent("a = :x AND"), sql(condition)])
  expect query.render(:mysql, allow_unfiltered: true).text == "WHERE {condition}"
}

test "a column named output can be a whole filter" {
  expect shown(
    sequence([sql("SELECT id FROM t"), absent("WHERE a = :x AND"), sql("output")]),
    :mysql,
  ) == "SELECT id FROM t WHERE output []"
}

test "an update may call MySQL's INSERT function" {
  expect shown(with_x("UPDATE t SET a = INSERT(a, 1, 1, 'b') WHERE id = :x", 1), :mysql) succeeds
}

test "a name that a database doesn't reserve is treated like any other" {
  name: Literal = each("output", "option", "offset", "limit", "window", "qualify", "minus", "merge")
  text: Literal = each(
    "SELECT 1 FROM t :f :c",
    "SELECT (SELECT 1 FROM t :f :c);",
    "SELECT 1 FROM t :f :c OR b",
    "SELECT 1 FROM t :f :c @> b",
    "SELECT 1 FROM t :f :c #>> b = c",
    "SELECT 1 FROM t :f :c ? b",
    "SELECT 1 FROM t :f :c ORDER BY b",
    "SELECT 1 FROM t :f :c LIMIT 1",
    "UPDATE t SET :c = 1, :c = :c :f id IN ()",
    "DELETE FROM t :f :c AND :c OR :c OR NOT :c AND id IN ()",
  )

  first = nested("f", sequence([absent("WHERE a = :x AND")]))
  plain = shown(sql(text, [first, nested("c", sql<Int>("plain"))]))
  expect shown(sql(text, [first, nested("c", sql<Int>(name))])) == plain.replace("plain", name)
}

test "a filter doesn't cross another clause that dropped out" {
  gone: Literal = each(
    "WHERE a = :x HAVING c",
    "ON a = :x STRAIGHT_JOIN v",
    "WHERE a = :x RETURNING c",
    "WHERE a = :x UPDATE v SET c = d",
    "WHERE a = :x DELETE v",
    "WHERE :x BETWEEN",
  )

  expect shown(
    sequence([sql("FROM t"), absent(gone), sql("AND b")]),
    :mysql,
  ) fails Refusal.unplaced_filter
}

test "nor does it take a keyword whose statement or join dropped out" {
  (owner, filter): (Literal, Literal) = each(
    ("UPDATE v SET c = :x", "WHERE a = :x"),
    ("DELETE TOP (:x) FROM v", "WHERE a = :x"),
    ("JOIN f(:x) v", "ON a = :x"),
  )

  query = sequence<Int>([sql("FROM t"), absent(owner), absent(filter), sql("AND b")])
  expect shown(query) fails Refusal.unplaced_filter
}

fn after_lost_join_filter(rest: Literal) -> Text {
  shown(
    sequence([
      sql("DELETE t FROM t JOIN u ON uid = id"),
      absent("AND a = :x"),
      with_x(rest, 1),
      sql("WHERE old"),
    ]),
    :mysql,
  )
}

test "no outer join or table's argument makes up for an inner join's filter" {
  rest: Literal = each(
    "RIGHT JOIN v ON k = :x",
    "FULL JOIN v ON k = :x",
    "LEFT OUTER JOIN v ON k = :x",
    "STRAIGHT_JOIN f(:x) v",
    "CROSS APPLY f(:x) v",
  )

  expect after_lost_join_filter(rest) fails Refusal.unfiltered_write
  expect after_lost_join_filter(
    ", (SELECT DISTINCT ON (k + :x) k FROM v) v"
  ) fails Refusal.unfiltered_write
  expect after_lost_join_filter("INNER JOIN v ON k = :x") succeeds
}

test "a MERGE's conditions are filters, and the values that it inserts aren't" {
  head = sequence<Int>([sql("MERGE INTO t USING u ON uid = id WHEN MATCHED"), absent("AND a = :x")])
  insertion = with_x("THEN DELETE WHEN NOT MATCHED THEN INSERT VALUES (:x)", 1)
  expect shown(sequence([head, with_x("AND b = :x THEN DELETE", 1)]), :mysql) succeeds
  expect shown(sequence([head, insertion]), :mysql) fails Refusal.unfiltered_write
}

test "a write doesn't get the WHERE of a next statement that has no semicolon" {
  next: Literal = each(
    "INSERT INTO v VALUES (1) ON CONFLICT (a) WHERE b DO NOTHING",
    "MERGE INTO v USING u ON a = b WHEN MATCHED THEN UPDATE SET a = 1 WHERE c",
  )

  expect shown(sequence([sql("DELETE FROM t"), sql(next)]), :mysql) fails Refusal.unfiltered_write
}

test "actions, events and privileges need no WHERE" {
  text: Literal = each(
    "MERGE INTO t USING u ON a = b WHEN MATCHED THEN DELETE OUTPUT a",
    "MERGE INTO t USING u ON a = b WHEN MATCHED THEN DELETE RETURNING a",
    "MERGE INTO t USING u ON (a = b) WHEN MATCHED THEN UPDATE SET a = 1 DELETE WHERE 1 = 1",
    "REVOKE UPDATE, SELECT ON t FROM clerk",
    "CREATE TRIGGER g BEFORE UPDATE OR DELETE OR INSERT ON t EXECUTE FUNCTION f()",
    "CREATE TRIGGER g INSTEAD OF UPDATE OR INSERT ON t EXECUTE FUNCTION f()",
    "CREATE TABLE t (a int REFERENCES u ON DELETE RESTRICT ON UPDATE NO ACTION)",
    "CREATE TABLE t (a timestamp ON UPDATE CURRENT_TIMESTAMP, b timestamp ON UPDATE now())",
  )

  expect shown(sql(text)) == "{text} []"
}

test "a nested fragment after an AND may lose its first filter" {
  filters = sequence([absent("a = :x"), sql<Int>("AND b")])
  expect shown(sql("c AND :f", [nested("f", filters)])) == "c AND b []"
}
