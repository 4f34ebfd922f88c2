// An UPDATE or a DELETE with no filter left is refused, unless that's allowed.

import fragments {
  Dialect, Fragment, Refusal, all_of, any_of, clause, list, nested, optional, optional_nested,
  value, sequence, sql,
}
import ./helpers { shown }

fn by_owner(owner: Int?) -> Fragment<Int> { sql("owner = :owner", [optional("owner", owner)]) }

fn where_owner_is(owner: Int?) -> Fragment<Int> { clause("WHERE", all_of([by_owner(owner)])) }

test "a write whose filters have all dropped out is refused, unless that's allowed" {
  head: Literal = each(
    "DELETE FROM t",
    "/* WHERE a */ delete from t",
    "UPDATE t SET a = 'WHERE a'",
    "UPDATE t SET a = (SELECT a FROM u WHERE b)",
    "WITH u AS (SELECT 1 WHERE a) DELETE FROM t",
    "DELETE FROM u WHERE a; DELETE FROM t",
    "EXPLAIN ANALYZE UPDATE t SET a = u.where + b FROM u",
    "SET NOCOUNT ON DELETE t",
  )

  dialect = each(Dialect.all)
  unfiltered = sequence<Int>([sql(head), where_owner_is(none)])
  expect unfiltered.render(dialect) fails Refusal.unfiltered_write
  expect unfiltered.render(dialect, allow_unfiltered: true).text == head
  expect sequence<Int>([sql(head), where_owner_is(7)]).render(dialect).values == [7]
}

test "a write needs a WHERE of its own, which names something" {
  text: Literal = each(
    "DELETE FROM t",
    "UPDATE of SET a = 1",
    "DELETE FROM t; SELECT 1 WHERE a",
    "DELETE FROM t SELECT 1 WHERE a",
    "DELETE FROM t DELETE FROM u WHERE a",
    "WITH gone AS (DELETE FROM t RETURNING *) SELECT * FROM gone WHERE a",
    "IF a THEN DELETE FROM t; END IF",
    "DELETE FROM t WHERE 1 = 1 RETURNING id",
    "UPDATE t SET a = 1 WHERE (true) AND 1",
    "UPDATE t SET a = 1 WHERE 0 OR NOT 0",
  )

  expect shown(sql(text)) fails Refusal.unfiltered_write
}

test "other uses of UPDATE and DELETE are left alone" {
  text: Literal = each(
    "DELETE FROM t WHERE expires < now();",
    "UPDATE t SET a = 1 WHERE CURRENT OF c",
    `SELECT 'DELETE', "update", t.delete, deleted FROM t /* DELETE */`,
    "SELECT * FROM t FOR UPDATE",
    "SELECT * FROM t FOR NO KEY UPDATE",
    "INSERT INTO t VALUES (1) ON CONFLICT (a) DO UPDATE SET a = 2",
    "INSERT INTO t VALUES (1) ON DUPLICATE KEY UPDATE a = 2",
    "MERGE INTO t USING u ON a = b WHEN MATCHED AND c THEN DELETE WHEN MATCHED THEN UPDATE SET a = 1",
    "CREATE TABLE t (a int REFERENCES u ON DELETE CASCADE ON UPDATE SET NULL)",
    "CREATE TRIGGER g AFTER UPDATE OR DELETE ON t EXECUTE FUNCTION f()",
    "CREATE TRIGGER g UPDATE OF a ON t BEGIN SELECT 1; END",
    "CREATE TRIGGER g DELETE ON t BEGIN SELECT 1; END",
    "CREATE TEMPORARY TABLE t (a int) ON COMMIT DELETE ROWS",
    "GRANT UPDATE, DELETE ON t TO clerk",
  )

  expect shown(sql(text)) == "{text} []"
}

test "a write doesn't get the WHERE of a next statement that has no semicolon" {
  next: Literal = each(
    "INSERT INTO v VALUES (1) ON CONFLICT (a) WHERE b DO NOTHING",
    "MERGE INTO v USING u ON a = b WHEN MATCHED THEN UPDATE SET a = 1 WHERE c",
  )

  expect shown(sequence([sql("DELETE FROM t"), sql(next)]), :mysql) fails Refusal.unfiltered_write
}

test "actions, events and privileges need no WHERE" {
  text: Literal = each(
    "MERGE INTO t USING u ON a = b WHEN MATCHED THEN DELETE OUTPUT a",
    "MERGE INTO t USING u ON a = b WHEN MATCHED THEN DELETE RETURNING a",
    "MERGE INTO t USING u ON (a = b) WHEN MATCHED THEN UPDATE SET a = 1 DELETE WHERE 1 = 1",
    "REVOKE UPDATE, SELECT ON t FROM clerk",
    "CREATE TRIGGER g BEFORE UPDATE OR DELETE OR INSERT ON t EXECUTE FUNCTION f()",
    "CREATE TRIGGER g INSTEAD OF UPDATE OR INSERT ON t EXECUTE FUNCTION f()",
    "CREATE TABLE t (a int REFERENCES u ON DELETE RESTRICT ON UPDATE NO ACTION)",
    "CREATE TABLE t (a timestamp ON UPDATE CURRENT_TIMESTAMP, b timestamp ON UPDATE now())",
  )

  expect shown(sql(text)) == "{text} []"
}

test "a write in one fragment drops out whole" {
  expect shown(sql("DELETE FROM t WHERE a = :a", [
    optional("a", none),
  ])) fails Refusal.empty_statement
}

// Each has a WHERE that outlasts the filters.
fn indirect_write(owner: Int?, shape: Int) -> Fragment<Int> {
  where_owner = nested("filters", where_owner_is(owner))
  and_owner = nested("filters", clause("AND", by_owner(owner)))
  n = value("n", 100)
  shapes: List<Fragment<Int>> = [
    sql("DELETE FROM t WHERE 1 = 1 :filters", [and_owner]),
    sql("DELETE FROM t USING u WHERE t.id = u.id :filters LIMIT :n", [and_owner, n]),
    sql("DELETE FROM t WHERE id IN (SELECT id FROM t :filters LIMIT :n)", [where_owner, n]),
    sql("WITH u AS (SELECT id FROM t :filters) UPDATE t SET a = :n FROM u WHERE t.id = u.id", [
      where_owner,
      n,
    ]),
    sql("WITH u AS (SELECT 1 WHERE :n) DELETE FROM t WHERE id = id :filters", [and_owner, n]),
    sql("UPDATE t SET a = (SELECT a FROM u WHERE b = :n) WHERE id = id :filters", [and_owner, n]),
    sql("MERGE INTO t USING u ON t.id = u.id WHEN MATCHED :filters THEN DELETE", [and_owner]),
    sql("INSERT INTO t VALUES (:n) ON CONFLICT (a) DO UPDATE SET a = :n :filters", [
      where_owner,
      n,
    ]),
    sequence([sql("DELETE FROM t WHERE id = id"), sql("AND a = :a", [optional("a", owner)])]),
    sequence([
      sql("DELETE FROM t WHERE"),
      all_of([sql("id IN (SELECT id FROM t :filters)", [where_owner])]),
    ]),
    sequence([
      sql("DELETE t FROM t"),
      sql("JOIN (SELECT id FROM t :filters) u USING (id)", [
        optional_nested("filters", where_owner_is(owner)),
      ]),
      sql("WHERE id = id"),
    ]),
  ]

  shapes[shape]
}

test "a WHERE that only joins or holds a subquery doesn't stand in for the filters" {
  shape = each(0..11)
  expect shown(indirect_write(none, shape)) fails Refusal.unfiltered_write
  expect indirect_write(7, shape).render(:postgres).values.has(7)
}

fn delete_where(conditions: List<Fragment<Int>>) -> Text {
  shown(sequence([sql("DELETE FROM t"), clause("WHERE", all_of(conditions))]), :sqlite)
}

test "one filter that's left is enough, even with no value" {
  expect delete_where([all_of([by_owner(none)]), sql("expired")])
    == "DELETE FROM t WHERE (expired) []"
}

test "the filters of an assigned value may all drop out" {
  recount = sql("UPDATE t SET n = (SELECT count(*) FROM u :f) WHERE stale", [
    nested("f", where_owner_is(none)),
  ])
  expect shown(recount) == "UPDATE t SET n = (SELECT count(*) FROM u) WHERE stale []"
}

test "an empty IN is a filter, and an empty NOT IN isn't" {
  none_of = sql<Int>("id NOT IN (:ids)", [list("ids", [])])
  expect delete_where([sql("id IN (:ids)", [list("ids", [])])])
    == "DELETE FROM t WHERE (id IN ()) []"
  expect delete_where([none_of]) fails Refusal.unfiltered_write
  expect delete_where([none_of, by_owner(7)])
    == "DELETE FROM t WHERE ((id NOT IN ()) AND (owner = ?)) [7]"
}

test "nor is an empty IN a filter under any other NOT" {
  no_ids = list<Int>("ids", [])
  negated = each(
    clause("NOT", sql("id IN (:ids)", [no_ids])),
    clause("NOT", all_of([sql("id IN (:ids)", [no_ids])])),
    sql("NOT id IN (:ids)", [no_ids]),
    sql("NOT EXISTS (SELECT 1 FROM u WHERE u.id = t.id AND u.kind IN (:ids))", [no_ids]),
    sql("id NOT IN (SELECT id FROM u WHERE kind IN (:ids))", [no_ids]),
  )

  expect delete_where([negated]) fails Refusal.unfiltered_write
  expect delete_where([negated, by_owner(7)]) succeeds
}

test "a NOT that has ended doesn't stop an empty IN from being a filter" {
  text: Literal = each(
    "DELETE FROM t WHERE NOT (a OR b) AND id IN (:ids)",
    "DELETE FROM t WHERE a IS NOT NULL OR (id IN (:ids))",
    "UPDATE t SET a = NOT a WHERE id IN (:ids)",
    "WITH u AS NOT MATERIALIZED (SELECT 1 WHERE a IN (:ids)) DELETE FROM t USING u WHERE b",
  )

  expect shown(sql(text, [list("ids", [])])) succeeds
}

test "statements in parentheses are each checked" {
  rule: Literal = "CREATE RULE r AS ON INSERT TO t DO (SELECT 1; DELETE FROM u :f)"
  expect shown(sql(rule, [nested("f", where_owner_is(7))])).ends_with("WHERE (owner = $1)) [7]")
  expect shown(sql(rule, [nested("f", where_owner_is(none))])) fails Refusal.unfiltered_write
}

test "a 1 = 1 in a group doesn't stand in for the filters" {
  conditions = nested("f", all_of([sql<Int>("1 = 1"), by_owner(none)]))
  deletion = sql("DELETE FROM t WHERE id IN (SELECT id FROM u WHERE :f)", [conditions])
  expect shown(deletion) fails Refusal.unfiltered_write
}

test "no constant changes whether a write is refused" {
  text: Literal = each(
    "DELETE FROM t WHERE :f",
    "DELETE FROM t WHERE :f OPTION (RECOMPILE)",
    "DELETE FROM t USING u WHERE t.id = u.id AND :f",
    "DELETE t FROM t JOIN u ON :f WHERE t.id = u.id",
    "WITH u AS (SELECT id FROM t WHERE :f) UPDATE t SET a = 1 FROM u WHERE t.id = u.id",
  )

  constant = sql<Int>(each("1 = 1", "true", "(1) /* why */", "NOT 0", "'a' = 'a'"))
  owner: Int? = each(some(7), none)
  conditions = each(
    all_of([constant, by_owner(owner)]),
    all_of([by_owner(owner), all_of([constant, constant])]),
    all_of([constant, any_of([by_owner(owner)])]),
    sequence([all_of([constant]), clause("AND", by_owner(owner))]),
  )

  write = sql(text, [nested("f", conditions)])
  if owner is none {
    expect shown(write) fails Refusal.unfiltered_write
  } else {
    expect shown(write) succeeds
  }
}
