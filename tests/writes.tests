import fragments { Dialect, Fragment, Refusal, all_of, clause, optional, sequence, sql }
import ./helpers { shown }

fn by_owner(owner: Int?) -> Fragment<Int> { sql("owner = :owner", [optional("owner", owner)]) }

fn filters(owner: Int?) -> Fragment<Int> { clause("WHERE", all_of([by_owner(owner)])) }

test "a write whose filters have all dropped out is refused, unless that's allowed" {
  head: Literal = each(
    "DELETE FROM t",
    "/* WHERE a */ delete from t",
    "UPDATE t SET a = 'WHERE a'",
    "UPDATE t SET a = (SELECT a FROM u WHERE b)",
    "WITH u AS (SELECT 1 WHERE a) DELETE FROM t",
    "DELETE FROM u WHERE a; DELETE FROM t",
    "EXPLAIN ANALYZE UPDATE t SET a = u.where + b FROM u",
    "SET NOCOUNT ON DELETE t",
  )

  dialect = each(Dialect.all)
  unfiltered = sequence<Int>([sql(head), filters(none)])
  expect unfiltered.render(dialect) fails Refusal.unfiltered_write
  expect unfiltered.render(dialect, allow_unfiltered: true).text == head
  expect sequence<Int>([sql(head), filters(7)]).render(dialect).values == [7]
}

test "a write needs a WHERE of its own, which names something" {
  text: Literal = each(
    "DELETE FROM t",
    "DELETE FROM t; SELECT 1 WHERE a",
    "DELETE FROM t SELECT 1 WHERE a",
    "DELETE FROM t DELETE FROM u WHERE a",
    "WITH gone AS (DELETE FROM t RETURNING *) SELECT * FROM gone WHERE a",
    "IF a THEN DELETE FROM t; END IF",
    "DELETE FROM t WHERE 1 = 1 RETURNING id",
    "UPDATE t SET a = 1 WHERE (true) AND 1",
  )

  expect shown(sql(text)) fails Refusal.unfiltered_write
}

test "other uses of UPDATE and DELETE are left alone" {
  text: Literal = each(
    "DELETE FROM t WHERE expires < now();",
    "UPDATE t SET a = 1 WHERE CURRENT OF c",
    `SELECT 'DELETE', "update", t.delete, deleted FROM t /* DELETE */`,
    "SELECT * FROM t FOR UPDATE",
    "SELECT * FROM t FOR NO KEY UPDATE",
    "INSERT INTO t VALUES (1) ON CONFLICT (a) DO UPDATE SET a = 2",
    "INSERT INTO t VALUES (1) ON DUPLICATE KEY UPDATE a = 2",
    "MERGE INTO t USING u ON a = b WHEN MATCHED AND c THEN DELETE WHEN MATCHED THEN UPDATE SET a = 1",
    "CREATE TABLE t (a int REFERENCES u ON DELETE CASCADE ON UPDATE SET NULL)",
    "CREATE TRIGGER g AFTER UPDATE OR DELETE ON t EXECUTE FUNCTION f()",
    "GRANT UPDATE, DELETE ON t TO clerk",
  )

  expect shown(sql(text)) == "{text} []"
}

test "a write in one fragment drops out whole" {
  expect shown(sql("DELETE FROM t WHERE a = :a", [
    optional("a", none),
  ])) fails Refusal.empty_statement
}
