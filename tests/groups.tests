// A group leaves out its absent members, and drops out with its keyword if none is left.

import fragments {
  Fragment, Refusal, all_of, any_of, clause, commas, optional, sequence, sql, value,
}
import ./helpers { shown }

fn search(a: Int?, b: Int?, limit: Int?) -> Fragment<Int> {
  sequence([
    sql("SELECT * FROM t"),
    clause("WHERE", all_of([sql("a = :x", [optional("x", a)]), sql("b = :x", [optional("x", b)])])),
    sql("LIMIT :limit", [optional("limit", limit)]),
  ])
}

test "absent filters drop out, and the rest are renumbered" {
  expect shown(search(7, 8, 9))
    == "SELECT * FROM t WHERE ((a = $1) AND (b = $2)) LIMIT $3 [7, 8, 9]"
  expect shown(search(none, 8, 9)) == "SELECT * FROM t WHERE (b = $1) LIMIT $2 [8, 9]"
  expect shown(search(7, none, none)) == "SELECT * FROM t WHERE (a = $1) [7]"
  expect shown(search(none, none, 9)) == "SELECT * FROM t LIMIT $1 [9]"
}

test "a fragment that drops out takes its other values with it" {
  range = sql<Int>("a BETWEEN :low AND :high", [value("low", 1), optional("high", none)])
  expect shown(commas([range, sql(":b", [value("b", 2)]), range, sql("c"), range])) == "$1, c [2]"
}

test "groups of empty groups go with their keywords" {
  empty = all_of<Int>([any_of([]), clause("NOT", any_of([sql(" "), commas([])]))])
  expect shown(sequence([sql("SELECT 1"), clause("HAVING", empty)])) == "SELECT 1 []"
  expect shown(empty) fails Refusal.empty_statement
}

test "a mistake is reported even while its fragment is absent" {
  typo = sql<Int>("a = :a + :b", [optional("a", none)])
  expect shown(sequence([sql("SELECT 1"), typo])) fails Refusal.unbound_blank("b")
}
