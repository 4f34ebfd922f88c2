import fragments {
  Fragment, Refusal, all_of, any_of, clause, commas, optional, sequence, sql, value,
}
import ./helpers { absent, shown, with_x }

fn search(a: Int?, b: Int?, limit: Int?) -> Fragment<Int> {
  sequence([
    sql("SELECT * FROM t"),
    clause("WHERE", all_of([sql("a = :x", [optional("x", a)]), sql("b = :x", [optional("x", b)])])),
    sql("LIMIT :limit", [optional("limit", limit)]),
  ])
}

test "absent filters drop out, and the rest are renumbered" {
  expect shown(search(7, 8, 9))
    == "SELECT * FROM t WHERE ((a = $1) AND (b = $2)) LIMIT $3 [7, 8, 9]"
  expect shown(search(none, 8, 9)) == "SELECT * FROM t WHERE (b = $1) LIMIT $2 [8, 9]"
  expect shown(search(7, none, none)) == "SELECT * FROM t WHERE (a = $1) [7]"
  expect shown(search(none, none, 9)) == "SELECT * FROM t LIMIT $1 [9]"
}

test "a fragment that drops out takes its other values with it" {
  range = sql<Int>("a BETWEEN :low AND :high", [value("low", 1), optional("high", none)])
  expect shown(commas([range, sql(":b", [value("b", 2)]), range, sql("c"), range])) == "$1, c [2]"
}

test "groups of empty groups go with their keywords" {
  empty = all_of<Int>([any_of([]), clause("NOT", any_of([sql(" "), commas([])]))])
  expect shown(sequence([sql("SELECT 1"), clause("HAVING", empty)])) == "SELECT 1 []"
  expect shown(empty) fails Refusal.empty_statement
}

test "an OR can't escape its member or its group" {
  expect shown(all_of([sql("a"), sql("(b) OR (c)")])) == "((a) AND ((b) OR (c))) []"
  expect shown(sequence([any_of([sql("a"), sql("b")]), sql("AND c")])) == "((a) OR (b)) AND c []"
  expect shown(clause("and not", sql("a OR b"))) == "and not (a OR b) []"
  expect shown(all_of([any_of([sql("(a OR b)")])])) == "(a OR b) []"
}

test "an AND that follows a WHERE clause applies to all of it" {
  expect shown(sequence([clause("WHERE", sql("a OR b")), sql("AND c")]))
    == "WHERE (a OR b) AND c []"
  expect shown(clause("WHERE", sql("CURRENT OF c"))) == "WHERE CURRENT OF c []"
}

test "a line comment can't swallow what follows it" {
  expect shown(all_of([sql("a -- why"), sql("b /* so */")])) == "((a -- why\n) AND (b /* so */)) []"
  expect shown(commas([sql("a # why\n"), sql("b")]), :mysql) == "a # why\n, b []"
}

test "a comment after a keyword doesn't let an OR escape it" {
  expect shown(sequence([sql("WHERE mine"), clause("AND /* why */", sql("a OR b"))]))
    == "WHERE mine AND /* why */ (a OR b) []"
}

test "a member with only a comment left gets no comma" {
  remark = sequence<Int>([sql("/* why */"), sql(":x", [optional("x", none)])])
  expect shown(commas([remark, sql("a"), remark, sql("b"), remark]))
    == "/* why */ a /* why */, b /* why */ []"
}

test "a mistake is reported even while its fragment is absent" {
  typo = sql<Int>("a = :a + :b", [optional("a", none)])
  expect shown(sequence([sql("SELECT 1"), typo])) fails Refusal.unbound_blank("b")
}

test "an update with no assignments left is refused" {
  changes = commas<Int>([sql("a = :a", [optional("a", none)])])
  update = sequence<Int>([sql("UPDATE t"), clause("SET", changes), sql("WHERE id = 1")])
  expect shown(update) fails Refusal.nothing_to_set
}

fn by_owner_and_b(head: Literal, b: Int?) -> Text {
  by_owner = sequence<Int>([sql("/* by owner */"), absent("owner = :x")])
  shown(sequence([sql(head), clause("WHERE", all_of([by_owner, with_x("b = :x", b)]))]))
}

test "a comment doesn't keep an absent filter's place" {
  expect by_owner_and_b("SELECT id FROM t", 2)
    == "SELECT id FROM t WHERE /* by owner */ (b = $1) [2]"
  expect by_owner_and_b("SELECT id FROM t", none) == "SELECT id FROM t /* by owner */ []"
  expect by_owner_and_b("DELETE FROM t", none) fails Refusal.unfiltered_write
}

test "a comment is left alone where nothing drops out" {
  hint = each(sql<Int>("/*+ hint */"), sequence([sql<Int>("/*+ hint */")]))
  expect shown(sequence([clause("SELECT", hint), sql("a")])) == "SELECT /*+ hint */ a []"
}

test "a text's own comments, and a keyword's, go with it" {
  gone = each(absent("/* why */ WHERE a = :x"), clause("WHERE /* why */", absent("a = :x")))
  expect shown(sequence([sql("SELECT 1"), gone])) == "SELECT 1 []"
}
