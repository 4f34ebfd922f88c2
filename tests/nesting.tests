// A fragment can fill another's blank, and can drop out of it.

import fragments {
  Fragment, Refusal, all_of, clause, commas, nested, optional, optional_nested, sequence, sql,
  value,
}
import ./helpers { shown, with_inner }

fn by_a(a: Int?) -> Fragment<Int> { all_of([sql("a = :x", [optional("x", a)])]) }

test "a nested fragment has names of its own" {
  query = sql<Int>(":inner, :x, :inner", [value("x", 1), nested("inner", by_a(2))])
  expect shown(query) == "(a = $1), $2, (a = $1) [2, 1]"
  expect shown(query, :mysql) == "(a = ?), ?, (a = ?) [2, 1, 2]"
}

test "a clause that drops out leaves a gap" {
  gone = each(clause("WHERE", by_a(none)), sequence([by_a(none)]), sql<Int>(""))
  expect with_inner("SELECT * FROM t :inner ORDER BY a", gone) == "SELECT * FROM t ORDER BY a []"
  expect with_inner("SELECT * FROM t :inner", gone) == "SELECT * FROM t []"
  expect with_inner("SELECT 1 -- why \n:inner", gone) == "SELECT 1 -- why \n []"
  expect with_inner("1 - :inner-1", gone) == "1 - -1 []"
  expect with_inner("SELECT (1 -- why\n:inner)", gone) == "SELECT (1 -- why\n) []"
}

test "a fragment drops out if only space is left of it" {
  text: Literal = each(":f :g", ":f\n:g", ":f  :g", ":f:g")
  gone = sequence([by_a(none)])
  both = sql(text, [nested("f", gone), nested("g", gone)])
  expect shown(commas([sql("SELECT a"), both]), :sqlite) == "SELECT a []"
  expect shown(sequence([sql("SELECT a"), clause("WHERE", all_of([both]))]), :sqlite)
    == "SELECT a []"
}

test "an expression that drops out is refused" {
  expect with_inner("SELECT * FROM t WHERE :inner", by_a(none)) fails Refusal.empty_blank("inner")
}

test "an optional one takes its fragment with it" {
  (a, expected) =
    each((some(5), "((b) AND (EXISTS (SELECT 1 WHERE (a = $1)))) [5]"), (none, "(b) []"))
  exists = sql("EXISTS (SELECT 1 WHERE :inner)", [optional_nested("inner", by_a(a))])
  expect shown(all_of([sql("b"), exists])) == expected
}
