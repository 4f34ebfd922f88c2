// What's left of a statement that has lost its start, its VALUES or the inside of a FILTER.

import fragments { Fragment, Refusal, clause, commas, nested, sequence, sql }
import ./helpers { absent, shown, with_x }

// The word that a refusal names, even though an unfiltered write is allowed, or else the text.
fn stray_word(parts: List<Fragment<Int>>) -> Text {
  (sequence(parts).render(:postgres, true).text) catch Refusal.stray_keyword(word) { word }
}

fn no_values() -> Fragment<Int> { clause("VALUES", commas([])) }

test "the remains of a statement are refused, by the word that's stray" {
  update = clause("UPDATE t SET", commas([absent("a = :x")]))
  expect stray_word([update, with_x("WHERE owner = :x", 7)]) == "WHERE"
  expect stray_word([clause("DELETE FROM t WHERE", absent("a = :x")), sql("RETURNING id")])
    == "RETURNING"
  expect stray_word([
    absent("SELECT id FROM t WHERE a = :x"),
    clause("UNION", sql("SELECT id FROM u")),
  ]) == "UNION"
  expect stray_word([sql("INSERT INTO t (a, b)"), no_values()]) == "INSERT"

  filter = nested("f", clause("WHERE", absent("a = :x")))
  expect stray_word([sql("SELECT count(*) FILTER (:f) FROM t", [filter])]) == "FILTER"
}

test "a statement that's whole without what's absent isn't" {
  expect shown(sequence([absent("SELECT a FROM t WHERE b = :x"), sql("SELECT a FROM u")]))
    == "SELECT a FROM u []"
  expect shown(sequence([
    sql("SELECT a FROM t"),
    clause("UNION", absent("SELECT a FROM u WHERE b = :x")),
  ])) == "SELECT a FROM t []"
  expect shown(sequence([sql("INSERT INTO t (a, b)"), no_values(), sql("SELECT a, b FROM u")]))
    == "INSERT INTO t (a, b) SELECT a, b FROM u []"
}
