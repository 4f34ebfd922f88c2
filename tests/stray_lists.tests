// A SET, an ORDER BY, a GROUP BY or a comma is refused if the items that it needs drop out.

import fragments { Fragment, Refusal, clause, commas, nested, optional, sequence, sql }
import ./helpers { absent, across_gap, outcome, shown, with_x }

fn update(a: Int?, b: Int?) -> Text {
  shown(sequence([
    sql("UPDATE t SET"),
    with_x("a = :x", a),
    with_x(", b = :x", b),
    with_x("WHERE id = :x", 9),
  ]))
}

test "a handwritten SET needs an assignment" {
  expect update(none, none) fails Refusal.nothing_to_set
  expect update(1, none) == "UPDATE t SET a = $1 WHERE id = $2 [1, 9]"
}

test "an update with no assignments left is refused" {
  changes = commas<Int>([sql("a = :a", [optional("a", none)])])
  update = sequence<Int>([sql("UPDATE t"), clause("SET", changes), sql("WHERE id = 1")])
  expect shown(update) fails Refusal.nothing_to_set
}

test "a handwritten comma needs something on each side" {
  expect update(none, 2) fails Refusal.stray_keyword(",")
  expect across_gap("UPDATE t SET a = 1,", "b = :x", "WHERE id = 9") fails Refusal.stray_keyword(
    ","
  )
}

test "a handwritten ORDER BY needs something after it" {
  expect across_gap("SELECT a ORDER BY", "a + :x", "LIMIT 5") fails Refusal.stray_keyword(
    "ORDER BY"
  )
}

// The test below draws lists whose commas are written by hand.

// Where the comma between an item and the next is written.
type CommaPlace = with_item | with_next | alone
data Entry { is_present: Bool, comma: CommaPlace, is_remarked: Bool }
type Entries = List<Entry> where 1 <= it.size <= 4

// Returns the list, and the model of what's left: an `a` for each item, and its commas.
fn written(entries: [Entry]) -> (Fragment<Int>, Text) {
  var parts = List<Fragment<Int>>(), left = ""
  for at, entry in entries {
    has_next = at < entries.size - 1
    is_led = at > 0 and entries[at - 1].comma == :with_next
    (text, shape): (Literal, Str) = match (is_led, has_next and entry.comma == :with_item) {
      (false, false) => ("a = :x", "a")
      (true, false) => (", a = :x", ",a")
      (false, true) => ("a = :x,", "a,")
      (true, true) => (", a = :x,", ",a,")
    }

    if entry.is_remarked { parts.push(sql("-- why,")) }
    parts.push(with_x(text, if entry.is_present { 1 } else { none }))
    if entry.is_present { left.add(shape) }
    if has_next and entry.comma == :alone {
      parts.push(sql(","))
      left.add(",")
    }
  }

  (sequence(parts), left)
}

test "a list is refused just if a gap leaves its keyword or a comma stray" (entries: Entries) {
  (text, if_empty): (Literal, Refusal?) = each(
    ("UPDATE t SET :f WHERE old", some(Refusal.nothing_to_set)),
    ("update t set :f FROM u WHERE old", some(Refusal.nothing_to_set)),
    ("INSERT INTO t VALUES (1) ON CONFLICT (a) DO UPDATE SET :f", some(Refusal.nothing_to_set)),
    ("MERGE t USING u ON b WHEN MATCHED THEN UPDATE SET :f;", some(Refusal.nothing_to_set)),
    ("SELECT a FROM t order /* why */ by :f LIMIT 5", some(Refusal.stray_keyword("ORDER BY"))),
    ("SELECT sum(a) OVER (ORDER BY :f ROWS CURRENT ROW)", some(Refusal.stray_keyword("ORDER BY"))),
    ("SELECT (SELECT a FROM t GROUP BY :f) FROM u", some(Refusal.stray_keyword("GROUP BY"))),
    ("SELECT a FROM t GROUP BY :f HAVING b", some(Refusal.stray_keyword("GROUP BY"))),
    ("SELECT :f FROM t", none),
    ("SELECT DISTINCT :f", none),
    ("SELECT * FROM :f WHERE b", none),
    ("SELECT f(:f)", none),
    ("SELECT ARRAY[:f]", none),
    ("WITH :f DELETE FROM t WHERE old", none),
    ("INSERT INTO t VALUES :f ON CONFLICT DO NOTHING", none),
    ("INSERT INTO t VALUES (1) ON DUPLICATE KEY UPDATE :f", none),
    ("DELETE FROM t WHERE old RETURNING :f", none),
  )

  (items, left) = written(entries)
  expected: Refusal? = if left.is_empty() or (if_empty == :nothing_to_set and not left.has('a')) {
    if_empty
  } else if ",{left},".contains(",,") {
    :stray_keyword(",")
  } else {
    none
  }

  whole = sql(text, [nested("f", items)])
  if expected is some(why) {
    expect outcome(() => shown(whole)) == :refused(why)
  } else {
    expect shown(whole) succeeds
  }
}

test "a list is checked before a WHERE that a later filter takes" {
  (head, why): (Literal, Refusal) =
    each(("UPDATE t SET", Refusal.nothing_to_set), ("UPDATE t SET a = 1,", :stray_keyword(",")))
  parts: List<Fragment<Int>> = [
    sql(head),
    absent("b = :x"),
    absent("WHERE c = :x"),
    with_x("AND d = :x", 1),
  ]
  expect outcome(() => shown(sequence(parts))) == :refused(why)
}

test "a comma is stray if its list has dropped out, unless an alternative stays" {
  sort = each(absent("ORDER BY :x"), clause("ORDER BY", absent(":x")))
  expect shown(sequence([
    sql("SELECT a FROM t GROUP BY a"),
    sort,
    sql(", b"),
  ])) fails Refusal.stray_keyword(",")
  expect shown(sequence([sql("SELECT a ORDER BY a"), sort, sql(", b")]))
    == "SELECT a ORDER BY a , b []"
  expect across_gap("UPDATE t", "SET a = :x", ", b = 1 WHERE old") fails Refusal.stray_keyword(",")
  expect across_gap("SELECT a FROM t", "JOIN u USING (:x)", ", v") succeeds
}
