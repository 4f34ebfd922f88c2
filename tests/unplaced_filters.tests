// A filter is refused if what has dropped out before it leaves its place unclear.

import fragments { Refusal, clause, optional_nested, sequence, sql }
import ./first_filters { and_b, joined, no_where }
import ./helpers { absent, shown, with_x }

test "a filter is refused if its place has dropped out with another fragment" {
  gone = each(
    absent("JOIN v ON a = :x"),
    clause("JOIN v ON", absent("a = :x")),
    sequence([absent("JOIN f(:x) v"), absent("ON a = :x")]),
    absent("ON a = :x"),
    absent("GROUP BY a HAVING sum(b) > :x"),
    absent("WHERE a = :x ORDER BY c"),
    sequence([no_where(), absent("LIMIT :x")]),
    sql("UNION SELECT id FROM v :f", [optional_nested("f", no_where())]),
    sequence([absent("UNION SELECT :x FROM v"), no_where()]),
  )

  expect shown(sequence([sql(joined), gone, and_b()])) fails Refusal.unplaced_filter
  expect shown(sequence([sql(joined), gone, and_b(none)])) == "{joined} []"
}

test "what may be the rest of an absent filter is refused" {
  (gone, rest) = each(
    (absent("WHERE a BETWEEN :x"), with_x("AND :x", 2)),
    (absent("WHERE a BETWEEN :x AND"), with_x(":x", 2)),
    (absent("WHERE a = :x AND NOT"), with_x("b = :x", 2)),
    (absent("WHERE a = :x"), with_x("+ :x", 2)),
    (absent("WHERE :x ="), with_x("a + :x", 2)),
    (absent("OR a = :x AND"), with_x("b = :x", 2)),
  )

  expect shown(sequence([sql(joined), gone, rest])) fails Refusal.unplaced_filter
}

test "a filter doesn't cross another clause that dropped out" {
  gone: Literal = each(
    "WHERE a = :x HAVING c",
    "ON a = :x STRAIGHT_JOIN v",
    "WHERE a = :x RETURNING c",
    "WHERE a = :x UPDATE v SET c = d",
    "WHERE a = :x DELETE v",
    "WHERE :x BETWEEN",
  )

  expect shown(
    sequence([sql("FROM t"), absent(gone), sql("AND b")]),
    :mysql,
  ) fails Refusal.unplaced_filter
}

test "nor does it take a keyword whose statement or join dropped out" {
  (owner, filter): (Literal, Literal) = each(
    ("UPDATE v SET c = :x", "WHERE a = :x"),
    ("DELETE TOP (:x) FROM v", "WHERE a = :x"),
    ("JOIN f(:x) v", "ON a = :x"),
  )

  query = sequence<Int>([sql("FROM t"), absent(owner), absent(filter), sql("AND b")])
  expect shown(query) fails Refusal.unplaced_filter
}
