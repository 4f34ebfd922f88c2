// A BETWEEN that has lost a bound is refused, and doesn't take the next filter for it.

import fragments { Fragment, Refusal, all_of, clause, nested, sequence, sql }
import ./helpers { absent, across_gap, outcome, shown, with_x }

fn in_range(high: Int?, b: Int?) -> Text {
  parts = [
    with_x("SELECT id FROM t WHERE a BETWEEN :x", 1),
    with_x("AND :x", high),
    with_x("AND b = :x", b),
  ]

  shown(sequence(parts), :sqlite)
}

test "a BETWEEN that has lost its AND doesn't take the next filter's" {
  expect in_range(none, each(some(2), none)) fails Refusal.stray_keyword("BETWEEN")
  expect in_range(5, 2) == "SELECT id FROM t WHERE a BETWEEN ? AND ? AND b = ? [1, 5, 2]"
}

// Each is a BETWEEN that has lost a bound, with the keyword that's left stray.
fn broken_ranges() -> List<(Fragment<Int>, Text)> {
  var ranges = List<(Fragment<Int>, Text)>()
  lower_bounds: [Literal] = ["1", "f(b AND c)", "CASE WHEN b AND c THEN end END", "t.and + end"]
  for low in lower_bounds {
    start = sequence<Int>([sql("a not between /* why */"), sql(low)])
    for rest in [
      absent("AND :x"),
      absent("+ CASE WHEN b AND c THEN 1 END and :x"),
      clause("AND", absent(":x")),
      sequence([absent("+ :x"), absent("AND :x"), absent("AND b BETWEEN :x")]),
      sql(":f + 1", [nested("f", sequence([absent("AND :x")]))]),
    ] {
      ranges.push((sequence([start, rest]), "BETWEEN"))
    }

    ranges.push((sequence([start, sql("AND"), absent(":x")]), "AND"))
    ranges.push((sequence([start, sql("AND"), absent(":x AND"), sql("c")]), "AND"))
  }

  for rest in [
    absent(":x AND 2"),
    sequence([absent(":x AND"), sql<Int>("2")]),
    sequence([absent(":x"), sql<Int>("AND 2")]),
  ] {
    ranges.push((sequence([sql("a BETWEEN"), rest]), "BETWEEN"))
  }

  bound_and_filter = nested("f", sequence([absent(":x"), sql<Int>("AND c")]))
  ranges.push((sql("a BETWEEN 1 AND :f", [bound_and_filter]), "AND"))
  ranges
}

test "a BETWEEN that has lost a bound is refused, wherever it is and whatever follows" {
  text: Literal = each(
    "SELECT 1 WHERE :f",
    "SELECT 1 WHERE :f AND b = 2",
    "SELECT 1 WHERE c AND :f OR b ORDER BY a",
    "SELECT (:f) AND b",
    "SELECT CASE WHEN :f THEN 1 END",
    "DELETE FROM t WHERE id IN () AND :f AND b",
  )

  for (range, keyword) in broken_ranges() {
    for filter in [range, all_of([range, sql<Int>("d")])] {
      whole = sql(text, [nested("f", filter)])
      expect outcome(() => shown(whole)) == :refused(:stray_keyword(keyword))
    }
  }
}

test "a BETWEEN that still has both its bounds is left alone" {
  (before, gone, after): (Literal, Literal, Literal) = each(
    ("a BETWEEN 1 AND 2", "AND :x", "AND b"),
    ("a BETWEEN 1", "+ CASE WHEN b AND :x THEN 1 END", "AND 2"),
    ("a BETWEEN CASE WHEN b", "AND :x", "THEN 1 END AND 2"),
    ("a BETWEEN", ":x", "1 AND 2"),
    ("a BETWEEN 1 AND", ":x", "2"),
    ("a BETWEEN 1 AND 2 AND", ":x AND", "b"),
    ("t.between", "AND :x", "AND b"),
    ("CASE WHEN a BETWEEN 1 AND 2 THEN 1 END", "AND :x", "AND b"),
  )

  expect across_gap(before, gone, after) == "{before} {after} []"
}
