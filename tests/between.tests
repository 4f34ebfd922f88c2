import fragments { Fragment, Refusal, all_of, clause, nested, sequence, sql }
import ./helpers { absent, shown, with_x }

fn in_range(high: Int?, b: Int?) -> Text {
  parts = [
    with_x("SELECT id FROM t WHERE a BETWEEN :x", 1),
    with_x("AND :x", high),
    with_x("AND b = :x", b),
  ]

  shown(sequence(parts), :sqlite)
}

test "a BETWEEN that has lost its AND doesn't take the next filter's" {
  expect in_range(none, each(some(2), none)) fails Refusal.stray_keyword("BETWEEN")
  expect in_range(5, 2) == "SELECT id FROM t WHERE a BETWEEN ? AND ? AND b = ? [1, 5, 2]"
}
