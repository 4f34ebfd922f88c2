// A write's filter can drop out with the whole WITH query or subquery that it's in.

import fragments { Fragment, Refusal, sequence, sql }
import ./helpers { absent, shown, with_x }

test "a filter counts as lost if its whole WITH query is absent" {
  deletion = sequence<Int>([
    absent("WITH u AS (SELECT * FROM main.u WHERE k = :x)"),
    sql("DELETE FROM t WHERE id IN (SELECT id FROM u)"),
  ])

  expect shown(deletion) fails Refusal.unfiltered_write
  expect deletion.render(:postgres, allow_unfiltered: true).text
    == "DELETE FROM t WHERE id IN (SELECT id FROM u)"
}

test "so does one whose whole FROM or CROSS JOIN is absent" {
  source = each(
    absent("FROM (SELECT id FROM u WHERE k = :x) v"),
    absent("CROSS JOIN (SELECT id FROM u WHERE k = :x) v"),
  )

  head = sequence<Int>([sql("UPDATE t SET a = 1"), source])
  expect shown(sequence([head, sql("WHERE old")])) fails Refusal.unfiltered_write
  expect shown(sequence([head, with_x("WHERE owner = :x", 7)]))
    == "UPDATE t SET a = 1 WHERE owner = $1 [7]"
}
