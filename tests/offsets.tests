// OFFSET begins a clause whose values are no filters, but it can be a name too.

import fragments { Refusal, nested, sequence, sql, value }
import ./helpers { absent, shown, with_x }

test "a value in an OFFSET is no filter, even in a CAST or a function" {
  (text, offset): (Literal, Str) = each(
    ("DELETE FROM t WHERE id IN (SELECT id FROM t :f OFFSET CAST(:n AS int))", "CAST($1 AS int)"),
    ("DELETE FROM t WHERE id IN (SELECT id FROM t :f OFFSET coalesce(:n, 0))", "coalesce($1, 0)"),
  )

  filters = sequence<Int>([sql("WHERE 1 = 1"), absent("AND a = :x")])
  deletion = sql(text, [nested("f", filters), value("n", 0)])
  expect shown(deletion) fails Refusal.unfiltered_write
  expect shown(sequence([deletion, with_x("AND owner = :x", 7)]))
    == "DELETE FROM t WHERE id IN (SELECT id FROM t WHERE 1 = 1 OFFSET {offset}) AND owner = $2 [0, 7]"
}
