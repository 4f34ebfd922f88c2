// A point after a number is part of it, and doesn't qualify the next word as a table's would.

import fragments { Refusal, clause, sequence, sql }
import ./helpers { absent, shown, with_x }

test "a number that ends in a point doesn't hide a LIMIT, a WHERE or an UPDATE" {
  head = sql<Int>("DELETE FROM t WHERE id >= 0.")
  deletion = sequence([head, absent("AND a = :x"), with_x("LIMIT :x", 100)])
  expect shown(deletion, :sqlite) fails Refusal.unfiltered_write
  expect shown(with_x("UPDATE t SET price = 0. WHERE id = :x", 3), :sqlite)
    == "UPDATE t SET price = 0. WHERE id = ? [3]"

  script = sql<Int>("DECLARE @r decimal = 1.\nUPDATE t SET a = @r")
  update = sequence([script, clause("WHERE", absent("id = :x"))])
  expect shown(update, :sql_server) fails Refusal.unfiltered_write
}
