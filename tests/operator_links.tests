// MySQL has `&&` for AND, and `||` for OR.

import fragments { Refusal, sequence, sql }
import ./helpers { absent, shown, with_x }

test "a filter that's written with && counts as lost" {
  joined = sequence<Int>([sql("DELETE t FROM t, u WHERE t.id = u.id"), absent("&& u.k = :x")])
  expect shown(joined, :mysql) fails Refusal.unfiltered_write
  expect shown(sequence([joined, with_x("AND t.owner = :x", 7)]), :mysql)
    == "DELETE t FROM t, u WHERE t.id = u.id AND t.owner = ? [7]"

  trailing =
    sequence<Int>([sql("DELETE t FROM t, u WHERE"), absent("u.k = :x &&"), sql("t.id = u.id")])
  expect shown(trailing, :mysql) fails Refusal.unfiltered_write
}
