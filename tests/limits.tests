// A statement can have only as many values as its database takes, or as the caller allows.

import fragments { Dialect, Fragment, Refusal, list, optional, sequence, sql }
import ./helpers { outcome, shown, with_x }

fn with_id_count(text: Literal, count: Size) -> Fragment<Int> {
  sql(text, [list("ids", List.filled_by(count, at => at + 1))])
}

fn in_either(count: Size) -> Fragment<Int> {
  with_id_count("SELECT id FROM t WHERE a IN (:ids) OR b IN (:ids)", count)
}

test "the limit counts the values that would be sent" {
  expect in_either(2).render(:postgres, max_values: 3).values == [1, 2]
  expect in_either(2).render(:sqlite, max_values: 3) fails Refusal.too_many_values(4, 3)

  gone = sql<Int>("AND :x IN (:ids)", [optional("x", none), list("ids", [1, 2])])
  expect sequence([with_x("a = :x", 7), gone]).render(:sqlite, max_values: 1).values == [7]
}

test "a caller's limit can be higher than the database's" {
  expect in_either(16_383).render(:sqlite).values.size == 32_766
  expect in_either(16_384).render(:sqlite) fails Refusal.too_many_values(32_768, 32_766)
  expect "{Refusal.too_many_values(32_768, 32_766)}"
    == "the statement has 32768 values, and the limit is 32766"
  expect in_either(16_384).render(:sqlite, max_values: 250_000).values.size == 32_768
}

test "each database has its own limit" {
  (dialect, limit): (Dialect, Int) = each(
    (:postgres, 65_535),
    (:mysql, 65_535),
    (:sqlite, 32_766),
    (:sql_server, 2_098),
    (:oracle, 65_535),
  )

  expect with_id_count("a IN (:ids)", limit).render(dialect).values.size == limit
  expect outcome(() => shown(with_id_count("a IN (:ids)", limit + 1), dialect))
    == :refused(:too_many_values(limit + 1, limit))
}
