import fragments { Refusal, sequence, sql }
import ./helpers { absent, shown, with_x }

fn update(a: Int?, b: Int?) -> Text {
  shown(sequence([
    sql("UPDATE t SET"),
    with_x("a = :x", a),
    with_x(", b = :x", b),
    with_x("WHERE id = :x", 9),
  ]))
}

fn around(before: Literal, gone: Literal, after: Literal) -> Text {
  shown(sequence([sql(before), absent(gone), sql(after)]))
}

test "a handwritten SET needs an assignment" {
  expect update(none, none) fails Refusal.nothing_to_set
  expect update(1, none) == "UPDATE t SET a = $1 WHERE id = $2 [1, 9]"
}

test "a handwritten comma needs something on each side" {
  expect update(none, 2) fails Refusal.stray_keyword(",")
  expect around("UPDATE t SET a = 1,", "b = :x", "WHERE id = 9") fails Refusal.stray_keyword(",")
}

test "a handwritten ORDER BY needs something after it" {
  expect around("SELECT a ORDER BY", "a + :x", "LIMIT 5") fails Refusal.stray_keyword("ORDER BY")
}
