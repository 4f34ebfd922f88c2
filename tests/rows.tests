// Rows of values get parentheses, and have to be of one width.

import fragments { Dialect, Fragment, Refusal, list, optional, optional_rows, rows, sequence, sql }
import ./helpers { outcome, shown }

fn insert(items: List<List<Int>>) -> Fragment<Int> {
  sql("INSERT INTO t (a, b) VALUES :rows", [rows("rows", items)])
}

test "each row gets parentheses" {
  expect shown(insert([[1, 2], [3, 4]]))
    == "INSERT INTO t (a, b) VALUES ($1, $2), ($3, $4) [1, 2, 3, 4]"
  expect shown(insert([[1]])) == "INSERT INTO t (a, b) VALUES ($1) [1]"

  deletion = sql<Int>("DELETE FROM t WHERE (a, b) IN (:keys)", [rows("keys", [[1, 2], [3, 4]])])
  expect shown(deletion, :sqlite) == "DELETE FROM t WHERE (a, b) IN ((?, ?), (?, ?)) [1, 2, 3, 4]"
}

test "the first row that's empty or of another width is refused" {
  expect shown(insert([[1, 2], [3], []])) fails Refusal.bad_row("rows", 2)
  expect shown(insert([[1], [2], [3, 4]])) fails Refusal.bad_row("rows", 3)
  expect shown(insert([[], []])) fails Refusal.bad_row("rows", 1)
  expect shown(insert([[], [1]])) fails Refusal.bad_row("rows", 1)
  expect "{Refusal.bad_row("rows", 1)}"
    == "row 1 of :rows is empty, or differs in width from the first"
}

test "rows are checked even while their fragment is absent" {
  filter = sql<Int>("WHERE (a, :x) IN (:keys)", [optional("x", none), rows("keys", [[]])])
  expect shown(sequence([sql("SELECT 1"), filter])) fails Refusal.bad_row("keys", 1)
}

fn with_no_rows(text: Literal) -> Fragment<Int> { sql(text, [rows("keys", [])]) }

test "no rows match nothing, and are refused anywhere else" {
  expect shown(with_no_rows("DELETE FROM t WHERE (a, b) IN (:keys)"), :sqlite)
    == "DELETE FROM t WHERE (a, b) IN () []"
  expect shown(
    with_no_rows("DELETE FROM t WHERE (a, b) NOT IN (:keys)"),
    :sqlite,
  ) fails Refusal.unfiltered_write
  expect shown(insert([])) fails Refusal.empty_blank("rows")
}

test "having no rows is the same as an empty list" {
  text: Literal = each("(a, b) IN (:keys)", "(a, b) NOT IN (:keys)", "a IN ((1), :keys)", ":keys")
  dialect = each(Dialect.all)
  expect outcome(() => shown(with_no_rows(text), dialect))
    == outcome(() => shown(sql(text, [list("keys", [])]), dialect))
}

fn by_keys(keys: List<List<Int>>?) -> Text {
  filter = sql("WHERE (a, b) IN (:keys)", [optional_rows("keys", keys)])
  shown(sequence([sql("SELECT 1"), filter]), :sqlite)
}

test "absent rows drop out, and an empty list of them doesn't" {
  expect by_keys(none) == "SELECT 1 []"
  expect by_keys([]) == "SELECT 1 WHERE (a, b) IN () []"
  expect by_keys([[1, 2]]) == "SELECT 1 WHERE (a, b) IN ((?, ?)) [1, 2]"
}
