// A list gets a placeholder for each item. empty_lists.tests has the lists with none.

import fragments { commas, list, nested, optional_list, sequence, sql, value }
import ./helpers { shown }

test "a list gets a placeholder for each item" {
  query = sql<Int>("a IN (:ids) OR b = :b OR c IN (:ids)", [value("b", 9), list("ids", [7, 8])])
  expect shown(query) == "a IN ($1, $2) OR b = $3 OR c IN ($1, $2) [7, 8, 9]"
  expect shown(query, :oracle) == "a IN (:1, :2) OR b = :3 OR c IN (:4, :5) [7, 8, 9, 7, 8]"
}

fn by_ids(ids: List<Int>?) -> Text {
  shown(sequence([sql("SELECT 1"), sql("WHERE a IN (:ids)", [optional_list("ids", ids)])]), :sqlite)
}

test "an absent list drops out, and an empty one doesn't" {
  expect by_ids(none) == "SELECT 1 []"
  expect by_ids([]) == "SELECT 1 WHERE a IN () []"
  expect by_ids([3]) == "SELECT 1 WHERE a IN (?) [3]"
}

fn by_rows(rows: [List<Int>]) -> Text {
  members = commas(rows.map(row => sql("(:row)", [list("row", row)])))
  shown(sql("(a, f(b, c)) IN (:rows)", [nested("rows", members)]), :mysql)
}

test "a group of rows is a membership list too" {
  expect by_rows([[1, 2], [3, 4]]) == "(a, f(b, c)) IN ((?, ?), (?, ?)) [1, 2, 3, 4]"
  expect by_rows([]) == "(a, f(b, c)) IN (SELECT NULL, NULL FROM DUAL WHERE 1 = 0) []"
}

test "a long list is expanded in full" {
  ids = List.filled_by(100_000, i => i)
  statement = sql("a IN (:ids)", [list("ids", ids)]).render(:postgres, max_values: 100_000)
  expect statement.values == ids and statement.text.ends_with(", $99999, $100000)")
}
