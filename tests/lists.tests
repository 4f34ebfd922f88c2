import fragments {
  Dialect, Refusal, all_of, clause, commas, list, nested, optional_list, sequence, sql, value,
}
import ./helpers { absent, shown, with_no_ids }

fn text_with_no_ids(text: Literal, dialect: Dialect) -> Text {
  with_no_ids(text).render(dialect).text
}

test "a list gets a placeholder for each item" {
  query = sql<Int>("a IN (:ids) OR b = :b OR c IN (:ids)", [value("b", 9), list("ids", [7, 8])])
  expect shown(query) == "a IN ($1, $2) OR b = $3 OR c IN ($1, $2) [7, 8, 9]"
  expect shown(query, :oracle) == "a IN (:1, :2) OR b = :3 OR c IN (:4, :5) [7, 8, 9, 7, 8]"
}

test "an empty membership list is written as each database needs" {
  expect text_with_no_ids("a IN (:ids)", :postgres) == `a = ANY ('{}')`
  expect text_with_no_ids("a IN (:ids)", :sqlite) == "a IN ()"
  expect text_with_no_ids("a IN (:ids)", :sql_server) == "a IN (SELECT NULL WHERE 1 = 0)"
  expect text_with_no_ids("a IN (:ids)", each(:mysql, :oracle))
    == "a IN (SELECT NULL FROM DUAL WHERE 1 = 0)"
}

test "NOT IN is found in any case, and past comments" {
  expect text_with_no_ids("a not /* b */ in( :ids )", :postgres) == `a <> /* b */ ALL(  '{}')`
  expect text_with_no_ids("NOT a IN (:ids)", :postgres) == `NOT a = ANY ('{}')`
  expect text_with_no_ids("a NOT IN (:ids)", :sql_server) == "a NOT IN (SELECT NULL WHERE 1 = 0)"
}

test "an empty list is refused anywhere else" {
  text: Literal = each(":ids", "VALUES (:ids)", "a IN (1, :ids)", "a IN (:ids, 1)", `"IN" (:ids)`)
  expect text_with_no_ids(text, each(Dialect.all)) fails Refusal.empty_blank("ids")
}

fn by_ids(ids: List<Int>?) -> Text {
  shown(sequence([sql("SELECT 1"), sql("WHERE a IN (:ids)", [optional_list("ids", ids)])]), :sqlite)
}

test "an absent list drops out, and an empty one doesn't" {
  expect by_ids(none) == "SELECT 1 []"
  expect by_ids([]) == "SELECT 1 WHERE a IN () []"
  expect by_ids([3]) == "SELECT 1 WHERE a IN (?) [3]"
}

fn by_rows(rows: [List<Int>]) -> Text {
  members = commas(rows.map(row => sql("(:row)", [list("row", row)])))
  shown(sql("(a, f(b, c)) IN (:rows)", [nested("rows", members)]), :mysql)
}

test "a group of rows is a membership list too" {
  expect by_rows([[1, 2], [3, 4]]) == "(a, f(b, c)) IN ((?, ?), (?, ?)) [1, 2, 3, 4]"
  expect by_rows([]) == "(a, f(b, c)) IN (SELECT NULL, NULL FROM DUAL WHERE 1 = 0) []"
  expect text_with_no_ids("WHERE (a, b) NOT IN (:ids)", :oracle).contains("(SELECT NULL, NULL FROM")
  expect text_with_no_ids("f(a, b) IN (:ids)", :oracle).contains("(SELECT NULL FROM")
}

test "a long list is expanded in full" {
  ids = List.filled_by(100_000, i => i)
  statement = sql("a IN (:ids)", [list("ids", ids)]).render(:postgres, max_values: 100_000)
  expect statement.values == ids and statement.text.ends_with(", $99999, $100000)")
}

fn without_owner(text: Literal, dialect: Dialect) -> Text {
  shown(sql(text, [list("ids", []), nested("f", sequence([absent("AND owner = :x")]))]), dialect)
}

test "an empty list makes up for a lost filter only where a value would, in every dialect" {
  dialect = each(Dialect.all)
  text: Literal = each(
    "DELETE t FROM t LEFT JOIN u ON u.id IN (:ids) WHERE old :f",
    "DELETE FROM t WHERE flag IN (SELECT id IN (:ids) FROM u WHERE old :f)",
  )

  expect without_owner(text, dialect) fails Refusal.unfiltered_write
  expect without_owner("DELETE FROM t WHERE id IN (:ids) :f", dialect) succeeds
}

test "an empty NOT IN is one even if its NOT is in another fragment" {
  in_keep = sql<Int>("IN (:keep)", [list("keep", [])])
  filter = each(
    sequence([sql<Int>("id NOT"), in_keep]),
    sql("id NOT :f", [nested("f", in_keep)]),
    sequence([sql<Int>("id"), clause("NOT", in_keep)]),
  )
  deletion = sequence<Int>([sql("DELETE FROM t WHERE"), each(filter, all_of([filter]))])
  expect shown(deletion, :sqlite) fails Refusal.unfiltered_write
  expect shown(filter) == `id <> ALL ('{}') []`
}

test "an IN is empty too if all that it held was a clause or a sequence that dropped out" {
  rows = nested("rows", each(clause("VALUES", commas<Int>([])), sequence([absent("SELECT :x")])))
  deletion = sql("DELETE FROM t WHERE id NOT IN (:rows)", [rows])
  expect shown(deletion, :sqlite) fails Refusal.unfiltered_write
  expect shown(sql("id IN (:rows)", [rows])) == `id = ANY ('{}') []`
}

test "only a subquery's columns count toward an empty list's width" {
  latest = text_with_no_ids("WHERE (SELECT a FROM u ORDER BY b, c LIMIT 1) IN (:ids)", :mysql)
  expect latest.ends_with("IN (SELECT NULL FROM DUAL WHERE 1 = 0)")
}
