// Which of the filters that are left in a write make up for one that it has lost.

import fragments { Binding, Fragment, Refusal, all_of, clause, list, nested, sequence, sql, value }
import ./helpers { absent, shown, with_x }

fn delete_all_but(keep: List<Int>, owner: Int?) -> Text {
  deletion =
    sql("DELETE FROM t WHERE coalesce(a, :d) NOT IN (:keep)", [value("d", 0), list("keep", keep)])
  shown(sequence([deletion, with_x("AND owner = :x", owner)]), :sqlite)
}

test "a value before an empty NOT IN is no filter" {
  expect delete_all_but([], none) fails Refusal.unfiltered_write
  expect delete_all_but([5], none) == "DELETE FROM t WHERE coalesce(a, ?) NOT IN (?) [0, 5]"
  expect delete_all_but([], 7)
    == "DELETE FROM t WHERE coalesce(a, ?) NOT IN () AND owner = ? [0, 7]"
}

fn filters(b: Int?) -> Binding<Int> {
  nested("f", clause("WHERE", all_of([absent("owner = :x"), with_x("b = :x", b)])))
}

test "nor is one before a subquery that has lost its filters" {
  text: Literal = "DELETE FROM t WHERE id + :n IN (SELECT id FROM u :f)"
  expect shown(sql(text, [value("n", 0), filters(none)])) fails Refusal.unfiltered_write
  expect shown(sql(text, [value("n", 0), filters(2)]))
    == "DELETE FROM t WHERE id + $1 IN (SELECT id FROM u WHERE (b = $2)) [0, 2]"
}

test "a WITH query's filter doesn't make up for another's, and the write's own does" {
  text: Literal = """
    WITH g AS (SELECT id FROM v WHERE k = :k), h AS (SELECT id FROM u :f)
    DELETE FROM t WHERE id IN (SELECT id FROM h)
    """

  deletion = sql(text, [value("k", 1), filters(none)])
  expect shown(deletion) fails Refusal.unfiltered_write
  expect sequence([deletion, with_x("AND b = :x", 2)]).render(:postgres).values == [1, 2]
}

test "an outer-joined subquery's filter doesn't make up for its query's" {
  text: Literal = """
    DELETE FROM t WHERE id IN
      (SELECT u.id FROM u LEFT JOIN (SELECT id FROM v WHERE k = :k) v ON v.id = u.id :f)
    """

  expect shown(sql(text, [value("k", 1), filters(none)])) fails Refusal.unfiltered_write
}
