// A point after a number is part of it, and doesn't qualify the next word as a table's would.

import fragments {
  Binding, Dialect, Fragment, Refusal, clause, nested, optional, sequence, sql, value,
}
import ./helpers { absent, outcome, shown, with_x }

test "a number that ends in a point doesn't hide a LIMIT, a WHERE or an UPDATE" {
  head = sql<Int>("DELETE FROM t WHERE id >= 0.")
  deletion = sequence([head, absent("AND a = :x"), with_x("LIMIT :x", 100)])
  expect shown(deletion, :sqlite) fails Refusal.unfiltered_write
  expect shown(with_x("UPDATE t SET price = 0. WHERE id = :x", 3), :sqlite)
    == "UPDATE t SET price = 0. WHERE id = ? [3]"

  script = sql<Int>("DECLARE @r decimal = 1.\nUPDATE t SET a = @r")
  update = sequence([script, clause("WHERE", absent("id = :x"))])
  expect shown(update, :sql_server) fails Refusal.unfiltered_write
}

// Each has a number in :n, and is followed by the parts below.
const heads: [Literal] = [
  "SELECT :n",
  "SELECT a FROM t WHERE b BETWEEN :n",
  "UPDATE t SET a = :n",
  "DELETE FROM t WHERE id >= :n",
  "DELETE FROM t WHERE :k < :n",
  "DELETE FROM t WHERE :k < CASE WHEN a THEN :n END",
  "DELETE t FROM t JOIN u ON a = :n",
]

// A part with :x is absent, and one with :k has a value.
const parts: [Literal] = [
  "AND a = :x",
  "AND a = :x * :n",
  "WHERE a = :x",
  "WHERE a = :x * :n",
  "a = :n AND :x AND",
  "WHERE a = :k + :n",
  "AND a = :k + :n",
  "AND a NOT IN ()",
  "NOT b",
  "LIMIT :k",
  "ORDER BY :k",
  "RETURNING :k",
  "LEFT JOIN v ON :k = :n",
  "UPDATE u SET a = :n",
  "DELETE FROM u",
]

fn with_number(text: Literal, number: Literal) -> Fragment<Int> {
  var bindings = List<Binding<Int>>()
  if text.contains(":n") { bindings.push(nested("n", sql(number))) }
  if text.contains(":k") { bindings.push(value("k", 7)) }
  if text.contains(":x") { bindings.push(optional("x", none)) }
  sql(text, bindings)
}

fn shown_with(number: Literal, head: Literal, picks: [u8], dialect: Dialect) -> Text {
  rest = picks.map(pick => with_number(parts[Int(pick) % parts.size], number))
  shown(sequence([with_number(head, number), sequence(rest)]), dialect).replace(number, "N")
}

type FewPicks = List<u8> where it.size <= 4

test "how a number is spelled changes no other text, and no refusal" (
  picks: FewPicks,
  dialect: Dialect,
) {
  head = each(heads)
  expected = outcome(() => shown_with("55", head, picks, dialect))
  numbers: [Literal] = ["55.", "5_500.", "55.0", ".55", "55. /* why */"]
  for number in numbers {
    expect outcome(() => shown_with(number, head, picks, dialect)) == expected
  }
}

test "the keyword may come straight after the point" {
  expect shown(with_x("UPDATE t SET a = 0.WHERE id = :x", 3), :sql_server) succeeds
  expect shown(sql("SELECT 1.DELETE FROM t"), :sql_server) fails Refusal.unfiltered_write
}

test "a name that ends in a digit still qualifies the next word" {
  expect shown(sql("UPDATE t1 SET a = t1. where")) fails Refusal.unfiltered_write
  expect shown(sql("SELECT t1.delete FROM t1")) succeeds
}
