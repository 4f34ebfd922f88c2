// A column, a table or a function may be spelled like a keyword. No proof says which words SQL has,
// so these tests try the ones that the package knows. OFFSET has a file of its own.

import fragments { Refusal, all_of, clause, commas, nested, sequence, sql }
import ./helpers { absent, shown, with_x }

test "a word that can follow a condition may also be a column or a function" {
  condition: Literal = each(
    "end LIKE b",
    "end ILIKE b",
    "end BETWEEN b AND c",
    "end COLLATE c = b",
    "INSERT(a, 1, 1, b) = c",
    "UPDATE(a)",
  )

  query = sequence<Int>([sql("WHERE"), absent("a = :x AND"), sql(condition)])
  expect query.render(:mysql, allow_unfiltered: true).text == "WHERE {condition}"
}

test "a column named output can be a whole filter" {
  expect shown(
    sequence([sql("SELECT id FROM t"), absent("WHERE a = :x AND"), sql("output")]),
    :mysql,
  ) == "SELECT id FROM t WHERE output []"
}

test "an update may call MySQL's INSERT function" {
  expect shown(with_x("UPDATE t SET a = INSERT(a, 1, 1, 'b') WHERE id = :x", 1), :mysql) succeeds
}

test "a name that a database doesn't reserve is treated like any other" {
  name: Literal = each("output", "option", "offset", "limit", "window", "qualify", "minus", "merge")
  text: Literal = each(
    "SELECT 1 FROM t :f :c",
    "SELECT (SELECT 1 FROM t :f :c);",
    "SELECT 1 FROM t :f :c OR b",
    "SELECT 1 FROM t :f :c @> b",
    "SELECT 1 FROM t :f :c #>> b = c",
    "SELECT 1 FROM t :f :c ? b",
    "SELECT 1 FROM t :f :c ORDER BY b",
    "SELECT 1 FROM t :f :c LIMIT 1",
    "UPDATE t SET :c = 1, :c = :c :f id IN ()",
    "DELETE FROM t :f :c AND :c OR :c OR NOT :c AND id IN ()",
  )

  first = nested("f", sequence([absent("WHERE a = :x AND")]))
  plain = shown(sql(text, [first, nested("c", sql<Int>("plain"))]))
  expect shown(sql(text, [first, nested("c", sql<Int>(name))])) == plain.replace("plain", name)
}

test "a name that's like a keyword is still an item of a list" {
  name: Literal = each("set", "output", "offset", "limit", "end", "values", "returning", "window")
  (head, tail): (Literal, Literal) =
    each(("SELECT", "FROM t"), ("SELECT a,", "AS b"), ("SELECT a FROM t ORDER BY", "DESC"))
  item = sql<Int>(name)
  list = commas([absent(":x"), item, absent("set + :x"), item, absent(":x")])
  expect shown(sequence([sql(head), list, sql(tail)])) == "{head} {name}, {name} {tail} []"
  expect shown(sequence([
    sql("UPDATE t SET"),
    absent("a = :x,"),
    item,
    sql("= 1 WHERE old"),
  ])) succeeds
  expect shown(sequence([sql("SELECT a FROM t"), item, absent("WHERE a = :x")])) succeeds
}

test "a column named set doesn't hide a subquery's lost filters" {
  deletion = sql("DELETE FROM t WHERE set IN (SELECT a FROM u :f)", [
    nested("f", clause("WHERE", all_of([absent("owner = :x")]))),
  ])
  expect shown(deletion) fails Refusal.unfiltered_write
}
