// Each blank gets its database's placeholder, which leads to the value that was bound to it.

import fragments { BadSql, Refusal, sql, value }
import ./helpers { shown }

test "each database gets its own placeholders, and its values in their order" {
  query = sql<Int>("SELECT :b, :a, :b", [value("a", 1), value("b", 2)])
  expect shown(query, :postgres) == "SELECT $1, $2, $1 [2, 1]"
  expect shown(query, :sql_server) == "SELECT @p1, @p2, @p1 [2, 1]"
  expect shown(query, :oracle) == "SELECT :1, :2, :3 [2, 1, 2]"
  expect shown(query, each(:mysql, :sqlite)) == "SELECT ?, ?, ? [2, 1, 2]"
}

type Value = text(Text) | number(Int) | null

test "no value changes the text" (item: Value) {
  statement = sql("SELECT ':a', :a /* :a */", [value("a", item)]).render(:sqlite)
  expect statement.text == "SELECT ':a', ? /* :a */" and statement.values == [item]
}

test "a placeholder doesn't run into the word before it" {
  expect shown(sql("SELECT:a", [value("a", 1)]), :sql_server) == "SELECT @p1 [1]"
  expect shown(sql("SELECT 1+:a::int", [value("a", 1)])) == "SELECT 1+$1::int [1]"
}

test "blanks and bindings have to match" {
  a = value("a", 1)
  expect shown(sql(":a + :ab", [a])) fails Refusal.unbound_blank("ab")
  expect shown(sql("':a'", [a])) fails Refusal.unused_binding("a")
  expect shown(sql(":a", [a, a])) fails Refusal.duplicate_binding("a")
}

test "a mistake in the text says where it is" {
  message = shown(sql("a = 'b")) catch BadSql(e) { "{e}" }
  expect message == "a string or quoted name isn't closed, at byte 4 of: a = 'b"
}

expect shown(sql(" \n")) fails Refusal.empty_statement
