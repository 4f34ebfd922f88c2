// With `one_line`, each run of space becomes one space, and nothing else changes.

import fragments {
  Dialect, Fragment, Refusal, clause, list, nested, optional, rows, sequence, sql, value,
}
import ./helpers { absent, shown, shown_batches, with_x }

fn compact(fragment: Fragment<Int>, dialect: Dialect = :postgres) -> Text {
  shown(fragment, dialect, one_line: true)
}

fn compact_text(text: Literal, dialect: Dialect) -> Text {
  sql<Int>(text).render(dialect, one_line: true).text
}

test "a statement is on one line only if that's asked for" {
  query = sql<Int>(
    "SELECT title\n  FROM books\n  WHERE year = :year\n    AND shelf IN (:shelves)\n",
    [value("year", 1999), list("shelves", [3, 4])],
  )

  expect compact(query)
    == "SELECT title FROM books WHERE year = $1 AND shelf IN ($2, $3) [1999, 3, 4]"
  expect compact(query, :sqlite)
    == "SELECT title FROM books WHERE year = ? AND shelf IN (?, ?) [1999, 3, 4]"
  expect query.render(:sqlite).text
    == "SELECT title\n  FROM books\n  WHERE year = ?\n    AND shelf IN (?, ?)"
}

test "each run becomes one space, and no space is added or lost" {
  query = sql<Int>("SELECT\ta,\r\n\r\n\tb+1   FROM t WHERE id IN (\n  :id\n)", [value("id", 7)])
  expect compact(query, :sql_server) == "SELECT a, b+1 FROM t WHERE id IN ( @p1 ) [7]"
  expect compact_text("a \u{c}\n, b\u{b}\u{a0}c", each(Dialect.all)) == "a , b\u{b}\u{a0}c"
}

test "a run is one run where something has dropped out of it" {
  filters = nested<Int>("filters", clause("WHERE", sql("a = :a", [optional("a", none)])))
  expect compact(sql("SELECT id FROM t\n  :filters\n  ORDER BY id", [filters]), :mysql)
    == "SELECT id FROM t ORDER BY id []"
}

test "what drops out leaves no space at the start or the end" {
  gone = nested<Int>("f", sequence([absent("a = :x")]))
  expect compact(sql(":f\n\tSELECT 1\n  :f", [gone])) == "SELECT 1 []"
}

test "an empty list is on the line too" {
  query = sql<Int>("SELECT id\nFROM t\nWHERE id IN (:ids)\n  AND state = 'open'", [list("ids", [])])
  expect compact(query, :oracle)
    == "SELECT id FROM t WHERE id IN (SELECT NULL FROM DUAL WHERE 1 = 0) AND state = 'open' []"
}

test "an unfiltered write is still refused unless it's allowed" {
  deletion = sequence<Int>([
    sql("DELETE\n  FROM t"),
    clause("WHERE", sql("owner\n  = :o", [optional("o", none)])),
  ])

  expect compact(deletion) fails Refusal.unfiltered_write
  allowed = deletion.render(:postgres, allow_unfiltered: true, one_line: true)
  expect (allowed.text, allowed.values.size) == ("DELETE FROM t", 0)
}

test "strings, quoted names and comments keep their own space" {
  expect compact_text("SELECT  'a  \n b'  \"c\t d\"\n /* e\r\n  f */\n FROM t", each(Dialect.all))
    == "SELECT 'a  \n b' \"c\t d\" /* e\r\n  f */ FROM t"
  expect compact_text("$$a\n b$$,\n E'\\'  c'\n 'd'", :postgres) == "$$a\n b$$, E'\\'  c'\n 'd'"
  expect compact_text("`a  b`,\n 'c\\'  d'", :mysql) == "`a  b`, 'c\\'  d'"
  expect compact_text("[a  b],\n c", each(:sqlite, :sql_server)) == "[a  b], c"
  expect compact_text("a[1  +  2]", :postgres) == "a[1 + 2]"
  expect compact_text("q'[it's  a]',\n b", :oracle) == "q'[it's  a]', b"
}

test "a line comment never swallows the filter after it" {
  filter = with_x("WHERE\n  id = :x", 7)
  deletion = each<Fragment<Int>>(
    sequence([sql("DELETE\n  FROM t  -- just  one"), filter]),
    sql("DELETE FROM t\n  -- just  one\n\n  :f", [nested("f", filter)]),
  )

  expect compact(deletion) == "DELETE FROM t -- just  one\nWHERE id = $1 [7]"
}

test "each database's line comments keep their line breaks, except at the very end" {
  expect compact_text("-- a\n  -- b\n  c\n  -- d\n", each(Dialect.all)) == "-- a\n-- b\nc -- d"
  expect compact_text("a # b\n  c --\n  d", :mysql) == "a # b\nc --\nd"
  expect compact_text("a # b\n  c", :postgres) == "a # b c"
  expect compact_text("5--1\n  + 2", :mysql) == "5--1 + 2"
  expect compact_text("a -- b\r  c -- d\r\n  e", :postgres) == "a -- b\nc -- d\ne"
  expect compact_text("a -- b\r  c -- d\r\n  e", :sqlite) == "a -- b\r  c -- d\r\ne"
}

test "a string that Postgres continues on a later line keeps its line break" {
  expect compact_text("'a' \n  'b'\r'c'\n  d", :postgres) == "'a'\n'b'\n'c' d"
  expect compact_text("'a'\n  -- b\n  'c'", :postgres) == "'a' -- b\n'c'"
  expect compact(sql("'a'\n  :f :g", [nested("f", sequence([])), nested("g", sql("'b'"))]))
    == "'a'\n'b' []"
}

test "no other line break between strings stays" {
  expect compact_text("'a'\n  'b'", each(:mysql, :sqlite, :sql_server, :oracle)) == "'a' 'b'"
  expect compact_text("'a' \t\u{c} 'b'", :postgres) == "'a' 'b'"
  expect compact_text("\"date\"\n'a'\n\"b\"", :postgres) == "\"date\" 'a' \"b\""
  expect compact_text("$$a$$\n'b'\nE'c' /* d */\n'e'", :postgres) == "$$a$$ 'b' E'c' /* d */ 'e'"
}

fn compact_batches(fragment: Fragment<Int>) -> List<Text> {
  shown_batches(fragment, 4, one_line: true)
}

test "each batch is on one line" {
  insert = sql<Int>("INSERT INTO t (a, b)\n  VALUES :rows\n  RETURNING a", [
    rows("rows", [[1, 2], [3, 4], [5, 6]], splittable: true),
  ])

  expect compact_batches(insert) == [
    "INSERT INTO t (a, b) VALUES ($1, $2), ($3, $4) RETURNING a [1, 2, 3, 4]",
    "INSERT INTO t (a, b) VALUES ($1, $2) RETURNING a [5, 6]",
  ]
}

test "so is the one batch of a statement with nothing to split" {
  no_ids = list<Int>("ids", [], splittable: true)
  expect compact_batches(sql("SELECT a\n  FROM t\n  WHERE id IN (:ids)", [no_ids]))
    == [`SELECT a FROM t WHERE id = ANY ('{}') []`]
  expect compact_batches(with_x("SELECT\n  :x", 7)) == ["SELECT $1 [7]"]
}
