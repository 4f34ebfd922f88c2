// Strings, quoted names and comments arrive as they were written, however fragments meet.

import fragments {
  BadSql, Binding, Dialect, Fragment, any_of, commas, drawn_sql, list, nested, optional, sequence,
  sql,
}
import /core/scanner { scan }
import ./helpers { Picks, landmarks, shown, with_inner }

test "tokens don't merge where fragments meet" {
  expect with_inner("1-:inner*2", sql("-1/")) == "1- -1/ *2 []"
  expect with_inner("'a':inner'c'", sql("'b'")) == "'a' 'b' 'c' []"
  expect with_inner("f(:inner)", sql("a -- why")) == "f(a -- why\n) []"
}

test "one fragment's string can't continue another's E string in Postgres" {
  (outer, inner): (Literal, Literal) = each(
    (":inner \n's'", "e's'"),
    (":inner -- why\n'\\'", "E's'"),
    ("E's'\n:inner", `'\'`),
    ("E's' :inner\n'\\'", ""),
  )

  expect with_inner(outer, sql(inner)) fails BadSql { flaw: :unclosed_quote, .. }
  expect with_inner(":inner\n|| '\\'", sql("E's'")) == "E's'\n|| '\\' []"
}

test "two minus signs before a blank don't become a comment in MySQL" {
  update = sql<Int>("UPDATE t SET a = a--:f WHERE id = 1", [nested("f", sql("b"))])
  expect shown(update, :mysql) == "UPDATE t SET a = a- - b WHERE id = 1 []"
  expect shown(sql<Int>("SELECT 5---:f 1", [nested("f", sql(""))]), :mysql) == "SELECT 5- - - 1 []"
}

// The tests below draw jumbled texts, and scan the statement that they make.

const phrases: [Str] = [
  " ",
  "\n",
  ",",
  ";",
  "-",
  "/",
  "*",
  "e",
  "1",
  "é",
  "(a, b)",
  "(:x)",
  ":x ",
  "'s'",
  "-- c",
  " IN ",
  " NOT ",
  " OR ",
  " DELETE ",
  " SET ",
  " WHERE ",
  "--:x ",
  "/* :y */",
  `"n"`,
]

fn jumbled_text(picks: [u8]) -> Text {
  ":x " + picks.map(pick => phrases[Int(pick) % phrases.size]).join("")
}

fn jumble(picks: [u8], take binding: Binding<Int>) -> Fragment<Int> {
  drawn_sql(jumbled_text(picks), [binding])
}

test "however fragments meet, no placeholder ends up in a string or a comment" (
  outer: List<u8>,
  inner: List<u8>,
  items: List<Int>,
) {
  part = jumble(inner, list("x", items.first_items(2)))
  whole = commas([jumble(outer, nested("x", part)), any_of([part, part])])
  statement = whole.render(:oracle) catch _ { return }

  // As blanks, Oracle's placeholders can be scanned again.
  tokens = scan(statement.text.replace(":", ":p"), :oracle)
  expect tokens.filter_map(token => token.blank_name())
    == List.filled_by(statement.values.size, at => "p{at + 1}")
}

test "each database reads back just the strings, comments and placeholders that were written" (
  outer: Picks,
  inner: Picks,
  is_present: Bool,
) {
  (dialect, marker) = each(
    (Dialect.postgres, "$"),
    (Dialect.mysql, "?"),
    (Dialect.sqlite, "?"),
    (Dialect.sql_server, "@p"),
    (Dialect.oracle, ":"),
  )

  part = sequence([jumble(inner, optional<Int>("x", if is_present { 7 } else { none }))])
  statement = jumble(outer, nested("x", part)).render(dialect, true) catch _ { return }
  in_part = landmarks(jumbled_text(inner).trim(), ["value"], dialect)
  written = landmarks(jumbled_text(outer).trim(), if is_present { in_part } else { [] }, dialect)

  // The package writes one string of its own, for an empty list in Postgres.
  read_back = statement.text.replace(`('{}')`, "()")
  expect landmarks(read_back.replace(marker, ":p"), ["value"], dialect)
    == written.map(text => text.replace(marker, ":p"))
}
