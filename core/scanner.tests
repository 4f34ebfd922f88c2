fn blanks(text: Str, dialect: Dialect) -> Text {
  scan(text, dialect).filter(token => token.kind == :blank).map(token => token.text).join(" ")
}

test "every database hides blanks in strings, quoted names and comments" {
  dialect = each(Dialect.all)
  expect blanks(`:a ':b' 'it''s :c' ":d"":e" /* ' :f */ :größe_2`, dialect) == ":a :größe_2"
  expect blanks(":a -- it's :b (\n:c -- :d", dialect) == ":a :c"
  expect blanks("'--' :a '/*' :b /*/ :c */ '? $1 @p1 :1 )'", dialect) == ":a :b"
}

test "a cast, an assignment and a slice aren't blanks" {
  expect blanks(":a::int, x::text, y := 1", each(Dialect.all)) == ":a"
  expect blanks("xs[low:high], xs[1:n], xs[:from : :to]", :postgres) == ":from :to"
  expect blanks("LIMIT:n", :sqlite) == ":n"
}

test "a backslash escapes only in MySQL's strings and Postgres's E strings" {
  expect blanks(`'\' :a ' :b "\" :c" '\\' :d`, :mysql) == ":b :d"
  expect blanks("`\\` :a", :mysql) == ":a"
  expect blanks(`'\' :a`, each(:postgres, :sqlite, :sql_server, :oracle)) == ":a"
  expect blanks(`E'\' :a' :b e'''\' :c' LIKE'\' :d`, :postgres) == ":b :d"
}

test "an E string goes on only after a newline" {
  expect blanks("E'a'\n'\\' :a' :b", :postgres) == ":b"
  expect blanks("E'a'{each(" ", "\n|| ", "\n/**/", " -- why\nAS ")}'\\' :a", :postgres) == ":a"
  expect blanks("E'a' -- ' :a", :postgres) == ""
}

test "each database has quotes of its own" {
  expect blanks("$$ ' :a $$ :b $x$ $$ :c $1 $x$ cost$$ :d", :postgres) == ":b :d"
  expect blanks("`:a``:b` :c", each(:mysql, :sqlite)) == ":c"
  expect blanks("[:a]] :b] :c", :sql_server) == ":c"
  expect blanks("[:a]] :b] :c", :sqlite) == ":b :c"
  expect blanks("ARRAY[:a]", :postgres) == ":a"
  expect blanks("q'[it's :a]' :b NQ'!' :c!' :d q'é' :eé' :f", :oracle) == ":b :d :f"
  expect blanks(`q'(':a)' q'{':b}' q'<':c>' :d`, :oracle) == ":d"
}

test "each database has comments of its own" {
  expect blanks("/* /* */ :a */ :b", each(:postgres, :sql_server)) == ":b"
  expect blanks("/* /* */ :a */ :b", each(:mysql, :sqlite, :oracle)) == ":a :b"
  expect blanks("5--:a # :b\n:c", :mysql) == ":a :c"
  expect blanks("5 # :a --:b\r:c", :postgres) == ":a :c"
  expect blanks("--:b\r:c", :sqlite) == ""
}

test "text that would run into the next fragment is refused" {
  dialect = each(Dialect.all)
  expect scan(each("a 'b", "a 'b''", "a \"b"), dialect) fails BadSql {
    flaw: :unclosed_quote,
    at: 2,
    ..,
  }

  expect scan("a /*/", dialect) fails BadSql { flaw: :unclosed_comment, at: 2, .. }
  expect scan("a) OR (b", dialect) fails BadSql { flaw: :unpaired_parenthesis, at: 1, .. }
  expect scan("f((a)", dialect) fails BadSql { flaw: :unpaired_parenthesis, at: 1, .. }
}

expect scan("$a$ $b$", :postgres) fails BadSql { flaw: :unclosed_quote, .. }
expect scan(each("q'[a'", "q'é"), :oracle) fails BadSql { flaw: :unclosed_quote, .. }
expect scan("/*!80000 AND a = :a */", :mysql) fails BadSql { flaw: :executable_comment, .. }

test "the database's own placeholders are refused" {
  (text, dialect) = each(
    ("a = $1", Dialect.postgres),
    ("a = ?", Dialect.mysql),
    ("a = {each("?", "?2", "@a", "$a", ":1")}", Dialect.sqlite),
    ("a = @P12", Dialect.sql_server),
    ("a = :1", Dialect.oracle),
  )

  expect scan(text, dialect) fails BadSql { flaw: :native_placeholder, at: 4, .. }
}

test "operators and variables that only look like placeholders are kept" {
  expect blanks("tags ? :a AND price$1 > 0", :postgres) == ":a"
  expect blanks("@price = :a + @p1x", each(:sql_server, :mysql)) == ":a"
}

const alphabet: [Str] = [
  "'", "\"", "`", "[", "]", "\\", "$", ":", "-", "/", "*", "#", "(", ")", "\n", " ", "e", "q", "1",
  "é",
]

test "any text is either refused or split without loss" (picks: List<u8>, dialect: Dialect) {
  text = picks.map(pick => alphabet[Int(pick) % alphabet.size]).join("")
  tokens = scan(text, dialect) catch e {
    expect 0 <= e.at < text.size
    return
  }

  expect tokens.map(token => token.text).join("") == text
}
