import fragments {
  Fragment, Refusal, all_of, clause, commas, nested, optional, optional_nested, sequence, sql,
  value,
}
import ./helpers { absent, outcome, shown, with_inner }

fn by_a(a: Int?) -> Fragment<Int> { all_of([sql("a = :x", [optional("x", a)])]) }

test "a nested fragment has names of its own" {
  query = sql<Int>(":inner, :x, :inner", [value("x", 1), nested("inner", by_a(2))])
  expect shown(query) == "(a = $1), $2, (a = $1) [2, 1]"
  expect shown(query, :mysql) == "(a = ?), ?, (a = ?) [2, 1, 2]"
}

test "a clause that drops out leaves a gap" {
  gone = each(clause("WHERE", by_a(none)), sequence([by_a(none)]), sql<Int>(""))
  expect with_inner("SELECT * FROM t :inner ORDER BY a", gone) == "SELECT * FROM t ORDER BY a []"
  expect with_inner("SELECT * FROM t :inner", gone) == "SELECT * FROM t []"
  expect with_inner("SELECT 1 -- why \n:inner", gone) == "SELECT 1 -- why \n []"
  expect with_inner("1 - :inner-1", gone) == "1 - -1 []"
  expect with_inner("SELECT (1 -- why\n:inner)", gone) == "SELECT (1 -- why\n) []"
}

test "a fragment drops out if only space is left of it" {
  text: Literal = each(":f :g", ":f\n:g", ":f  :g", ":f:g")
  gone = sequence([by_a(none)])
  both = sql(text, [nested("f", gone), nested("g", gone)])
  expect shown(commas([sql("SELECT a"), both]), :sqlite) == "SELECT a []"
  expect shown(sequence([sql("SELECT a"), clause("WHERE", all_of([both]))]), :sqlite)
    == "SELECT a []"
}

test "an expression that drops out is refused" {
  expect with_inner("SELECT * FROM t WHERE :inner", by_a(none)) fails Refusal.empty_blank("inner")
}

test "an optional one takes its fragment with it" {
  (a, expected) =
    each((some(5), "((b) AND (EXISTS (SELECT 1 WHERE (a = $1)))) [5]"), (none, "(b) []"))
  exists = sql("EXISTS (SELECT 1 WHERE :inner)", [optional_nested("inner", by_a(a))])
  expect shown(all_of([sql("b"), exists])) == expected
}

test "an AND or a NOT beside a blank applies to all of it" {
  expect with_inner("mine AND :inner", sql("a OR b")) == "mine AND (a OR b) []"
  expect with_inner(":inner and mine", sql("a or b")) == "(a or b) and mine []"
  expect with_inner("NOT :inner", sql("a AND b")) == "NOT (a AND b) []"
  expect with_inner(":inner AND c", sql("WHERE (a OR b)")) == "WHERE (a OR b) AND c []"
  expect with_inner("a NOT :inner 'b'", sql("LIKE")) == "a NOT LIKE 'b' []"
  expect with_inner("a NOT :inner", sql("BETWEEN 1 AND 2")) == "a NOT BETWEEN 1 AND 2 []"
  expect with_inner("NOT :inner", sql("like(a, b) OR c")) == "NOT (like(a, b) OR c) []"
}

test "so does an AND that the next blank brings" {
  mine = nested("mine", clause("AND", by_a(7)))
  deletion = sql("DELETE FROM t WHERE :chosen :mine", [nested("chosen", sql<Int>("b OR c")), mine])
  expect shown(deletion) == "DELETE FROM t WHERE (b OR c) AND (a = $1) [7]"
}

test "a nested fragment's own keyword stays outside those parentheses" {
  expect with_inner("FROM t :inner AND c", sql("WHERE a OR b")) == "FROM t WHERE (a OR b) AND c []"
  expect with_inner("WHERE a :inner AND c", sql("OR b")) == "WHERE a OR b AND c []"
}

test "just a nested fragment's last condition is enclosed, however its AND arrives" {
  start = each(
    sql<Int>(""),
    sql<Int>("WHERE"),
    sql<Int>("or"),
    sql<Int>("SELECT a OR b FROM t JOIN u ON"),
    sql<Int>("WHERE a OR b GROUP BY a HAVING"),
    sequence([absent("WHERE :x"), sql<Int>("OR")]),
    sequence([sql<Int>("ON a OR b"), absent("WHERE :x OR")]),
  )

  condition: Literal = each("t.on OR d", "c XOR (SELECT d WHERE e)", "NOT c OR d AND e")
  inner = nested("f", sequence([start, sql<Int>(condition)]))
  and_z = sql<Int>("AND z")
  whole = each(
    sql(":f AND z", [inner]),
    sql(":f :g", [inner, nested("g", and_z)]),
    sql(":f :g", [inner, optional_nested("g", sequence([absent("OR :x"), and_z]))]),
    sql(":f :g AND z", [inner, nested("g", sequence<Int>([]))]),
    sql(":f :g z", [inner, nested("g", sql<Int>("AND"))]),
    sql(":f :g z", [inner, nested("g", sequence([absent("AND :x AND")]))]),
  )

  expect shown(whole) == shown(sequence([start, all_of([sql(condition)]), and_z]))
}

test "an OR that has lost its last condition is still refused before an AND" {
  unfinished = sequence([sql<Int>("a OR b OR"), absent("c = :x")])
  expect with_inner(":inner AND d", unfinished) fails Refusal.stray_keyword("OR")
}

test "a nested condition gets its parentheses if the AND or NOT is in another fragment" {
  either = nested("f", sql<Int>("a = 1 OR b = 2"))
  mine = sql("AND owner = :o", [value("o", 7)])
  expect shown(sequence([sql("SELECT id FROM t WHERE :f", [either]), mine]))
    == "SELECT id FROM t WHERE (a = 1 OR b = 2) AND owner = $1 [7]"
  expect shown(sequence([sql("SELECT id FROM t WHERE NOT"), sql(":f", [either])]))
    == "SELECT id FROM t WHERE NOT (a = 1 OR b = 2) []"
}

test "an OR that's written in a sequence's member gets none" {
  mine = sql("AND owner = :o", [value("o", 7)])
  expect shown(sequence([sql("SELECT id FROM t WHERE a = 1"), sql("OR b = 2"), mine]))
    == "SELECT id FROM t WHERE a = 1 OR b = 2 AND owner = $1 [7]"
}

fn in_blank(inner: Fragment<Int>) -> Fragment<Int> { sql(":f", [nested("f", inner)]) }

test "those parentheses hold nothing but a condition" {
  (before, inner, after): (Literal, Literal, Literal) = each(
    ("WHERE c AND", "a OR", "b"),
    ("ON c AND", "d WHERE a OR b", ""),
    ("WHERE", "c OR a BETWEEN 1", "AND 2"),
  )

  expect shown(sequence([sql(before), in_blank(sql(inner)), sql(after)]))
    == "{before} {inner} {after}".trim() + " []"
}

test "an AND that becomes the WHERE doesn't put the clause before it in parentheses" {
  (before, inner): (Literal, Literal) = each(
    ("UPDATE t SET", "a = b OR c"),
    ("SELECT", "a OR b FROM t"),
    ("DELETE t FROM t JOIN u", "ON a OR b JOIN v"),
  )

  parts: List<Fragment<Int>> = [
    sql(before),
    in_blank(sql(inner)),
    absent("WHERE a = :x"),
    sql("AND d IN ()"),
  ]
  expect shown(sequence(parts), :sqlite) == "{before} {inner} WHERE d IN () []"
}

test "parentheses don't hide what a gap has left unfinished in a nested fragment" {
  (kept, gone, keyword): (Literal, Literal, Str) = each(
    ("a OR b AND NOT", "c = :x", "NOT"),
    ("a OR b BETWEEN 1", "AND :x", "BETWEEN"),
    ("a OR b BETWEEN", ":x AND 2", "BETWEEN"),
    ("a OR b BETWEEN 1 AND", ":x", "AND"),
  )

  text: Literal = each(":inner AND d", "d AND :inner", "NOT :inner AND d")
  unfinished = sequence([sql<Int>(kept), absent(gone)])
  expect outcome(() => with_inner(text, unfinished)) == :refused(:stray_keyword(keyword))
}

test "an AND in an earlier filter or clause isn't beside a blank" {
  or_b = in_blank(each(sql<Int>("OR b"), sequence([absent("OR :x"), sql<Int>("OR b")])))
  rest = sequence([absent("c = :x"), absent("HAVING :x"), or_b])
  expect shown(sequence([sql("FROM t"), absent("WHERE :x AND"), rest])) == "FROM t HAVING b []"
  expect shown(sequence([sql("WHERE a AND"), rest])) fails Refusal.stray_keyword("AND")
}

test "a nested condition stays whole if its AND or OR was written in an absent filter" {
  either = sequence<Int>([sql("a = 1"), absent("OR b = :x OR"), sql("c = 2")])
  bindings = [value("o", 7), nested("either", either)]
  expect shown(sql("DELETE FROM t WHERE owner = :o AND :either", bindings))
    == "DELETE FROM t WHERE owner = $1 AND (a = 1 OR c = 2) [7]"
  expect shown(sql("SELECT id FROM t WHERE :either AND owner = :o", bindings))
    == "SELECT id FROM t WHERE (a = 1 OR c = 2) AND owner = $1 [7]"

  mine = sql("AND owner = :o", [value("o", 7)])
  expect shown(sequence([sql("DELETE FROM t"), clause("WHERE", either), mine]))
    == "DELETE FROM t WHERE (a = 1 OR c = 2) AND owner = $1 [7]"

  both = sequence<Int>([sql("a = 1"), absent("AND b = :x AND"), sql("c = 2")])
  expect with_inner("SELECT id FROM t WHERE NOT :inner", both)
    == "SELECT id FROM t WHERE NOT (a = 1 AND c = 2) []"
}
