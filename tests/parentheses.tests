// A condition gets parentheses where an AND or a NOT beside it would split it, and nowhere else.

import fragments {
  Fragment, Refusal, all_of, any_of, clause, drawn_sql, nested, optional, optional_nested, sequence,
  sql, value,
}
import ./helpers { absent, code_of, outcome, shown, with_inner, with_x }

test "an OR can't escape its member or its group" {
  expect shown(all_of([sql("a"), sql("(b) OR (c)")])) == "((a) AND ((b) OR (c))) []"
  expect shown(sequence([any_of([sql("a"), sql("b")]), sql("AND c")])) == "((a) OR (b)) AND c []"
  expect shown(clause("and not", sql("a OR b"))) == "and not (a OR b) []"
  expect shown(all_of([any_of([sql("(a OR b)")])])) == "(a OR b) []"
}

test "an AND that follows a WHERE clause applies to all of it" {
  expect shown(sequence([clause("WHERE", sql("a OR b")), sql("AND c")]))
    == "WHERE (a OR b) AND c []"
  expect shown(clause("WHERE", sql("CURRENT OF c"))) == "WHERE CURRENT OF c []"
}

test "no keyword's neighbor splits the condition after it" {
  (keyword, body): (Literal, Literal) = (each("OR", "HAVING", "ON"), each("a OR b", "a XOR b"))
  expect shown(clause(keyword, sql(body))) == "{keyword} ({body}) []"

  text: Literal = each("NOT :f", "c AND :f", ":f AND c")
  expect shown(sql<Int>(text, [nested("f", sql(body))])) == "{text.replace(":f", "({body})")} []"
}

test "an AND or a NOT beside a blank applies to all of it" {
  expect with_inner("mine AND :inner", sql("a OR b")) == "mine AND (a OR b) []"
  expect with_inner(":inner and mine", sql("a or b")) == "(a or b) and mine []"
  expect with_inner("NOT :inner", sql("a AND b")) == "NOT (a AND b) []"
  expect with_inner(":inner AND c", sql("WHERE (a OR b)")) == "WHERE (a OR b) AND c []"
  expect with_inner("a NOT :inner 'b'", sql("LIKE")) == "a NOT LIKE 'b' []"
  expect with_inner("a NOT :inner", sql("BETWEEN 1 AND 2")) == "a NOT BETWEEN 1 AND 2 []"
  expect with_inner("NOT :inner", sql("like(a, b) OR c")) == "NOT (like(a, b) OR c) []"
}

test "so does an AND that the next blank brings" {
  mine = nested("mine", clause("AND", all_of([with_x("a = :x", 7)])))
  deletion = sql("DELETE FROM t WHERE :chosen :mine", [nested("chosen", sql<Int>("b OR c")), mine])
  expect shown(deletion) == "DELETE FROM t WHERE (b OR c) AND (a = $1) [7]"
}

test "a nested fragment's own keyword stays outside those parentheses" {
  expect with_inner("FROM t :inner AND c", sql("WHERE a OR b")) == "FROM t WHERE (a OR b) AND c []"
  expect with_inner("WHERE a :inner AND c", sql("OR b")) == "WHERE a OR b AND c []"
}

test "just a nested fragment's last condition is enclosed, however its AND arrives" {
  start = each(
    sql<Int>(""),
    sql<Int>("WHERE"),
    sql<Int>("or"),
    sql<Int>("SELECT a OR b FROM t JOIN u ON"),
    sql<Int>("WHERE a OR b GROUP BY a HAVING"),
    sequence([absent("WHERE :x"), sql<Int>("OR")]),
    sequence([sql<Int>("ON a OR b"), absent("WHERE :x OR")]),
  )

  condition: Literal = each("t.on OR d", "c XOR (SELECT d WHERE e)", "NOT c OR d AND e")
  inner = nested("f", sequence([start, sql<Int>(condition)]))
  and_z = sql<Int>("AND z")
  whole = each(
    sql(":f AND z", [inner]),
    sql(":f :g", [inner, nested("g", and_z)]),
    sql(":f :g", [inner, optional_nested("g", sequence([absent("OR :x"), and_z]))]),
    sql(":f :g AND z", [inner, nested("g", sequence<Int>([]))]),
    sql(":f :g z", [inner, nested("g", sql<Int>("AND"))]),
    sql(":f :g z", [inner, nested("g", sequence([absent("AND :x AND")]))]),
  )

  expect shown(whole) == shown(sequence([start, all_of([sql(condition)]), and_z]))
}

test "an OR that has lost its last condition is still refused before an AND" {
  unfinished = sequence([sql<Int>("a OR b OR"), absent("c = :x")])
  expect with_inner(":inner AND d", unfinished) fails Refusal.stray_keyword("OR")
}

test "a nested condition gets its parentheses if the AND or NOT is in another fragment" {
  either = nested("f", sql<Int>("a = 1 OR b = 2"))
  mine = sql("AND owner = :o", [value("o", 7)])
  expect shown(sequence([sql("SELECT id FROM t WHERE :f", [either]), mine]))
    == "SELECT id FROM t WHERE (a = 1 OR b = 2) AND owner = $1 [7]"
  expect shown(sequence([sql("SELECT id FROM t WHERE NOT"), sql(":f", [either])]))
    == "SELECT id FROM t WHERE NOT (a = 1 OR b = 2) []"
}

test "an OR that's written in a sequence's member gets none" {
  mine = sql("AND owner = :o", [value("o", 7)])
  expect shown(sequence([sql("SELECT id FROM t WHERE a = 1"), sql("OR b = 2"), mine]))
    == "SELECT id FROM t WHERE a = 1 OR b = 2 AND owner = $1 [7]"
}

fn in_blank(inner: Fragment<Int>) -> Fragment<Int> { sql(":f", [nested("f", inner)]) }

test "those parentheses hold nothing but a condition" {
  (before, inner, after): (Literal, Literal, Literal) = each(
    ("WHERE c AND", "a OR", "b"),
    ("ON c AND", "d WHERE a OR b", ""),
    ("WHERE", "c OR a BETWEEN 1", "AND 2"),
  )

  expect shown(sequence([sql(before), in_blank(sql(inner)), sql(after)]))
    == "{before} {inner} {after}".trim() + " []"
}

test "an AND that becomes the WHERE doesn't put the clause before it in parentheses" {
  (before, inner): (Literal, Literal) = each(
    ("UPDATE t SET", "a = b OR c"),
    ("SELECT", "a OR b FROM t"),
    ("DELETE t FROM t JOIN u", "ON a OR b JOIN v"),
  )

  parts: List<Fragment<Int>> = [
    sql(before),
    in_blank(sql(inner)),
    absent("WHERE a = :x"),
    sql("AND d IN ()"),
  ]
  expect shown(sequence(parts), :sqlite) == "{before} {inner} WHERE d IN () []"
}

test "parentheses don't hide what a gap has left unfinished in a nested fragment" {
  (kept, gone, keyword): (Literal, Literal, Str) = each(
    ("a OR b AND NOT", "c = :x", "NOT"),
    ("a OR b BETWEEN 1", "AND :x", "BETWEEN"),
    ("a OR b BETWEEN", ":x AND 2", "BETWEEN"),
    ("a OR b BETWEEN 1 AND", ":x", "AND"),
  )

  text: Literal = each(":inner AND d", "d AND :inner", "NOT :inner AND d")
  unfinished = sequence([sql<Int>(kept), absent(gone)])
  expect outcome(() => with_inner(text, unfinished)) == :refused(:stray_keyword(keyword))
}

test "an AND in an earlier filter or clause isn't beside a blank" {
  or_b = in_blank(each(sql<Int>("OR b"), sequence([absent("OR :x"), sql<Int>("OR b")])))
  rest = sequence([absent("c = :x"), absent("HAVING :x"), or_b])
  expect shown(sequence([sql("FROM t"), absent("WHERE :x AND"), rest])) == "FROM t HAVING b []"
  expect shown(sequence([sql("WHERE a AND"), rest])) fails Refusal.stray_keyword("AND")
}

test "a nested condition stays whole if its AND or OR was written in an absent filter" {
  either = sequence<Int>([sql("a = 1"), absent("OR b = :x OR"), sql("c = 2")])
  bindings = [value("o", 7), nested("either", either)]
  expect shown(sql("DELETE FROM t WHERE owner = :o AND :either", bindings))
    == "DELETE FROM t WHERE owner = $1 AND (a = 1 OR c = 2) [7]"
  expect shown(sql("SELECT id FROM t WHERE :either AND owner = :o", bindings))
    == "SELECT id FROM t WHERE (a = 1 OR c = 2) AND owner = $1 [7]"

  mine = sql("AND owner = :o", [value("o", 7)])
  expect shown(sequence([sql("DELETE FROM t"), clause("WHERE", either), mine]))
    == "DELETE FROM t WHERE (a = 1 OR c = 2) AND owner = $1 [7]"

  both = sequence<Int>([sql("a = 1"), absent("AND b = :x AND"), sql("c = 2")])
  expect with_inner("SELECT id FROM t WHERE NOT :inner", both)
    == "SELECT id FROM t WHERE NOT (a = 1 AND c = 2) []"
}

// Each has a blank, and may be cut into fragments at any of its bars. A part with :x is absent.
const parts_around_blank: [Str] = [
  "WHERE|:f|AND|c",
  "WHERE c|and|/* why */|:f|OR d",
  "WHERE c OR|:f|-- why\n|AND d",
  "WHERE|NOT|:f|AND|c",
  "WHERE c|AND NOT|:f|ORDER BY d",
  "WHERE|:f|AND :x|OR :x|AND c",
  "WHERE|:f|AND :x AND|c",
  "WHERE c|AND :x AND|:f",
  "WHERE|:f|WHERE :x|AND c",
  "WHERE :x|AND|:f|AND c",
  "SELECT CASE WHEN|:f|AND c|THEN 1 END",
]

fn part_with(text: Str, inner: Fragment<Int>) -> Fragment<Int> {
  binding = if text.contains(":x") { optional<Int>("x", none) } else { nested("f", inner) }
  drawn_sql(text, if text.contains(":") { [binding] } else { [] })
}

test "a nested condition stays whole, however the text around its blank is cut" (
  cuts: [Bool; 6],
  groups: [Bool; 6],
) {
  parts = each(parts_around_blank).split('|').list()
  condition = each(
    sql<Int>("a OR b"),
    sql<Int>("a XOR b AND e"),
    sequence<Int>([part_with(":x", sql("")), sql("AND a"), sql("OR b")]),
    sql(":f", [nested("f", sql<Int>("NOT a OR b"))]),
  )

  var cut = List<Fragment<Int>>(), start = 0
  for at, part in parts {
    is_last = parts.get(at + 1)?.contains(":x") else true
    if not (cuts[at] or is_last or part.contains(":x")) { continue }
    cut.push(part_with(parts[start..at + 1].join(" "), condition))
    if groups[at] { cut.push(sequence(cut.split_off(max(cut.size - 2, 0)))) }
    start = at + 1
  }

  // Its own parentheses keep it whole in any case.
  enclosed = sequence(parts.map(part => part_with(part, sql("(:f)", [nested("f", condition)]))))
  expect code_of(sequence(cut)) == code_of(enclosed)
}
