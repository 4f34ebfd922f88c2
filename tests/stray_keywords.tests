// A handwritten WHERE, HAVING, ON, AND, OR or NOT is refused if its condition drops out.

import fragments { Fragment, Refusal, all_of, clause, nested, sequence, sql }
import ./helpers { absent, across_gap, outcome, shown, with_x }

fn query_by_a(x: Int?) -> Fragment<Int> {
  sequence([sql("SELECT id FROM t WHERE"), all_of([with_x("a = :x", x)]), sql("ORDER BY id")])
}

test "a handwritten WHERE that's left with no condition is refused by name" {
  expect shown(query_by_a(1)) == "SELECT id FROM t WHERE (a = $1) ORDER BY id [1]"
  expect shown(query_by_a(none)) fails Refusal.stray_keyword("WHERE")
  expect "{Refusal.stray_keyword("WHERE")}" == "the condition after WHERE has dropped out"
}

test "so is any other keyword, whatever follows the gap" {
  (before, keyword): (Literal, Str) = each(
    ("SELECT 1 where -- why", "WHERE"),
    ("SELECT 1 HAVING", "HAVING"),
    ("SELECT 1 FROM t JOIN u on", "ON"),
    ("SELECT 1 WHERE c and", "AND"),
    ("SELECT 1 WHERE c OR", "OR"),
    ("SELECT 1 WHERE c AND NOT", "NOT"),
  )

  after: Literal = each(
    "",
    "/* why */",
    ";",
    ", v",
    "group by a",
    "LIMIT 1",
    "LIMIT -1",
    "OFFSET (1)",
    "FOR UPDATE",
    "UNION SELECT 2",
    "LEFT JOIN v ON d",
    "WHERE NOT d",
    "RETURNING *",
    "THEN 1",
    "WINDOW w AS ()",
  )

  expect outcome(() => across_gap(before, "a = :x", after)) == :refused(:stray_keyword(keyword))
}

test "an operator doesn't take the next filter for its own" {
  expect across_gap("WHERE c AND", "a = :x", each("AND b", "OR b")) fails Refusal.stray_keyword(
    "AND"
  )
  expect across_gap("WHERE NOT", "a = :x", "AND b") fails Refusal.stray_keyword("NOT")
  expect across_gap("WHERE NOT", "a = :x AND", "b") fails Refusal.stray_keyword("NOT")
}

test "an ON doesn't take the filter of a WHERE" {
  parts: List<Fragment<Int>> = [
    sql("FROM t JOIN u ON"),
    absent("a = :x"),
    absent("WHERE c = :x"),
    sql("AND b"),
  ]
  expect shown(sequence(parts)) fails Refusal.stray_keyword("ON")
}

test "empty parentheses and comments are no condition" {
  text: Literal = each("WHERE :f", "WHERE ((:f)) AND b", "a IN (SELECT a WHERE :f) AND b")
  gone = each(sequence([absent("a = :x")]), sequence<Int>([]), sql<Int>(""))
  expect shown(sql(text, [nested("f", gone)])) fails Refusal.stray_keyword("WHERE")
  remarked = sequence([sql<Int>("-- why"), gone])
  expect shown(sql(text, [nested("f", remarked)])) fails Refusal.stray_keyword("WHERE")
  expect shown(sequence([sql("SELECT 1"), clause("WHERE", remarked)])) == "SELECT 1 -- why\n []"
  expect shown(clause("WHERE", remarked)) fails Refusal.empty_statement
}

test "a keyword that still has a condition is left alone" {
  after: Literal = each(
    "b",
    "NOT b",
    "(SELECT b)",
    "left(b, 1) = c",
    "offset > 1",
    "end IS NULL",
    "set NOT IN (1)",
  )
  expect across_gap("WHERE", "a = :x AND", after) == "WHERE {after} []"

  filters = sequence([absent("a = :x AND"), sql<Int>("(b)")])
  expect shown(each(clause("NOT", filters), sql("NOT :f", [nested("f", filters)]))) == "NOT (b) []"
  expect shown(sql<Int>("WHERE (:f SELECT b)", [nested("f", sql(""))])) == "WHERE ( SELECT b) []"
}

test "a word that only looks like one of these keywords is left alone" {
  before: Literal = each("SELECT u.on", `SELECT "where"`, "SELECT 1 /* AND */", "SET NOCOUNT ON")
  expect across_gap(before, ", :x", "") == "{before} []"
}

test "SQL isn't checked where nothing has dropped out" {
  expect across_gap("SELECT 1 WHERE ORDER BY a", "LIMIT :x", "") == "SELECT 1 WHERE ORDER BY a []"
}

test "a statement is refused as empty if it loses its only word to a gap" {
  expect across_gap("", "a = :x", "AND") fails Refusal.empty_statement
}

test "each word that follows a condition shows that a WHERE has none" {
  rest: [Literal] = [
    "FETCH FIRST 1 ROW ONLY",
    "QUALIFY b",
    "OPTION (RECOMPILE)",
    "WITH CHECK OPTION",
    "INTO v",
    "OUTPUT b",
    "INTERSECT SELECT 2",
    "EXCEPT SELECT 2",
    "MINUS SELECT 2",
    "JOIN v",
    "STRAIGHT_JOIN v",
    "INNER JOIN v",
    "OUTER APPLY v",
    "CROSS JOIN v",
    "NATURAL JOIN v",
    "RIGHT JOIN v",
    "FULL OUTER JOIN v",
    "INSERT INTO v",
    "UPDATE v SET a = 1 WHERE b",
    "DELETE FROM v WHERE b",
    "DO NOTHING",
    "END",
    "ELSE 1",
    "ON CONFLICT DO NOTHING",
    "SELECT 2",
    "FROM v",
    "CONNECT BY b",
    "START WITH b",
    "LOCK IN SHARE MODE",
  ]

  query = sequence<Int>([sql("SELECT 1 WHERE"), absent("a = :x"), sql(each(rest))])
  expect query.render(:postgres, allow_unfiltered: true) fails Refusal.stray_keyword("WHERE")
}
