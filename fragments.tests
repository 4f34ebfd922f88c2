// What the tests in tests/ need of a Fragment's insides. A user's text has to be a literal, and
// these let a test put one together.

import ./tests/helpers { code_of }

pub fn drawn_sql(text: Str, bindings: [Binding<Int>] = []) -> Fragment<Int> {
  Fragment { node: :text(text, bindings.map(binding => binding.inner)) }
}

pub fn drawn_clause(keyword: Str, body: Fragment<Int>) -> Fragment<Int> {
  Fragment { node: :clause(keyword, body.node) }
}

// Puts the comment around each word, apart from a text that could drop out without it.
pub fn with_comments(fragment: Fragment<Int>, comment: Str) -> Fragment<Int> {
  Fragment { node: commented(fragment.node, comment) }
}

fn commented(node: tree.Node<Int>, comment: Str) -> tree.Node<Int> {
  match node {
    :text(":f", _) => node
    :text(text, bindings) => :text(" {text} ".replace(" ", comment), bindings)
    :clause(keyword, body) => :clause(" {keyword} ".replace(" ", comment), commented(body, comment))
    :group(joiner, members) => :group(joiner, members.map(member => commented(member, comment)))
  }
}

// Each may be cut into fragments at any of its bars.
const membership_parts: [Str] = [
  "id|IN (:x)",
  "id|NOT|IN (:x)",
  "(a, b)|not|/* why */|in (:x)|AND|c",
  "c|OR|coalesce|(a, b)|IN (:x)",
]

fn outcome_of(fragment: Fragment<Int>, dialect: Dialect) -> Text {
  (fragment.render(dialect).text) catch Refusal(why) { "{why}" }
}

test "an empty list is treated the same however it's made, and wherever its filter is cut" (
  cuts: [Bool; 6],
  is_nested: Bool,
  dialect: Dialect,
) {
  parts = each(membership_parts).split('|').list()
  no_items = each(
    list<Int>("x", []),
    nested("x", commas<Int>([])),
    nested("x", sequence<Int>([])),
    nested("x", clause("VALUES", commas<Int>([]))),
  )

  var cut = sequence<Int>([]), start = 0
  for at in 0..parts.size {
    if not cuts[at] and at < parts.size - 1 { continue }
    text = parts[start..at + 1].join(" ")
    bindings: List<tree.Binding<Int>> = if text.contains(":x") { [no_items.inner] } else { [] }
    next = Fragment { node: :text(text, bindings) }
    cut = if is_nested and start > 0 {
      sql(":f :g", [nested("f", cut), nested("g", next)])
    } else {
      sequence([cut, next])
    }

    start = at + 1
  }

  whole = Fragment { node: :text(parts.join(" "), [list<Int>("x", []).inner]) }
  for head in [sql<Int>("SELECT 1 WHERE"), sql<Int>("DELETE FROM t WHERE")] {
    expect outcome_of(sequence([head, all_of([cut])]), dialect)
      == outcome_of(sequence([head, all_of([whole])]), dialect)
  }
}

// Each has a blank, and may be cut into fragments at any of its bars. A part with :x is absent.
const parts_around_blank: [Str] = [
  "WHERE|:f|AND|c",
  "WHERE c|and|/* why */|:f|OR d",
  "WHERE c OR|:f|-- why\n|AND d",
  "WHERE|NOT|:f|AND|c",
  "WHERE c|AND NOT|:f|ORDER BY d",
  "WHERE|:f|AND :x|OR :x|AND c",
  "WHERE|:f|AND :x AND|c",
  "WHERE c|AND :x AND|:f",
  "WHERE|:f|WHERE :x|AND c",
  "WHERE :x|AND|:f|AND c",
  "SELECT CASE WHEN|:f|AND c|THEN 1 END",
]

fn part_with(text: Str, inner: Fragment<Int>) -> Fragment<Int> {
  binding = if text.contains(":x") { optional<Int>("x", none) } else { nested("f", inner) }
  Fragment { node: :text(text, if text.contains(":") { [binding.inner] } else { [] }) }
}

test "a nested condition stays whole, however the text around its blank is cut" (
  cuts: [Bool; 6],
  groups: [Bool; 6],
) {
  parts = each(parts_around_blank).split('|').list()
  condition = each(
    sql<Int>("a OR b"),
    sql<Int>("a XOR b AND e"),
    sequence<Int>([part_with(":x", sql("")), sql("AND a"), sql("OR b")]),
    sql(":f", [nested("f", sql<Int>("NOT a OR b"))]),
  )

  var cut = List<Fragment<Int>>(), start = 0
  for at, part in parts {
    is_last = parts.get(at + 1)?.contains(":x") else true
    if not (cuts[at] or is_last or part.contains(":x")) { continue }
    cut.push(part_with(parts[start..at + 1].join(" "), condition))
    if groups[at] { cut.push(sequence(cut.split_off(max(cut.size - 2, 0)))) }
    start = at + 1
  }

  // Its own parentheses keep it whole in any case.
  enclosed = sequence(parts.map(part => part_with(part, sql("(:f)", [nested("f", condition)]))))
  expect code_of(sequence(cut)) == code_of(enclosed)
}
