// A comment stays where it was written, and changes no code and no refusal.

import fragments {
  Dialect, Fragment, Refusal, all_of, any_of, clause, commas, drawn_sql, nested, optional,
  optional_nested, sequence, sql, with_comments,
}
import ./chain_model { Chain, query_with }
import ./helpers { absent, code_of, landmarks, outcome, shown, with_x }

test "a line comment can't swallow what follows it" {
  expect shown(all_of([sql("a -- why"), sql("b /* so */")])) == "((a -- why\n) AND (b /* so */)) []"
  expect shown(commas([sql("a # why\n"), sql("b")]), :mysql) == "a # why\n, b []"
}

test "a comment after a keyword doesn't let an OR escape it" {
  expect shown(sequence([sql("WHERE mine"), clause("AND /* why */", sql("a OR b"))]))
    == "WHERE mine AND /* why */ (a OR b) []"
}

test "a member with only a comment left gets no comma" {
  remark = sequence<Int>([sql("/* why */"), sql(":x", [optional("x", none)])])
  expect shown(commas([remark, sql("a"), remark, sql("b"), remark]))
    == "/* why */ a /* why */, b /* why */ []"
}

fn by_owner_and_b(head: Literal, b: Int?) -> Text {
  by_owner = sequence<Int>([sql("/* by owner */"), absent("owner = :x")])
  shown(sequence([sql(head), clause("WHERE", all_of([by_owner, with_x("b = :x", b)]))]))
}

test "a comment doesn't keep an absent filter's place" {
  expect by_owner_and_b("SELECT id FROM t", 2)
    == "SELECT id FROM t WHERE /* by owner */ (b = $1) [2]"
  expect by_owner_and_b("SELECT id FROM t", none) == "SELECT id FROM t /* by owner */ []"
  expect by_owner_and_b("DELETE FROM t", none) fails Refusal.unfiltered_write
}

test "a comment is left alone where nothing drops out" {
  hint = each(sql<Int>("/*+ hint */"), sequence([sql<Int>("/*+ hint */")]))
  expect shown(sequence([clause("SELECT", hint), sql("a")])) == "SELECT /*+ hint */ a []"
}

test "a text's own comments, and a keyword's, go with it" {
  gone = each(absent("/* why */ WHERE a = :x"), clause("WHERE /* why */", absent("a = :x")))
  expect shown(sequence([sql("SELECT 1"), gone])) == "SELECT 1 []"
}

test "a write that drops out is refused even if it leaves a comment" {
  comment = sql<Int>(each("/* by owner */", "-- by owner"))
  filter = sequence([comment, absent("owner = :x")])
  deletion = each<Fragment<Int>>(
    sql("DELETE FROM t WHERE :f", [optional_nested("f", filter)]),
    sequence([comment, absent("DELETE FROM t WHERE owner = :x")]),
    sequence([filter, sql("AND")]),
    all_of([comment]),
  )

  expect deletion.render(each(Dialect.all), each(false, true)) fails Refusal.empty_statement
}

test "a statement that was written as only a comment stays" {
  expect shown(sql("/* ping */")) == "/* ping */ []"
}

test "comments change no code and no refusal" (chains: [Chain; 4], is_set: [Bool; 3]) {
  comment: Literal = each(" /* OR */ ", " -- OR\n")
  changes = is_set.map(is_on => sql<Int>("a = :x", [optional("x", if is_on { 1 } else { none })]))
  plain = each(query_with(chains), clause("SET", commas(changes)))
  expect code_of(with_comments(plain, comment)) == code_of(plain)

  remarked = changes.map(change => sequence([sql<Int>(comment), change]))
  expect code_of(sequence([sql("SET"), commas(remarked)]))
    == code_of(sequence([sql("SET"), commas(changes)]))
}

// The test below draws groups and clauses, and puts comments among their members.

type Remark = no_remark | before | after | in_text

type Shape =
  | filter(Bool, Remark)
  | conjunction(List<Shape>, Remark)
  | disjunction(List<Shape>, Remark)
  | negation(Shape, Remark)
  | and_clause(Shape, Remark)
  | subquery(Shape, Remark)

// Adds the comment as the shape's remarks say, and counts how often.
fn Shape.fragment(self, comment: Literal?, edit count: Int) -> Fragment<Int> {
  (plain, remark): (Fragment<Int>, Remark) = match self {
    :filter(is_present, remark) =>
      (sql("a = :x", [optional("x", if is_present { 1 } else { none })]), remark)
    :conjunction(shapes, remark) => (all_of(members_of(shapes, comment, edit count)), remark)
    :disjunction(shapes, remark) => (any_of(members_of(shapes, comment, edit count)), remark)
    :negation(inner, remark) => (clause("NOT", inner.fragment(comment, edit count)), remark)
    :and_clause(inner, remark) =>
      (sequence([sql("b"), clause("AND", inner.fragment(comment, edit count))]), remark)
    :subquery(inner, remark) => {
      filters = optional_nested("f", clause("WHERE", inner.fragment(comment, edit count)))
      (sql("id IN (SELECT id FROM u :f)", [filters]), remark)
    }
  }

  text = comment else return plain
  if remark != :no_remark { count += 1 }
  match remark {
    :no_remark => plain
    :before => sequence([sql(text), plain])
    :after => sequence([plain, sql(text)])
    :in_text => drawn_sql("{text}\n:f", [nested("f", sequence([plain]))])
  }
}

// A comment may also be a member by itself.
fn members_of(shapes: [Shape], comment: Literal?, edit count: Int) -> List<Fragment<Int>> {
  var members = List<Fragment<Int>>()
  for shape in shapes { members.push(shape.fragment(comment, edit count)) }
  if comment is some(text) and shapes.size % 3 != 1 {
    members.insert(shapes.size / 2, sql(text))
    count += 1
  }

  members
}

test "a comment stays, and keeps nothing else in place" (shape: Shape) {
  comment: Literal = each("/* why */", "-- why")
  (head, keyword): (Literal, Literal) = each(
    ("SELECT id FROM t", "WHERE"),
    ("SELECT id FROM t", "ORDER BY"),
    ("DELETE FROM t", "WHERE"),
    ("UPDATE t", "SET"),
  )

  var count = 0
  plain = sequence<Int>([sql(head), clause(keyword, shape.fragment(none, edit count))])
  remarked = sequence<Int>([sql(head), clause(keyword, shape.fragment(comment, edit count))])
  expect code_of(remarked) == code_of(plain)

  :rendered(statement) = outcome(() => remarked.render(:sqlite)) else return
  expect landmarks(statement.text.replace("?", "0"), [], :sqlite) == List.filled(count, "{comment}")
}
