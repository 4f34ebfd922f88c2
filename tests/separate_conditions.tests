// Which of the filters that are left in a write make up for one that it has lost.

import fragments {
  Binding, Fragment, Refusal, all_of, clause, list, nested, optional_nested, sequence, sql, value,
}
import ./helpers { absent, outcome, shown, with_x }

fn delete_all_but(keep: List<Int>, owner: Int?) -> Text {
  deletion =
    sql("DELETE FROM t WHERE coalesce(a, :d) NOT IN (:keep)", [value("d", 0), list("keep", keep)])
  shown(sequence([deletion, with_x("AND owner = :x", owner)]), :sqlite)
}

test "a value before an empty NOT IN is no filter" {
  expect delete_all_but([], none) fails Refusal.unfiltered_write
  expect delete_all_but([5], none) == "DELETE FROM t WHERE coalesce(a, ?) NOT IN (?) [0, 5]"
  expect delete_all_but([], 7)
    == "DELETE FROM t WHERE coalesce(a, ?) NOT IN () AND owner = ? [0, 7]"
}

fn where_b(b: Int?) -> Binding<Int> {
  nested("f", clause("WHERE", all_of([absent("owner = :x"), with_x("b = :x", b)])))
}

test "nor is one before a subquery that has lost its filters" {
  text: Literal = "DELETE FROM t WHERE id + :n IN (SELECT id FROM u :f)"
  expect shown(sql(text, [value("n", 0), where_b(none)])) fails Refusal.unfiltered_write
  expect shown(sql(text, [value("n", 0), where_b(2)]))
    == "DELETE FROM t WHERE id + $1 IN (SELECT id FROM u WHERE (b = $2)) [0, 2]"
}

test "a WITH query's filter doesn't make up for another's, and the write's own does" {
  text: Literal = """
    WITH g AS (SELECT id FROM v WHERE k = :k), h AS (SELECT id FROM u :f)
    DELETE FROM t WHERE id IN (SELECT id FROM h)
    """

  deletion = sql(text, [value("k", 1), where_b(none)])
  expect shown(deletion) fails Refusal.unfiltered_write
  expect sequence([deletion, with_x("AND b = :x", 2)]).render(:postgres).values == [1, 2]
}

test "an outer-joined subquery's filter doesn't make up for its query's" {
  text: Literal = """
    DELETE FROM t WHERE id IN
      (SELECT u.id FROM u LEFT JOIN (SELECT id FROM v WHERE k = :k) v ON v.id = u.id :f)
    """

  expect shown(sql(text, [value("k", 1), where_b(none)])) fails Refusal.unfiltered_write
}

// The tests below draw conditions, with values in every kind of place around them.

// A `joining` condition has no value that counts, and no loss that isn't made up for.
type Standing = filtering | lost | joining

// Each is one condition, which holds another in :c.
const value_beside: [Literal] = [
  ":n + (:c)",
  "(:c) = :n",
  "coalesce(:c, :n)",
  "iif(:c AND old, :n, :n)",
  ":n BETWEEN 0 AND (:c)",
  "(:c) NOT BETWEEN 0 AND :n",
  "CASE WHEN :c AND old THEN :n END",
  "CASE WHEN k = :n AND old THEN 1 ELSE 0 END = (:c)",
  "(:c) = CASE WHEN old OR k = ANY (ARRAY[1, :n]) THEN 1 END",
  "substring(:n FROM (:c))",
  "id + :n IN (SELECT id FROM u WHERE :c)",
  "(SELECT id FROM v WHERE k = :n) IN (SELECT id FROM u WHERE :c)",
  "id IN (SELECT id FROM v WHERE k = :n UNION SELECT id FROM u WHERE :c)",
  "id IN (SELECT id FROM u WHERE :c EXCEPT SELECT id FROM v WHERE k = :n)",
  "id IN ((SELECT id FROM u WHERE :c) UNION ALL SELECT id FROM v WHERE k = :n)",
  "id IN (SELECT id FROM (SELECT id FROM v WHERE k = :n) v WHERE :c)",
  "id IN (SELECT id FROM (SELECT id FROM u WHERE :c) u, ((SELECT 1 WHERE k = :n)) v)",
]

// In these, :n chooses no rows.
const value_idle: [Literal] = [
  "id IN (SELECT id FROM u LEFT JOIN (SELECT id FROM v WHERE k = :n) v USING (id) WHERE :c)",
  "id IN (SELECT id FROM (SELECT id FROM v WHERE k = :n) v RIGHT JOIN u USING (id) WHERE :c)",
  "id IN (SELECT id FROM u OUTER APPLY (SELECT 1 n WHERE k = :n) v WHERE :c)",
  "id IN (SELECT id FROM u LEFT JOIN v ON v.id IN (SELECT 1 WHERE k = :n) WHERE :c)",
  "id IN (WITH g AS (SELECT 1 WHERE k = :n) SELECT id FROM u WHERE :c)",
  "id IN (SELECT id FROM u WHERE :c ORDER BY (SELECT 1 WHERE k = :n))",
  "EXISTS (SELECT (SELECT 1 WHERE k = :n) FROM u WHERE :c)",
  "EXISTS (SELECT count(*) FILTER (WHERE k = :n) FROM u WHERE :c)",
]

// In these, it's in a separate condition, in the same query as :c or one around it.
const value_separate: [Literal] = [
  "(k BETWEEN 0 AND :n AND :c)",
  "(k = ANY (ARRAY[:n]) AND a && ARRAY[1, 2] AND :c)",
  "CASE WHEN k = :n AND :c THEN 1 END = 1",
  "id IN (SELECT id FROM u WHERE :c GROUP BY id HAVING count(*) > :n)",
  "id IN (SELECT id FROM (SELECT id FROM u WHERE :c) u, v WHERE k = :n)",
  "id IN (WITH h AS (SELECT id FROM u WHERE :c), g AS (SELECT 1) SELECT id FROM h WHERE k = :n)",
]

// The package doesn't follow names, so no filter in a WITH query counts outside it.
const value_in_with: [Literal] = [
  "id IN (WITH g AS (SELECT 1 WHERE k = :n), h AS (SELECT id FROM u WHERE :c) SELECT id FROM h)",
]

type Link = conjunction | disjunction | exclusion | group

type Condition =
  | with_value
  | with_no_value
  | with_empty_not_in
  | with_absent_filter
  | with_constant_left
  | pair(Condition, Link, Condition)
  | beside_value(u8, Condition)
  | near_idle_value(u8, Condition)
  | separate_from_value(u8, Condition)
  | in_with_query(Condition)

fn with_value_nearby(texts: [Literal], pick: u8, inner: Condition) -> Fragment<Int> {
  sql(texts[Int(pick) % texts.size], [value("n", 1), nested("c", inner.fragment())])
}

fn Condition.fragment(self) -> Fragment<Int> {
  match self {
    :with_value => with_x("a = :x", 1)
    :with_no_value => sql("t.id = u.id")
    :with_empty_not_in => sql("a NOT IN (:x)", [list("x", [])])
    :with_absent_filter => sql("(old :f)", [nested("f", clause("AND", absent("a = :x")))])
    :with_constant_left => all_of([sql("1 = 1"), absent("a = :x")])
    :pair(first, link, second) => {
      (a, b) = (first.fragment(), second.fragment())
      text: Literal = match link {
        :conjunction => "(:a AND :b)"
        :disjunction => "(:a or :b)"
        :exclusion => "(:a XOR :b)"
        :group => return all_of([a, b])
      }

      sql(text, [nested("a", a), nested("b", b)])
    }
    :beside_value(pick, inner) => with_value_nearby(value_beside, pick, inner)
    :near_idle_value(pick, inner) => with_value_nearby(value_idle, pick, inner)
    :separate_from_value(pick, inner) => with_value_nearby(value_separate, pick, inner)
    :in_with_query(inner) => with_value_nearby(value_in_with, 0, inner)
  }
}

// The model.
fn Condition.standing(self) -> Standing {
  match self {
    :with_value | :separate_from_value(_, _) => :filtering
    :with_no_value => :joining
    :with_empty_not_in | :with_absent_filter | :with_constant_left => :lost
    :pair(first, link, second) => {
      both = [first.standing(), second.standing()]
      has_whole_member = link == :group and not (first.has_loss() and second.has_loss())
      if both.has(:filtering) or has_whole_member { return :filtering }
      if both.has(:lost) { :lost } else { :joining }
    }
    :beside_value(_, inner) => if inner.standing() == :lost { :lost } else { :filtering }
    :near_idle_value(_, inner) => inner.standing()
    :in_with_query(inner) => if inner.standing() == :lost { :lost } else { :joining }
  }
}

fn Condition.has_loss(self) -> Bool {
  match self {
    :with_value | :with_no_value => false
    :with_empty_not_in | :with_absent_filter | :with_constant_left => true
    :pair(first, _, second) => first.has_loss() or second.has_loss()
    :beside_value(_, inner)
      | :near_idle_value(_, inner)
      | :separate_from_value(_, inner)
      | :in_with_query(inner) => inner.has_loss()
  }
}

fn is_refused(text: Literal, condition: Condition) -> Bool {
  match outcome(() => shown(sql(text, [nested("c", condition.fragment())]))) {
    :rendered(_) => false
    :refused(:unfiltered_write) => true
    :refused(why) => panic("it was refused because {why}")
  }
}

test "a write is refused just if it has lost a filter that no separate one makes up for" (
  condition: Condition,
) {
  text: Literal = each(
    "DELETE FROM t WHERE :c",
    "UPDATE t SET a = 1, b = 2 FROM (SELECT id FROM u WHERE :c) u WHERE t.id = u.id",
    "WITH u AS (SELECT id FROM v WHERE :c) DELETE FROM t USING u WHERE t.id = u.id",
    "MERGE INTO t USING u ON t.id = u.id WHEN MATCHED AND :c THEN DELETE",
  )

  expect is_refused(text, condition) == (condition.standing() == :lost)
}

test "that holds for a value in each place, with another condition on either side" {
  (inner, other) = (each(Condition.with_no_value, :with_empty_not_in), each(0..3))
  placed = each(
    Condition.beside_value(u8(each(0..value_beside.size)), inner),
    Condition.near_idle_value(u8(each(0..value_idle.size)), inner),
    Condition.separate_from_value(u8(each(0..value_separate.size)), inner),
    Condition.in_with_query(inner),
  )

  neighbor = [Condition.with_value, :with_absent_filter, placed][other]
  for whole in [
    Condition.pair(placed, :conjunction, neighbor),
    :pair(neighbor, :conjunction, placed),
  ] {
    expect is_refused("DELETE FROM t WHERE :c", whole) == (whole.standing() == :lost)
  }
}

test "a filter makes up only for those lost in its own query, or in one inside it" {
  (text, passes): (Literal, Bool) = each(
    ("UPDATE t SET a = 1 FROM (SELECT id FROM u :f) u WHERE k = :k", true),
    ("UPDATE t SET a = 1 FROM (SELECT id FROM u :f) u, (SELECT 1 WHERE k = :k) v WHERE b", false),
    ("DELETE t FROM t JOIN (SELECT 1 WHERE k = :k) v JOIN u ON b :g WHERE old", false),
    ("DELETE t FROM (t JOIN v ON k = :k) JOIN u ON b :g WHERE old", true),
    ("DELETE t FROM t JOIN v ON b IN (SELECT 1 WHERE k = :k) JOIN u ON b :g WHERE old", true),
    ("DELETE t FROM t JOIN u ON :k IN (SELECT id FROM v JOIN w ON b :g) WHERE old", false),
    ("MERGE INTO t USING (SELECT 1 WHERE k = :k) u ON b :g WHEN MATCHED THEN DELETE", false),
    ("MERGE t USING u ON b :g WHEN NOT MATCHED THEN INSERT WHEN MATCHED AND :k THEN DELETE", true),
    ("INSERT INTO t SELECT * FROM u :f ON CONFLICT (a) DO UPDATE SET a = 1 WHERE k = :k", true),
    ("INSERT INTO t SELECT * FROM u WHERE k = :k ON CONFLICT (a) DO UPDATE SET a = 1 :f", false),
    ("WITH u AS (SELECT 1 :f), d AS (DELETE FROM t WHERE k = :k) SELECT 1", true),
    ("WITH u AS (SELECT 1 :f), d AS (DELETE FROM t WHERE k = :k) DELETE FROM v WHERE b", false),
    ("WITH d AS (DELETE FROM t WHERE k = :k), u AS (SELECT 1 :f) DELETE FROM v WHERE b", false),
    ("SELECT 1 WHERE k = :k DELETE t FROM t JOIN u ON b :g WHERE old", false),
  )

  lost = if text.contains(":f") { where_b(none) } else { nested("g", clause("AND", absent(":x"))) }
  write = sql(text, [value("k", 1), lost])
  if passes {
    expect shown(write) succeeds
  } else {
    expect shown(write) fails Refusal.unfiltered_write
  }
}

test "a value is no filter if the part of its condition that had the subquery has dropped out" {
  (text, half): (Literal, Literal) = each(
    ("id + :n :half", "IN (SELECT id FROM u :f)"),
    ("id + :n :half", "NOT IN (SELECT id FROM u :f)"),
    (":half :n", "(SELECT count(*) FROM u :f) >"),
  )

  gone = sql(half, [optional_nested("f", clause("WHERE", absent("owner = :x")))])
  condition = sql(text, [value("n", 1), nested("half", sequence([gone]))])
  deletion = sequence<Int>([sql("DELETE FROM t WHERE"), condition])
  expect shown(deletion) fails Refusal.unfiltered_write
  expect shown(sequence([deletion, with_x("AND b = :x", 2)])) succeeds
}

test "a filter that has lost only a term still counts" {
  parts = [with_x("DELETE FROM t WHERE a = :x", 1), absent("+ :x"), absent("AND :x RETURNING *")]
  expect shown(sequence(parts)) == "DELETE FROM t WHERE a = $1 [1]"
}
