// Draws statements with a splittable blank, and compares their batches with a model that knows
// only the shape that was drawn, and finds each share by trying ordinary rendering.

import fragments {
  Binding, Dialect, Fragment, Refusal, Statement, all_of, any_of, clause, list, nested, rows,
  sequence, sql,
}
import ./helpers { outcome, with_x }

// A way to put one condition inside a larger one, which may have another filter too.
type Layer =
  | in_all_of
  | and_before
  | and_after
  | parentheses
  | remark
  | in_any_of
  | negation
  | subquery
  | bound

data Step { layer: Layer, has_other: Bool }

type Steps = List<Step> where it.size <= 4
type Verb = select | update | delete | insert
type Width = Int where 1 <= it <= 3
type Count = Int where 0 <= it <= 9

data Shape { verb: Verb, steps: Steps, is_list: Bool, width: Width }

fn Step.wrap(self, inner: Fragment<Int>) -> Fragment<Int> {
  other = with_x("a = :x OR b = :x", if @has_other { -1 } else { none })
  match @layer {
    :in_all_of => all_of([other, inner])
    :and_before => all_of([sequence([all_of([other]), clause("AND", inner)])])
    :and_after => sequence([inner, clause("AND", other)])
    :parentheses => sql("(:f)", [nested("f", inner)])
    :remark => sql("/* NOT */ :f -- OR", [nested("f", inner)])
    :in_any_of => any_of([inner, other])
    :negation => clause("NOT", inner)
    :subquery => sql("a IN (SELECT a FROM u WHERE :f)", [nested("f", inner)])
    :bound => sql("flag BETWEEN low AND (:f)", [nested("f", inner)])
  }
}

fn Shape.can_split(self) -> Bool {
  @verb == :insert or @steps.all(step => match step.layer {
    :in_all_of | :and_before | :and_after | :parentheses | :remark => true
    :in_any_of => not step.has_other
    :negation | :subquery | :bound => false
  })
}

fn Shape.values_of(self, item: Int) -> List<Int> {
  List.filled_by(if @has_rows() { @width } else { 1 }, column => 10 * item + column)
}

fn Shape.has_rows(self) -> Bool { @verb == :insert or not @is_list }

fn Shape.fragment(self, items: [Int], splittable: Bool) -> Fragment<Int> {
  binding: Binding<Int> = if @has_rows() {
    rows("items", items.map(item => @values_of(item)), splittable)
  } else {
    list("items", items.flat_map(item => @values_of(item)), splittable)
  }

  var condition: Fragment<Int> = if @verb == :insert {
    sql("old")
  } else {
    sql("key IN (:items)", [binding])
  }

  for step in @steps { condition = step.wrap(condition) }
  head: Fragment<Int> = match @verb {
    :select => sql("SELECT id FROM t")
    :update => with_x("UPDATE t SET n = :x", -2)
    :delete => sql("DELETE FROM t")
    :insert => sql("INSERT INTO t VALUES :items ON CONFLICT (a) DO UPDATE SET n = 1", [binding])
  }

  sequence([head, clause("WHERE", condition)])
}

fn Shape.ordinary(self, items: [Int], dialect: Dialect, limit: Int?) -> Statement<Int> {
  @fragment(items, splittable: false).render(dialect, true, limit)
}

fn Shape.model(self, items: [Int], dialect: Dialect, limit: Int) -> List<Statement<Int>> {
  if not @can_split() { fail Refusal.unsplittable("items") }
  if items.is_empty() and @verb != :insert { return [@ordinary([], dialect, limit)] }

  var shares = List<List<Int>>()
  for item in items {
    if shares.last() is some(last)
        and @ordinary(last + [item], dialect, none).values.size <= limit {
      shares[shares.size - 1].push(item)
    } else {
      shares.push([item])
    }
  }

  var batches = List<Statement<Int>>()
  for share in shares { batches.push(@ordinary(share, dialect, limit)) }
  batches
}

test "each batch is the ordinary statement for as many items as fit" (
  shape: Shape,
  count: Count,
  dialect: Dialect,
) {
  items = List.filled_by(count, at => at)
  limit = each(0, 2, 5, 8, 13)
  whole = shape.fragment(items, splittable: true)
  given = outcome(() => whole.render_batches(dialect, true, limit))
  expect given == outcome(() => shape.model(items, dialect, limit))

  :rendered(batches) = given else return
  expect batches.all(batch => batch.values.size <= limit)

  // The other values are all negative.
  expect batches.flat_map(batch => batch.values.filter(sent => sent >= 0))
    == items.flat_map(item => shape.values_of(item))
}

test "on one line, the batches have the same shares, or the same refusal" (
  shape: Shape,
  count: Count,
  dialect: Dialect,
) {
  limit = each(0, 5, 13)
  whole = shape.fragment(List.filled_by(count, at => at), splittable: true)
  expect outcome(() => shares_of(whole, dialect, limit, one_line: true))
    == outcome(() => shares_of(whole, dialect, limit, one_line: false))
}

fn shares_of(
  whole: Fragment<Int>,
  dialect: Dialect,
  limit: Int,
  one_line: Bool,
) -> List<List<Int>> {
  whole.render_batches(dialect, false, limit, one_line).map(batch => batch.values)
}
