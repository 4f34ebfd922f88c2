// Random filters to run on a real database, with a model of the rows that they match.
//
// They're for a table t, with the columns id, a, b and mark. It has a row for every pair of 0, 1, 2
// and null in a and b, with ids from 0 to 15. A set of rows is a number, with a bit for each id.

import fragments {
  Dialect, Fragment, Refusal, Statement, all_of, any_of, clause, commas, list, nested, optional,
  optional_list, optional_nested, sequence, sql, value,
}
import random { Rng }

pub type Column = a | b
data Row { id: Int, a: Int?, b: Int? }

pub type Filter =
  | equals(Column, Int?)
  | either_equals(Int?)
  | among(Column, List<Int>?)
  | not_among(Column, List<Int>?)
  | among_pairs(List<List<Int>>)
  | negated(Filter)
  | in_subquery(Filter)
  | remarked(Filter)
  | across_fragments(Filter, Filter)
  | conjunction(List<Filter>)
  | disjunction(List<Filter>)
  | chain(List<Link>)

// A chain is a sequence, in which each filter but the first has an AND or an OR clause.
pub data Link { is_or: Bool, filter: Filter }

pub fn random_filters() -> List<Filter> {
  var rng = random.new(1)
  List.filled_by(2000, _ => random_filter(edit rng, 3))
}

fn random_filter(edit rng: Rng, depth: Size) -> Filter {
  decreases depth

  column: Column = if rng.below(2) == 0 { :a } else { :b }
  is_present = rng.below(3) > 0
  item: Int? = if is_present { rng.below(3) } else { none }
  size = rng.below(4)
  items: List<Int>? = if is_present { List.filled_by(size, _ => rng.below(3)) } else { none }
  match rng.below(if depth == 0 { 5 } else { 18 }) {
    0 => :equals(column, item)
    1 => :either_equals(item)
    2 => :among(column, items)
    3 => :not_among(column, items)
    4 => :among_pairs(List.filled_by(size, _ => List.filled_by(2, _ => rng.below(3))))
    // allow(deep-input): random_filters starts `depth` at 3.
    5 => :negated(random_filter(edit rng, depth - 1))
    6 => :in_subquery(random_filter(edit rng, depth - 1))
    7..=9 => :conjunction(List.filled_by(size, _ => random_filter(edit rng, depth - 1)))
    10..=12 => :disjunction(List.filled_by(size, _ => random_filter(edit rng, depth - 1)))
    13 => :remarked(random_filter(edit rng, depth - 1))
    14 => :across_fragments(random_filter(edit rng, depth - 1), random_filter(edit rng, depth - 1))
    else => :chain(List.filled_by(size + 1, _ => {
      Link { is_or: rng.below(2) == 0, filter: random_filter(edit rng, depth - 1) }
    }))
  }
}

fn Filter.fragment(self) -> Fragment<Int> {
  match self {
    :equals(:a, item) => sql("a = :x -- isn't :y", [optional("x", item)])
    :equals(:b, item) => sql(`"b" /* :y ? */ = :x + length(':x''?') - 4`, [optional("x", item)])
    :either_equals(item) => sql("(a = :x) OR (b = :x)", [optional("x", item)])
    :among(:a, items) => sql("a IN (:x)", [optional_list("x", items)])
    :among(:b, items) => sql("b in(:x)", [optional_list("x", items)])
    :not_among(:a, items) => sql("a NOT IN (:x)", [optional_list("x", items)])
    :not_among(:b, items) => sql("b + :n NOT IN (:x)", [value("n", 0), optional_list("x", items)])
    :among_pairs(pairs) => sql("(a, b) IN (:x)", [
      nested("x", commas(pairs.map(pair => sql("(:pair)", [list("pair", pair)])))),
    ])
    :negated(inner) => clause("NOT", inner.fragment())
    :in_subquery(inner) =>
      sql("id IN (SELECT id FROM t WHERE id > 0 AND :x)", [optional_nested("x", inner.fragment())])
    :remarked(inner) => sequence([sql("-- why"), inner.fragment()])
    :across_fragments(first, second) => all_of([
      sequence([
        sql(":x", [optional_nested("x", first.fragment())]),
        clause("AND", second.fragment()),
      ]),
    ])
    :conjunction(members) => all_of(members.map(member => member.fragment()))
    :disjunction(members) => any_of(members.map(member => member.fragment()))
    :chain(links) => all_of([chained("", links)])
  }
}

fn chained(keyword: Literal, links: [Link]) -> Fragment<Int> {
  sequence(List.filled_by(links.size, at => {
    word: Literal = if at == 0 { keyword } else if links[at].is_or { "OR" } else { "AND" }
    clause(word, all_of([links[at].filter.fragment()]))
  }))
}

// With SQL's three truth values in this order, AND is the least and OR is the greatest.
const no = -1
const unknown = 0
const yes = 1

// The model, which gives none for a filter that's absent.
fn Filter.truth(self, row: Row) -> Int? {
  match self {
    :equals(column, item) => is_among(row.at(column), [try item])
    :either_equals(item) => max(is_among(row.a, [try item]), is_among(row.b, [try item]))
    :among(column, items) => is_among(row.at(column), try items)
    :not_among(column, items) => -is_among(row.at(column), try items)
    :among_pairs(pairs) =>
      pairs.map(pair => min(is_among(row.a, pair[..1]), is_among(row.b, pair[1..]))).max() else no
    :negated(inner) => -(try inner.truth(row))
    :in_subquery(inner) => if (try inner.truth(row)) == yes and row.id > 0 { yes } else { no }
    :remarked(inner) => inner.truth(row)
    :across_fragments(first, second) => [first, second].filter_map(side => side.truth(row)).min()
    :conjunction(members) => members.filter_map(member => member.truth(row)).min()
    :disjunction(members) => members.filter_map(member => member.truth(row)).max()
    :chain(links) => {
      var alternatives = List<Int>()
      for link in links {
        truth = link.filter.truth(row) else continue
        earlier = if link.is_or { yes } else { alternatives.pop() else yes }
        alternatives.push(min(earlier, truth))
      }

      alternatives.max()
    }
  }
}

// Whether any of it is left for a write. An empty list counts only if no NOT applies to it.
fn Filter.is_left(self, is_negated: Bool) -> Bool {
  match self {
    :equals(_, item) | :either_equals(item) => item is not none
    :among(_, items) => items is some(given) and not (given.is_empty() and is_negated)
    :not_among(_, items) => items is some([_, ..])
    :among_pairs(pairs) => not (pairs.is_empty() and is_negated)
    :negated(inner) => inner.is_left(is_negated: true)
    :in_subquery(inner) | :remarked(inner) => inner.is_left(is_negated)
    :across_fragments(first, second) => first.is_left(is_negated) or second.is_left(is_negated)
    :conjunction(members) | :disjunction(members) =>
      members.any(member => member.is_left(is_negated))
    :chain(links) => links.any(link => link.filter.is_left(is_negated))
  }
}

fn Row.at(self, column: Column) -> Int? {
  if column == :a { @a } else { @b }
}

fn is_among(cell: Int?, items: [Int]) -> Int {
  if items.is_empty() { return no }
  if items.has(cell else return unknown) { yes } else { no }
}

fn all_rows() -> List<Row> {
  cells: [Int?; 4] = [0, 1, 2, none]
  List.filled_by(16, id => Row { id, a: cells[id / 4], b: cells[id % 4] })
}

pub fn Filter.matching_rows(self) -> Int {
  all_rows().filter(row => (@truth(row) else yes) == yes).sum(row => 1 << row.id)
}

// A query gives the rows that it matched. After a write, its `check` does.
pub table Action | check: Str {
  query          | ""
  update         | "SELECT coalesce(sum(1 << id), 0) FROM t WHERE mark = 77"
  deletion       | "SELECT 65535 - coalesce(sum(1 << id), 0) FROM t"
}

fn Action.head(self) -> Fragment<Int> {
  match self {
    :query => sql("SELECT coalesce(sum(1 << id), 0) FROM t")
    :update => sequence([
      sql("UPDATE t"),
      clause("SET", commas([
        sql("a = :x", [optional("x", none)]),
        sql("mark = :x", [value("x", 77)]),
        sql("b = :x", [optional("x", none)]),
      ])),
    ])
    :deletion => sql("DELETE FROM t")
  }
}

// A write may match every row. This first checks that it's refused just if it has no filter.
pub fn Filter.statement(
  self,
  action: Action,
  dialect: Dialect,
  one_line: Bool = false,
) -> Statement<Int> {
  filters = match self {
    :chain(links) => chained("WHERE", links)
    else => clause("WHERE", @fragment())
  }

  whole = sequence<Int>([action.head(), filters])

  is_refused = ((whole.render(dialect).text) catch Refusal.unfiltered_write { "" }).is_empty()
  if is_refused != (action != :query and not @is_left(is_negated: false)) {
    panic("wrongly refused or allowed: {self}")
  }

  whole.render(dialect, allow_unfiltered: true, one_line: one_line)
}

// The same, with a list of every id that's shared among several batches.
pub fn Filter.batches(self, action: Action, dialect: Dialect) -> List<Statement<Int>> {
  by_id = sql("id IN (:ids)", [list("ids", all_rows().map(row => row.id), splittable: true)])
  whole = sequence<Int>([action.head(), clause("WHERE", all_of([@fragment(), by_id]))])
  whole.render_batches(dialect, max_values: whole.render(dialect).values.size - 10)
}
