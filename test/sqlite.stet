// Runs random filters on a real SQLite, and compares the rows that they match with a model's.
// SQLite also accepts the other databases' placeholders, so every style is tried.

import exec
import fragments {
  Dialect, Fragment, Refusal, all_of, any_of, clause, optional, optional_list, optional_nested,
  sequence, sql,
}
import random { Rng }

const filter_count = 2000

type Column = a | b
data Row { id: Int, a: Int?, b: Int? }

type Filter =
  | equals(Column, Int?)
  | either_equals(Int?)
  | among(Column, List<Int>?)
  | not_among(List<Int>?)
  | negated(Filter)
  | in_subquery(Filter)
  | conjunction(List<Filter>)
  | disjunction(List<Filter>)
  | chain(List<Link>)

// A chain is a sequence, in which each filter but the first has an AND or an OR clause.
data Link { is_or: Bool, filter: Filter }

fn random_filter(edit rng: Rng, depth: Size) -> Filter {
  decreases depth

  column: Column = if rng.below(2) == 0 { :a } else { :b }
  is_present = rng.below(3) > 0
  item: Int? = if is_present { rng.below(3) } else { none }
  size = rng.below(4)
  items: List<Int>? = if is_present { List.filled_by(size, _ => rng.below(3)) } else { none }
  match rng.below(if depth == 0 { 4 } else { 15 }) {
    0 => :equals(column, item)
    1 => :either_equals(item)
    2 => :among(column, items)
    3 => :not_among(items)
    // allow(deep-input): main starts `depth` at 3.
    4 => :negated(random_filter(edit rng, depth - 1))
    5 => :in_subquery(random_filter(edit rng, depth - 1))
    6..=8 => :conjunction(List.filled_by(size, _ => random_filter(edit rng, depth - 1)))
    9..=11 => :disjunction(List.filled_by(size, _ => random_filter(edit rng, depth - 1)))
    else => :chain(List.filled_by(size + 1, _ => {
      Link { is_or: rng.below(2) == 0, filter: random_filter(edit rng, depth - 1) }
    }))
  }
}

fn Filter.fragment(self) -> Fragment<Int> {
  match self {
    :equals(:a, item) => sql("a = :x -- isn't :y", [optional("x", item)])
    :equals(:b, item) => sql(`"b" /* :y ? */ = :x + length(':x''?') - 4`, [optional("x", item)])
    :either_equals(item) => sql("(a = :x) OR (b = :x)", [optional("x", item)])
    :among(:a, items) => sql("a IN (:x)", [optional_list("x", items)])
    :among(:b, items) => sql("b in(:x)", [optional_list("x", items)])
    :not_among(items) => sql("a NOT IN (:x)", [optional_list("x", items)])
    :negated(inner) => clause("NOT", inner.fragment())
    :in_subquery(inner) =>
      sql("id IN (SELECT id FROM t WHERE id > 0 AND :x)", [optional_nested("x", inner.fragment())])
    :conjunction(members) => all_of(members.map(member => member.fragment()))
    :disjunction(members) => any_of(members.map(member => member.fragment()))
    :chain(links) => all_of([chained("", links)])
  }
}

fn chained(keyword: Literal, links: [Link]) -> Fragment<Int> {
  sequence(List.filled_by(links.size, at => {
    word: Literal = if at == 0 { keyword } else if links[at].is_or { "OR" } else { "AND" }
    clause(word, all_of([links[at].filter.fragment()]))
  }))
}

// With SQL's three truth values in this order, AND is the least and OR is the greatest.
const no = -1
const unknown = 0
const yes = 1

// The model, which gives none for a filter that's absent.
fn Filter.truth(self, row: Row) -> Int? {
  match self {
    :equals(column, item) => is_among(row.at(column), [try item])
    :either_equals(item) => max(is_among(row.a, [try item]), is_among(row.b, [try item]))
    :among(column, items) => is_among(row.at(column), try items)
    :not_among(items) => -is_among(row.a, try items)
    :negated(inner) => -(try inner.truth(row))
    :in_subquery(inner) => if (try inner.truth(row)) == yes and row.id > 0 { yes } else { no }
    :conjunction(members) => members.filter_map(member => member.truth(row)).min()
    :disjunction(members) => members.filter_map(member => member.truth(row)).max()
    :chain(links) => {
      var alternatives = List<Int>()
      for link in links {
        truth = link.filter.truth(row) else continue
        earlier = if link.is_or { yes } else { alternatives.pop() else yes }
        alternatives.push(min(earlier, truth))
      }

      alternatives.max()
    }
  }
}

fn Row.at(self, column: Column) -> Int? {
  if column == :a { @a } else { @b }
}

fn is_among(cell: Int?, items: [Int]) -> Int {
  if items.is_empty() { return no }
  if items.has(cell else return unknown) { yes } else { no }
}

// The table has every pair of 0, 1, 2 and null.
const schema = """
  CREATE TABLE dual AS SELECT 1;
  CREATE TABLE t AS
    SELECT value AS id, nullif(value / 4, 3) AS a, nullif(value % 4, 3) AS b
    FROM generate_series(0, 15);

  """

fn all_rows() -> List<Row> {
  cells: [Int?; 4] = [0, 1, 2, none]
  List.filled_by(16, id => Row { id, a: cells[id / 4], b: cells[id % 4] })
}

// The commands print a set of rows as a number, with a bit for each.
data Trial { commands: Text, expected: Int }

fn commands_for(fragment: Fragment<Int>, dialect: Dialect, allow_unfiltered: Bool = false) -> Text {
  statement = fragment.render(dialect, allow_unfiltered)
  marker = match dialect {
    :postgres => "$"
    :mysql | :sqlite => "?"
    :sql_server => "@p"
    :oracle => ":"
  }

  var commands = ".parameter clear\n"
  for at, item in statement.values { commands.add(".parameter set {marker}{at + 1} {item}\n") }

  // SQLite has no arrays, so Postgres's form of an empty list isn't tried here.
  text = statement.text.replace("= ANY", "IN").replace("<> ALL", "NOT IN").replace(`'{}'`, "")
  "{commands}{text};\n"
}

fn trials_for(filter: Filter, dialect: Dialect) -> List<Trial> {
  rows = all_rows()
  expected = rows.filter(row => (filter.truth(row) else yes) == yes).sum(row => 1 << row.id)
  filters = match filter {
    :chain(links) => chained("WHERE", links)
    else => clause("WHERE", filter.fragment())
  }

  query = sequence<Int>([sql("SELECT coalesce(sum(1 << id), 0) FROM t"), filters])
  deletion = sequence<Int>([sql("DELETE FROM t"), filters])

  // An empty NOT IN counts as dropped, and tests/writes.tests covers that.
  is_refused = (commands_for(deletion, dialect) catch Refusal.unfiltered_write { "" }).is_empty()
  has_empty_not_in = query.render(:sqlite).text.contains("NOT IN ()")
  if not has_empty_not_in and is_refused != (filter.truth(rows[0]) is none) {
    panic("wrongly refused or allowed: {filter}")
  }

  delete_and_undo = "BEGIN;\n{commands_for(deletion, dialect, allow_unfiltered: true)}"
    + "SELECT 65535 - coalesce(sum(1 << id), 0) FROM t; ROLLBACK;\n"

  [
    Trial { commands: commands_for(query, dialect), expected },
    Trial { commands: delete_and_undo, expected },
  ]
}

fn main() {
  var rng = random.new(1), all = List<Trial>()
  for _ in 0..filter_count {
    filter = random_filter(edit rng, 3)
    for dialect in Dialect.all { all.append(trials_for(filter, dialect)) }
  }

  input = schema + all.map(trial => trial.commands).join("")
  options = exec.Start { input_permit: exec.any_input() }
  output = exec.output("sqlite3 -bail", options, input: input.bytes)
  lines = output.lines()
  if lines.size != all.size { panic("{all.size} statements gave {lines.size} answers") }
  for at, trial in all {
    if lines[at].to_int() != trial.expected {
      panic("expected {trial.expected} and got {lines[at]} from:\n{trial.commands}")
    }
  }

  Console.print("{all.size} statements matched the right rows")
}
