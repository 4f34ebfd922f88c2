// What the tests in tests/ need of a Fragment's insides. A user's text has to be a literal, and
// these let a test put one together.

import ./tests/helpers { landmarks }

pub fn drawn_sql(text: Str, bindings: [Binding<Int>] = []) -> Fragment<Int> {
  Fragment { node: :text(text, bindings.map(binding => binding.inner)) }
}

pub fn drawn_clause(keyword: Str, body: Fragment<Int>) -> Fragment<Int> {
  Fragment { node: :clause(keyword, body.node) }
}

// The tests below draw chains of filters, in every way of writing them, and compare the result with
// what the user would have written without the absent ones.

type Wrapper = unwrapped | in_sequence | in_blank | in_optional_blank
type Reach = Int where 1 <= it <= 3

data Filter {
  is_present: Bool,
  has_value: Bool,  // One that's present without a value stands for text that only joins tables.
  is_or: Bool,
  is_negated: Bool,
  is_clause: Bool,   // Whether the words before it are a clause's keyword, or its own text.
  wrapper: Wrapper,  // This goes around the last `reach` parts, once the filter has been added.
  reach: Reach,
}

type Filters = List<Filter> where 1 <= it.size <= 4
type KeywordPlace = on_first_filter | around_all | handwritten

// In a trailing chain, each filter but the last ends with its AND or OR.
data Chain { filters: Filters, keyword_place: KeywordPlace, is_trailing: Bool, is_lower: Bool }

fn Filter.connective(self) -> Str {
  if @is_or { "OR" } else { "AND" }
}

fn Filter.negation(self) -> Str {
  if @is_negated { "NOT" } else { "" }
}

fn Chain.in_case(self, text: Str) -> Text {
  if @is_lower { text.lower_ascii() } else { text }
}

// Each filter's value is its position.
fn Chain.add_to(self, edit parts: List<Fragment<Int>>, keyword: Str) {
  match @keyword_place {
    :on_first_filter => @add_filters(edit parts, keyword)
    :around_all => {
      var body = List<Fragment<Int>>()
      @add_filters(edit body, "")
      parts.push(Fragment { node: :clause(@in_case(keyword), sequence(body).node) })
    }
    :handwritten => {
      parts.push(Fragment { node: :text(@in_case(keyword), []) })
      @add_filters(edit parts, "")
    }
  }
}

fn Chain.add_filters(self, edit parts: List<Fragment<Int>>, keyword: Str) {
  for at, filter in @filters {
    first = if at == 0 { keyword } else if @is_trailing { "" } else { filter.connective() }
    last = if @is_trailing and at < @filters.size - 1 { filter.connective() } else { "" }
    head = @in_case("{first} {filter.negation()}")
    has_blank = filter.has_value or not filter.is_present
    body = @in_case(if has_blank { "a = :x {last}" } else { "a = {at} {last}" })
    x = optional<Int>("x", if filter.is_present { at } else { none })
    bindings: List<tree.Binding<Int>> = if has_blank { [x.inner] } else { [] }
    parts.push(Fragment {
      node: if filter.is_clause and not head.is_blank() and last.is_empty() {
        :clause(head, :text(body, bindings))
      } else {
        :text("{head} {body}", bindings)
      },
    })

    wrapped = parts.split_off(max(parts.size - filter.reach, 0))
    match filter.wrapper {
      :unwrapped => parts.append(wrapped)
      :in_sequence => parts.push(sequence(wrapped))
      :in_blank => parts.push(sql(":f", [nested("f", sequence(wrapped))]))
      :in_optional_blank => parts.push(sql(":f", [optional_nested("f", sequence(wrapped))]))
    }
  }
}

// The model.
fn Chain.without_absent(self, keyword: Str) -> Text {
  var text = "", trailing = ""
  for at, filter in @filters {
    if not filter.is_present { continue }
    link: Text = if text.is_empty() {
      keyword
    } else if @is_trailing {
      trailing
    } else {
      filter.connective()
    }

    text.add(" {link} {filter.negation()} a = {at}")
    trailing = filter.connective()
  }

  @in_case(text)
}

// This leaves out the parentheses, whose meaning test/sqlite.stet checks.
fn words_of(text: Str) -> Text {
  text.replace("(", " ").replace(")", " ").words().list().join(" ")
}

fn rendered_words(fragment: Fragment<Int>) -> Text {
  statement = fragment.render(:sqlite)
  var text = ""
  for at, part in statement.text.split('?').list() {
    if at > 0 { text.add_int(statement.values[at - 1]) }
    text.add(part)
  }

  words_of(text)
}

// The keyword that was written for a last filter that's absent.
fn Chain.stray_keyword(self, keyword: Str) -> Text? {
  match @filters.find_last_where(filter => filter.is_present) {
    none if @keyword_place == :handwritten => keyword
    some(last) if @is_trailing and last < @filters.size - 1 => @filters[last].connective()
    else => none
  }
}

fn Chain.without_stray_keyword(take self) -> Chain {
  if @stray_keyword("") is not none { @filters[@filters.size - 1].is_present = true }
  self
}

const query_keywords: [Str] = ["WHERE", "ON", "WHERE", "HAVING"]

fn query_with(chains: [Chain]) -> Fragment<Int> {
  var subquery: List<Fragment<Int>> = [sql("SELECT * FROM t")]
  chains[0].add_to(edit subquery, query_keywords[0])

  var parts: List<Fragment<Int>> = [
    sql("SELECT a FROM (:q) t LEFT JOIN u", [nested("q", sequence(subquery))]),
  ]
  for at in 1..4 { chains[at].add_to(edit parts, query_keywords[at]) }
  sequence(parts)
}

test "the filters that stay read as if the absent ones had never been written" (drawn: [Chain; 4]) {
  chains = drawn.map(chain => chain.without_stray_keyword())
  clauses = List.filled_by(4, at => chains[at].without_absent(query_keywords[at]))
  expected = "SELECT a FROM (SELECT * FROM t {clauses[0]}) t LEFT JOIN u {clauses[1..].join("")}"
  expect rendered_words(query_with(chains)) == words_of(expected)
}

// Puts the comment around each word, apart from a text that could drop out without it.
fn commented(node: tree.Node<Int>, comment: Str) -> tree.Node<Int> {
  match node {
    :text(":f", _) => node
    :text(text, bindings) => :text(" {text} ".replace(" ", comment), bindings)
    :clause(keyword, body) => :clause(" {keyword} ".replace(" ", comment), commented(body, comment))
    :group(joiner, members) => :group(joiner, members.map(member => commented(member, comment)))
  }
}

fn code_of(fragment: Fragment<Int>) -> List<Text> {
  statement = fragment.render(:sqlite) catch Refusal(why) { return ["{why}"] }
  tokens = scanner.scan(statement.text.replace("?", "0"), :sqlite)
  tokens.filter(token => token.is_code()).map(token => token.text)
}

test "comments change no code and no refusal" (chains: [Chain; 4], is_set: [Bool; 3]) {
  comment: Literal = each(" /* OR */ ", " -- OR\n")
  changes = is_set.map(is_on => sql<Int>("a = :x", [optional("x", if is_on { 1 } else { none })]))
  plain = each(query_with(chains), clause("SET", commas(changes)))
  expect code_of(Fragment { node: commented(plain.node, comment) }) == code_of(plain)

  remarked = changes.map(change => sequence([sql<Int>(comment), change]))
  expect code_of(sequence([sql("SET"), commas(remarked)]))
    == code_of(sequence([sql("SET"), commas(changes)]))
}

test "a statement is refused just if a keyword loses its condition" (chains: [Chain; 4]) {
  strays = List.filled_by(4, at => chains[at].stray_keyword(query_keywords[at]))
  if strays.filter_map(stray => stray).first() is some(expected) {
    named = rendered_words(query_with(chains)) catch Refusal.stray_keyword(keyword) { keyword }
    expect named == expected
  } else {
    expect query_with(chains).render(:sqlite) succeeds
  }
}

test "a write is refused as unfiltered just if its filters have all dropped out" (chain: Chain) {
  (text, keyword): (Literal, Str) = each(
    ("DELETE FROM t USING u :f", "WHERE"),
    ("UPDATE t SET a = 1 FROM u :f", "WHERE"),
    ("DELETE t FROM t JOIN u :f WHERE t.id = u.id", "ON"),
    ("UPDATE t LEFT JOIN u :f SET a = 1 WHERE t.id = u.id", "ON"),
    ("UPDATE t SET a = 1 FROM (u JOIN v :f) WHERE t.id = u.id", "ON"),
    ("MERGE INTO t USING u :f WHEN MATCHED THEN DELETE", "ON"),
    ("DELETE FROM t WHERE id IN (SELECT id FROM u JOIN v :f)", "ON"),
    ("DELETE FROM t WHERE id IN (SELECT id FROM u GROUP BY id :f)", "HAVING"),
    ("UPDATE t SET a = 1 FROM (SELECT id FROM u :f) u WHERE t.id = u.id", "WHERE"),
    ("WITH u AS (SELECT id FROM v :f) DELETE FROM t USING u WHERE t.id = u.id", "WHERE"),
  )

  var parts = List<Fragment<Int>>()
  chain.add_to(edit parts, keyword)
  write = sql(text, [nested("f", sequence(parts))])

  has_lost_all = chain.filters.any(filter => not filter.is_present)
    and not chain.filters.any(filter => filter.is_present and filter.has_value)
  if has_lost_all { expect write.render(:sqlite) fails Refusal.unfiltered_write }
  if chain.stray_keyword(keyword) is none {
    expect write.render(:sqlite, allow_unfiltered: has_lost_all) succeeds
  } else {
    expect write.render(:sqlite, allow_unfiltered: has_lost_all) fails Refusal.stray_keyword(_)
  }
}

// Each follows `SELECT id FROM u`, and has one filter.
const subquery_parts: [Str] = [
  "JOIN v|USING (id)|WHERE|owner = :x|GROUP BY id|ORDER BY id|LIMIT 9|FOR UPDATE",
  ", v|GROUP BY id|HAVING|count(*) > :x|UNION SELECT 1",
  "CROSS JOIN w|JOIN v|ON|owner = :x|UNION SELECT 1",
  "CROSS JOIN w|JOIN (SELECT id FROM v WHERE owner = :x) v USING (id)|GROUP BY id",
  "CROSS JOIN w|NATURAL JOIN (SELECT id FROM v WHERE owner = :x) v|GROUP BY id",
  "CROSS JOIN w|CROSS APPLY (SELECT 1 n FROM v WHERE v.id = u.id AND owner = :x) v|GROUP BY id",
  "CROSS JOIN w|CROSS JOIN|LATERAL owned(u.id, :x) v|GROUP BY id|UNION SELECT 1",
  ", v|START WITH id = :x|CONNECT BY PRIOR id = parent|GROUP BY id",
  "GROUP BY id|INTERSECT SELECT id FROM v|WHERE owner = :x|LIMIT 9",
  "GROUP BY id|EXCEPT SELECT id FROM v|WHERE owner = :x",
  "GROUP BY id|MINUS SELECT id FROM v|WHERE owner = :x",
]

test "a write's lost filter counts whichever of its neighbors drop out with it" {
  parts = each(subquery_parts).split('|').list()
  filter_at = parts.find_where(part => part.contains(":x")) else panic("each has a filter")
  (start, end) = (each(0..=filter_at), each(filter_at + 1..=parts.size))
  x: Int? = each(some(7), none)
  subquery = sequence<Int>([
    Fragment { node: :text("SELECT id FROM u {parts[..start].join(" ")}", []) },
    Fragment { node: :text(parts[start..end].join(" "), [optional("x", x).inner]) },
    Fragment { node: :text(parts[end..].join(" "), []) },
  ])

  deletion = sql("DELETE FROM t WHERE id IN (:q)", [nested("q", subquery)])
  if x is none {
    expect deletion.render(:sqlite) fails Refusal.unfiltered_write
  } else {
    expect deletion.render(:sqlite).values == [7]
  }
}

// Each may be cut into fragments at any of its bars.
const membership_parts: [Str] = [
  "id|IN (:x)",
  "id|NOT|IN (:x)",
  "(a, b)|not|/* why */|in (:x)|AND|c",
  "c|OR|coalesce|(a, b)|IN (:x)",
]

fn outcome_of(fragment: Fragment<Int>, dialect: Dialect) -> Text {
  (fragment.render(dialect).text) catch Refusal(why) { "{why}" }
}

test "an empty list is treated the same however it's made, and wherever its filter is cut" (
  cuts: [Bool; 6],
  is_nested: Bool,
  dialect: Dialect,
) {
  parts = each(membership_parts).split('|').list()
  no_items = each(
    list<Int>("x", []),
    nested("x", commas<Int>([])),
    nested("x", sequence<Int>([])),
    nested("x", clause("VALUES", commas<Int>([]))),
  )

  var cut = sequence<Int>([]), start = 0
  for at in 0..parts.size {
    if not cuts[at] and at < parts.size - 1 { continue }
    text = parts[start..at + 1].join(" ")
    bindings: List<tree.Binding<Int>> = if text.contains(":x") { [no_items.inner] } else { [] }
    next = Fragment { node: :text(text, bindings) }
    cut = if is_nested and start > 0 {
      sql(":f :g", [nested("f", cut), nested("g", next)])
    } else {
      sequence([cut, next])
    }

    start = at + 1
  }

  whole = Fragment { node: :text(parts.join(" "), [list<Int>("x", []).inner]) }
  for head in [sql<Int>("SELECT 1 WHERE"), sql<Int>("DELETE FROM t WHERE")] {
    expect outcome_of(sequence([head, all_of([cut])]), dialect)
      == outcome_of(sequence([head, all_of([whole])]), dialect)
  }
}

// Each has a blank, and may be cut into fragments at any of its bars. A part with :x is absent.
const parts_around_blank: [Str] = [
  "WHERE|:f|AND|c",
  "WHERE c|and|/* why */|:f|OR d",
  "WHERE c OR|:f|-- why\n|AND d",
  "WHERE|NOT|:f|AND|c",
  "WHERE c|AND NOT|:f|ORDER BY d",
  "WHERE|:f|AND :x|OR :x|AND c",
  "WHERE|:f|AND :x AND|c",
  "WHERE c|AND :x AND|:f",
  "WHERE|:f|WHERE :x|AND c",
  "WHERE :x|AND|:f|AND c",
  "SELECT CASE WHEN|:f|AND c|THEN 1 END",
]

fn part_with(text: Str, inner: Fragment<Int>) -> Fragment<Int> {
  binding = if text.contains(":x") { optional<Int>("x", none) } else { nested("f", inner) }
  Fragment { node: :text(text, if text.contains(":") { [binding.inner] } else { [] }) }
}

test "a nested condition stays whole, however the text around its blank is cut" (
  cuts: [Bool; 6],
  groups: [Bool; 6],
) {
  parts = each(parts_around_blank).split('|').list()
  condition = each(
    sql<Int>("a OR b"),
    sql<Int>("a XOR b AND e"),
    sequence<Int>([part_with(":x", sql("")), sql("AND a"), sql("OR b")]),
    sql(":f", [nested("f", sql<Int>("NOT a OR b"))]),
  )

  var cut = List<Fragment<Int>>(), start = 0
  for at, part in parts {
    is_last = parts.get(at + 1)?.contains(":x") else true
    if not (cuts[at] or is_last or part.contains(":x")) { continue }
    cut.push(part_with(parts[start..at + 1].join(" "), condition))
    if groups[at] { cut.push(sequence(cut.split_off(max(cut.size - 2, 0)))) }
    start = at + 1
  }

  // Its own parentheses keep it whole in any case.
  enclosed = sequence(parts.map(part => part_with(part, sql("(:f)", [nested("f", condition)]))))
  expect code_of(sequence(cut)) == code_of(enclosed)
}

// The test below draws groups and clauses, and puts comments among their members.

type Remark = no_remark | before | after | in_text

type Shape =
  | filter(Bool, Remark)
  | conjunction(List<Shape>, Remark)
  | disjunction(List<Shape>, Remark)
  | negation(Shape, Remark)
  | and_clause(Shape, Remark)
  | subquery(Shape, Remark)

// Adds the comment as the shape's remarks say, and counts how often.
fn Shape.fragment(self, comment: Literal?, edit count: Int) -> Fragment<Int> {
  (plain, remark): (Fragment<Int>, Remark) = match self {
    :filter(is_present, remark) =>
      (sql("a = :x", [optional("x", if is_present { 1 } else { none })]), remark)
    :conjunction(shapes, remark) => (all_of(members_of(shapes, comment, edit count)), remark)
    :disjunction(shapes, remark) => (any_of(members_of(shapes, comment, edit count)), remark)
    :negation(inner, remark) => (clause("NOT", inner.fragment(comment, edit count)), remark)
    :and_clause(inner, remark) =>
      (sequence([sql("b"), clause("AND", inner.fragment(comment, edit count))]), remark)
    :subquery(inner, remark) => {
      filters = optional_nested("f", clause("WHERE", inner.fragment(comment, edit count)))
      (sql("id IN (SELECT id FROM u :f)", [filters]), remark)
    }
  }

  text = comment else return plain
  if remark != :no_remark { count += 1 }
  match remark {
    :no_remark => plain
    :before => sequence([sql(text), plain])
    :after => sequence([plain, sql(text)])
    :in_text => Fragment { node: :text("{text}\n:f", [nested("f", sequence([plain])).inner]) }
  }
}

// A comment may also be a member by itself.
fn members_of(shapes: [Shape], comment: Literal?, edit count: Int) -> List<Fragment<Int>> {
  var members = List<Fragment<Int>>()
  for shape in shapes { members.push(shape.fragment(comment, edit count)) }
  if comment is some(text) and shapes.size % 3 != 1 {
    members.insert(shapes.size / 2, sql(text))
    count += 1
  }

  members
}

test "a comment stays, and keeps nothing else in place" (shape: Shape) {
  comment: Literal = each("/* why */", "-- why")
  (head, keyword): (Literal, Literal) = each(
    ("SELECT id FROM t", "WHERE"),
    ("SELECT id FROM t", "ORDER BY"),
    ("DELETE FROM t", "WHERE"),
    ("UPDATE t", "SET"),
  )

  var count = 0
  plain = sequence<Int>([sql(head), clause(keyword, shape.fragment(none, edit count))])
  remarked = sequence<Int>([sql(head), clause(keyword, shape.fragment(comment, edit count))])
  expect code_of(remarked) == code_of(plain)

  statement = remarked.render(:sqlite) catch Refusal(_) { return }
  expect landmarks(statement.text.replace("?", "0"), [], :sqlite) == List.filled(count, "{comment}")
}
