// Draws chains of filters, in every way of writing them, and compares the result with what the user
// would have written without the absent ones. Other tests draw these chains too.

import fragments {
  Binding, Fragment, drawn_clause, drawn_sql, nested, optional, optional_nested, sequence, sql,
}
import ./helpers { outcome, shown }

pub type Wrapper = unwrapped | in_sequence | in_blank | in_optional_blank
pub type Reach = Int where 1 <= it <= 3

pub data Filter {
  is_present: Bool,
  has_value: Bool,  // One that's present without a value stands for text that only joins tables.
  is_or: Bool,
  is_negated: Bool,
  is_clause: Bool,   // Whether the words before it are a clause's keyword, or its own text.
  wrapper: Wrapper,  // This goes around the last `reach` parts, once the filter has been added.
  reach: Reach,
}

pub type Filters = List<Filter> where 1 <= it.size <= 4
pub type KeywordPlace = on_first_filter | around_all | handwritten

// In a trailing chain, each filter but the last ends with its AND or OR.
pub data Chain { filters: Filters, keyword_place: KeywordPlace, is_trailing: Bool, is_lower: Bool }

fn Filter.connective(self) -> Str {
  if @is_or { "OR" } else { "AND" }
}

fn Filter.negation(self) -> Str {
  if @is_negated { "NOT" } else { "" }
}

fn Chain.in_case(self, text: Str) -> Text {
  if @is_lower { text.lower_ascii() } else { text }
}

// Each filter's value is its position.
pub fn Chain.add_to(self, edit parts: List<Fragment<Int>>, keyword: Str) {
  match @keyword_place {
    :on_first_filter => @add_filters(edit parts, keyword)
    :around_all => {
      var body = List<Fragment<Int>>()
      @add_filters(edit body, "")
      parts.push(drawn_clause(@in_case(keyword), sequence(body)))
    }
    :handwritten => {
      parts.push(drawn_sql(@in_case(keyword)))
      @add_filters(edit parts, "")
    }
  }
}

fn Chain.add_filters(self, edit parts: List<Fragment<Int>>, keyword: Str) {
  for at, filter in @filters {
    first = if at == 0 { keyword } else if @is_trailing { "" } else { filter.connective() }
    last = if @is_trailing and at < @filters.size - 1 { filter.connective() } else { "" }
    head = @in_case("{first} {filter.negation()}")
    has_blank = filter.has_value or not filter.is_present
    body = @in_case(if has_blank { "a = :x {last}" } else { "a = {at} {last}" })
    x = optional<Int>("x", if filter.is_present { at } else { none })
    bindings: List<Binding<Int>> = if has_blank { [x] } else { [] }
    parts.push(
      if filter.is_clause and not head.is_blank() and last.is_empty() {
        drawn_clause(head, drawn_sql(body, bindings))
      } else {
        drawn_sql("{head} {body}", bindings)
      }
    )

    wrapped = parts.split_off(max(parts.size - filter.reach, 0))
    match filter.wrapper {
      :unwrapped => parts.append(wrapped)
      :in_sequence => parts.push(sequence(wrapped))
      :in_blank => parts.push(sql(":f", [nested("f", sequence(wrapped))]))
      :in_optional_blank => parts.push(sql(":f", [optional_nested("f", sequence(wrapped))]))
    }
  }
}

// The model.
fn Chain.without_absent(self, keyword: Str) -> Text {
  var text = "", trailing = ""
  for at, filter in @filters {
    if not filter.is_present { continue }
    link: Text = if text.is_empty() {
      keyword
    } else if @is_trailing {
      trailing
    } else {
      filter.connective()
    }

    text.add(" {link} {filter.negation()} a = {at}")
    trailing = filter.connective()
  }

  @in_case(text)
}

// This leaves out the parentheses, whose meaning test/sqlite.stet checks.
fn words_of(text: Str) -> Text {
  text.replace("(", " ").replace(")", " ").words().list().join(" ")
}

fn rendered_words(fragment: Fragment<Int>) -> Text {
  statement = fragment.render(:sqlite)
  var text = ""
  for at, part in statement.text.split('?').list() {
    if at > 0 { text.add_int(statement.values[at - 1]) }
    text.add(part)
  }

  words_of(text)
}

// The keyword that was written for a last filter that's absent.
pub fn Chain.stray_keyword(self, keyword: Str) -> Text? {
  match @filters.find_last_where(filter => filter.is_present) {
    none if @keyword_place == :handwritten => keyword
    some(last) if @is_trailing and last < @filters.size - 1 => @filters[last].connective()
    else => none
  }
}

fn Chain.without_stray_keyword(take self) -> Chain {
  if @stray_keyword("") is not none { @filters[@filters.size - 1].is_present = true }
  self
}

const query_keywords: [Str] = ["WHERE", "ON", "WHERE", "HAVING"]

pub fn query_with(chains: [Chain]) -> Fragment<Int> {
  var subquery: List<Fragment<Int>> = [sql("SELECT * FROM t")]
  chains[0].add_to(edit subquery, query_keywords[0])

  var parts: List<Fragment<Int>> = [
    sql("SELECT a FROM (:q) t LEFT JOIN u", [nested("q", sequence(subquery))]),
  ]
  for at in 1..4 { chains[at].add_to(edit parts, query_keywords[at]) }
  sequence(parts)
}

test "the filters that stay read as if the absent ones had never been written" (drawn: [Chain; 4]) {
  chains = drawn.map(chain => chain.without_stray_keyword())
  clauses = List.filled_by(4, at => chains[at].without_absent(query_keywords[at]))
  expected = "SELECT a FROM (SELECT * FROM t {clauses[0]}) t LEFT JOIN u {clauses[1..].join("")}"
  expect rendered_words(query_with(chains)) == words_of(expected)
}

test "a statement is refused just if a keyword loses its condition" (chains: [Chain; 4]) {
  strays = List.filled_by(4, at => chains[at].stray_keyword(query_keywords[at]))
  if strays.filter_map(stray => stray).first() is some(expected) {
    expect outcome(() => shown(query_with(chains), :sqlite)) == :refused(:stray_keyword(expected))
  } else {
    expect query_with(chains).render(:sqlite) succeeds
  }
}
