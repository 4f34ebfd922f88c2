// What several files of tests share.

import fragments {
  BadSql, Dialect, Fragment, Refusal, list, nested, optional, optional_list, sequence, sql,
}
import /core/scanner { scan }

// A statement's text, and then its values.
pub fn shown(
  fragment: Fragment<Int>,
  dialect: Dialect = :postgres,
  allow_unfiltered: Bool = false,
  one_line: Bool = false,
) -> Text {
  statement = fragment.render(dialect, allow_unfiltered, one_line: one_line)
  "{statement.text} {statement.values}"
}

pub fn shown_batches(
  fragment: Fragment<Int>,
  limit: Int? = none,
  dialect: Dialect = :postgres,
  one_line: Bool = false,
) -> List<Text> {
  batches = fragment.render_batches(dialect, max_values: limit, one_line: one_line)
  batches.map(batch => "{batch.text} {batch.values}")
}

pub type Outcome<T: Owned> = rendered(T) | refused(Refusal)

// For comparing a refusal with one that's worked out. A fixed one only needs `expect … fails`.
pub fn outcome<T: Owned>(render: fn() -> T fails BadSql | Refusal) -> Outcome<T> {
  :rendered(render() catch Refusal(why) { return :refused(why) })
}

// A fragment whose one blank is `:x`.
pub fn with_x(text: Literal, x: Int?) -> Fragment<Int> { sql(text, [optional("x", x)]) }

pub fn absent(text: Literal) -> Fragment<Int> { with_x(text, none) }

// Renders two texts with an absent one between them.
pub fn across_gap(before: Literal, gone: Literal, after: Literal) -> Text {
  shown(sequence([sql(before), absent(gone), sql(after)]))
}

// Renders a text whose one blank is `:inner`.
pub fn with_inner(text: Literal, inner: Fragment<Int>) -> Text {
  shown(sql(text, [nested("inner", inner)]))
}

// A fragment whose one blank is `:ids`, which has no items.
pub fn with_no_ids(text: Literal) -> Fragment<Int> { sql(text, [list("ids", [])]) }

// The same with some, which can be split into batches.
pub fn with_ids(text: Literal, ids: List<Int>? = [1]) -> Fragment<Int> {
  sql(text, [optional_list("ids", ids, splittable: true)])
}

// These choose the phrases of a drawn text.
pub type Picks = List<u8> where it.size <= 8

// A text's strings, quoted names and comments, with `filling` for each blank.
pub fn landmarks(text: Str, filling: [Text], dialect: Dialect) -> List<Text> {
  var found = List<Text>()
  for token in scan(text, dialect) {
    if token.kind == :blank { found.extend(filling) }
    if token.kind is :quoted | :comment { found.push(token.text) }
  }

  found
}

// The statement's tokens without its spaces and comments, or else its refusal.
pub fn code_of(fragment: Fragment<Int>) -> Outcome<List<Text>> {
  outcome(() => {
    tokens = scan(fragment.render(:sqlite).text.replace("?", "0"), :sqlite)
    tokens.filter(token => token.is_code()).map(token => token.text)
  })
}
