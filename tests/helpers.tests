import fragments { Dialect, Fragment, Refusal, optional, sql }

// A statement and its values on one line.
pub fn shown(fragment: Fragment<Int>, dialect: Dialect = :postgres) -> Text {
  statement = fragment.render(dialect)
  "{statement.text} {statement.values}"
}

// The same, or else the refusal's message.
pub fn outcome(fragment: Fragment<Int>, dialect: Dialect = :postgres) -> Text {
  shown(fragment, dialect) catch Refusal(why) { "{why}" }
}

pub fn shown_batches(
  fragment: Fragment<Int>,
  limit: Int? = none,
  dialect: Dialect = :postgres,
) -> List<Text> {
  fragment.render_batches(dialect, max_values: limit).map(batch => "{batch.text} {batch.values}")
}

// A fragment whose one blank is `:x`.
pub fn with_x(text: Literal, x: Int?) -> Fragment<Int> { sql(text, [optional("x", x)]) }

pub fn absent(text: Literal) -> Fragment<Int> { with_x(text, none) }
