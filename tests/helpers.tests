import fragments { Dialect, Fragment, optional, sql }

// A statement and its values on one line.
pub fn shown(fragment: Fragment<Int>, dialect: Dialect = :postgres) -> Text {
  statement = fragment.render(dialect)
  "{statement.text} {statement.values}"
}

// A fragment whose one blank is `:x`.
pub fn with_x(text: Literal, x: Int?) -> Fragment<Int> { sql(text, [optional("x", x)]) }

pub fn absent(text: Literal) -> Fragment<Int> { with_x(text, none) }
