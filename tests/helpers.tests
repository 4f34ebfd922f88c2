import fragments { Dialect, Fragment }

// A statement and its values on one line.
pub fn shown(fragment: Fragment<Int>, dialect: Dialect = :postgres) -> Text {
  statement = fragment.render(dialect)
  "{statement.text} {statement.values}"
}
