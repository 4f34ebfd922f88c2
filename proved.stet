// Rules that compare two calls of the package.

part of fragments

// On one line, a statement has the same values in the same order, or else the same refusal.
pub proof fn one_line_keeps_outcome(
  fragment: Fragment<Int>,
  dialect: Dialect,
  allow_unfiltered: Bool,
  max_values: Int?,
) {
  claim if outcome(
    fragment,
    dialect,
    allow_unfiltered,
    max_values,
    one_line: false,
  ) returns ordinary {
    if outcome(fragment, dialect, allow_unfiltered, max_values, one_line: true) returns compact {
      compact == ordinary
    }
  }
}

type Outcome = sent(List<Int>) | bad_sql(BadSql) | refused(Refusal)

fn outcome(
  fragment: Fragment<Int>,
  dialect: Dialect,
  allow_unfiltered: Bool,
  max_values: Int?,
  one_line: Bool,
) -> Outcome {
  rendered = fragment.render(dialect, allow_unfiltered, max_values, one_line) catch e {
    return match e {
      BadSql(mistake) => :bad_sql(mistake)
      Refusal(why) => :refused(why)
    }
  }

  :sent(rendered.values)
}
