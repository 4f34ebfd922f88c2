// What differs between the databases, with each one's default settings. `mysql` covers MariaDB.

// A blank that's used twice keeps one number where `shares_numbers` is true. Those databases
// need that to see that an expression in GROUP BY is the one that was selected. Oracle ignores
// the numbers, and takes one value for each placeholder. `max_share` limits a batch's items.
pub table Dialect | shares_numbers: Bool | nests_comments: Bool | max_values: Int
    | max_share: Int? {
  postgres   | true  | true  | 65_535 | none
  mysql      | false | false | 65_535 | none
  sqlite     | false | false | 32_766 | none
  sql_server | true  | true  | 2_098  | 1_000
  oracle     | false | false | 65_535 | 1_000
}

// The placeholder for a statement's value, counting from 1.
pub fn Dialect.placeholder(self, number: Int) -> Text {
  match self {
    :postgres => "${number}"
    :mysql | :sqlite => "?"
    :sql_server => "@p{number}"
    :oracle => ":{number}"
  }
}
