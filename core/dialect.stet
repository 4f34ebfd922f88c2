// What differs between the databases, with each one's default settings. `mysql` covers MariaDB.

pub table Dialect | nests_comments: Bool {
  postgres        | true
  mysql           | false
  sqlite          | false
  sql_server      | true
  oracle          | false
}
