// Runs random filters on a real SQLite, and compares the rows that they match with a model's.
// SQLite also accepts the other databases' placeholders, so every style is tried.

import exec
import fragments { Dialect, Statement }
import ./filters { Action, random_filters }

const schema = """
  CREATE TABLE dual AS SELECT 1;
  CREATE TABLE t AS
    SELECT value AS id, nullif(value / 4, 3) AS a, nullif(value % 4, 3) AS b, 0 AS mark
    FROM generate_series(0, 15);

  """

// The commands print a set of rows.
data Trial { commands: Text, expected: Int }

fn commands_for(statement: Statement<Int>, action: Action, dialect: Dialect) -> Text {
  marker = match dialect {
    :postgres => "$"
    :mysql | :sqlite => "?"
    :sql_server => "@p"
    :oracle => ":"
  }

  var commands = ".parameter clear\n"
  for at, item in statement.values { commands.add(".parameter set {marker}{at + 1} {item}\n") }
  "{commands}BEGIN;\n{statement.text};\n{action.check}; ROLLBACK;\n"
}

fn main() {
  var all = List<Trial>()
  for filter in random_filters() {
    expected = filter.matching_rows()
    for dialect in Dialect.all {
      for action in Action.all {
        statement = filter.statement(action, dialect)

        // SQLite has no arrays, so Postgres's empty lists are left to tests/postgres.tests.
        if dialect == :postgres and statement.text.contains(`'{}'`) { continue }
        all.push(Trial { commands: commands_for(statement, action, dialect), expected })
      }
    }
  }

  input = schema + all.map(trial => trial.commands).join("")
  options = exec.Start { input_permit: exec.any_input() }
  output = exec.output("sqlite3 -bail", options, input: input.bytes)
  lines = output.lines()
  if lines.size != all.size { panic("{all.size} statements gave {lines.size} answers") }
  for at, trial in all {
    if lines[at].to_int() != trial.expected {
      panic("expected {trial.expected} and got {lines[at]} from:\n{trial.commands}")
    }
  }

  Console.print("{all.size} statements matched the right rows")
}
