// Imports, updates and deletes more rows than one statement can hold, on a real SQLite.

import exec
import fragments { Fragment, list, rows, sql, value }

// Some builds of SQLite allow more values, so this sets the usual limit.
const schema = """
  .limit variable_number 32766
  CREATE TABLE t (id INTEGER PRIMARY KEY, a, b, c, n);

  """

fn commands_for(fragment: Fragment<Int>, check: Str) -> Text {
  var commands = ""
  for batch in fragment.render_batches(:sqlite) {
    commands.add(".parameter clear\n")
    for at, item in batch.values { commands.add(".parameter set ?{at + 1} {item}\n") }
    commands.add("{batch.text};\n")
  }

  "{commands}SELECT count(*), sum({check}) FROM t;\n"
}

fn main() {
  imported = rows<Int>(
    "rows",
    List.filled_by(20_000, id => [id, id + 1, id + 2, id + 3, 0]),
    splittable: true,
  )
  even_ids = list<Int>("ids", List.filled_by(40_000, at => 2 * (39_999 - at)), splittable: true)
  insert = sql("INSERT INTO t VALUES :rows", [imported])
  update = sql("UPDATE t SET n = n + :step WHERE id IN (:ids)", [even_ids, value("step", 1)])
  deletion = sql("DELETE FROM t WHERE id IN (:ids)", [even_ids])
  input = schema
    + commands_for(insert, "a = id + 1 AND b = id + 2 AND c = id + 3")
    + commands_for(update, "n = 1 - id % 2")
    + commands_for(deletion, "id % 2 = 1")

  options = exec.Start { input_permit: exec.any_input() }
  output = exec.output("sqlite3 -bail", options, input: input.bytes)
  if output.lines() is not [_, "20000|20000", "20000|20000", "10000|10000"] {
    panic("the batches left the wrong rows:\n{output}")
  }

  Console.print("the batches left the right rows")
}
