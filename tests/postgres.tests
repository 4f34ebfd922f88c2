// Runs statements, just as they're rendered, on the real Postgres that `stet test` starts.

import fake_net
import fragments { Statement, rows, sql, value }
import sql as raw
import server/db
import server/test_db
import /test/filters { Action, random_filters }
import ./helpers { with_no_ids }

with fake_net.Network = test_db.network(),
  Net = fake_net.FakeNet {},
  test_db.TestDb = test_db.new([])

const create_table = """
  CREATE TABLE t AS
    SELECT id, nullif(id / 4, 3) AS a, nullif(id % 4, 3) AS b, 0 AS mark
    FROM generate_series(0, 15) id
  """

// As for a driver, PREPARE works out each placeholder's type. The exception undoes a write.
const create_trial = """
  CREATE FUNCTION trial(statement text, arguments text, checking text) RETURNS bigint AS $$
  DECLARE answer bigint;
  BEGIN
    EXECUTE 'PREPARE tried AS ' || statement;
    IF checking = '' THEN
      EXECUTE 'EXECUTE tried' || arguments INTO answer;
    ELSE
      EXECUTE 'EXECUTE tried' || arguments;
      EXECUTE checking INTO answer;
    END IF;
    RAISE 'undo';
  EXCEPTION WHEN raise_exception THEN
    DEALLOCATE tried;
    RETURN answer;
  END $$ LANGUAGE plpgsql
  """

// The number that each statement gives, or else that `check` gives after it.
fn answers(statements: [Statement<Int>], check: Str = "") -> List<Int> {
  texts = statements.map(statement => statement.text)
  arguments = statements.map(statement => {
    items = statement.values.map(item => "{item}").join(", ")
    if items.is_empty() { items } else { "({items})" }
  })

  test_db.connect(connection => with db.Pool = db.new_pool(), db.Db = connection {
    for step in [create_table, create_trial] { _ = db.execute(db.unchecked(raw.any_sql(step))) }
    db.execute_all<Int>(db.unchecked("""
      SELECT trial(statement, arguments, {check})
      FROM unnest({texts}::text[], {arguments}::text[]) WITH ORDINALITY AS u(statement, arguments, n)
      ORDER BY n
      """))
  })
}

test "random filters match the model's rows in a query, an update and a deletion" {
  set_time_limit(120s)
  action = each(Action.all)
  filters = random_filters()
  statements = filters.map(filter => filter.statement(action, :postgres))
  found = answers(statements, action.check)
  for at, filter in filters {
    expect (statements[at], found[at]) == (statements[at], filter.matching_rows())
  }
}

test "on one line, random filters and their line comments still delete the model's rows" {
  set_time_limit(120s)
  filters = copy random_filters()[..300]
  deletions = filters.map(filter => filter.statement(:deletion, :postgres, one_line: true))
  expect answers(deletions, Action.deletion.check) == filters.map(filter => filter.matching_rows())
}

test "between them, a random filter's batches match each of the model's rows once" {
  set_time_limit(120s)
  action = each(Action.all)
  filters = copy random_filters()[..300]
  found = answers(filters.flat_map(filter => filter.batches(action, :postgres)), action.check)
  expect found.chunks(3).map(masks => masks.sum()) == filters.map(filter => filter.matching_rows())
}

fn batches_of_pairs(text: Literal) -> List<Statement<Int>> {
  pairs = rows<Int>("x", [[0, 1], [1, 2], [2, 0]], splittable: true)
  sql(text, [pairs]).render_batches(:postgres, max_values: 5)
}

test "each batch inserts its share of the rows" {
  inserts = batches_of_pairs("INSERT INTO t (a, b) VALUES :x")
  check = "SELECT sum(10 * a + b) FROM t WHERE id IS NULL"
  expect answers(inserts, check) == [13, 20]
}

test "each batch matches its share of the rows" {
  queries = batches_of_pairs("SELECT sum(id) FROM t WHERE (a, b) IN (:x)")
  expect answers(queries) == [1 + 6, 8]
}

test "an empty list suits an operand of any type, even a null one" {
  matching_none: [Literal] = [
    "SELECT count(*) FROM t WHERE a::text IN (:ids)",
    "SELECT count(*) FROM t WHERE md5(a::text)::uuid IN (:ids)",
    "SELECT count(*) FROM t WHERE date '2000-01-01' + a IN (:ids)",
    "SELECT count(*) FROM t WHERE NULL IN (:ids)",
  ]

  matching_all: [Literal] = [
    "SELECT count(*) FROM t WHERE a::text NOT IN (:ids)",
    "SELECT count(*) FROM t WHERE (a, b::text) not /* why */ in ( :ids )",
    "SELECT count(*) FROM t WHERE a IN (:ids) IS FALSE",
  ]

  statements = (matching_none + matching_all).map(text => with_no_ids(text).render(:postgres))
  expect answers(statements) == [0, 0, 0, 0, 16, 16, 16]
}

test "strings and comments end where Postgres ends them" {
  // Each adds :x to the length of a string of four characters.
  texts: [Literal] = [
    `SELECT length(':y''\') + :x`,
    `SELECT length(E'\':y\\') + :x`,
    `SELECT length($a$$$:y$a$) + :x AS "a"":y'"`,
    "SELECT length($$':y'$$) /* /* ' */ :y */ + :x",
    "SELECT length('--/*') -- it's :y\r+ :x",
    "SELECT length('a'\n':y\\') + :x",
    "SELECT length(' \n' -- it's\n  '\t'  \r  ' ')\n  + :x",
    "SELECT length(E''\n'\\':y\\'') + :x",
    "SELECT length(e'a' -- it's\n -- :y\n 'b'\r'\\'c') + :x",
  ]

  one_line = each(false, true)
  statements = texts.map(text => sql(text, [value("x", 10)]).render(:postgres, one_line: one_line))
  expect answers(statements) == List.filled(texts.size, 14)
}
