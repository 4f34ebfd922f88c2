import ./levels { words_around }
import ./piece { Piece }
import ./scanner { scan }

fn role_of_rows(text: Str, dialect: Dialect = :postgres) -> Role? {
  tokens = scan(text, dialect)
  at = tokens.find_where(token => token.kind == :blank) else return none
  role_of(words_around(tokens.map(token => Piece.token(token)), at, at + 1), true, dialect)
}

test "rows can be split if they're all of an INSERT's VALUES" {
  text = each(
    "INSERT INTO t VALUES :x",
    "/* why */ insert into t (a, end) values /* ; */ :x; -- done",
    ";WITH h AS (SELECT 1 UNION SELECT 2 ORDER BY 1) INSERT INTO t VALUES :x",
    "INSERT OR REPLACE INTO s.select VALUES :x RETURNING a AS union, b",
    "INSERT INTO t VALUES :x ON CONFLICT (a) DO UPDATE SET b = (SELECT 1) WHERE c OR d",
    "INSERT INTO t VALUES :x ON DUPLICATE KEY UPDATE b = INSERT(VALUES(b), 1, 1, '')",
    "INSERT INTO t VALUES :x AS new ON DUPLICATE KEY UPDATE b = new.b",
    "INSERT INTO t OUTPUT inserted.id VALUES :x OPTION (RECOMPILE)",
  )

  expect role_of_rows(text) == :insert_values
}

test "rows can't be split in any other VALUES" {
  text = each(
    "VALUES :x",
    "INSERT INTO t VALUES (:x)",
    "INSERT INTO t VALUES (0), :x",
    "INSERT INTO t VALUES :x, (0)",
    "INSERT INTO t VALUES :x LIMIT 1",
    "INSERT INTO t VALUES :x ORDER BY 1",
    "INSERT INTO t VALUES :x UNION SELECT 0",
    "INSERT INTO t VALUES (0) EXCEPT VALUES :x",
    "INSERT INTO t SELECT * FROM (VALUES :x) v",
    "WITH v AS (VALUES :x) INSERT INTO t TABLE v",
    "WITH i AS (INSERT INTO t VALUES :x RETURNING a) SELECT a FROM i",
    "MERGE INTO t USING u ON a = b WHEN NOT MATCHED THEN INSERT VALUES :x",
    "EXPLAIN INSERT INTO t VALUES :x",
  )

  expect role_of_rows(text) is none
}

test "only a lone statement can be split" {
  text = each(
    "TRUNCATE t; INSERT INTO t VALUES :x",
    "INSERT INTO t VALUES :x; VACUUM",
    "INSERT INTO u VALUES (0) INSERT INTO t VALUES :x",
    "WITH d AS (DELETE FROM t WHERE old) INSERT INTO t VALUES :x",
    "WITH i AS (WITH h AS (SELECT 1) INSERT INTO u TABLE h) INSERT INTO t VALUES :x",
  )

  expect role_of_rows(text) is none
}

test "SQL Server's second statement needs no semicolon" {
  second = each("EXEC p", "SET @n = @n + 1")
  expect role_of_rows("INSERT INTO t VALUES :x OPTION (RECOMPILE) {second}", :sql_server) is none
}
