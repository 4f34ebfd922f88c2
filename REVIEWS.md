# Reviews

## 2027-01-08, at c1f38e3

I read all the code, and tried the package through callers that aren't committed:
- 40,000 drawn filters, with groups, chains, nested blanks, comments and empty lists. Each ran on SQLite as it's rendered, on one line and in batches, and all matched a model's rows. Each one-line text matched a model too, so I found no bug in `one_line`.
- About 50 handwritten edges, mostly of dropped filters, nesting, writes and splitting.
- Empty lists and 40,000 pairs on Postgres.
- Timings of 20 shapes of statement, with up to 40,000 fragments or 500,000 items.

MySQL, SQL Server and Oracle weren't run. Below, `gone(text)` is `sql(text, [optional("x", none)])`.

### Bugs, worst first

**1. A nested OR escapes its owner when the filter in its middle is absent.**

```stet
either = sequence<Int>([sql("a = 1"), gone("OR b = :x OR"), sql("c = 2")])
sql("DELETE FROM t WHERE owner = :o AND :either", [value("o", 7), nested("either", either)])
```

- Right: `DELETE FROM t WHERE owner = ? AND (a = 1 OR c = 2)`. By NOTES.md, such a filter leaves one OR between its neighbors, a nested condition gets parentheses beside an AND, and the filters that stay keep their meaning (rule 4). With a value for `:x`, it has them.
- Got: `DELETE FROM t WHERE owner = ? AND a = 1 OR c = 2`, with no refusal. On SQLite that deleted a row of owner 8.
- The same goes for `:either AND owner = :o`, and for `clause("WHERE", either)` before `AND owner = :o`. With `gone("AND b = :x AND")` in the middle, `NOT :either` gives `NOT a = 1 AND c = 2`.

**2. A write isn't refused when its only filter drops out with a whole WITH query or subquery.**

```stet
sequence<Int>([
  gone("WITH u AS (SELECT * FROM main.u WHERE k = :x)"),
  sql("DELETE FROM t WHERE id IN (SELECT id FROM u)"),
])
```

- Right: `unfiltered_write`, by rule 6. NOTES.md counts the filters of a write's WITH queries and subqueries, and a filter "wherever it was in the fragment that dropped out". It's refused if the WITH drops out through an `optional_nested` group instead.
- Got: `DELETE FROM t WHERE id IN (SELECT id FROM u)`. On SQLite that deleted all three rows, where a value for `:x` deleted one.
- The same goes for an absent `CROSS JOIN (SELECT … WHERE k = :x) v` in `DELETE FROM t WHERE id IN (SELECT id FROM u :j)`, and for an absent `FROM (SELECT … WHERE k = :x) v` in `UPDATE t SET a = 1 :j WHERE old`.

**3. A long run of absent filters takes quadratic time.** Make one `sequence` of `SELECT id FROM t`, `gone("WHERE a = :x")`, n of `gone("AND b = :x")` and `AND c = 1`.
- Right: milliseconds, since README.md says that time grows with size times depth. With a value for each `:x`, 20,000 take 38 ms.
- Got: 3.5 s for 5,000, 13.5 s for 10,000 and 54 s for 20,000. One CASE with 20,000 pairs of a present `WHEN a = :x THEN 1` and an absent `WHEN a = :x AND b THEN 2` took 88 s.

**4. A filter on a column named `output` can lose its WHERE.** Make a `sequence` of `SELECT id FROM t`, `gone("WHERE a = :x AND")` and `output GLOB 'a*'`.
- Right: `SELECT id FROM t WHERE output GLOB 'a*'`, by rule 4.
- Got: `SELECT id FROM t output GLOB 'a*'`, which SQLite rejects. `output[1] = 2` loses it too.

**5. `INSERT TOP` is split.** Render `INSERT TOP (1) INTO t VALUES :r` in batches for SQL Server, with 1,500 splittable rows of one value.
- Right: `unsplittable`, since the one statement inserts one row (rule 9), and NOTES.md counts TOP as a limit on rows.
- Got: two batches that each have `TOP (1)`. I saw the texts, and couldn't run them.

### For the owner to decide

I saw each of these. Most are as README.md or NOTES.md says, but could hurt a user.

Writes that pass, and change more than was meant:
- Should an empty list count as dropped when it's negated without a NOT before it? With nothing to keep, `DELETE FROM t WHERE (id IN (:keep)) IS NOT TRUE` matches every row. So do `= FALSE`, MySQL's `!(…)`, `<> ALL (SELECT …)`, an EXCEPT and a LEFT JOIN with `IS NULL`. No document names these.
- Should any filter that's left be enough? An `all_of` of `deleted = 0` and an absent `id = :x` gives `DELETE FROM t WHERE (deleted = 0)`. An `any_of` that loses all its members beside `owner = :o` deletes all of that owner's rows.
- README.md's two writes that "can still change every row" do pass.

Statements whose meaning changes with no warning:
- Should a nested fragment get parentheses beside any operator? `mine && :c` with `a OR b` gives `mine && a OR b` for MySQL, and `SET a = :e * 2` with `a + b` gives `a + b * 2`.
- Should a fragment with both a `value` and an absent `optional` be refused? `tenant = :t AND name = :x` loses its tenant, so the query returns every tenant's rows.
- Should a WHERE that stays be refused when its own SELECT drops out? `SELECT id FROM t`, an absent `UNION SELECT id FROM u JOIN v ON k = :x` and `WHERE b = 1` give `SELECT id FROM t WHERE b = 1`. That fits rule 4, but README.md says that a filter never moves to another clause.

Batches:
- Should `(a, b) IN (:rows)` have a lower limit for Postgres? With 40,000 pairs, the first batch has 32,767, and Postgres fails it with "stack depth limit exceeded". The second, of 7,233, ran. `max_values` avoids it, but README.md doesn't warn of it.
- A repeated item is updated twice. `SET n = n + 1 WHERE id IN (:ids)`, with [1, 2, 1] and a limit of 2, has id 1 in both batches.

## 2027-01-08, a second review, at 3f60e1e

The code is the same as above, so those bugs are still open. I read it, and tried it from another project, through `stet add`:
- 350 writes with every filter gone: 50 statements with values in other places, such as MERGE, upserts and scripts of several statements, each with 7 ways to lose a filter.
- 2,000,000 drawn trees of jumbled keywords, brackets and comments, in every dialect, whole and in batches. None panicked, and no batches lost or reordered an item.
- About 90 handwritten edges, such as conditions outside a WHERE, odd numbers and names, extreme limits, and values that are text or optional.
- Timings of 24 shapes, most with absent fragments among present ones.

MySQL, SQL Server and Oracle weren't run, so for those I saw only the text or the refusal. `gone(text)` is as above.

### Bugs, worst first

The first four let a write through that should be refused.

**1. An empty list under a NOT is missed if it follows an AND in a CASE.**

```stet
sql<Int>("DELETE FROM t WHERE NOT CASE WHEN a = 1 AND id IN (:keep) THEN 1 ELSE 0 END", [
  list("keep", []),
])
```

- Right: `unfiltered_write`. By NOTES.md, "an empty list under any other NOT counts as dropped too". It's refused with the two sides of the AND swapped.
- Got: the statement, with `id IN ()`. On SQLite it deleted every row.

**2. A value in an OFFSET counts as a filter if it's inside a function or a CAST.**

```stet
filters = sequence<Int>([sql("WHERE 1 = 1"), gone("AND a = :x")])
sql("DELETE FROM t WHERE id IN (SELECT id FROM t :f OFFSET coalesce(:n, 0))", [
  nested("f", filters),
  value("n", 0),
])
```

- Right: `unfiltered_write`. By NOTES.md, a value in an OFFSET is no filter. It's refused with `OFFSET :n`.
- Got: `DELETE FROM t WHERE id IN (SELECT id FROM t WHERE 1 = 1 OFFSET coalesce($1, 0))`. On Postgres it deleted all 16 rows. `OFFSET CAST(:n AS int)` passes too.

**3. An absent filter that begins with MySQL's `&&` isn't counted as lost.** For MySQL, make a `sequence` of `DELETE t FROM t, u WHERE t.id = u.id` and `gone("&& u.k = :x")`.
- Right: `unfiltered_write`, by SPEC.md, since only the join is left. It's refused with AND in place of `&&`.
- Got: `DELETE t FROM t, u WHERE t.id = u.id`.

**4. A number that ends in a point hides the next keyword from the check on writes.** Make a `sequence` of `DELETE FROM t WHERE id >= 0.`, `gone("AND a = :x")` and `LIMIT :n`, with 100.
- Right: `unfiltered_write`, as it is with `0.0`, since a value in a LIMIT is no filter.
- Got: `DELETE FROM t WHERE id >= 0. LIMIT ?`. On SQLite it deleted all six rows.
- For SQL Server, `DECLARE @r decimal = 1.\nUPDATE t SET a = @r` passes with its whole WHERE clause absent.
- It goes wrong the other way too. `UPDATE t SET price = 0. WHERE id = :id` is refused as unfiltered, though SQLite runs it.

**5. A stray AND or OR is left where a nested condition is used as a value.**

```stet
hit = sequence<Int>([gone("a = :x"), sql("AND b = 1")])
sql("SELECT id, :hit AS hit FROM t", [nested("hit", hit)])
```

- Right: `SELECT id, b = 1 AS hit FROM t`, by rule 4, or at least a refusal. It gives that if the AND is written after `a = :x`.
- Got: `SELECT id, AND b = 1 AS hit FROM t`, which SQLite rejects.
- The same goes for `SET hit = :hit`, `ORDER BY :hit DESC`, `THEN :hit`, `coalesce(z, :hit)` and Oracle's `clause("START WITH", hit)`.

**6. An empty membership list is refused if its IN is at the end of the fragment before.** Make a `sequence` of `SELECT id FROM t WHERE id IN` and `(:ids)`, with an empty list.
- Right: a statement that matches no rows, by rule 5. README.md keeps `empty_blank` for a list that "isn't all of an `IN (…)`". With items, this renders and splits into batches.
- Got: `empty_blank`, from `render` and `render_batches`. So do `clause("id IN", …)`, and `IN (:inner)` with a nested `:ids`.

**7. A name such as `#delete` or `update` gets a harmless statement refused.** Render `SELECT id FROM #update` for SQL Server, or `SELECT count(*) AS delete FROM t` for Postgres, which allows that name.
- Right: the text as it is. By README.md, "a statement that doesn't update or delete always passes".
- Got: `unfiltered_write`. So did `DELETE FROM t WHERE id IN (SELECT id FROM #delete) AND o = :o`, where the way around, `allow_unfiltered`, also turns off the check on the real DELETE.

**More inputs for the first review's bug 3.** These are quadratic too, with no two absent fragments in a row. Each has 10,000 parts, and a quarter as many took about a sixteenth of the time.
- A `commas` of `sequence`s of `a = :x` and `gone("AND b = :x")` took 13 s.
- A CASE of `WHEN :c THEN 1`, with such a `sequence` for each `:c`, took 22 s.
- A WHERE followed by pairs of `gone("WHERE c = :x")` and `AND d = :x` took 9 s.

### For the owner to decide

I saw each of these. They fit README.md and NOTES.md, or those don't settle them, but they could hurt a user.

Writes that pass, and change more than was meant:
- Should a filter under a NOT make up for an empty list beside it? With nothing to keep, `DELETE FROM t WHERE NOT (a = :a AND id IN (:keep))` deleted every row on SQLite. The same passes with an `all_of`, or in a `NOT EXISTS`.
- Should an empty list in a WITH query count as a filter? `WITH k AS (SELECT id FROM t WHERE id IN (:keep)) DELETE FROM t WHERE id NOT IN (SELECT id FROM k)` deleted every row on SQLite.
- Should an absent OFFSET count as a lost filter? `DELETE FROM t WHERE id IN (SELECT id FROM t ORDER BY id DESC :skip)` is meant to keep the newest rows. With its `clause("OFFSET", …)` absent, it deleted them all on Postgres.
- Should a MERGE's whole absent WHEN count as one? With `gone("WHEN MATCHED AND t.a <> :x THEN DO NOTHING")` before `WHEN MATCHED THEN DELETE`, Postgres deleted every row.
- Should a value in an unknown clause go on counting as a filter? `DELETE FROM t WHERE 1 = 1` with an absent AND passes if it's followed by SQL Server's `IF @@ROWCOUNT > :n …` or `EXEC log_it :n`, or Oracle's `RETURN id INTO :out` or `LOG ERRORS INTO e (:tag)`.
- Should MySQL's upsert be checked as Postgres's is? `INSERT INTO t SELECT * FROM u`, an absent WHERE and `ON DUPLICATE KEY UPDATE a = 1` pass.
- Should a write be split if its WHERE has a subquery with a LIMIT? `DELETE FROM t WHERE id IN (SELECT id FROM t ORDER BY id LIMIT 2) AND id IN (:ids)` deleted two rows on SQLite as one statement, and all six as three batches.

Statements whose meaning changes with no warning:
- Should every `clause` put an OR in parentheses, as README.md's advice suggests? `clause("WHEN", sql("a OR b"))` before `AND c` gives `WHEN a OR b AND c`.
- Should a missing comma be refused? `SELECT a`, `gone(", b + :x,")` and `c FROM t` give `SELECT a c FROM t`, which returns a under the name c.
