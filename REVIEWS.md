# Reviews

## 2027-01-08, at c1f38e3

I read all the code, and tried the package through callers that aren't committed:
- 40,000 drawn filters, with groups, chains, nested blanks, comments and empty lists. Each ran on SQLite as it's rendered, on one line and in batches, and all matched a model's rows. Each one-line text matched a model too, so I found no bug in `one_line`.
- About 50 handwritten edges, mostly of dropped filters, nesting, writes and splitting.
- Empty lists and 40,000 pairs on Postgres.
- Timings of 20 shapes of statement, with up to 40,000 fragments or 500,000 items.

MySQL, SQL Server and Oracle weren't run. Below, `gone(text)` is `sql(text, [optional("x", none)])`.

### Bugs, worst first

**1. A nested OR escapes its owner when the filter in its middle is absent.**

```stet
either = sequence<Int>([sql("a = 1"), gone("OR b = :x OR"), sql("c = 2")])
sql("DELETE FROM t WHERE owner = :o AND :either", [value("o", 7), nested("either", either)])
```

- Right: `DELETE FROM t WHERE owner = ? AND (a = 1 OR c = 2)`. By NOTES.md, such a filter leaves one OR between its neighbors, a nested condition gets parentheses beside an AND, and the filters that stay keep their meaning (rule 4). With a value for `:x`, it has them.
- Got: `DELETE FROM t WHERE owner = ? AND a = 1 OR c = 2`, with no refusal. On SQLite that deleted a row of owner 8.
- The same goes for `:either AND owner = :o`, and for `clause("WHERE", either)` before `AND owner = :o`. With `gone("AND b = :x AND")` in the middle, `NOT :either` gives `NOT a = 1 AND c = 2`.

**2. A write isn't refused when its only filter drops out with a whole WITH query or subquery.**

```stet
sequence<Int>([
  gone("WITH u AS (SELECT * FROM main.u WHERE k = :x)"),
  sql("DELETE FROM t WHERE id IN (SELECT id FROM u)"),
])
```

- Right: `unfiltered_write`, by rule 6. NOTES.md counts the filters of a write's WITH queries and subqueries, and a filter "wherever it was in the fragment that dropped out". It's refused if the WITH drops out through an `optional_nested` group instead.
- Got: `DELETE FROM t WHERE id IN (SELECT id FROM u)`. On SQLite that deleted all three rows, where a value for `:x` deleted one.
- The same goes for an absent `CROSS JOIN (SELECT … WHERE k = :x) v` in `DELETE FROM t WHERE id IN (SELECT id FROM u :j)`, and for an absent `FROM (SELECT … WHERE k = :x) v` in `UPDATE t SET a = 1 :j WHERE old`.

**3. A long run of absent filters takes quadratic time.** Make one `sequence` of `SELECT id FROM t`, `gone("WHERE a = :x")`, n of `gone("AND b = :x")` and `AND c = 1`.
- Right: milliseconds, since README.md says that time grows with size times depth. With a value for each `:x`, 20,000 take 38 ms.
- Got: 3.5 s for 5,000, 13.5 s for 10,000 and 54 s for 20,000. One CASE with 20,000 pairs of a present `WHEN a = :x THEN 1` and an absent `WHEN a = :x AND b THEN 2` took 88 s.

**4. A filter on a column named `output` can lose its WHERE.** Make a `sequence` of `SELECT id FROM t`, `gone("WHERE a = :x AND")` and `output GLOB 'a*'`.
- Right: `SELECT id FROM t WHERE output GLOB 'a*'`, by rule 4.
- Got: `SELECT id FROM t output GLOB 'a*'`, which SQLite rejects. `output[1] = 2` loses it too.

**5. `INSERT TOP` is split.** Render `INSERT TOP (1) INTO t VALUES :r` in batches for SQL Server, with 1,500 splittable rows of one value.
- Right: `unsplittable`, since the one statement inserts one row (rule 9), and NOTES.md counts TOP as a limit on rows.
- Got: two batches that each have `TOP (1)`. I saw the texts, and couldn't run them.

### For the owner to decide

I saw each of these. Most are as README.md or NOTES.md says, but could hurt a user.

Writes that pass, and change more than was meant:
- Should an empty list count as dropped when it's negated without a NOT before it? With nothing to keep, `DELETE FROM t WHERE (id IN (:keep)) IS NOT TRUE` matches every row. So do `= FALSE`, MySQL's `!(…)`, `<> ALL (SELECT …)`, an EXCEPT and a LEFT JOIN with `IS NULL`. No document names these.
- Should any filter that's left be enough? An `all_of` of `deleted = 0` and an absent `id = :x` gives `DELETE FROM t WHERE (deleted = 0)`. An `any_of` that loses all its members beside `owner = :o` deletes all of that owner's rows.
- README.md's two writes that "can still change every row" do pass.

Statements whose meaning changes with no warning:
- Should a nested fragment get parentheses beside any operator? `mine && :c` with `a OR b` gives `mine && a OR b` for MySQL, and `SET a = :e * 2` with `a + b` gives `a + b * 2`.
- Should a fragment with both a `value` and an absent `optional` be refused? `tenant = :t AND name = :x` loses its tenant, so the query returns every tenant's rows.
- Should a WHERE that stays be refused when its own SELECT drops out? `SELECT id FROM t`, an absent `UNION SELECT id FROM u JOIN v ON k = :x` and `WHERE b = 1` give `SELECT id FROM t WHERE b = 1`. That fits rule 4, but README.md says that a filter never moves to another clause.

Batches:
- Should `(a, b) IN (:rows)` have a lower limit for Postgres? With 40,000 pairs, the first batch has 32,767, and Postgres fails it with "stack depth limit exceeded". The second, of 7,233, ran. `max_values` avoids it, but README.md doesn't warn of it.
- A repeated item is updated twice. `SET n = n + 1 WHERE id IN (:ids)`, with [1, 2, 1] and a limit of 2, has id 1 in both batches.
