# Notes

## Rules that must always hold
1. A value that I bind never appears in the statement's text.
2. Every placeholder gets the value that I bound to its blank, in every database's style.
3. My strings, quoted names and comments arrive as I wrote them, even on one line, and nothing in them is taken for a blank.
4. An absent filter goes, and leaves no stray keyword, comma, AND or OR. The filters that stay keep their meaning, and choose the same rows as if I had never written the absent ones.
5. An empty membership list matches no rows.
6. An update or deletion whose filters have all dropped out is refused unless I allow it, on whichever side of them I wrote AND, and whatever values are left in the condition that lost them.
7. A nested condition means the same however I cut the text around its blank into fragments.
8. Every item is in exactly one batch, in order, with no row cut, and no batch is over the limit.
9. Within README.md's limits, the batches together insert, change or return the same rows as the one large statement would.
10. On one line, I get the same values in the same order, the same shares and the same refusals.

## Other rules
- An UPDATE or DELETE that was written with no WHERE is refused too, since a caller's own `if` can lose a filter just as well.
- An empty `NOT IN` list matches every row, so it counts as a filter that has dropped out. `DELETE … WHERE id NOT IN (:keep)` is refused when there's nothing to keep. An empty list under any other NOT counts as dropped too, as in `NOT (id IN (:keep))` or a `NOT EXISTS`.
- An OR group with no members is removed like any other, and the query matches more. Use a membership list for "any of these values".
- A write's `WHERE 1 = 1`, `WHERE 'a' = 'a'` or `WHERE TRUE` counts as no WHERE, and such a member of a group is no filter. A constant with any other word, such as `NOT FALSE`, is taken for a condition.
- Once a filter has dropped out of a write, another has to be left: a member of an AND or OR group, a bound value in a condition, or an empty `IN`. Other handwritten text may only join tables, so `WHERE expired` followed by a dropped `AND` is refused. Put both in `all_of`.
- A member of a group needs no value to count, so `t.id = u.id` in an `all_of` is a filter.
- A condition that has lost a filter, with none inside it to make up for that, doesn't make up for any other.
- BETWEEN's AND separates no conditions. Those in one argument of a function, or one part of a CASE, are separate only from each other.
- A filter that drops out beside MySQL's `&&` or `||` counts as lost, as it does beside AND or OR. Those signs separate conditions only in a statement where one of them has dropped out with its filter.
- A condition gets the filters of the subqueries in its own conditions and FROMs. It gets none from one that's outer-joined, selected, sorted by or in a WITH.
- A write in a WITH is around the WITH queries before it, and an upsert is around its SELECT. Neither makes up for a filter that's lost in the query that reads its results.
- A value in a LIMIT, OFFSET, FETCH, GROUP BY, ORDER BY or RETURNING is no filter. One in a clause that the package doesn't know is taken for part of the WHERE before it.
- Where a name could come next, as after an operator or an unqualified column named `zone` or `match`, OFFSET is taken for a column unless a value, a number, a parenthesis or a function's call follows.
- Filters that drop out of a write's subqueries and WITH queries count too, apart from a subquery in SET.
- So do those that drop out of a join's ON, with or without the join. A filter that's left in an ON makes up only for those, and one in an outer join's ON only for an outer join's.
- A filter counts wherever it was in the fragment that dropped out, as in `GROUP BY a HAVING n > :n`. A whole absent `JOIN … USING`, NATURAL JOIN, CROSS APPLY, LATERAL, START WITH, INTERSECT or EXCEPT counts as one too, and a whole UNION or `ON CONFLICT` doesn't.
- A filter that goes with a whole WITH query or subquery counts as a WHERE's does, unless it goes with a join's ON. It doesn't count if that subquery was only assigned, selected, returned, sorted by or a limit, or was part of a whole absent statement, UNION or WHEN.
- A MERGE or an `ON CONFLICT DO UPDATE` needs no WHERE, but is refused if it had filters and has lost them all. So is one with a WHEN that has lost all its own. The condition of a WHEN that only inserts is no filter.
- Nothing outside a write's own WHERE makes up for a filter that's lost there. Nothing after its end makes up for one that's lost before, even in a WITH query that it doesn't use.
- The first filter that stays also loses its AND, OR or XOR after an opening parenthesis or a WHEN, and in a nested fragment whose blank follows AND, OR or NOT in any fragment.
- If one of two WHEREs or HAVINGs in a row is absent, they're alternatives, and the filters after them join the one that stays.
- An absent filter with the same AND or OR on both sides leaves one between its neighbors, which get parentheses just as if it were written there.
- A handwritten AND or OR whose filter is absent passes to a next filter that has none, and is refused as stray before one that has its own. A handwritten NOT never passes to the next filter, and nor does a BETWEEN's AND.
- `unfiltered_write` comes before `stray_keyword` and `unplaced_filter`, unless it's allowed. What's wrong with a filter comes before what's wrong with a handwritten list, and both come before the refusal of a statement's remains.
- A `clause("SET", …)` with nothing to set is refused as `nothing_to_set` at once, even if the write is unfiltered too.
- A `commas` group that drops out of a `nested` blank is refused as `empty_blank`, even after a handwritten SET or ORDER BY.
- A comma is stray too if its list's keyword has dropped out, as after an absent `ORDER BY :a`, unless an alternative to that clause stays.
- A fragment has to close its own strings, comments and parentheses. Its text and its names are checked even while it's absent.
- So in Postgres, an `E'…'` that another fragment's string would continue on a later line is refused as unclosed.
- Space around a fragment is trimmed, and one with only space left drops out. A comment is kept, and a final line comment gets a newline, unless it ends a statement that's on one line.
- A fragment that has lost all but its comments has dropped out for `optional_nested` too, and those comments stay. For `nested` they stay in the blank, which isn't refused as empty. The comments in an absent text, or in a keyword that goes, go with it.
- A text or a `sequence` that was written with only comments doesn't drop out, so its clause keeps its keyword. A statement of only comments is refused as empty just if something has dropped out of it.
- A nested condition gets parentheses if an AND or a NOT beside its blank would split it, whichever fragment has that word, and even if it's an absent filter's AND. So does a clause's body after AND, OR or NOT, and one with an OR after WHERE, HAVING or ON. None go inside NOT IN, NOT LIKE or NOT BETWEEN, and none are added beside XOR or `IS NULL`, or for MySQL's `||`.
- A nested fragment's parentheses go around the condition that's next to that word. They stop at its own WHERE, HAVING or ON, and leave out an AND, OR or NOT that links it to the next fragment. Otherwise they take in all of it, so give an ORDER BY a fragment of its own.
- Any `IN (…)` that has nothing in it is an empty membership list, even if it was written that way or held a nested fragment that dropped out.
- A blank's name is case-sensitive. `::` is never a blank, and in Postgres nor is a colon straight after a word, as in `xs[low:high]`. Write `xs[: high]` for an open slice.
- Strings are read by each database's default settings, so a backslash escapes only in MySQL and in Postgres's `E'…'`, with any string on a later line that continues it.
- In MySQL, `--` straight before a nested fragment is written `- -`, so that it doesn't become a comment.
- MySQL's `/*! … */` comments are refused, since the server's version decides whether they run.
- Rows are checked even while their fragment is absent. In batches, a bad row's number counts from the start of the whole list.
- The 1,000 items of SQL Server and Oracle limit a share whatever limit I give on values. Ordinary rendering doesn't check them.
- If several splittable blanks stay, the refusal names the first in the statement.
- An INSERT with no rows gives no batches only if it could be split with some. Otherwise it's refused for its other mistake, or else as `empty_blank`. Its values aren't counted, since none are sent.
- A lone statement may have WITH queries that only read, and semicolons before or after it. In SQL Server, a second statement needs no semicolon to be seen.
- `INSERT … SELECT … WHERE id IN (:ids)`, `REPLACE INTO … VALUES :rows` and MERGE are refused as unsplittable. So is a statement with a write in a WITH query, since every batch would repeat that write.
- TOP, FETCH and any use of Oracle's ROWNUM count as a limit on rows. DISTINCTROW and `SELECT UNIQUE` count as DISTINCT, and QUALIFY as HAVING.
- An IN can't be split beside XOR or MySQL's `||`, or after a comparison with no parentheses, as in `flag = id IN (:ids)`. MySQL's `&&` counts as AND for this.
- On one line, a form feed counts as a line break. A vertical tab or a space beyond ASCII stays as it is.
- On one line, a run of space whose line break has to stay becomes one newline, with no indent. Outside Postgres, a carriage return before a line comment's newline is part of the comment, so it stays too.
