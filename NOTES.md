# Notes

## Rules that must always hold
1. A value that I bind never appears in the statement's text.
2. Every placeholder gets the value that I bound to its blank, in every database's style.
3. My strings, quoted names and comments arrive as I wrote them, even on one line, and nothing in them is taken for a blank.
4. An absent filter goes, and leaves no stray keyword, comma, AND or OR. The filters that stay keep their meaning, and choose the same rows as if I had never written the absent ones.
5. An empty membership list matches no rows.
6. An update or deletion whose filters have all dropped out is refused unless I allow it, on whichever side of them I wrote AND, and whatever values are left in the condition that lost them.
7. A nested condition means the same however I cut the text around its blank into fragments.
8. Every item is in exactly one batch, in order, with no row cut, and no batch is over the limit.
9. Within README.md's limits, the batches together insert, change or return the same rows as the one large statement would.
10. On one line, I get the same values in the same order, the same shares and the same refusals.

## Other rules

### Writes
- **What needs a WHERE.** `WHERE 1 = 1`, `WHERE 'a' = 'a'` and `WHERE TRUE` count as none, though a constant with any other word, such as `NOT FALSE`, is taken for a condition. A MERGE or an `ON CONFLICT DO UPDATE` needs none, but is refused if it, or one of its WHENs, had filters and has lost them all.
- **What counts as lost.** A filter counts wherever it was in the fragment that dropped out: in a WHERE, a HAVING or an ON, in a subquery or a WITH query, or beside MySQL's `&&` or `||`. So does a whole absent `JOIN … USING`, NATURAL JOIN, CROSS APPLY, LATERAL, START WITH, INTERSECT or EXCEPT. A filter doesn't count if it was in a SET's subquery, or went with a whole absent statement, UNION, WHEN or `ON CONFLICT`, or with a whole subquery that was only selected, returned, sorted by or a limit.
- **What doesn't count as left.** A constant member of a group is no filter. Nor is a value in a LIMIT, OFFSET, FETCH, GROUP BY, ORDER BY or RETURNING, the condition of a WHEN that only inserts, or a condition that has lost a filter with none inside it to make up for that.
- **Which filter makes up for which.** The one that's left has to meet all of these:
  - It ranks as high, as README.md ranks them. A filter that goes with a whole subquery or WITH query ranks as a WHERE's, unless it goes with a join's ON.
  - It's a separate condition. Conditions are separated by being in different clauses, or by XOR, OR or an AND that isn't a BETWEEN's. MySQL's `&&` and `||` separate them only in a statement where one has dropped out with its filter. Those in one argument of a function, one part of a CASE or one side of a UNION are separate only from each other.
  - It's in the same query or one around it. A condition has the filters of the subqueries in its own conditions and FROMs, but not of one that's outer-joined, selected, sorted by or in a WITH. A write is around the WITH queries before it, and an upsert is around its SELECT, but neither is around the query that reads its results.
  - It's in the write's own WHERE if the loss was. It comes before the write's end if the loss did, even in a WITH query that the write doesn't use.
- Where a name could come next, as after an operator or an unqualified column named `zone` or `match`, OFFSET is taken for a column unless a value, a number, a parenthesis or a function's call follows.

### Absent filters
- An `any_of` with no members drops out like any group, so the query matches more. Use a membership list for "any of these values".
- The first filter that stays loses its AND, OR or XOR after an opening parenthesis or a WHEN too, and in a nested fragment whose blank follows AND, OR or NOT in any fragment. No filter is moved to another clause, or into or out of a subquery. If one of two WHEREs or HAVINGs in a row is absent, the filters after them join the one that stays.
- An absent filter with the same AND or OR on both sides leaves one, as if it were written there. A handwritten AND or OR whose filter is absent passes to a next filter that has none, and is stray before one that has its own. A NOT or a BETWEEN's AND never passes on.
- A filter is also unplaced if its keyword's own JOIN, SELECT, UPDATE or DELETE has dropped out, or its ON comes straight after another ON. So is one after an absent fragment that was part of a filter, ended with a NOT, or had AND on one side and OR on the other.
- A BETWEEN that loses its own AND or its lower bound is a stray `BETWEEN`, whatever follows. If it loses only its upper bound, that's a stray `AND`.
- Any `IN (…)` with nothing in it is an empty list, even if it was written that way or held a nested fragment that dropped out.
- **Parentheses.** A nested condition gets them if an AND or a NOT beside its blank would split it, whichever fragment has that word, even an absent one. So does a clause's body after AND, OR or NOT, and one with an OR after WHERE, HAVING or ON. They stop at the nested fragment's own WHERE, HAVING or ON, and leave out an AND, OR or NOT that links it to the next fragment. Otherwise they take in all of it, so give an ORDER BY a fragment of its own. None go inside NOT IN, NOT LIKE or NOT BETWEEN, and none are added for MySQL's `||`.

### Refusals
- **Their order.** A mistake in one fragment comes first, and that includes a `clause("SET", …)` with nothing to set, and a `commas` group that drops out of a `nested` blank, which is `empty_blank`. Then come `empty_statement`, `unfiltered_write`, what's wrong with a filter, what's wrong with a handwritten list, a statement's remains, `unsplittable` and `too_many_values`.
- A fragment's text, names and rows are checked even while it's absent.
- A condition or a list ends at the usual words, such as ORDER BY, LIMIT and UNION, and a list begins after an opening bracket or a word such as SELECT, FROM, SET, BY or VALUES. Any other word is taken for a column.
- An ORDER BY or a GROUP BY with nothing after it is stray. So is a comma with nothing on one side, or whose list's keyword has dropped out, unless an alternative to that clause stays.
- The refusal of remains names their first word, or else `INSERT` or `FILTER`. It applies in subqueries and in each statement of several, even if an unfiltered write is allowed, but not if an alternative stays, such as another SELECT. An INSERT is refused only if the statement's end, RETURNING or ON follows its lost VALUES.

### Text and comments
- A fragment has to close its own strings, comments and parentheses. So in Postgres, an `E'…'` that another fragment's string would continue on a later line is refused as unclosed.
- Strings are read by each database's default settings, so a backslash escapes only in MySQL and in Postgres's `E'…'`, with any string on a later line that continues it.
- A blank's name is case-sensitive. `::` is never a blank, and in Postgres nor is a colon straight after a word, as in `xs[low:high]`. Write `xs[: high]` for an open slice.
- In MySQL, `--` straight before a nested fragment is written `- -`, so that it doesn't become a comment. Its `/*! … */` comments are refused, since the server's version decides whether they run.
- Space around a fragment is trimmed, and one with only space left drops out. A final line comment gets a newline, unless it ends a statement that's on one line.
- A comment alone is no member of a group, and gets no parentheses or separator. A fragment that has lost all but its comments has dropped out, for a `clause` and for `optional_nested`, and those comments stay. For `nested` they stay in the blank, which isn't refused as empty. The comments in an absent text, or in a keyword that goes, go with it.
- A text or a `sequence` that was written with only comments doesn't drop out, so its clause keeps its keyword. A statement of only comments is refused as empty just if something has dropped out of it.
- On one line, no space is added, and none is left at the start or the end. A run whose line break has to stay becomes one newline. A form feed counts as a line break, and a vertical tab or a space beyond ASCII stays as it is. Outside Postgres, a carriage return before a line comment's newline is part of the comment.

### Batches
- Ordinary rendering ignores `splittable`, and the 1,000 items of SQL Server and Oracle. Those limit a share whatever limit I give on values.
- If no splittable blank stays, I get the one ordinary statement, or its refusal. If several stay, the refusal names the first in the statement.
- Any refusal means no batches at all. If one item doesn't fit, it's `too_many_values`, with that statement's count. A bad row's number counts from the start of the whole list.
- An INSERT with no rows gives no batches only if it could be split with some. Otherwise it's refused for its other mistake, or else as `empty_blank`. Its values aren't counted, since none are sent.
- A lone statement may have semicolons before or after it. In SQL Server, a second statement needs no semicolon to be seen.
- TOP, FETCH and any use of Oracle's ROWNUM count as a limit on rows. DISTINCTROW and `SELECT UNIQUE` count as DISTINCT, and QUALIFY as HAVING.
- Parentheses around conditions don't stop an IN from being split, and MySQL's `&&` counts as AND for this. It can't be split beside XOR or MySQL's `||`, or after a comparison with no parentheses, as in `flag = id IN (:ids)`.
