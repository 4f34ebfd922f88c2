# Notes

## Open questions
- **Is an UPDATE or DELETE that was written with no WHERE refused too?** The spec speaks of filters that have dropped out. It's refused, since a caller's own `if` can lose a filter just as well.
- **What does an empty `NOT IN` list match?** Every row, as logic says. So it counts as a filter that has dropped out, and `DELETE … WHERE id NOT IN (:keep)` is refused when there's nothing to keep.
- **Should an OR group with no members match no rows?** The spec says that empty groups are removed, so it's removed, and the query matches more. Use a membership list for "any of these values".

## Rules that must always hold
1. A value that I bind never appears in the statement's text.
2. Every placeholder gets the value that I bound to its blank, in every database's style.
3. My strings, quoted names and comments arrive as I wrote them, and nothing in them is taken for a blank.
4. An absent filter goes, and leaves no stray keyword, comma, AND or OR. The filters that stay mean what they did.
5. An empty membership list matches no rows.
6. An update or deletion whose filters have all dropped out is refused, unless I allow it.
