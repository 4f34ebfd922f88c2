// MySQL has `&&` for AND, and `||` for OR. A write's filter counts as lost beside them too.

import fragments {
  Dialect, Fragment, Refusal, all_of, nested, optional_nested, sequence, sql, value,
}
import ./helpers { absent, outcome, shown, with_x }

test "a filter that's written with && counts as lost" {
  joined = sequence<Int>([sql("DELETE t FROM t, u WHERE t.id = u.id"), absent("&& u.k = :x")])
  expect shown(joined, :mysql) fails Refusal.unfiltered_write
  expect shown(sequence([joined, with_x("AND t.owner = :x", 7)]), :mysql)
    == "DELETE t FROM t, u WHERE t.id = u.id AND t.owner = ? [7]"

  trailing =
    sequence<Int>([sql("DELETE t FROM t, u WHERE"), absent("u.k = :x &&"), sql("t.id = u.id")])
  expect shown(trailing, :mysql) fails Refusal.unfiltered_write
}

test "other databases have other uses for && and ||" {
  dialect = each(Dialect.postgres, :sqlite, :sql_server, :oracle)
  parts: List<Fragment<Int>> = [
    sql("UPDATE t SET a = b"),
    absent("|| :x"),
    sql("WHERE tags && wanted"),
    absent("&& :x"),
  ]

  expect shown(sequence(parts), dialect) == "UPDATE t SET a = b WHERE tags && wanted []"
}

test "an empty list under a NOT isn't made up for across a &&" {
  deletion = with_x("DELETE FROM t WHERE NOT (a = :x && id IN ())", 1)
  expect shown(deletion, :mysql) fails Refusal.unfiltered_write
}

test "a && separates conditions only once a filter has dropped out with one" {
  text: Literal = "DELETE FROM t WHERE owner = :o && id IN (SELECT id FROM v WHERE old :f)"
  deletion = sql(text, [value("o", 7), nested("f", sequence([absent("AND k = :x")]))])
  expect shown(deletion, :mysql) fails Refusal.unfiltered_write
  expect shown(sequence([deletion, absent("&& j = :x")]), :mysql) succeeds
}

// The test below draws chains of filters, with their links written in every way.

table Link  | alone: Literal | after: Literal | before: Literal {
  and_word  | "AND"          | ":f AND"       | "AND :f"
  or_word   | "OR"           | ":f OR"        | "OR :f"
  and_signs | "&&"           | ":f &&"        | "&& :f"
  or_signs  | "||"           | ":f ||"        | "|| :f"
}

type Filter = with_value | only_joining | gone | subquery_with_loss

// Whether the link to the next filter is in this one's fragment, in the next one's or in neither.
type Side = with_this | with_next | between

data Entry { filter: Filter, link: Link, side: Side }
type Entries = List<Entry> where 2 <= it.size <= 4

fn Filter.fragment(self) -> Fragment<Int> {
  match self {
    :with_value => with_x("t.owner = :x", 7)
    :only_joining => sql("t.id = u.id")
    :gone => absent("u.k = :x")
    :subquery_with_loss => sql("id IN (SELECT id FROM v WHERE v.a = t.a :f)", [
      nested("f", sequence([absent("&& k = :x")])),
    ])
  }
}

fn with_link(text: Literal, filter: Fragment<Int>) -> Fragment<Int> {
  sql(text, [optional_nested("f", filter)])
}

fn chain_of(entries: [Entry]) -> Fragment<Int> {
  var parts = List<Fragment<Int>>()
  for at, entry in entries {
    var part = entry.filter.fragment()
    if at > 0 and entries[at - 1].side == :with_next {
      part = with_link(entries[at - 1].link.before, part)
    }

    has_next = at < entries.size - 1
    if has_next and entry.side == :with_this { part = with_link(entry.link.after, part) }
    parts.push(part)
    if has_next and entry.side == :between { parts.push(sql(entry.link.alone)) }
  }

  sequence(parts)
}

// Whether there's a link between two filters that stay, given the entries from the first up to the
// second. A word that was on both sides of what's absent is put back, and a sign isn't.
fn keeps_link(span: [Entry]) -> Bool {
  (first, last) = (span[0], span[span.size - 1])
  first.side != :with_next
    or last.side != :with_this
    or span.any(entry => entry.side == :between)
    or (first.link == last.link and first.link is :and_word | :or_word)
}

// The filters that stay, in their separate conditions.
fn conditions_of(entries: [Entry]) -> List<List<Filter>> {
  var conditions = List<List<Filter>>(), previous: Int? = none
  for at, entry in entries {
    if entry.filter == :gone { continue }
    if previous.map(start => keeps_link(entries[start..at])) else true { conditions.push([]) }
    conditions[conditions.size - 1].push(entry.filter)
    previous = at
  }

  conditions
}

test "a write is refused as unfiltered just if it has lost all its filters, however they're linked" (
  entries: Entries,
) {
  text: Literal = each(
    "DELETE t FROM t, u WHERE :f",
    "UPDATE t JOIN u ON :f SET a = 1 WHERE old",
    "DELETE FROM t WHERE id IN (SELECT id FROM u WHERE :f) LIMIT 5",
  )

  write = sql(text, [nested("f", chain_of(entries))])
  is_unfiltered = outcome(() => shown(write, :mysql)) == :refused(:unfiltered_write)
  has_lost = entries.any(entry => entry.filter is :gone | :subquery_with_loss)
  has_lost_in_subquery = entries.any(entry => entry.filter == :subquery_with_loss)
  has_value = conditions_of(entries)
    .any(filters => filters.has(:with_value) and not filters.has(:subquery_with_loss))

  // A filter in an ON doesn't make up for one in a subquery's WHERE.
  is_made_up = has_value and not (has_lost_in_subquery and text.contains(" ON "))
  expect is_unfiltered == (has_lost and not is_made_up)
}

test "a member of a group is no filter once it has lost the one beside its &&" {
  member = sequence<Int>([absent("u.k = :x"), sql("&& t.id = u.id")])
  deletion = sequence<Int>([sql("DELETE t FROM t, u WHERE"), all_of([member])])
  expect shown(deletion, :mysql) fails Refusal.unfiltered_write
}
