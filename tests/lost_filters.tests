// What counts as a filter that a write has lost, and how much one that's left has to weigh.

import fragments {
  Dialect, Fragment, Refusal, all_of, clause, drawn_sql, list, nested, optional, sequence, sql,
  value,
}
import ./chain_model { Chain }
import ./helpers { absent, shown, with_x }

fn delete_by_owner(owner: Int?) -> Text {
  shown(sequence([
    sql("DELETE FROM t USING u WHERE"),
    with_x("u.owner = :x AND", owner),
    sql("t.id = u.id"),
  ]))
}

test "a filter that ends with AND counts as dropped" {
  expect delete_by_owner(none) fails Refusal.unfiltered_write
  expect delete_by_owner(7) == "DELETE FROM t USING u WHERE u.owner = $1 AND t.id = u.id [7]"
}

test "so does the body of a join's ON" {
  text: Literal = each(
    "DELETE t FROM t JOIN u :f WHERE t.id = u.id",
    "UPDATE t JOIN u :f SET a = 1 WHERE t.id = u.id",
  )
  on = each(
    clause("ON", absent("u.owner = :x")),
    absent("on u.owner = :x"),
    absent("ON conflict.owner = :x"),
    absent("JOIN v ON v.id = t.id AND v.owner = :x"),
    sequence<Int>([sql("ON"), absent("u.owner = :x")]),
  )

  expect shown(sql(text, [nested("f", sequence([on]))]), :mysql) fails Refusal.unfiltered_write
}

test "a subquery in an update's FROM isn't an assigned value" {
  update = sql("UPDATE t SET a = 1 FROM (SELECT id FROM u :f) u WHERE t.id = u.id", [
    nested("f", clause("WHERE", absent("owner = :x"))),
  ])

  expect shown(update) fails Refusal.unfiltered_write
}

// `text` has a value for :k, and an absent fragment for :f.
fn without(gone: Literal, text: Literal) -> Text {
  shown(sql(text, [value("k", 3), nested("f", sequence([absent(gone)]))]))
}

test "a filter that's left in an ON makes up for one that dropped out of an ON" {
  (gone, text): (Literal, Literal) = each(
    ("ON a = :x", "DELETE t FROM t JOIN u :f AND k = :k WHERE t.id = u.id"),
    ("a = :x AND", "DELETE t FROM t JOIN u ON :f k = f(1, :k) WHERE t.id = u.id"),
    ("AND a = :x", "DELETE t FROM t JOIN u ON k = :k :f WHERE t.id = u.id"),
    ("ON a = :x", "DELETE t FROM t JOIN v ON k = :k JOIN u :f WHERE t.id = u.id"),
    ("ON a = :x", "DELETE t FROM t LEFT JOIN u :f AND k = :k WHERE u.id IS NULL"),
  )

  expect without(gone, text).ends_with(" [3]")
}

test "no other value in a join makes up for a filter" {
  (gone, text): (Literal, Literal) = each(
    ("AND a = :x", "DELETE t FROM t JOIN u ON k = :k WHERE t.id = u.id :f"),
    ("WHERE a = :x", "DELETE FROM t WHERE id IN (SELECT id FROM u JOIN v ON k = :k :f)"),
    ("HAVING a = :x", "DELETE FROM t WHERE id IN (SELECT id FROM u JOIN v ON k = :k :f)"),
    ("ON a = :x", "DELETE t FROM t JOIN u :f LEFT JOIN v ON k = :k WHERE t.id = u.id"),
    ("JOIN u ON a = :x", "DELETE t FROM t LEFT JOIN v ON k = :k :f WHERE old"),
    ("AND a = :x", "DELETE t FROM t JOIN u ON uid = id :f JOIN g(:k) v WHERE old"),
    ("AND a = :x", "DELETE t FROM t JOIN u ON uid = id :f, g(:k) v WHERE old"),
    ("AND a = :x", "DELETE FROM t WHERE id IN (SELECT id FROM u JOIN v ON uid = id :f OFFSET :k)"),
    ("AND a = :x", "MERGE INTO t USING u ON k = :k WHEN MATCHED :f THEN DELETE"),
    ("AND a = :x", "MERGE INTO t USING u ON k = :k WHEN NOT MATCHED BY SOURCE :f THEN DELETE"),
  )

  expect without(gone, text) fails Refusal.unfiltered_write
}

test "an absent fragment that's no filter doesn't stop a write" {
  gone: Literal = each(
    "ON CONFLICT (id) DO UPDATE SET n = :x",
    "ON CONFLICT (id) WHERE n = :x DO NOTHING",
    "ON DUPLICATE KEY UPDATE n = :x",
    "UNION SELECT id FROM u JOIN v ON n = :x",
    "UNION SELECT id FROM u WHERE n = :x",
    "ORDER BY n + :x USING <",
    "OUTER APPLY f(:x) v",
    ", start + :x",
    "LIMIT :x",
  )

  expect without(gone, "WITH d AS (DELETE FROM t WHERE old) INSERT INTO log SELECT :k :f") succeeds
}

test "a value in a clause after the WHERE is no filter" {
  rest: Literal = each(
    "OFFSET :x",
    "OFFSET (:x)",
    "OFFSET 20 * :x",
    "LIMIT :x",
    "FETCH FIRST :x ROWS ONLY",
    "GROUP BY id + :x",
    "ORDER BY id + :x",
    "UNION SELECT :x",
  )

  after = sequence([absent("AND owner = :x"), with_x(rest, 3)])
  deletion =
    sql("DELETE FROM t WHERE id IN (SELECT id FROM u WHERE u.a = t.a :f)", [nested("f", after)])
  expect shown(deletion) fails Refusal.unfiltered_write
}

// A filter that's lost at one spot is made up for by one that weighs at least as much. Nothing
// outside the write's own WHERE makes up for one that's lost there. The HAVING is in a subquery,
// so it makes up for none in the joins around it.
table Spot | weight: Int {
  assigned | 0
  outer_on | 1
  inner_on | 2
  having   | 3
  own      | 4
}

const update_with_spots: Literal = """
  UPDATE t SET n = (SELECT count(*) FROM c WHERE c.id = t.id :assigned)
  FROM (SELECT id FROM u GROUP BY id HAVING id = id :having) u
    left /* WHERE */ join v on v.id = u.id :outer_on
    JOIN w ON w.where = 'WHERE' :inner_on
  WHERE t.id = u.id :own
  """

test "in every dialect, a write needs a filter that weighs as much as the one that it lost" {
  (lost_at, left_at) = (each(Spot.all), each(Spot.all))
  lost = each(absent("AND a = :x"), sql<Int>("AND a NOT IN (:x)", [list("x", [])]))
  left = each(
    with_x("AND b = :x", 1),
    sql<Int>("AND b IN (:x)", [list("x", [])]),
    clause("AND", all_of<Int>([sql("b")])),
  )

  update = sql(update_with_spots, Spot.all.map(spot => {
    var filters = List<Fragment<Int>>()
    if spot == lost_at { filters.push(lost) }
    if spot == left_at { filters.push(left) }
    nested(spot.name, sequence(filters))
  }))

  for dialect in Dialect.all {
    is_inside = left_at == :having and lost_at is :outer_on | :inner_on
    if left_at.weight >= lost_at.weight and not is_inside {
      expect update.render(dialect) succeeds
    } else {
      expect update.render(dialect) fails Refusal.unfiltered_write
    }
  }
}

test "a query's filter doesn't make up for those of a deletion in its WITH" {
  text: Literal = """
    WITH u AS (SELECT id FROM t :f), d AS (DELETE FROM t USING u WHERE t.id = u.id RETURNING a)
    SELECT * FROM d WHERE a = :k
    """

  expect without("WHERE owner = :x", text) fails Refusal.unfiltered_write
}

test "one WHEN of a MERGE doesn't make up for another's filters" {
  text: Literal = """
    MERGE INTO t USING u ON t.id = u.id WHEN MATCHED AND a = :k THEN UPDATE SET a = 1
    WHEN NOT MATCHED BY SOURCE :f THEN DELETE
    """

  expect without("AND owner = :x", text) fails Refusal.unfiltered_write
}

data Arm { is_by_source: Bool, is_deletion: Bool, has_lost: Bool, has_left: Bool }

fn Arm.fragment(self) -> Fragment<Int> {
  var parts: List<Fragment<Int>> = [
    sql(if @is_by_source { "WHEN NOT MATCHED BY SOURCE" } else { "WHEN MATCHED" }),
  ]
  if @has_lost { parts.push(absent("AND a = :x")) }
  if @has_left { parts.push(with_x("AND b = :x", 1)) }
  parts.push(if @is_deletion { sql("THEN DELETE") } else { with_x("THEN UPDATE SET c = :x", 2) })
  sequence(parts)
}

test "a MERGE with a filtered source is refused just if a WHEN has lost all its own filters" (
  arms: [Arm; 3],
) {
  head = with_x("MERGE INTO t USING (SELECT id FROM u WHERE k = :x) u ON t.id = u.id", 3)
  merge = sequence([head, sequence(arms.map(arm => arm.fragment()))])
  if arms.any(arm => arm.has_lost and not arm.has_left) {
    expect shown(merge) fails Refusal.unfiltered_write
  } else {
    expect shown(merge) succeeds
  }
}

test "a write in a WITH is filtered only by what comes before its end" {
  write: Literal = each(
    "DELETE FROM t WHERE id IN (SELECT id FROM u)",
    "UPDATE t SET a = 1 FROM u WHERE t.id = u.id",
    "INSERT INTO t SELECT * FROM u ON CONFLICT (id) DO UPDATE SET a = 1 WHERE t.id = id",
  )

  text: Literal = each(
    "WITH u AS (:u), d AS (:w) SELECT 1 WHERE a = :k",
    "WITH u AS (:u), d AS (:w) DELETE FROM v WHERE a = :k",
    "WITH u AS (:u) :w RETURNING (SELECT 1 WHERE a = :k)",
  )

  source = nested("u", sequence([sql<Int>("SELECT id FROM t"), absent("WHERE owner = :x")]))
  filtered = sequence([sql<Int>(write), with_x("AND b = :x", 1)])
  expect shown(sql(text, [source, value("k", 3), nested("w", filtered)])) succeeds
  expect shown(sql(text, [
    source,
    value("k", 3),
    nested("w", sql(write)),
  ])) fails Refusal.unfiltered_write
}

test "a filter may drop out with no WHERE or ON of its own" {
  gone: Literal = each(
    "CROSS APPLY (SELECT 1 n FROM v WHERE v.id = u.id AND owner = :x) v",
    ", LATERAL (SELECT 1 FROM v WHERE v.id = u.id AND owner = :x) v",
    "START WITH id = :x CONNECT BY PRIOR id = parent",
  )

  expect without(
    gone,
    "UPDATE t SET a = :k WHERE id IN (SELECT id FROM u :f)",
  ) fails Refusal.unfiltered_write
}

test "a write is refused as unfiltered just if its filters have all dropped out" (chain: Chain) {
  (text, keyword): (Literal, Str) = each(
    ("DELETE FROM t USING u :f", "WHERE"),
    ("UPDATE t SET a = 1 FROM u :f", "WHERE"),
    ("DELETE t FROM t JOIN u :f WHERE t.id = u.id", "ON"),
    ("UPDATE t LEFT JOIN u :f SET a = 1 WHERE t.id = u.id", "ON"),
    ("UPDATE t SET a = 1 FROM (u JOIN v :f) WHERE t.id = u.id", "ON"),
    ("MERGE INTO t USING u :f WHEN MATCHED THEN DELETE", "ON"),
    ("DELETE FROM t WHERE id IN (SELECT id FROM u JOIN v :f)", "ON"),
    ("DELETE FROM t WHERE id IN (SELECT id FROM u GROUP BY id :f)", "HAVING"),
    ("UPDATE t SET a = 1 FROM (SELECT id FROM u :f) u WHERE t.id = u.id", "WHERE"),
    ("WITH u AS (SELECT id FROM v :f) DELETE FROM t USING u WHERE t.id = u.id", "WHERE"),
  )

  var parts = List<Fragment<Int>>()
  chain.add_to(edit parts, keyword)
  write = sql(text, [nested("f", sequence(parts))])

  has_lost_all = chain.filters.any(filter => not filter.is_present)
    and not chain.filters.any(filter => filter.is_present and filter.has_value)
  if has_lost_all { expect write.render(:sqlite) fails Refusal.unfiltered_write }
  if chain.stray_keyword(keyword) is none {
    expect write.render(:sqlite, allow_unfiltered: has_lost_all) succeeds
  } else {
    expect write.render(:sqlite, allow_unfiltered: has_lost_all) fails Refusal.stray_keyword(_)
  }
}

// Each follows `SELECT id FROM u`, and has one filter.
const subquery_parts: [Str] = [
  "JOIN v|USING (id)|WHERE|owner = :x|GROUP BY id|ORDER BY id|LIMIT 9|FOR UPDATE",
  ", v|GROUP BY id|HAVING|count(*) > :x|UNION SELECT 1",
  "CROSS JOIN w|JOIN v|ON|owner = :x|UNION SELECT 1",
  "CROSS JOIN w|JOIN (SELECT id FROM v WHERE owner = :x) v USING (id)|GROUP BY id",
  "CROSS JOIN w|NATURAL JOIN (SELECT id FROM v WHERE owner = :x) v|GROUP BY id",
  "CROSS JOIN w|CROSS APPLY (SELECT 1 n FROM v WHERE v.id = u.id AND owner = :x) v|GROUP BY id",
  "CROSS JOIN w|CROSS JOIN|LATERAL owned(u.id, :x) v|GROUP BY id|UNION SELECT 1",
  ", v|START WITH id = :x|CONNECT BY PRIOR id = parent|GROUP BY id",
  "GROUP BY id|INTERSECT SELECT id FROM v|WHERE owner = :x|LIMIT 9",
  "GROUP BY id|EXCEPT SELECT id FROM v|WHERE owner = :x",
  "GROUP BY id|MINUS SELECT id FROM v|WHERE owner = :x",
]

test "a write's lost filter counts whichever of its neighbors drop out with it" {
  parts = each(subquery_parts).split('|').list()
  filter_at = parts.find_where(part => part.contains(":x")) else panic("each has a filter")
  (start, end) = (each(0..=filter_at), each(filter_at + 1..=parts.size))
  x: Int? = each(some(7), none)
  subquery = sequence<Int>([
    drawn_sql("SELECT id FROM u {parts[..start].join(" ")}"),
    drawn_sql(parts[start..end].join(" "), [optional("x", x)]),
    drawn_sql(parts[end..].join(" ")),
  ])

  deletion = sql("DELETE FROM t WHERE id IN (:q)", [nested("q", subquery)])
  if x is none {
    expect deletion.render(:sqlite) fails Refusal.unfiltered_write
  } else {
    expect deletion.render(:sqlite).values == [7]
  }
}

fn after_lost_join_filter(rest: Literal) -> Text {
  shown(
    sequence([
      sql("DELETE t FROM t JOIN u ON uid = id"),
      absent("AND a = :x"),
      with_x(rest, 1),
      sql("WHERE old"),
    ]),
    :mysql,
  )
}

test "no outer join or table's argument makes up for an inner join's filter" {
  rest: Literal = each(
    "RIGHT JOIN v ON k = :x",
    "FULL JOIN v ON k = :x",
    "LEFT OUTER JOIN v ON k = :x",
    "STRAIGHT_JOIN f(:x) v",
    "CROSS APPLY f(:x) v",
  )

  expect after_lost_join_filter(rest) fails Refusal.unfiltered_write
  expect after_lost_join_filter(
    ", (SELECT DISTINCT ON (k + :x) k FROM v) v"
  ) fails Refusal.unfiltered_write
  expect after_lost_join_filter("INNER JOIN v ON k = :x") succeeds
}

test "a MERGE's conditions are filters, and the values that it inserts aren't" {
  head = sequence<Int>([sql("MERGE INTO t USING u ON uid = id WHEN MATCHED"), absent("AND a = :x")])
  insertion = with_x("THEN DELETE WHEN NOT MATCHED THEN INSERT VALUES (:x)", 1)
  expect shown(sequence([head, with_x("AND b = :x THEN DELETE", 1)]), :mysql) succeeds
  expect shown(sequence([head, insertion]), :mysql) fails Refusal.unfiltered_write
}
