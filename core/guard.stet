// Decides whether an update or a deletion has been left with no filter.

import ./ledger { Ledger, where_weight }
import ./outline { Mark }
import ./weights {
  follows, has_left, has_lost, has_unmet_loss, is_in_assigned_value, is_in_assignments,
  is_in_filter, is_in_on, outside, path_of, weight_if_left, weight_if_lost,
}

pub fn has_unfiltered_write(marks: [Mark]) -> Bool {
  // Nothing is refused unless it updates or deletes.
  claim if result { marks.has(:write) or marks.has(:action) }

  // Each write that's let through has a WHERE of its own, which hasn't lost all its filters.
  claim if not result {
    every at, mark in marks {
      if mark == :write { has_own_filters(marks[at + 1..]) }
    }
  }

  // A deletion whose filters have all dropped out is refused, wherever in it they were.
  claim if (marks.has(:write) or marks.has(:action))
      and not marks.has(:semicolon)
      and has_only_dropped(marks) {
    result
  }

  // So is any write, among any statements, that has lost a filter and has none left to make up for
  // it.
  claim every statement in marks.split_where(mark => mark == :semicolon) {
    if (statement.has(:write) or statement.has(:action)) and has_unmet_loss([], statement) {
      result
    }
  }

  // No filter that comes after a write makes up for one that's lost before its end.
  claim every statement in marks.split_where(mark => mark == :semicolon) {
    if has_loss_by_end_of_write(statement) { result }
  }

  for at, mark in marks {
    if mark == :write and not is_filtered(marks[at + 1..]) { return true }
  }

  // A write's filters may also be in a WITH query, or in the rest of a MERGE.
  marks
    .split_where(mark => mark == :semicolon)
    .any(
      statement => (statement.has(:write) or statement.has(:action))
        and statement.has(:dropped_filter)
        and (has_lost_filters_by_an_end(statement) or has_unfiltered_when(statement))
    )
}

// Checks the whole statement, and each write as it ends. A later write, or a query that reads this
// one's results, doesn't choose its rows.
fn has_lost_filters_by_an_end(statement: [Mark]) -> Bool {
  claim if has_unmet_loss([], statement) or has_loss_by_end_of_write(statement) { result }
  claim if has_only_dropped(statement) { result }
  claim if result { statement.has(:dropped_filter) }

  var ends = Set<Int>()
  for at, mark in statement {
    invariant every earlier in 0..at {
      if statement[earlier] is :write | :action {
        every size in 0..statement.size - earlier - 1 {
          if is_first_end(statement[earlier + 1..], size) { ends.has(earlier + 1 + size) }
        }
      }
    }

    if mark is not :write | :action { continue }
    size = find_outer(statement[at + 1..], [:write, :action, :query, :condition, :other_clause])
    ends.add(at + 1 + size)
  }

  has_lost_filters(statement, :elsewhere, ends)
}

// A MERGE's action has its own filters, after MATCHED. Like a WHERE's, no others make up for them.
fn has_unfiltered_when(statement: [Mark]) -> Bool {
  for at, mark in statement {
    if mark is not :condition | :boundary { continue }
    rest = statement[at + 1..]
    size = find_outer(rest, [:action, :condition, :boundary, :join_condition])
    if rest.get(size) == :action and has_lost_filters(rest[..size], :in_filter) { return true }
  }

  false
}

// `rest` is all that follows a write's verb.
fn is_filtered(rest: [Mark]) -> Bool {
  claim if result { has_own_filters(rest) }

  start = find_outer(rest, [:where_clause, :write, :query])
  if rest.get(start) != :where_clause { return false }
  after = rest[start + 1..]
  filters = after[..find_outer(after, [:write, :query])]
  not is_constant_where(filters) and not has_lost_filters(filters, :in_filter)
}

// Finds the first wanted mark that isn't in parentheses, or else where the statement ends.
fn find_outer(marks: [Mark], wanted: [Mark]) -> Int {
  claim 0 <= result <= marks.size
  claim result == marks.size
    or (is_outer(marks, result) and (is_end(marks, result) or wanted.has(marks[result])))
  claim every at in 0..result {
    not is_end(marks, at) and not (depth_at(marks, at) == 0 and wanted.has(marks[at]))
  }

  var depth = 0
  for at, mark in marks {
    invariant depth == depth_at(marks, at) and depth >= 0
    invariant every earlier in 0..at { not is_end(marks, earlier) }

    if depth == 0 and (mark is :close | :semicolon or wanted.has(mark)) { return at }
    if mark == :open { depth += 1 }
    if mark == :close { depth -= 1 }
  }

  marks.size
}

// `WHERE 1 = 1` and `WHERE TRUE` are only places to add filters to.
fn is_constant_where(filters: [Mark]) -> Bool {
  first = filters.first_where(mark => {
    mark is :name | :value | :other_clause | :join_condition | :outer_join | :boundary
  })

  first is none | some(:other_clause)
}

// A filter that drops out of a place `needs` one to be left in a place that `gives` at least as
// much. An outer join's ON removes no rows, so it gives the least. A subquery in an assignment
// computes a value, so its filters don't choose the rows to change.
table Place          | needs: Int   | gives: Int {
  in_filter          | where_weight | where_weight
  in_join_condition  | 2            | 2
  in_outer_condition | 1            | 1
  in_outer_join      | where_weight | 0
  in_assignments     | where_weight | 0
  in_assigned_value  | 0            | 0
  elsewhere          | where_weight | 0
}

fn Place.after(self, mark: Mark) -> Place {
  match (self, mark) {
    (:in_assigned_value, _) | (:in_assignments, :open) => :in_assigned_value
    (_, :where_clause | :condition) => :in_filter
    (_, :write | :action | :query | :other_clause) => :elsewhere
    (:in_filter, _) => :in_filter
    (_, :boundary) => :elsewhere
    (:in_assignments, _) | (_, :assignments) => :in_assignments
    (_, :outer_join) => :in_outer_join
    (:in_outer_join | :in_outer_condition, :join_condition) => :in_outer_condition
    (_, :join_condition) => :in_join_condition
    (_, :comma) => :elsewhere
    else => self
  }
}

// Whether a filter has dropped out and none makes up for it, at the end or at one of the `stops`.
// Handwritten text with no value in it doesn't count as one, since it may only join two tables.
fn has_lost_filters(marks: [Mark], start: Place, stops: Set<Int> = Set()) -> Bool {
  require start is :in_filter | :elsewhere

  spec before = path_to(start)

  claim if has_unmet_loss(before, marks) { result }
  claim every stop in 0..marks.size {
    if stops.has(stop) and has_unmet_loss(before, marks[..stop]) { result }
  }

  claim if has_only_dropped(marks) { result }
  claim if result { marks.has(:dropped_filter) }

  var place = start, outer = List<Place>(), ledger = Ledger()
  for at, mark in marks {
    spec path = path_of(before, marks[..at])

    invariant if has_only_dropped(marks) {
      (ledger.has_lost(1) or not marks[..at].has(:dropped_filter))
        and not ledger.has_left(1)
        and place is not :in_assignments | :in_assigned_value
        and every each in outer { each is not :in_assignments | :in_assigned_value }
    }

    invariant place.suits(path) and all_suit(outer, path)
    invariant ledger.is_clear() or marks[..at].has(:dropped_filter)
    invariant every weight in 1..=3 {
      has_left(before, marks[..at], weight)
        or (not ledger.has_left(weight)
          and (ledger.has_lost(weight) or not has_lost(before, marks[..at], weight)))
    }

    invariant every stop in 0..at {
      not (stops.has(stop) and has_unmet_loss(before, marks[..stop]))
    }

    if stops.has(at) and ledger.has_unmet_loss() { return true }

    // A place that suits its path is never more lenient than the weights are.
    proof weighs_rightly(place, path)

    // The next place suits the next path.
    proof follows_mark(place, outer, path, mark)
    ledger.record(mark, place.needs, place.gives)

    // A comma doesn't end an ON if it's inside the condition's own parentheses.
    if mark == :comma and outer.last() == place { continue }
    if mark == :open { outer.push(place) }
    place = if mark == :close {
      // The second statement of `(a; b)` ends with a parenthesis that it didn't open.
      outer.pop() else :elsewhere
    } else {
      place.after(mark)
    }
  }

  ledger.has_unmet_loss()
}

// This leaves out text with a SET in it, where a subquery may lose its filters harmlessly.
// `has_unmet_loss` covers that.
spec fn has_only_dropped(marks: [Mark]) -> Bool {
  marks.has(:dropped_filter) and not marks.any(mark => mark is :kept_filter | :value | :assignments)
}

// A WHERE in a subquery, in an enclosing statement or in the next one doesn't count.
spec fn has_own_filters(rest: [Mark]) -> Bool {
  any at in 0..rest.size {
    rest[at] == :where_clause and is_outer(rest, at) and keeps_filters(rest[at + 1..])
  }
}

spec fn keeps_filters(after: [Mark]) -> Bool {
  any end in 0..=after.size {
    (end == after.size
        or (is_outer(after, end) and after[end] is :close | :semicolon | :write | :query))
      and not has_only_dropped(after[..end])
      and not has_unmet_loss([:where_clause], after[..end])
  }
}

spec fn has_loss_by_end_of_write(statement: [Mark]) -> Bool {
  any at, mark in statement {
    mark is :write | :action and any size in 0..statement.size - at - 1 {
      is_first_end(statement[at + 1..], size) and has_unmet_loss([], statement[..at + 1 + size])
    }
  }
}

spec fn is_first_end(rest: [Mark], at: Int) -> Bool {
  require 0 <= at < rest.size

  ends_write(rest, at) and every earlier in 0..at { not ends_write(rest, earlier) }
}

spec fn ends_write(rest: [Mark], at: Int) -> Bool {
  require 0 <= at < rest.size

  is_outer(rest, at)
    and rest[at] is :close | :semicolon | :write | :action | :query | :condition | :other_clause
}

spec fn is_outer(marks: [Mark], at: Int) -> Bool {
  require 0 <= at <= marks.size

  depth_at(marks, at) == 0 and every earlier in 0..at { not is_end(marks, earlier) }
}

spec fn is_end(marks: [Mark], at: Int) -> Bool {
  require 0 <= at < marks.size

  depth_at(marks, at) == 0 and marks[at] is :close | :semicolon
}

spec fn depth_at(marks: [Mark], at: Int) -> Int {
  require 0 <= at <= marks.size

  marks[..at].count_of(:open) - marks[..at].count_of(:close)
}

spec fn path_to(start: Place) -> [Mark] {
  if start == :in_filter { [:where_clause] } else { [] }
}

spec fn Place.suits(self, path: [Mark]) -> Bool {
  if is_in_assigned_value(path) { return self == :in_assigned_value }
  if is_in_filter(path) { return self == :in_filter }
  if is_in_assignments(path) { return self == :in_assignments }

  may_be_outer = follows(path, :outer_join, [:boundary])
  may_be_inner = not follows(path, :outer_join, [:boundary, :comma])
  match self {
    :in_join_condition => is_in_on(path) and may_be_inner
    :in_outer_condition => is_in_on(path) and may_be_outer
    :in_outer_join => may_be_outer
    :elsewhere => may_be_inner
    :in_assigned_value | :in_filter | :in_assignments => false
  }
}

// `outer` has the place of each parenthesis that's open.
spec fn all_suit(outer: [Place], path: [Mark]) -> Bool {
  last = outer.last() else return outside(path).size == 0
  last.suits(outside(path)) and all_suit(outer[..outer.size - 1], outside(path))
}

proof fn weighs_rightly(place: Place, path: [Mark]) {
  require place.suits(path)

  claim place.needs >= weight_if_lost(path) and place.gives <= weight_if_left(path)
}

proof fn follows_mark(place: Place, outer: [Place], path: [Mark], mark: Mark) {
  require place.suits(path), all_suit(outer, path)

  claim place.after(mark).suits(path + [mark])
  claim place.suits(path + [:comma])
  claim all_suit(if mark == :open { outer + [place] } else { outer }, path + [mark])
}
