// Decides whether an update or a deletion has been left with no filter.

import ./outline { Mark }

pub fn has_unfiltered_write(marks: [Mark]) -> Bool {
  // Nothing is refused unless it updates or deletes.
  claim if result { marks.has(:write) or marks.has(:action) }

  // Each write that's let through has a WHERE of its own, which hasn't lost all its filters.
  claim if not result {
    every at, mark in marks {
      if mark == :write { has_own_filters(marks[at + 1..]) }
    }
  }

  // A deletion whose filters have all dropped out is refused, wherever in it they were.
  claim if (marks.has(:write) or marks.has(:action))
      and not marks.has(:semicolon)
      and has_only_dropped(marks) {
    result
  }

  for at, mark in marks {
    if mark == :write and not is_filtered(marks[at + 1..]) { return true }
  }

  // A write's filters may also be in a WITH query, or in the rest of a MERGE.
  marks
    .split_where(mark => mark == :semicolon)
    .any(
      statement => (statement.has(:write) or statement.has(:action))
        and has_lost_filters(statement, :elsewhere)
    )
}

// `rest` is all that follows a write's verb.
fn is_filtered(rest: [Mark]) -> Bool {
  claim if result { has_own_filters(rest) }

  start = find_outer(rest, [:where_clause, :write, :query])
  if rest.get(start) != :where_clause { return false }
  after = rest[start + 1..]
  filters = after[..find_outer(after, [:write, :query])]
  not is_constant(filters) and not has_lost_filters(filters, :in_filter)
}

// Finds the first wanted mark that isn't in parentheses, or else where the statement ends.
fn find_outer(marks: [Mark], wanted: [Mark]) -> Int {
  claim 0 <= result <= marks.size
  claim result == marks.size
    or (is_outer(marks, result) and (is_end(marks, result) or wanted.has(marks[result])))

  var depth = 0
  for at, mark in marks {
    invariant depth == depth_at(marks, at) and depth >= 0
    invariant every earlier in 0..at { not is_end(marks, earlier) }

    if depth == 0 and (mark is :close | :semicolon or wanted.has(mark)) { return at }
    if mark == :open { depth += 1 }
    if mark == :close { depth -= 1 }
  }

  marks.size
}

// `WHERE 1 = 1` and `WHERE TRUE` are only places to add filters to.
fn is_constant(filters: [Mark]) -> Bool {
  first = filters.first_where(mark => {
    mark is :name | :value | :other_clause | :join_condition | :outer_join | :boundary
  })

  first is none | some(:other_clause)
}

// A filter that drops out of a place `needs` one to be left in a place that `gives` at least as
// much. An outer join's ON removes no rows, so it gives the least. A subquery in an assignment
// computes a value, so its filters don't choose the rows to change.
table Place          | needs: Int | gives: Int {
  in_filter          | 3          | 3
  in_join_condition  | 2          | 2
  in_outer_condition | 1          | 1
  in_outer_join      | 3          | 0
  in_assignments     | 3          | 0
  in_assigned_value  | 0          | 0
  elsewhere          | 3          | 0
}

fn Place.after(self, mark: Mark) -> Place {
  match (self, mark) {
    (:in_assigned_value, _) | (:in_assignments, :open) => :in_assigned_value
    (_, :where_clause | :condition) => :in_filter
    (_, :write | :action | :query | :other_clause) => :elsewhere
    (:in_filter, _) => :in_filter
    (_, :boundary) => :elsewhere
    (:in_assignments, _) | (_, :assignments) => :in_assignments
    (_, :outer_join) => :in_outer_join
    (:in_outer_join | :in_outer_condition, :join_condition) => :in_outer_condition
    (_, :join_condition) => :in_join_condition
    (_, :comma) => :elsewhere
    else => self
  }
}

// Whether a filter has dropped out and none is left. Handwritten text with no value in it doesn't
// count as one, since it may only join two tables, or hold the subquery that lost its filters.
fn has_lost_filters(marks: [Mark], start: Place) -> Bool {
  require start is :in_filter | :elsewhere

  claim if has_only_dropped(marks) { result }
  claim if result { marks.has(:dropped_filter) }

  var place = start, outer = List<Place>(), needed = 0, given = 0
  for at, mark in marks {
    invariant if has_only_dropped(marks) {
      (needed > 0) == marks[..at].has(:dropped_filter)
        and given == 0
        and place is not :in_assignments | :in_assigned_value
        and every each in outer { each is not :in_assignments | :in_assigned_value }
    }

    if mark is :value | :kept_filter { given = max(given, place.gives) }
    if mark == :dropped_filter { needed = max(needed, place.needs) }

    // A comma doesn't end an ON if it's inside the condition's own parentheses.
    if mark == :comma and outer.last() == place { continue }
    if mark == :open { outer.push(place) }
    place = if mark == :close {
      // The second statement of `(a; b)` ends with a parenthesis that it didn't open.
      outer.pop() else :elsewhere
    } else {
      place.after(mark)
    }
  }

  needed > given
}

// This leaves out text with a SET in it, where a subquery may lose its filters harmlessly.
spec fn has_only_dropped(marks: [Mark]) -> Bool {
  marks.has(:dropped_filter) and not marks.any(mark => mark is :kept_filter | :value | :assignments)
}

// A WHERE in a subquery, in an enclosing statement or in the next one doesn't count.
spec fn has_own_filters(rest: [Mark]) -> Bool {
  any at in 0..rest.size {
    rest[at] == :where_clause and is_outer(rest, at) and keeps_filters(rest[at + 1..])
  }
}

spec fn keeps_filters(after: [Mark]) -> Bool {
  any end in 0..=after.size {
    (end == after.size
        or (is_outer(after, end) and after[end] is :close | :semicolon | :write | :query))
      and not has_only_dropped(after[..end])
  }
}

spec fn is_outer(marks: [Mark], at: Int) -> Bool {
  require 0 <= at <= marks.size

  depth_at(marks, at) == 0 and every earlier in 0..at { not is_end(marks, earlier) }
}

spec fn is_end(marks: [Mark], at: Int) -> Bool {
  require 0 <= at < marks.size

  depth_at(marks, at) == 0 and marks[at] is :close | :semicolon
}

spec fn depth_at(marks: [Mark], at: Int) -> Int {
  require 0 <= at <= marks.size

  marks[..at].count_of(:open) - marks[..at].count_of(:close)
}
