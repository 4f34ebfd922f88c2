// Decides whether an update or a deletion has been left with no filter.

import ./outline { Mark }

pub fn has_unfiltered_write(marks: [Mark]) -> Bool {
  for at, mark in marks {
    if mark == :write and not is_filtered(marks[at + 1..]) { return true }
  }

  // A write's filters may also be in a WITH query, or in the rest of a MERGE.
  marks
    .split_where(mark => mark == :semicolon)
    .any(
      statement => (statement.has(:write) or statement.has(:action))
        and has_lost_filters(statement, :elsewhere)
    )
}

// `rest` is all that follows a write's verb.
fn is_filtered(rest: [Mark]) -> Bool {
  start = find_outer(rest, [:where_clause, :write, :query])
  if rest.get(start) != :where_clause { return false }
  after = rest[start + 1..]
  filters = after[..find_outer(after, [:write, :query])]
  not is_constant(filters) and not has_lost_filters(filters, :in_filter)
}

// Finds the first wanted mark that isn't in parentheses, or else where the statement ends.
fn find_outer(marks: [Mark], wanted: [Mark]) -> Int {
  var depth = 0
  for at, mark in marks {
    if depth == 0 and (mark is :close | :semicolon or wanted.has(mark)) { return at }
    if mark == :open { depth += 1 }
    if mark == :close { depth -= 1 }
  }

  marks.size
}

// `WHERE 1 = 1` and `WHERE TRUE` are only places to add filters to.
fn is_constant(filters: [Mark]) -> Bool {
  first = filters.first_where(mark => mark is :name | :value | :other_clause) else return true
  first == :other_clause
}

// A subquery in an assignment computes a value, so its filters don't choose the rows to change.
type Place = in_filter | in_assignments | in_assigned_value | elsewhere

fn Place.after(self, mark: Mark) -> Place {
  match (self, mark) {
    (:in_assigned_value, _) | (:in_assignments, :open) => :in_assigned_value
    (_, :where_clause | :condition) => :in_filter
    (_, :assignments) => :in_assignments
    (_, :write | :action | :query | :other_clause) => :elsewhere
    else => self
  }
}

// Whether a filter has dropped out and none is left. Handwritten text with no value in it doesn't
// count as one, since it may only join two tables, or hold the subquery that lost its filters.
fn has_lost_filters(marks: [Mark], start: Place) -> Bool {
  var place = start, outer = List<Place>(), has_dropped = false
  for mark in marks {
    if mark is :value | :kept_filter and place == :in_filter { return false }
    if mark == :dropped_filter and place != :in_assigned_value { has_dropped = true }
    if mark == :open { outer.push(place) }
    place = if mark == :close {
      outer.pop() else panic("the scanner has paired every parenthesis")
    } else {
      place.after(mark)
    }
  }

  has_dropped
}
