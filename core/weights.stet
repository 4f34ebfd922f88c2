// How much each of a write's filters weighs, as README.md ranks them. Only claims use this. It
// leaves out that one also has to be in a separate condition to make up for another.
//
// It looks back from each mark for the clause that it's in, and shares none of the check's code.

import ./outline { Mark }

// A filter has dropped out, and nothing that's left weighs as much. The marks follow `start`.
pub spec fn has_unmet_loss(start: [Mark], marks: [Mark]) -> Bool {
  any weight in 1..=3 {
    has_lost(start, marks, weight) and not has_left(start, marks, weight)
  }
}

pub spec fn has_lost(start: [Mark], marks: [Mark], least: Int) -> Bool {
  last = marks.last() else return false
  earlier = marks[..marks.size - 1]
  has_lost(start, earlier, least)
    or (last == :dropped_filter and weight_if_lost(path_of(start, earlier)) >= least)
}

pub spec fn has_left(start: [Mark], marks: [Mark], least: Int) -> Bool {
  last = marks.last() else return false
  earlier = marks[..marks.size - 1]
  has_left(start, earlier, least)
    or (last is :value | :kept_filter and weight_if_left(path_of(start, earlier)) >= least)
}

// A path is the marks that lead to a place, without the parentheses that have closed before it.
pub spec fn path_of(start: [Mark], marks: [Mark]) -> [Mark] {
  last = marks.last() else return start
  path = path_of(start, marks[..marks.size - 1])
  if last == :close { outside(path) } else { path + [last] }
}

// The path to the last parenthesis that's open.
pub spec fn outside(path: [Mark]) -> [Mark] {
  last = path.last() else return []
  if last == :open { path[..path.size - 1] } else { outside(path[..path.size - 1]) }
}

// A WHERE or a HAVING weighs the most, then a join's ON, then an outer join's. A value that's in no
// condition weighs nothing.
pub spec fn weight_if_left(path: [Mark]) -> Int {
  if is_in_assigned_value(path) { return 0 }
  if is_in_filter(path) { return 3 }
  if is_in_assignments(path) or not is_in_on(path) { return 0 }
  if follows(path, :outer_join, [:boundary, :comma]) { 1 } else { 2 }
}

// A filter that's lost anywhere else weighs as much as a WHERE's.
pub spec fn weight_if_lost(path: [Mark]) -> Int {
  if is_in_assigned_value(path) { return 0 }
  if is_in_filter(path) or is_in_assignments(path) or not is_in_on(path) { return 3 }
  if follows(path, :outer_join, [:boundary]) { 1 } else { 2 }
}

pub spec fn is_in_filter(path: [Mark]) -> Bool {
  follows(path, :where_clause, []) or follows(path, :condition, [])
}

// In a WHERE, `set` is a column.
pub spec fn is_in_assignments(path: [Mark]) -> Bool {
  follows(path, :assignments, [:boundary]) and not is_in_filter(path)
}

pub spec fn is_in_assigned_value(path: [Mark]) -> Bool {
  last = path.last() else return false
  earlier = path[..path.size - 1]
  is_in_assigned_value(earlier) or (last == :open and is_in_assignments(earlier))
}

// This leaves out that a comma can end an ON.
pub spec fn is_in_on(path: [Mark]) -> Bool {
  follows(path, :join_condition, [:boundary, :outer_join])
}

// The path has the `keyword`, and after it none of the `ends`, no verb and no ORDER BY or the like.
pub spec fn follows(path: [Mark], keyword: Mark, ends: [Mark]) -> Bool {
  last = path.last() else return false
  if last is :write | :action | :query | :other_clause or ends.has(last) { return false }
  last == keyword or follows(path[..path.size - 1], keyword, ends)
}
