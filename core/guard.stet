// Decides whether an update or a deletion has been left with no filter.

import ./outline { Mark }

pub fn has_unfiltered_write(marks: [Mark]) -> Bool {
  for at, mark in marks {
    if mark == :write and not is_filtered(marks[at + 1..]) { return true }
  }

  false
}

// `rest` is all that follows a write's verb.
fn is_filtered(rest: [Mark]) -> Bool {
  start = find_outer(rest, [:where_clause, :write, :query])
  if rest.get(start) != :where_clause { return false }
  after = rest[start + 1..]
  filters = after[..find_outer(after, [:write, :query])]
  not is_constant(filters)
}

// Finds the first wanted mark that isn't in parentheses, or else where the statement ends.
fn find_outer(marks: [Mark], wanted: [Mark]) -> Int {
  var depth = 0
  for at, mark in marks {
    if depth == 0 and (mark is :close | :semicolon or wanted.has(mark)) { return at }
    if mark == :open { depth += 1 }
    if mark == :close { depth -= 1 }
  }

  marks.size
}

// `WHERE 1 = 1` and `WHERE TRUE` are only places to add filters to.
fn is_constant(filters: [Mark]) -> Bool {
  first = filters.first_where(mark => mark is :name | :value | :other_clause) else return true
  first == :other_clause
}
