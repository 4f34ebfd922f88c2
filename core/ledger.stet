// Sets the filters that a write has left against those that it has lost.
//
// One that's left makes up for a lost one only from a separate condition, in the same query or one
// around it. So each pair of parentheses is settled by itself, and passes on just the outcome.

import ./outline { Mark }

// The weight of a filter in a WHERE or a HAVING, which is the heaviest. guard.stet gives the
// others.
pub const where_weight = 3

// The weights of the heaviest filter that's lost, and of the heaviest that's left.
data Tally { lost: Int = 0, left: Int = 0 }

fn Tally.add(edit self, other: Tally) {
  @lost = max(@lost, other.lost)
  @left = max(@left, other.left)
}

// For conditions that are separate.
fn Tally.settled(self) -> Tally {
  if @lost > @left { Tally { lost: @lost } } else { Tally { left: @left } }
}

// A statement, or what's in parentheses, in brackets or in a CASE.
data Scope {
  condition: Tally = Tally {},  // The one that's being read, with its subqueries.
  others: Tally = Tally {},
  left_in_tables: Int = 0,  // This counts only for a condition that holds the whole query.
  gives: Int = 0,           // The weight of a value where the scope stands.
  is_query: Bool = false,
  is_bracket: Bool = false,
  is_among_tables: Bool = false,
  is_in_between: Bool = false,
  has_lost_half: Bool = false,
}

// A condition that has lost a filter may match every row, whatever values it has.
fn Scope.conditions(self) -> Tally {
  is_spoiled = @condition.lost > 0 or @has_lost_half
  var all = @others
  all.add(if is_spoiled { Tally { lost: @condition.lost } } else { @condition })
  all
}

fn Scope.end_condition(edit self) {
  @others = @conditions()
  @condition = Tally {}
  @has_lost_half = false
}

fn Scope.outcome(self) -> Tally { @conditions().settled() }

fn Scope.take_in(edit self, inner: Scope) {
  Tally { lost, left } = inner.outcome()
  if inner.gives > 0 {
    @condition.add(Tally { lost, left: min(inner.gives, max(left, inner.left_in_tables)) })
    return
  }

  // A join in parentheses is still part of this query.
  @others.add(Tally { lost, left: if @is_among_tables and not inner.is_query { left } else { 0 } })
  if @is_among_tables {
    @left_in_tables = max(@left_in_tables, max(left, inner.left_in_tables))
  }
}

// What came before a verb is the statement's WITH queries, or an upsert's source. It's around them.
fn Scope.begin_query(edit self) {
  @others = Tally { lost: @outcome().lost }
  @left_in_tables = 0
  @is_query = true
}

pub type Ledger {
  scope: Scope = Scope { is_query: true },
  outer: List<Scope> = [],
  lost_in_with: Int = 0,  // Each write in a WITH has to make up for the queries before it.
}

pub fn Ledger.new() -> Ledger { Ledger {} }

// `needs` is the weight of a filter that's lost where the mark is, and `gives` of one that's left.
pub fn Ledger.record(edit self, mark: Mark, needs: Int, gives: Int) {
  // A loss stays on the books until a filter that weighs as much is left.
  claim every weight in 1..=3 {
    if not (old self).has_left(weight) and not (mark is :value | :kept_filter and gives >= weight) {
      not @has_left(weight)
        and if (old self).has_lost(weight) or (mark == :dropped_filter and needs >= weight) {
          @has_lost(weight)
        }
    }
  }

  claim if (old self).is_clear() and mark != :dropped_filter { @is_clear() }

  match mark {
    :value | :kept_filter => @scope.condition.add(Tally { left: gives })

    // What dropped out was a condition of its own, unless it was half of this one.
    :lost_half => @scope.has_lost_half = true
    :dropped_filter => @scope.others.add(Tally { lost: needs })
    :open | :bracket => @enter(gives, is_bracket: mark == :bracket)
    :close => @leave()
    :bracket_end if @scope.is_bracket => @leave()
    :comma | :branch if not @scope.is_query => @begin_part()
    :set_operator => @begin_part()
    :between => @scope.is_in_between = true
    :connective if @scope.is_in_between => @scope.is_in_between = false
    :connective => @scope.end_condition()
    :right_join => @scope.left_in_tables = 0

    // In a WHERE, these words only belong to functions such as `substring(a FROM b)`.
    :boundary | :join_condition | :outer_join | :assignments if gives == where_weight => {}
    :join_condition => @scope.end_condition()
    :boundary | :outer_join | :assignments | :where_clause | :condition | :other_clause | :query
      | :write | :action => @begin_clause(mark)
    :bracket_end | :comma | :branch | :semicolon | :name => {}
  }
}

// Whether a filter that's lost so far has none to make up for it.
pub fn Ledger.has_unmet_loss(self) -> Bool {
  claim every weight in 1..=3 {
    if @has_lost(weight) and not @has_left(weight) { result }
  }

  claim if @is_clear() { not result }

  @scope.outcome().lost > 0 or @outer.any(scope => scope.outcome().lost > 0)
}

fn Ledger.enter(edit self, gives: Int, is_bracket: Bool) {
  claim @carries_on(old self)

  @outer.push(@scope)
  @scope = Scope { gives, is_bracket, is_among_tables: @scope.is_among_tables }
}

// Nothing is open around a statement's own UNION, or the second statement of `(a; b)`.
fn Ledger.leave(edit self) {
  claim @carries_on(old self)

  inner = @scope
  @scope = @outer.pop() else Scope { is_query: true }
  @scope.take_in(inner)
}

// The sides of a UNION don't make up for each other, and nor do arguments or the parts of a CASE.
fn Ledger.begin_part(edit self) {
  claim @carries_on(old self)

  Scope { gives, is_bracket, .. } = @scope
  @leave()
  @enter(gives, is_bracket)
}

fn Ledger.begin_clause(edit self, keyword: Mark) {
  claim @carries_on(old self)

  @scope.end_condition()
  @scope.is_among_tables = keyword is :boundary | :write
  if keyword is :query | :write { @scope.begin_query() }
  if keyword is :write | :action {
    if @outer.size > 0 {
      edit around = @outer[@outer.size - 1]
      @lost_in_with = max(@lost_in_with, replace(edit around.others.lost, 0))
    }

    @scope.others.add(Tally { lost: @lost_in_with })
  }
}

// There's a filter on the books that weighs at least this much.
pub spec fn Ledger.has_lost(self, weight: Int) -> Bool {
  @scope.lost() >= weight or @outer.any(scope => scope.lost() >= weight)
}

pub spec fn Ledger.has_left(self, weight: Int) -> Bool {
  @scope.left() >= weight or @outer.any(scope => scope.left() >= weight)
}

pub spec fn Ledger.is_clear(self) -> Bool { not @has_lost(1) and @lost_in_with < 1 }

// No filter is made up, and a loss is only written off against one that weighs as much.
spec fn Ledger.carries_on(self, earlier: Ledger) -> Bool {
  (@is_clear() or not earlier.is_clear()) and every weight in 1..=3 {
    earlier.has_left(weight)
      or (not @has_left(weight) and (@has_lost(weight) or not earlier.has_lost(weight)))
  }
}

spec fn Scope.lost(self) -> Int { max(@condition.lost, @others.lost) }

spec fn Scope.left(self) -> Int { max(max(@condition.left, @others.left), @left_in_tables) }
