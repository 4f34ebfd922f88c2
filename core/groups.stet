// Joins the expanded members of a group, leaving out the empty ones.

import ./gaps { is_joined_by, needs_repair }
import ./losses { clause_loses_filter, group_loses_filters, may_have_loss }
import ./meaning { is_filter_word }
import ./membership { has_empty_list }
import ./nesting { enclose_nested }
import ./outline { is_constant_member }
import ./piece {
  Piece, cargo, comments_of, ellipsis, gap_of, has_code, has_dropped_out, has_gap, is_empty,
  is_intact, last_code, space, starts_with_gap, symbol, word,
}
import ./refusal { Refusal }
import ./words/clauses { completes_not }
import ./words/keywords { alternations }

pub type Joiner = all_of | any_of | commas | sequence

pub fn Joiner.is_logical(self) -> Bool { self is :all_of | :any_of }

fn Joiner.separator(self) -> List<Piece> {
  match self {
    :all_of => [space(), word("AND"), space()]
    :any_of => [space(), word("OR"), space()]
    :commas => [symbol(","), space()]
    :sequence => [space()]
  }
}

pub fn join(joiner: Joiner, take members: List<List<Piece>>) -> List<Piece> {
  // A separator goes between the members that have code left, and nowhere else.
  claim visible(result) == separated(old members, joiner.separator())
  claim has_code(result) == (old members).any(member => has_code(member))
  claim if (old members).any(member => has_gap(member)) { has_gap(result) }
  claim cargo(result) == (old members).flat_map(member => cargo(member))
  claim if (old members).all(member => is_intact(member)) { is_intact(result) }
  claim if (old members).any(member => member.has(:dropped_filter)) { result.has(:dropped_filter) }

  var pieces = List<Piece>(), has_member = false, follows_code = false
  for at, member in take members {
    invariant visible(pieces) == separated((old members)[..at], joiner.separator())
    invariant cargo(pieces) == (old members)[..at].flat_map(each => cargo(each))
    invariant has_code(pieces) == (old members)[..at].any(each => has_code(each))
    invariant if (old members)[..at].any(each => has_gap(each)) { has_gap(pieces) }
    invariant if (old members).all(each => is_intact(each)) { is_intact(pieces) }
    invariant if (old members)[..at].any(each => each.has(:dropped_filter)) {
      pieces.has(:dropped_filter)
    }

    invariant has_member == (visible(pieces).size > 0)
    invariant follows_code == any_code(visible(pieces))

    if not is_empty(member) {
      is_code = has_code(member)
      link: Joiner = if follows_code and is_code { joiner } else { :sequence }
      prove cargo(link.separator()).size == 0
      if has_member { pieces.append(link.separator()) }
      has_member = true
      follows_code = follows_code or is_code
    }

    prove cargo(pieces) == (old members)[..at].flat_map(each => cargo(each))
    pieces.append(member)
  }

  pieces
}

// Joins an AND or an OR group, each of whose members is a filter unless it's a constant.
pub fn join_filters(joiner: Joiner, take members: List<List<Piece>>) -> List<Piece> {
  claim has_code(result) == (old members).any(member => has_code(member))
  claim cargo(result) == (old members).flat_map(member => cargo(member))
  claim if (old members).all(member => is_intact(member)) {
    is_intact(result) or not has_code(result)
  }

  claim if (old members).any(member => member.has(:dropped_filter)) { result.has(:dropped_filter) }
  claim if not has_code(result) { has_gap(result) and result.has(:dropped_filter) }

  has_lost_all = group_loses_filters(members)
  var filters = List<List<Piece>>()
  for at, member in take members {
    invariant filters.flat_map(each => cargo(each))
      == (old members)[..at].flat_map(each => cargo(each))
    invariant if (old members).all(each => is_intact(each)) { filters.all(each => is_intact(each)) }
    invariant if (old members)[..at].any(each => each.has(:dropped_filter)) {
      filters.any(each => each.has(:dropped_filter))
    }

    invariant filters.any(each => has_code(each)) == (old members)[..at].any(each => has_code(each))

    if has_code(member) {
      filters.push(as_operand(marked_if_whole(member)))
    } else {
      // The group writes its own ANDs or ORs, so a member leaves no gap in it.
      filters.push(without_gaps(member))
    }
  }

  var joined = join(joiner, filters)
  if not has_code(joined) { return joined + [Piece.gap([ellipsis()]), :dropped_filter] }
  joined = as_operand(joined)

  // Inside the parentheses, the record is part of whatever condition holds the group.
  if has_lost_all {
    end = last_code(joined) else panic("the group is in parentheses")
    proof cargo_splits(joined, end)
    joined.insert(end, :dropped_filter)
  }

  joined
}

fn without_gaps(member: [Piece]) -> List<Piece> {
  claim cargo(result) == cargo(member) and has_code(result) == has_code(member)
  claim result.has(:dropped_filter) == member.has(:dropped_filter)
  claim if is_intact(member) { is_intact(result) }

  member.filter(piece => piece is not :gap(_))
}

// One that has lost a filter of its own, as a subquery can, may no longer filter anything. An
// empty list gets its own record later.
fn marked_if_whole(take filter: List<Piece>) -> List<Piece> {
  claim if (old filter).has(:dropped_filter) { result == old filter }

  is_in_doubt = filter.has(:dropped_filter)
    or may_have_loss(filter)
    or needs_repair(filter)
    or has_empty_list(filter)
  if not is_in_doubt and not is_constant_member(filter) { filter.push(:kept_filter) }
  filter
}

// Puts a condition in parentheses, so that no operator outside it can change its meaning.
fn as_operand(take condition: List<Piece>) -> List<Piece> {
  claim cargo(result) == cargo(old condition)
  claim if (old condition).has(:dropped_filter) { result.has(:dropped_filter) }
  claim if is_intact(old condition) { is_intact(result) }
  claim has_code(result) == has_code(old condition)

  if not has_code(condition) or is_enclosed(condition) {
    // Its first gap isn't to be taken for the loss of the whole operand.
    if starts_with_gap(condition) { condition.insert(0, :operand_start) }
    return condition
  }

  condition.insert(0, symbol("("))
  condition.push(symbol(")"))
  condition
}

// This is true of `(a OR b)`, and not of `(a) OR (b)`.
fn is_enclosed(pieces: [Piece]) -> Bool {
  var depth = 0
  for at, piece in pieces {
    if not piece.is_code() { continue }
    depth += piece.depth_change()
    if depth == 0 { return piece.spells(")") and last_code(pieces) == at }
  }

  false
}

pub fn with_keyword(take keyword: List<Piece>, take body: List<Piece>) -> List<Piece> {
  spec drops_out = has_dropped_out(old body)

  // The keyword goes just if the body has dropped out, and the body's comments stay either way.
  claim if succeeds and drops_out { has_dropped_out(result) and cargo(result) == cargo(old body) }
  claim if not drops_out {
    succeeds
      and has_code(result) == (has_code(old keyword) or has_code(old body))
      and cargo(result) == cargo(old keyword) + cargo(old body)
  }

  claim if is_intact(old keyword) and is_intact(old body) { succeeds and is_intact(result) }
  claim if succeeds
      and ((old body).has(:dropped_filter) or (drops_out and has_filter_word(old keyword))) {
    result.has(:dropped_filter)
  }

  if has_dropped_out(body) {
    if keyword.filter(piece => piece.is_code()) is [only] and only.spells("SET") {
      fail Refusal.nothing_to_set
    }

    var left = comments_of(body)
    if not body.any(piece => piece is :gap([_, ..])) { body.push(ellipsis()) }
    gap = gap_of(keyword + body)
    had_filter = clause_loses_filter(keyword, body, gap)
    left.push(gap)
    if had_filter { left.push(:dropped_filter) }
    return left
  }

  is_operand = last_code(keyword) is some(at) and needs_parentheses(keyword[at], body)
  join(:sequence, [keyword, if is_operand { as_operand(body) } else { body }])
}

// An OR after WHERE needs them in case the next fragment begins with AND.
fn needs_parentheses(keyword: Piece, body: [Piece]) -> Bool {
  (keyword.spells_any(["AND", "OR", "NOT"]) and not completes_not(body))
    or (keyword.spells_any(["WHERE", "HAVING", "ON"])
      and is_joined_by(body, alternations)
      and is_joined_by(enclose_nested(body), alternations))
}

spec fn visible(pieces: [Piece]) -> [Piece] {
  pieces.filter(piece => piece is not :dropped_filter | :gap(_))
}

spec fn separated(members: [List<Piece>], separator: [Piece]) -> [Piece] {
  member = members.last() else return []
  last = visible(member)
  earlier = separated(members[..members.size - 1], separator)
  if earlier.size == 0 or last.size == 0 { return earlier + last }
  earlier + (if any_code(earlier) and any_code(last) { separator } else { [space()] }) + last
}

spec fn any_code(pieces: [Piece]) -> Bool { pieces.any(piece => piece.is_code()) }

pub spec fn has_filter_word(pieces: [Piece]) -> Bool {
  pieces.any(piece => piece is :token(token) and is_filter_word(token))
}

proof fn cargo_splits(pieces: [Piece], at: Int) {
  require 0 <= at <= pieces.size

  claim cargo(pieces) == cargo(pieces[..at]) + cargo(pieces[at..])
}
