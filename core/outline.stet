// Reduces a statement to the landmarks that show what it changes, and how that's filtered.

import ./piece { Piece, is_qualified, starts_with }
import ./words/absent { had_outside_operand, was_listed_table }
import ./words/link_signs { link_signs, signs_separate_conditions }
import ./words/names { awaits_operand, is_offset_clause }
import ./words/set_operators { is_set_operator, set_operators }

pub type Mark =
  | open
  | close
  | comma
  | semicolon
  | write        // An UPDATE or a DELETE that begins a statement.
  | action       // One that's part of a MERGE or an upsert, and so needs no WHERE.
  | query        // The start of any other statement.
  | assignments  // SET
  | where_clause
  | condition       // HAVING, or a MERGE's WHEN MATCHED or BY SOURCE.
  | join_condition  // ON
  | outer_join
  | boundary  // FROM, any other JOIN, or another word that ends a SET or an ON.
  | other_clause
  | name  // Anything that may be a column.
  | value
  | kept_filter
  | dropped_filter

  // These show where one condition ends and the next begins.
  | connective  // AND, OR or XOR
  | between
  | bracket  // CASE, or a square bracket.
  | bracket_end
  | branch        // WHEN, THEN or ELSE
  | set_operator  // UNION or the like.
  | right_join    // One that makes the tables before it optional.
  | lost_half     // The filter that's recorded next was part of the condition that it's in.

pub fn outline_of(pieces: [Piece]) -> List<Mark> {
  // Each piece has its mark, in order. This leaves out the seams between tables and between
  // conditions, which come on top of those.
  claim result.filter(mark => not is_seam(mark))
    == range_list(0, pieces.size).flat_map(at => unless_seam(mark_at(pieces, at)))

  are_signs_links = signs_separate_conditions(pieces)
  var marks = List<Mark>(), code_end = 0
  for at, piece in pieces {
    invariant marks.filter(mark => not is_seam(mark))
      == range_list(0, at).flat_map(each => unless_seam(mark_at(pieces, each)))

    spec landmarks = marks.filter(mark => not is_seam(mark))
    if piece is :gap(lost) { marks.append(joins_in(lost)) }
    if seam_at(pieces, at, code_end) is some(seam) { marks.push(seam) }
    if are_signs_links and piece.spells_any(link_signs) { marks.push(:connective) }

    // Those only add seams.
    prove marks.filter(mark => not is_seam(mark)) == landmarks
    if mark_at(pieces, at) is some(mark) { marks.push(mark) }
    if piece.is_code() { code_end = at + 1 }
  }

  marks
}

// Whether a group's member has no column and no value, like `1 = 1`.
pub fn is_constant_member(condition: [Piece]) -> Bool {
  for at in 0..condition.size {
    if mark_at(condition, at) is some(:name | :value | :assignments) { return false }
  }

  true
}

fn mark_at(pieces: [Piece], at: Int) -> Mark? {
  spec piece = pieces[at]

  claim (result == :value) == (piece is :value(_))
  claim (result == :kept_filter) == (piece is :kept_filter)
  claim (result == :dropped_filter) == (piece is :dropped_filter)

  // A keyword counts in any case, and never in a string, a quoted name or a comment.
  claim (result == :open) == is_symbol(piece, "(") and (result == :close) == is_symbol(piece, ")")
  claim (result == :semicolon) == is_symbol(piece, ";")
  claim (result == :where_clause) == is_keyword(pieces, at, "WHERE")
  claim (result == :assignments) == is_keyword(pieces, at, "SET")
  claim if result is some(:write | :action) { is_verb(pieces, at) }
  claim if is_verb(pieces, at) and begins_statement(pieces, at) { result == :write }

  match pieces[at] {
    :value(_) => :value
    :kept_filter => :kept_filter
    :dropped_filter => :dropped_filter
    :gap(_) | :inner_filter | :operand_start | :blank_start | :blank_end => none
    :token(token) => match token.kind {
      :space | :comment | :blank => none
      :quoted => if token.text.starts_with("'") { none } else { :name }
      :symbol => symbol_mark(token.text)
      :word if token.text.bytes is ['0'..='9', ..] => none
      :word if token.text.upper_ascii() == "OFFSET" and is_offset_clause(pieces, at) =>
        :other_clause
      :word => word_mark(
        spelling(pieces[..at].last_where(other => other.is_code())),
        token.text.upper_ascii(),
        next_word(pieces[at + 1..]),
      )
    }
  }
}

// Most of these words are taken for names too, since a column may be called `end` or `minus`.
// `code_end` is where the code before `at` ends, which saves looking back over a run of gaps.
fn seam_at(pieces: [Piece], at: Int, code_end: Int) -> Mark? {
  claim if result is some(mark) { is_seam(mark) }

  if pieces[at] is :dropped_filter and at > 0 {
    lost = pieces[at - 1].lost_code()
    if had_outside_operand(lost) { return :lost_half }

    // Its comma would have ended an ON.
    if was_listed_table(pieces[..code_end], lost) { return :boundary }
  }

  if not pieces[at].is_code() or is_qualified(pieces, at) { return none }
  after = pieces[at + 1..]
  match pieces[at].capitals() {
    "AND" | "OR" | "XOR" => :connective
    "BETWEEN" => :between
    "CASE" | "[" => :bracket
    "END" if awaits_operand(pieces[..at]) => none
    "END" | "]" => :bracket_end
    "WHEN" | "THEN" | "ELSE" => :branch
    "RIGHT" | "FULL" if starts_with(after, ["JOIN", "OUTER"]) => :right_join
    word if set_operators.has(word) and is_set_operator(word, next_word(after)) => :set_operator
    else => none
  }
}

// These show whether a filter has dropped out of an ON, even if the keyword went with it.
fn joins_in(lost: [Piece]) -> List<Mark> {
  claim result.all(mark => is_seam(mark))

  var marks = List<Mark>(), before = ""
  for piece in lost {
    word = piece.capitals()
    if join_mark(before, word) is some(mark) { marks.push(mark) }
    before = word
  }

  marks
}

table join_mark(before: Str, word: Str) -> Mark? {
  "DISTINCT"                             | _                                => none
  _                                      | "ON"                             => :join_condition
  "LEFT" or "RIGHT" or "FULL" or "OUTER" | "JOIN"                           => :outer_join
  "OUTER"                                | "APPLY"                          => :outer_join
  _                                      | "FROM" or "JOIN" or "STRAIGHT_JOIN" or "APPLY" => :boundary
  _                                      | "WHERE" or "HAVING" or "MATCHED" => :boundary
  _                                      | _                                => none
}

// A bound value is spelled as a number, and the end of the statement as nothing.
fn spelling(piece: read Piece?) -> Text {
  if piece is some(:value(_)) { "0" } else { piece?.capitals() else "" }
}

fn next_word(rest: [Piece]) -> Text { spelling(rest.first_where(piece => piece.is_code())) }

table symbol_mark(symbol: Str) -> Mark? {
  "("  => :open
  ")"  => :close
  ","  => :comma
  ";"  => :semicolon
  else => none
}

fn word_mark(before: Str, word: Str, after: Str) -> Mark? {
  if before is "." | "@" { return :name }
  match word {
    "UPDATE" | "DELETE" => verb_mark(before, word, after)
    "INSERT" | "MERGE" if before is "=" | "," | "SET" | "WHERE" | "AND" | "OR" | "NOT" => :name
    "INSERT" if before == "THEN" => :other_clause  // It's part of a MERGE.
    "SELECT" | "INSERT" | "MERGE" => :query
    "WITH" if before == "(" => :query
    "DO" if after == "UPDATE" => :query  // An upsert isn't part of the SELECT that feeds it.
    "SET" => :assignments
    "WHERE" => :where_clause
    "HAVING" => :condition
    "MATCHED" if before == "WHEN" => :condition
    "SOURCE" if before == "BY" and after == "AND" => :condition
    "GROUP" | "ORDER" if after == "BY" => :other_clause
    "OPTION" if after == "(" => :other_clause
    "LIMIT" if after is "=" | "<" | ">" | "!" | "IS" | "IN" | "AND" | "OR" => :name
    "LIMIT" | "FETCH" | "RETURNING" => :other_clause
    "AND" | "OR" | "NOT" | "TRUE" => none
    else => join_mark(before, word) else :name
  }
}

// UPDATE and DELETE also name locks, privileges and events. A use that isn't known here is taken
// for a write, since a needless refusal does the lesser harm.
fn verb_mark(before: Str, verb: Str, after: Str) -> Mark {
  match (before, verb, after) {
    ("THEN" | "DO", "UPDATE", "SET") => :action
    ("THEN", "DELETE", "" | ";" | ")" | "WHEN" | "OUTPUT" | "RETURNING") => :action
    (_, "DELETE", "WHERE") => :action
    ("" | ";" | "(" | ")", _, "OF") => :write  // A table may have that name.
    ("FOR" | "KEY" | "GRANT" | "REVOKE" | "BEFORE" | "AFTER" | "OF" | "OR" | ",", _, _) =>
      :other_clause
    ("ON", _, "CASCADE" | "RESTRICT" | "SET" | "NO" | "CURRENT_TIMESTAMP" | "NOW") => :other_clause
    ("COMMIT", "DELETE", "ROWS") | (_, _, "ON" | "OF") => :other_clause
    else => :write
  }
}

spec fn is_seam(mark: Mark) -> Bool {
  mark is :join_condition | :outer_join | :boundary | :right_join | :set_operator
    or mark is :connective | :between | :bracket | :bracket_end | :branch | :lost_half
}

spec fn unless_seam(mark: Mark?) -> [Mark] {
  if mark is some(found) and not is_seam(found) { [found] } else { [] }
}

spec fn is_symbol(piece: Piece, text: Str) -> Bool {
  piece is :token(token) and token.kind == :symbol and token.text == text
}

spec fn is_keyword(pieces: [Piece], at: Int, capitals: Str) -> Bool {
  require 0 <= at < pieces.size

  pieces[at] is :token(token)
    and token.kind == :word
    and token.text.upper_ascii() == capitals
    and not (pieces[..at].last_where(other => other.is_code()) is some(:token(before))
      and before.text is "." | "@")
}

spec fn is_verb(pieces: [Piece], at: Int) -> Bool {
  require 0 <= at < pieces.size

  is_keyword(pieces, at, "UPDATE") or is_keyword(pieces, at, "DELETE")
}

// It comes first, after another statement, or in or after a WITH query. `UPDATE ON` is an event or
// a privilege, and `DELETE WHERE` is part of Oracle's MERGE.
spec fn begins_statement(pieces: [Piece], at: Int) -> Bool {
  require 0 <= at < pieces.size

  before = pieces[..at].last_where(other => other.is_code())
  after = pieces[at + 1..].first_where(other => other.is_code())
  (before is none or (before is some(:token(last)) and last.text is ";" | "(" | ")"))
    and not (after is some(:token(next)) and next.text.upper_ascii() is "ON" | "WHERE")
}
