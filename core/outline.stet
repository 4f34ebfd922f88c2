// Reduces a statement to the landmarks that show what it changes, and how that's filtered.

import ./piece { Piece }

pub type Mark =
  | open
  | close
  | comma
  | semicolon
  | write        // An UPDATE or a DELETE that begins a statement.
  | action       // One that's part of a MERGE or an upsert, and so needs no WHERE.
  | query        // The start of any other statement.
  | assignments  // SET
  | where_clause
  | condition       // HAVING, or a MERGE's WHEN MATCHED.
  | join_condition  // ON
  | outer_join
  | boundary  // FROM, any other JOIN, or another word that ends a SET or an ON.
  | other_clause
  | name  // Anything that may be a column.
  | value
  | kept_filter
  | dropped_filter

pub fn outline_of(pieces: [Piece]) -> List<Mark> {
  var marks = List<Mark>()
  for at, piece in pieces {
    mark: Mark? = match piece {
      :value(_) => :value
      :kept_filter => :kept_filter
      :dropped_filter => :dropped_filter
      :operand_start => none
      :gap(lost) => {
        marks.append(joins_in(lost))
        none
      }
      :token(token) => match token.kind {
        :space | :comment | :blank => none
        :quoted => :name
        :symbol => symbol_mark(token.text)
        :word if token.text.bytes is ['0'..='9', ..] => none
        :word => word_mark(
          spelling(pieces[..at].last_where(other => other.is_code())),
          token.text.upper_ascii(),
          spelling(pieces[at + 1..].first_where(other => other.is_code())),
        )
      }
    }

    if mark is some(found) { marks.push(found) }
  }

  marks
}

// These show whether a filter has dropped out of an ON, even if the keyword went with it.
fn joins_in(lost: [Piece]) -> List<Mark> {
  var marks = List<Mark>(), before = ""
  for piece in lost {
    word = piece.capitals()
    if join_mark(before, word) is some(mark) { marks.push(mark) }
    before = word
  }

  marks
}

table join_mark(before: Str, word: Str) -> Mark? {
  "DISTINCT"                             | _                                => none
  _                                      | "ON"                             => :join_condition
  "LEFT" or "RIGHT" or "FULL" or "OUTER" | "JOIN"                           => :outer_join
  _                                      | "FROM" or "JOIN" or "STRAIGHT_JOIN" or "APPLY" => :boundary
  _                                      | "WHERE" or "HAVING" or "MATCHED" => :boundary
  _                                      | _                                => none
}

// A bound value is spelled as a number, and the end of the statement as nothing.
fn spelling(piece: read Piece?) -> Text {
  if piece is some(:value(_)) { "0" } else { piece?.capitals() else "" }
}

table symbol_mark(symbol: Str) -> Mark? {
  "("  => :open
  ")"  => :close
  ","  => :comma
  ";"  => :semicolon
  else => none
}

fn word_mark(before: Str, word: Str, after: Str) -> Mark? {
  if before is "." | "@" { return :name }
  match word {
    "UPDATE" | "DELETE" => verb_mark(before, word, after)
    "SELECT" | "INSERT" | "MERGE" => :query
    "SET" => :assignments
    "WHERE" => :where_clause
    "HAVING" => :condition
    "MATCHED" if before == "WHEN" => :condition
    "GROUP" | "ORDER" if after == "BY" => :other_clause
    "LIMIT" | "FETCH" | "RETURNING" => :other_clause
    "AND" | "OR" | "NOT" | "TRUE" => none
    "OFFSET" if after.bytes is ['(' | '0'..='9', ..] => :other_clause  // Or else it's a column.
    else => join_mark(before, word) else :name
  }
}

// UPDATE and DELETE also name locks, privileges and events. A use that isn't known here is taken
// for a write, since a needless refusal does the lesser harm.
fn verb_mark(before: Str, verb: Str, after: Str) -> Mark {
  match (before, verb, after) {
    ("THEN" | "DO", "UPDATE", "SET") => :action
    ("THEN", "DELETE", "" | ";" | ")" | "WHEN" | "OUTPUT" | "RETURNING") => :action
    (_, "DELETE", "WHERE") => :action
    ("FOR" | "KEY" | "GRANT" | "REVOKE" | "BEFORE" | "AFTER" | "OF" | "OR" | ",", _, _) =>
      :other_clause
    ("ON", _, "CASCADE" | "RESTRICT" | "SET" | "NO" | "CURRENT_TIMESTAMP" | "NOW") => :other_clause
    ("COMMIT", "DELETE", "ROWS") | (_, _, "ON" | "OF") => :other_clause
    else => :write
  }
}
