// Decides from a statement's text whether a blank's items can be shared among several statements.

import ./conjuncts { is_required_membership }
import ./dialect { Dialect }
import ./levels { Level, any_in_context, blank, bracket, outermost, value }
import ./words/set_operators { is_set_operator }

// What a blank that can be split is in its statement.
pub type Role = insert_values | membership

// `words` is a whole statement, with the blank in it once.
pub fn role_of(words: [Text], is_rows: Bool, dialect: Dialect) -> Role? {
  level = try outermost(words)
  own = try lone_statement(level.words, dialect)
  if has_inner_write(words) or any_in_context(level.words, combines_queries) { return none }
  match own {
    ["INSERT", ..] if is_rows and is_all_of_values(own) => :insert_values
    ["SELECT" | "UPDATE" | "DELETE", ..] => {
      where_at = try own.find("WHERE")
      rest = own[where_at + 1..]
      spans_rows = any_in_context(own[..where_at], is_distinct_or_top)
        or any_in_context(rest, groups_sorts_or_limits)
        or (dialect == :oracle and has_own_rownum(words))
      condition = Level { words: copy rest[..condition_size(rest)], inside: level.inside }
      if not spans_rows and is_required_membership(condition, dialect) { :membership } else { none }
    }
    else => none
  }
}

// The words from the statement's verb on, unless there's a second statement.
fn lone_statement(words: [Text], dialect: Dialect) -> [Text]? {
  start = try words.find_where(word => word != ";")
  end = 1 + try words.find_last_where(word => word != ";")
  verb_at = try words.find_where(
    word => word is "SELECT" | "INSERT" | "UPDATE" | "DELETE" | "MERGE" | "REPLACE"
  )
  if words[start..end].has(";") or not (verb_at == start or words[start] == "WITH") { return none }

  own = words[verb_at..end]
  has_another = any_in_context(own[1..], is_second_verb)
    or (dialect == :sql_server and has_sql_server_verb(own))
  if has_another { none } else { own }
}

fn is_second_verb(before: Str, word: Str, after: Str) -> Bool {
  match word {
    "SELECT" | "DELETE" => true
    "UPDATE" => before is not "FOR" | "KEY" | "DO"
    "INSERT" => after != bracket  // MySQL has a function of that name.
    else => false
  }
}

// SQL Server needs no semicolon before these, and reserves them.
const sql_server_verbs: [Str] = [
  "ALTER", "BACKUP", "BEGIN", "CHECKPOINT", "CLOSE", "COMMIT", "CREATE", "DBCC", "DEALLOCATE",
  "DECLARE", "DENY", "DROP", "EXEC", "EXECUTE", "GOTO", "GRANT", "IF", "KILL", "OPEN", "PRINT",
  "RAISERROR", "RESTORE", "RETURN", "REVERT", "REVOKE", "ROLLBACK", "SAVE", "TRUNCATE", "USE",
  "WAITFOR", "WHILE",
]

fn has_sql_server_verb(words: [Text]) -> Bool {
  words.any(word => sql_server_verbs.has(word))
    or words.count(word => word == "SET") > words.count(word => word == "UPDATE")
}

// Every batch would repeat a write that's in a WITH query.
fn has_inner_write(words: [Text]) -> Bool {
  var depth = 0
  for at, word in words {
    if word == "(" { depth += 1 } else if word == ")" { depth -= 1 } else { continue }
    if depth > 0
        and words[at + 1..] is ["UPDATE" | "DELETE", ..] | ["INSERT" | "MERGE", "INTO", ..] {
      return true
    }
  }

  false
}

fn combines_queries(_before: Str, word: Str, after: Str) -> Bool {
  is_set_operator(word, if after == bracket { "(" } else { after })
}

fn is_all_of_values(insert: [Text]) -> Bool {
  at = insert.find(blank) else return false
  insert[..at].last() == "VALUES" and match insert[at + 1..] {
    [] | ["ON", "CONFLICT" | "DUPLICATE", ..] | ["LOG", "ERRORS", ..] => true
    ["AS" | "OPTION" | "RETURN" | "RETURNING", ..] => true
    else => false
  }
}

fn is_distinct_or_top(before: Str, word: Str, after: Str) -> Bool {
  match word {
    "DISTINCT" => before is not "IS" | "NOT"
    "DISTINCTROW" | "UNIQUE" => true

    // Without a count after it, TOP is a name.
    "TOP" => after == bracket or after == value or after.bytes is ['0'..='9', ..]
    else => false
  }
}

fn groups_sorts_or_limits(_before: Str, word: Str, after: Str) -> Bool {
  word is "HAVING" | "QUALIFY" | "LIMIT" | "OFFSET" | "FETCH"
    or (word is "GROUP" | "ORDER" and after is "BY" | "SIBLINGS")
}

// Oracle's ROWNUM limits a query from inside any parentheses but a subquery's.
fn has_own_rownum(words: [Text]) -> Bool {
  var is_own = true, outer = List<Bool>()
  for word in words {
    match word {
      "(" => outer.push(is_own)
      ")" => is_own = outer.pop() else panic("the scanner has paired every parenthesis")
      "SELECT" => is_own = outer.is_empty()
      "ROWNUM" if is_own => return true
      else => {}
    }
  }

  false
}

// Ending a condition too soon would hide an OR, so a word that may be a name isn't enough.
fn condition_size(words: [Text]) -> Int {
  for at in 0..words.size {
    match words[at..] {
      ["RETURNING" | "RETURN" | "INTO", ..] | ["WINDOW", _, "AS", ..] => return at
      ["FOR", "UPDATE" | "SHARE" | "NO" | "KEY" | "READ" | "XML" | "JSON" | "BROWSE", ..] =>
        return at
      ["LOCK", "IN", "SHARE", ..] | ["LOG", "ERRORS", ..] => return at
      ["START", "WITH", ..] | ["CONNECT", "BY", ..] => return at
      ["OPTION", hints, ..] if hints == bracket => return at
      else => {}
    }
  }

  words.size
}
