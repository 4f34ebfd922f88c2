// Decides whether a blank is all of an `IN (…)` that every row of a condition has to meet.

import ./dialect { Dialect }
import ./levels { Level, any_in_context, blank, holder, outermost }

pub fn is_required_membership(take condition: Level, dialect: Dialect) -> Bool {
  loop {
    decreases condition.inside.size

    if condition.words.any(word => breaks_conjunction(word, dialect)) { return false }
    conjunct = conjunct_with_blank(condition.words, dialect)
    if conjunct.last() != holder { return false }
    if conjunct is [.., _, "IN", _] {
      return condition.inside == [blank] and is_operand(conjunct[..conjunct.size - 2])
    }

    // Anything else has to be only parentheses around more conditions.
    if conjunct.size > 1 { return false }
    condition = outermost(condition.inside) else return false
  }
}

// Each of these shows that the words aren't just conditions joined by AND.
table breaks_conjunction(word: Str, dialect: Dialect) -> Bool {
  "OR" or "XOR"           | _      => true
  "||"                    | :mysql => true
  "," or "SELECT" or "BY" | _      => true  // They're a row or a subquery.
  "THEN" or "END"         | _      => true  // They're in a CASE whose bounds weren't found.
  _                       | _      => false
}

// The words between the ANDs on each side of the blank, or the last such words if it isn't there.
fn conjunct_with_blank(words: [Text], dialect: Dialect) -> [Text] {
  var start = 0, open_betweens = 0
  for at, word in words {
    if word == "BETWEEN" { open_betweens += 1 }
    if not (word == "AND" or (word == "&&" and dialect == :mysql)) { continue }
    if open_betweens > 0 {
      open_betweens -= 1
    } else if words[start..at].has(holder) {
      return words[start..at]
    } else {
      start = at + 1
    }
  }

  words[start..]
}

// Whether an IN after these words takes all of them for its left side.
fn is_operand(words: [Text]) -> Bool { not any_in_context(words, is_comparison) }

fn is_comparison(before: Str, word: Str, after: Str) -> Bool {
  match word {
    "=" | "<" | ">" | "!" | "NOT" | "IS" | "IN" | "LIKE" | "BETWEEN" => true

    // These can be columns' names too.
    "ILIKE" | "SIMILAR" | "REGEXP" | "RLIKE" | "GLOB" | "MATCH" => before != "" and after != ""
    else => false
  }
}
