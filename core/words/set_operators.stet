// UNION and its kin. MINUS is Oracle's EXCEPT, but elsewhere it can name a column or a table. So a
// rule counts it only if it has some way to tell the two apart, or if a mistake is harmless.

// These are keywords wherever they stand. The check on remains knows only these, since taking a
// `minus` after a gap for the keyword could refuse a good statement.
pub const reserved_set_operators: [Str] = ["UNION", "INTERSECT", "EXCEPT"]

// For a rule that goes on to ask whether the word is a name, as `ends_condition` does.
pub const set_operators: [Str] = reserved_set_operators + ["MINUS"]

// These only remove rows, so one that drops out is a lost filter. Taking a name for MINUS here only
// makes the check on writes stricter.
pub const narrowing_set_operators: [Str] = ["INTERSECT", "EXCEPT", "MINUS"]

// This adds rows, so the filters of a query that drops out with it were never the statement's.
pub const widening_set_operators: [Str] = ["UNION"]

// For code that stays, where the `next` word shows whether a query follows. Both are in capitals.
pub fn is_set_operator(word: Str, next: Str) -> Bool {
  reserved_set_operators.has(word) or (word == "MINUS" and next is "SELECT" | "ALL" | "(")
}
