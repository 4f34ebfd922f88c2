// Why fragments that each scan well don't make a statement. A Text is the name of a blank, a
// keyword in capitals or a comma.

import ./words/set_operators { reserved_set_operators }

pub type Refusal =
  | unbound_blank(Text)
  | unused_binding(Text)
  | duplicate_binding(Text)
  | empty_blank(Text)
  | bad_row(Text, Int)  // The row's number counts from 1.
  | nothing_to_set
  | empty_statement
  | unfiltered_write
  | unplaced_filter
  | stray_keyword(Text)
  | unsplittable(Text)
  | too_many_values(Int, Int)  // The count, and then the limit.

pub Refusal is Shown {
  fn text(self) -> Text {
    match self {
      :unbound_blank(name) => "nothing is bound to :{name}"
      :unused_binding(name) => "{name} is bound, but its fragment has no :{name}"
      :duplicate_binding(name) => ":{name} is bound twice in one fragment"
      :empty_blank(name) =>
        ":{name} is empty, so bind it as optional, or to a clause with its keyword"
      :bad_row(name, row) => "row {row} of :{name} is empty, or differs in width from the first"
      :nothing_to_set => "every assignment after SET has dropped out"
      :empty_statement => "the statement is empty, or all of it has dropped out"
      :unfiltered_write => "an UPDATE or DELETE has no filter left, which needs allow_unfiltered"
      :unplaced_filter => "a filter follows an absent fragment, which leaves its place unclear"
      :stray_keyword("BETWEEN") => "a bound of a BETWEEN has dropped out"
      :stray_keyword(",") => "what was on one side of a comma has dropped out"
      :stray_keyword("INSERT") => "the VALUES of an INSERT have dropped out"
      :stray_keyword(keyword) if keyword == "RETURNING" or reserved_set_operators.has(keyword) =>
        "the start of the query or write before {keyword} has dropped out"
      :stray_keyword(keyword) if keyword.ends_with(" BY") =>
        "everything after {keyword} has dropped out"
      :stray_keyword(keyword) => "the condition after {keyword} has dropped out"
      :unsplittable(name) => ":{name} can't be split into batches in this statement"
      :too_many_values(count, limit) => "the statement has {count} values, and the limit is {limit}"
    }
  }
}
