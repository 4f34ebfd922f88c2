// Draws chains of filters, puts them beside an AND or a NOT, and compares the rows that the
// statement chooses with those of the chain that has no absent filters, in parentheses.

import fragments { Fragment, clause, nested, optional_nested, sequence, sql }
import ./helpers { absent }

// The table has a row for each way that its five columns can be true or false. A set of rows is a
// number, with a bit for each.
table rows_with(column: Str) -> u32 {
  "a"  => 0xaaaa_aaaa
  "b"  => 0xcccc_cccc
  "c"  => 0xf0f0_f0f0
  "d"  => 0xff00_ff00
  "e"  => 0xffff_0000
  else => panic("{column} isn't a column")
}

// The loosest comes first.
const precedence: [Str] = ["OR", "XOR", "AND"]

fn rows_chosen(condition: Str) -> u32 {
  rows_of(condition.replace("(", " ( ").replace(")", " ) ").words().list())
}

fn rows_of(words: [Str]) -> u32 {
  for link in precedence {
    var depth = 0
    for at, word in words {
      depth += Int(word == "(") - Int(word == ")")
      if depth > 0 or word != link { continue }
      (left, right) = (rows_of(words[..at]), rows_of(words[at + 1..]))
      return match link {
        "OR" => left | right
        "XOR" => left ^ right
        else => left & right
      }
    }
  }

  match words {
    [column] => rows_with(column)
    ["NOT", ..] => ~rows_of(words[1..])
    ["(", .., ")"] => rows_of(words[1..words.size - 1])
    else => panic("{words} isn't a condition")
  }
}

table Link | word: Literal | leading: Literal | trailing: Literal | both: Literal {
  all      | "AND"         | "AND :x"         | ":x AND"          | "AND :x AND"
  either   | "OR"          | "OR :x"          | ":x OR"           | "OR :x OR"
  just_one | "XOR"         | "XOR :x"         | ":x XOR"          | "XOR :x XOR"
}

// Where the word between two filters that stay is written.
type Way = alone | after_absent(Link) | before_absent(Link) | around_absent | around_two_absent

data Step { link: Link, way: Way, is_remarked: Bool, is_nested: Bool }

fn Step.fragment(self) -> Fragment<Int> {
  word = sql<Int>(@link.word)
  var parts: List<Fragment<Int>> = match @way {
    :alone => [word]
    :after_absent(other) => [absent(other.leading), word]
    :before_absent(other) => [word, absent(other.trailing)]
    :around_absent => [absent(@link.both)]
    :around_two_absent => [clause(@link.word, absent(":x")), absent(@link.both)]
  }

  if @is_remarked { parts.push(sql("/* why */")) }
  if @is_nested { sql(":f", [nested("f", sequence(parts))]) } else { sequence(parts) }
}

type Steps = List<Step> where it.size <= 3

data Chain { lost_first: Link?, steps: Steps, lost_last: Link? }

const later_columns: [Literal] = ["b", "c", "d"]

fn Chain.fragment(self) -> Fragment<Int> {
  var parts = List<Fragment<Int>>()
  if @lost_first is some(link) { parts.push(absent(link.trailing)) }
  parts.push(sql("a"))
  for at, step in @steps { parts.append([step.fragment(), sql(later_columns[at])]) }
  if @lost_last is some(link) { parts.push(absent(link.leading)) }
  sequence(parts)
}

// The model.
fn Chain.without_absent(self) -> Text {
  var text = "a"
  for at, step in @steps { text.add(" {step.link.word} {later_columns[at]}") }
  text
}

test "a nested chain chooses the same rows as if its absent filters had never been written" (
  chain: Chain,
) {
  f = chain.fragment()
  alone = sql(":f", [optional_nested("f", f)])

  // Absent filters in a row are refused if they have an AND on one side and an OR on the other.
  middle = sql(":f", [nested("f", Chain { ..chain, lost_first: none, lost_last: none }.fragment())])
  (whole, meaning): (Fragment<Int>, Str) = each(
    (sql("WHERE e AND :f", [nested("f", f)]), "e AND (f)"),
    (sql("WHERE :f AND e", [nested("f", f)]), "(f) AND e"),
    (sql("WHERE NOT :f", [nested("f", f)]), "NOT (f)"),
    (sql("WHERE e OR NOT :f AND e", [nested("f", alone)]), "e OR NOT (f) AND e"),
    (sql("WHERE NOT :f OR e", [nested("f", alone)]), "NOT (f) OR e"),
    (sql(":f AND e", [nested("f", sequence([sql("WHERE"), f]))]), "(f) AND e"),
    (sequence([sql("WHERE e"), absent("AND :x AND"), middle]), "e AND (f)"),
    (sequence([sql("WHERE"), middle, absent("AND :x AND"), sql("e")]), "(f) AND e"),
    (sequence([clause("WHERE", f), sql("AND e")]), "(f) AND e"),
    (sequence([sql("WHERE e"), clause("AND NOT", f)]), "e AND NOT (f)"),
  )

  text = whole.render(:mysql).text.replace("/* why */", "")
  expect rows_chosen(text.trim_prefix("WHERE"))
    == rows_chosen(meaning.replace("f", chain.without_absent()))
}
