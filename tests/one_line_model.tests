// Draws texts with all kinds of space, and compares their one line with a model's. That starts from
// the ordinary statement's text, so it knows nothing of where fragments met or dropped out.

import fragments {
  Binding, Dialect, Fragment, drawn_sql, nested, optional_list, optional_nested, sequence,
}
import /core/scanner { continuation, scan }
import ./helpers { Picks }

const spaced_phrases: [Str] = [
  " ",
  "\t",
  "\n  ",
  "\r",
  "\r\n",
  ":x\n",
  " :x ",
  "(\n:x )",
  "-",
  ",",
  "b+1",
  "'s  t'",
  "\n'\n'",
  `"n  m"`,
  "-- c  d",
  "# e ",
  "/* f\n */",
  " IN ",
  "\nAND ",
  "DELETE\n",
  " WHERE\t",
]

fn spaced(picks: [u8], take binding: Binding<Int>) -> Fragment<Int> {
  text = picks.map(pick => spaced_phrases[Int(pick) % spaced_phrases.size]).join("")
  drawn_sql(text, if text.contains(":x") { [binding] } else { [] })
}

// The model. `text` has words in place of its placeholders.
fn with_single_spaces(text: Str, dialect: Dialect) -> Text {
  tokens = scan(text, dialect)
  var line = "", start = 0
  for at, token in tokens {
    if token.kind != :space {
      line.add(token.text)
    } else if 0 < at < tokens.size - 1 {
      before = tokens[at - 1]
      would_swallow = before.kind == :comment and scan("{before.text} a", dialect).size == 1
      is_continued = dialect == :postgres
        and before.kind == :quoted
        and before.text.starts_with("'")
        and continuation(text.bytes, start) == start + token.text.size
      line.add(if would_swallow or is_continued { "\n" } else { " " })
    }

    start += token.text.size
  }

  line
}

fn scannable(text: Str) -> Text {
  text.replace("$", "n").replace("?", "n").replace("@", "n").replace(":", "n")
}

test "one line has the ordinary text with single spaces, and the same values or refusal" (
  picks: [Picks; 3],
  items: List<Int>?,
  allow_unfiltered: Bool,
) {
  dialect = each(Dialect.all)
  part = sequence([spaced(picks[0], optional_list("x", items))])
  whole =
    sequence([spaced(picks[1], nested("x", part)), spaced(picks[2], optional_nested("x", part))])
  ordinary = whole.render(dialect, allow_unfiltered, 4) catch why {
    refusal = (whole.render(dialect, allow_unfiltered, 4, one_line: true).text) catch e { "{e}" }
    expect refusal == "{why}"
    return
  }

  compact = whole.render(dialect, allow_unfiltered, 4, one_line: true)
  expect compact.values == ordinary.values
  expect scannable(compact.text) == with_single_spaces(scannable(ordinary.text), dialect)
  expect compact.text.words().list() == ordinary.text.words().list()
}
