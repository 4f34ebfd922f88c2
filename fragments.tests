const phrases: [Str] = [
  " ", "\n", ",", ";", "-", "/", "*", "e", "1", "é", "(a, b)", "(:x)", ":x ", "'s'", "-- c", " IN ",
  " NOT ", " OR ", " DELETE ", " SET ", " WHERE ",
]

fn jumble(picks: [u8], take binding: Binding<Int>) -> Fragment<Int> {
  text = ":x " + picks.map(pick => phrases[Int(pick) % phrases.size]).join("")
  Fragment { node: :text(text, [binding.inner]) }
}

test "however fragments meet, no placeholder ends up in a string or a comment" (
  outer: List<u8>,
  inner: List<u8>,
  items: List<Int>,
) {
  part = jumble(inner, list("x", items.first_items(2)))
  whole = commas([jumble(outer, nested("x", part)), any_of([part, part])])
  statement = whole.render(:oracle) catch _ { return }

  // As blanks, Oracle's placeholders can be scanned again.
  tokens = scanner.scan(statement.text.replace(":", ":p"), :oracle)
  expect tokens.filter_map(token => token.blank_name())
    == List.filled_by(statement.values.size, at => "p{at + 1}")
}
