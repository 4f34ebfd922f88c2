import system { FakeLog, FakeStdout }

test "the demo prints four statements and a refusal" {
  var stdout = FakeStdout.new()
  code = with Console = edit stdout, Log = FakeLog.new() { main() }
  expect code == 0
  expect stdout.out.utf8_lossy() == """
    SELECT title FROM books WHERE ((author = $1) AND (shelf IN ($2, $3))) ORDER BY title LIMIT $4
      [text("O'Brien"), number(3), number(4), number(20)]
    SELECT title FROM books ORDER BY title LIMIT $1
      [number(20)]
    SELECT title FROM books WHERE (shelf IN ()) ORDER BY title LIMIT ?
      [number(20)]
    UPDATE books SET cents = ? WHERE ((author = ?) AND (shelf IN (?, ?)))
      [number(950), text("O'Brien"), number(3), number(4)]
    refused: an UPDATE or DELETE has no filter left, which needs allow_unfiltered

    """
}
