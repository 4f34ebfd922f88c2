// Reads a statement as words, one level of brackets at a time, to show where one blank is in it.

import ./piece { Piece }
import ./words/names { is_surely_name }

// No piece is spelled as any of these, since they have small letters.
pub const blank: Str = "blank"
pub const value: Str = "value"
pub const name: Str = "name"        // A word that's no keyword here, however it's spelled.
pub const holder: Str = "(blank)"   // Parentheses with the blank somewhere in them.
pub const bracket: Str = "(other)"  // Any other parentheses, square brackets or CASE.

// `words` has one word for each bracket, and `inside` is what its holder has.
pub data Level { words: List<Text>, inside: List<Text> }

// The code in capitals, with one word for the pieces from `start` to `end`.
pub fn words_around(pieces: [Piece], start: Int, end: Int) -> List<Text> {
  var words = List<Text>()
  for at, piece in pieces {
    if at == start { words.push(blank) }
    if start <= at < end or not piece.is_code() { continue }
    word: Text = if piece is :value(_) {
      value
    } else if is_surely_name(pieces, at) {
      name
    } else {
      piece.capitals()
    }

    if words.last() is some(last) and make_one_operator(last, word) {
      words[words.size - 1].add(word)
    } else {
      words.push(word)
    }
  }

  words
}

// The scanner gives `::` and MySQL's `&&` and `||` as one token each, and other operators a
// character at a time. These are joined up again, since their characters mean something else alone.
table make_one_operator(first: Str, second: Str) -> Bool {
  "-" or "->" or "#" or "#>" or ">" | ">" => true
  "<" or "|" or "&"                 | _   => second == first
  _                                 | _   => false
}

// Returns none if a bracket isn't closed, since that would hide the rest.
pub fn outermost(words: [Text]) -> Level? {
  var level = Level { words: [], inside: [] }, closers = List<Text>(), start = 0
  for at, word in words {
    if closer_of(word) is some(closer) {
      if closers.is_empty() { start = at + 1 }
      closers.push(closer)
    } else if closers.is_empty() {
      level.words.push(word)
    } else if closers.last() == word {
      _ = closers.pop()
      if not closers.is_empty() { continue }
      is_holder = word == ")" and words[start..at].has(blank)
      level.words.push(if is_holder { holder } else { bracket })
      if is_holder { level.inside = copy words[start..at] }
    }
  }

  if closers.is_empty() { level } else { none }
}

table closer_of(word: Str) -> Str? {
  "("    => ")"
  "["    => "]"
  "CASE" => "END"
  else   => none
}

// Tests each word with the ones before and after it, which are empty at the ends.
pub fn any_in_context(words: [Text], test: fn(Str, Str, Str) -> Bool) -> Bool {
  for at, word in words {
    if test(words.get(at - 1) else "", word, words.get(at + 1) else "") { return true }
  }

  false
}
