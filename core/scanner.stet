// Splits a fragment's text into tokens, reading strings and comments as its database would.

import ./dialect { Dialect }

// `quoted` is a string or a quoted name, and `word` is a keyword, a plain name or a number.
pub type Kind = space | comment | quoted | word | symbol | blank

pub data Token { kind: Kind, text: Text }

pub fn Token.is_code(self) -> Bool { @kind is not :space | :comment }

// Whether this is the given keyword or symbol. A quoted one isn't, since it has its quotes.
pub fn Token.spells(self, text: Str) -> Bool { @text.equals_no_case_ascii(text) }

pub fn Token.blank_name(self) -> Text? {
  if @kind == :blank { @text.trim_prefix(":") } else { none }
}

// Each of these could change the meaning of the fragments around the one that has it.
pub table Flaw         | message: Str {
  unclosed_quote       | "a string or quoted name isn't closed"
  unclosed_comment     | "a comment isn't closed"
  unpaired_parenthesis | "a parenthesis has no partner in its fragment"
  native_placeholder   | "a placeholder would take another's value, and should be a :name"
  executable_comment   | "the server's version decides whether a comment is run"
}

// `at` counts bytes from the start of `text`, which is the fragment's.
pub data BadSql { flaw: Flaw, text: Text, at: Int }

pub BadSql is Shown {
  fn text(self) -> Text { "{@flaw.message}, at byte {@at} of: {@text}" }
}

pub fn scan(text: Str, dialect: Dialect) -> List<Token> fails BadSql {
  claim if succeeds { result.flat_map(token => token.text.bytes) == text.bytes }
  claim terminates

  var tokens = List<Token>(), unpaired = List<Int>(), at = 0
  while at < text.size {
    (kind, size) = first_token(
      text.bytes[at..],
      dialect,
      at > 0 and is_word_byte(text[at - 1]),
    ) catch flaw {
      fail BadSql { flaw, text, at }
    }

    if text[at] == '(' { unpaired.push(at) }
    if text[at] == ')' and unpaired.pop() is none {
      fail BadSql { flaw: :unpaired_parenthesis, text, at }
    }

    tokens.push(Token { kind, text: text[at..at + size] })
    at += size
  }

  if unpaired.last() is some(open) { fail BadSql { flaw: :unpaired_parenthesis, text, at: open } }
  tokens
}

// Returns the kind and the size of the token that `rest` starts with.
fn first_token(rest: [u8], dialect: Dialect, follows_word: Bool) -> (Kind, Int) fails Flaw {
  require rest.size > 0

  claim if succeeds { 0 < result.1 <= rest.size }

  if rest[0].is_space() {
    return (:space, rest.find_where(b => not b.is_space()) else rest.size)
  }

  if comment_size(rest, dialect) is some(size) { return (:comment, size) }
  if quoted_size(rest, dialect) is some(size) { return (:quoted, size) }
  if is_native_placeholder(rest, dialect) { fail :native_placeholder }
  if is_word_byte(rest[0]) { return (:word, word_size(rest)) }

  // Neither the cast in `x::int` nor the slice in `xs[low:high]` is a blank.
  if rest.starts_with("::") { return (:symbol, 2) }
  is_slice = follows_word and dialect == :postgres
  if rest is [':', next, ..] and starts_name(next) and not is_slice {
    return (:blank, 1 + word_size(rest[1..]))
  }

  (:symbol, 1)
}

// Every database here allows characters beyond ASCII in a name.
fn starts_name(b: u8) -> Bool { b.is_letter() or b == '_' or b >= 0x80 }

fn is_word_byte(b: u8) -> Bool { starts_name(b) or b.is_digit() or b == '$' }

fn word_size(rest: [u8]) -> Int { rest.find_where(b => not is_word_byte(b)) else rest.size }

fn is_native_placeholder(rest: [u8], dialect: Dialect) -> Bool {
  match (dialect, rest) {
    (:postgres, ['$', '0'..='9', ..]) => true
    (:mysql | :sqlite, ['?', ..]) => true
    (:sqlite, ['$' | '@' | '#', next, ..]) => is_word_byte(next)
    (:sqlite | :oracle, [':', '0'..='9', ..]) => true
    (:sql_server, ['@', 'p' | 'P', '0'..='9', ..]) => {
      suffix = rest[2..]
      suffix[..word_size(suffix)].all(b => b.is_digit())
    }
    else => false
  }
}

fn comment_size(rest: [u8], dialect: Dialect) -> Int? fails Flaw {
  match (dialect, rest) {
    (:mysql, ['-', '-', next, ..]) if next > ' ' and next != 0x7f => none  // As in `5--1`.
    (:postgres, ['-', '-', ..]) => rest.find_where(b => b is '\n' | '\r') else rest.size
    (_, ['-', '-', ..]) | (:mysql, ['#', ..]) => rest.find_or_end('\n')
    (:mysql, ['/', '*', '!', ..] | ['/', '*', 'M', '!', ..]) => fail :executable_comment
    (_, ['/', '*', ..]) => block_comment_size(rest, dialect.nests_comments)
    else => none
  }
}

fn block_comment_size(rest: [u8], nests: Bool) -> Int fails Flaw {
  var depth = 1, at = 2
  while at < rest.size {
    if rest[at..].starts_with("*/") {
      at += 2
      depth -= 1
      if depth == 0 { return at }
    } else if nests and rest[at..].starts_with("/*") {
      at += 2
      depth += 1
    } else {
      at += 1
    }
  }

  fail :unclosed_comment
}

// How a closing quote is written inside a string. Where a backslash does it, so does doubling.
type Escape = unescaped | doubling | backslash

fn quoted_size(rest: [u8], dialect: Dialect) -> Int? fails Flaw {
  match (dialect, rest) {
    (:mysql, ['\'' | '"', ..]) => end_of_quote(rest, 1, rest[0], :backslash)
    (_, ['\'' | '"', ..]) => end_of_quote(rest, 1, rest[0], :doubling)
    (:mysql | :sqlite, ['`', ..]) => end_of_quote(rest, 1, '`', :doubling)
    (:sqlite, ['[', ..]) => end_of_quote(rest, 1, ']', :unescaped)
    (:sql_server, ['[', ..]) => end_of_quote(rest, 1, ']', :doubling)
    (:postgres, ['e' | 'E', '\'', ..]) => escape_string_size(rest)
    (:postgres, ['$', ..]) => dollar_quote_size(rest)
    (:oracle, ['q' | 'Q', '\'', _, ..]) => 2 + oracle_quote_size(rest[2..])
    (:oracle, ['n' | 'N', 'q' | 'Q', '\'', _, ..]) => 3 + oracle_quote_size(rest[3..])
    else => none
  }
}

fn end_of_quote(rest: [u8], start: Size, quote: u8, escape: Escape) -> Int fails Flaw {
  var at: Int = start
  while at < rest.size {
    if rest[at] == quote {
      if escape == :unescaped or rest.get(at + 1) != quote { return at + 1 }
      at += 2
    } else {
      at += if rest[at] == '\\' and escape == :backslash { 2 } else { 1 }
    }
  }

  fail :unclosed_quote
}

// Measures Postgres's `E'…'`, with the strings on later lines that continue it and share its
// escapes.
fn escape_string_size(rest: [u8]) -> Int fails Flaw {
  var end = end_of_quote(rest, 2, '\'', :backslash)
  while continuation(rest[end..]) is some(distance) {
    end = end_of_quote(rest, end + distance + 1, '\'', :backslash)
  }

  end
}

// The position of a quote on a later line, if only spaces and line comments come before it.
fn continuation(rest: [u8]) -> Int? {
  var is_later_line = false, is_in_comment = false
  for at, b in rest {
    if b is '\n' | '\r' { (is_later_line, is_in_comment) = (true, false) }
    if rest[at..].starts_with("--") { is_in_comment = true }
    if is_in_comment or b.is_space() { continue }
    return if b == '\'' and is_later_line { at } else { none }
  }

  none
}

// Measures Postgres's `$tag$…$tag$`, whose tag may be empty.
fn dollar_quote_size(rest: [u8]) -> Int? fails Flaw {
  require rest.size > 0

  tag_size = try rest[1..].find_where(b => b == '$' or not is_word_byte(b))
  if rest[1 + tag_size] != '$' { return none }
  end_of(rest, tag_size + 2, rest[..tag_size + 2])
}

// Measures the `[…]'` of Oracle's `q'[…]'`, where any character can stand for the brackets.
fn oracle_quote_size(rest: [u8]) -> Int fails Flaw {
  require rest.size > 0

  match rest[0] {
    '[' => end_of(rest, 1, "]'")
    '(' => end_of(rest, 1, ")'")
    '{' => end_of(rest, 1, "}'")
    '<' => end_of(rest, 1, ">'")
    else => {
      char_size = 1 + (rest[1..].find_where(b => b is not 0x80..=0xbf) else fail :unclosed_quote)
      end_of(rest, char_size, concat([rest[..char_size], "'"]))
    }
  }
}

fn end_of(rest: [u8], start: Int, closer: [u8]) -> Int fails Flaw {
  require 0 <= start <= rest.size

  distance = rest[start..].find_bytes(closer) else fail :unclosed_quote
  start + distance + closer.size
}
