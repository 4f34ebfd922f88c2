// Splits a fragment's text into tokens, reading strings and comments as its database would.

import ./dialect { Dialect }
import ./lexical {
  comment_opening, in_block, in_delimiters, in_escape_string, in_quotes, next_part, opening,
  quote_opening, up_to,
}

// `quoted` is a string or a quoted name, and `word` is a keyword, a plain name or a number.
pub type Kind = space | comment | quoted | word | symbol | blank

pub data Token { kind: Kind, text: Text }

pub fn Token.is_code(self) -> Bool { @kind is not :space | :comment }

// Whether this is the given keyword or symbol.
pub fn Token.spells(self, text: Str) -> Bool {
  @kind is :word | :symbol and @text.equals_no_case_ascii(text)
}

pub fn Token.blank_name(self) -> Text? {
  claim (result is not none) == (@kind == :blank)
  claim if result is some(name) and @text.starts_with(":") { name.bytes == @text.bytes[1..] }

  if @kind == :blank { @text.trim_prefix(":") } else { none }
}

// Each of these could change the meaning of the fragments around the one that has it.
pub table Flaw         | message: Str {
  unclosed_quote       | "a string or quoted name isn't closed"
  unclosed_comment     | "a comment isn't closed"
  unpaired_parenthesis | "a parenthesis has no partner in its fragment"
  native_placeholder   | "a placeholder would take another's value, and should be a :name"
  executable_comment   | "the server's version decides whether a comment is run"
}

// `at` counts bytes from the start of `text`, which is the fragment's.
pub data BadSql { flaw: Flaw, text: Text, at: Int }

pub BadSql is Shown {
  fn text(self) -> Text { "{@flaw.message}, at byte {@at} of: {@text}" }
}

pub fn scan(text: Str, dialect: Dialect) -> List<Token> fails BadSql {
  claim if succeeds { result.flat_map(token => token.text.bytes) == text.bytes }
  claim terminates

  // Strings and comments begin and end where the database has them do so.
  claim if succeeds { are_read_rightly(result, text.bytes, text.size, dialect) }
  claim if fails e and e.flaw is :unclosed_quote | :unclosed_comment {
    0 <= e.at < text.size and opening(text.bytes[e.at..], dialect) is :unclosed
  }

  var tokens = List<Token>(), unpaired = List<Int>(), at = 0
  while at < text.size {
    (kind, size) = first_token(
      text.bytes[at..],
      dialect,
      at > 0 and is_word_byte(text[at - 1]),
    ) catch flaw {
      fail BadSql { flaw, text, at }
    }

    if text[at] == '(' { unpaired.push(at) }
    if text[at] == ')' and unpaired.pop() is none {
      fail BadSql { flaw: :unpaired_parenthesis, text, at }
    }

    tokens.push(Token { kind, text: text[at..at + size] })
    at += size
  }

  if unpaired.last() is some(open) { fail BadSql { flaw: :unpaired_parenthesis, text, at: open } }
  tokens
}

// Returns the kind and the size of the token that `rest` starts with.
fn first_token(rest: [u8], dialect: Dialect, follows_word: Bool) -> (Kind, Int) fails Flaw {
  require rest.size > 0

  claim if succeeds { 0 < result.1 <= rest.size }
  claim if succeeds and result.0 == :blank { rest[0] == ':' and result.1 > 1 }
  claim if succeeds { is_read_rightly(result.0, result.1, rest, dialect) }
  claim if opening(rest, dialect) is not :unclosed {
    not fails :unclosed_quote and not fails :unclosed_comment
  }

  if rest[0].is_space() {
    return (:space, rest.find_where(b => not b.is_space()) else rest.size)
  }

  if comment_size(rest, dialect) is some(size) { return (:comment, size) }
  if quoted_size(rest, dialect) is some(size) { return (:quoted, size) }
  if is_native_placeholder(rest, dialect) { fail :native_placeholder }
  if is_word_byte(rest[0]) {
    size = word_size(rest)
    return (:word, if ends_in_point(rest[..size], rest[size..]) { size + 1 } else { size })
  }

  // Only MySQL links conditions with these, so only there is each a token.
  if dialect == :mysql and rest is ['&', '&', ..] | ['|', '|', ..] { return (:symbol, 2) }

  // Neither the cast in `x::int` nor the slice in `xs[low:high]` is a blank.
  if rest.starts_with("::") { return (:symbol, 2) }
  is_slice = follows_word and dialect == :postgres
  if rest is [':', next, ..] and starts_name(next) and not is_slice {
    return (:blank, 1 + word_size(rest[1..]))
  }

  (:symbol, 1)
}

// Every database here allows characters beyond ASCII in a name.
fn starts_name(b: u8) -> Bool { b.is_letter() or b == '_' or b >= 0x80 }

fn is_word_byte(b: u8) -> Bool { starts_name(b) or b.is_digit() or b == '$' }

fn word_size(rest: [u8]) -> Int { rest.find_where(b => not is_word_byte(b)) else rest.size }

// The point of `0.` is part of the number, or it would qualify the next word as `t.` does.
fn ends_in_point(word: [u8], after: [u8]) -> Bool {
  goes_on = after is [_, '0'..='9', ..] | [_, 'e' | 'E', '0'..='9' | '+' | '-', ..]
  after is ['.', ..]
    and not goes_on
    and word is ['0'..='9', ..]
    and word.all(b => b.is_digit() or b == '_')
}

fn is_native_placeholder(rest: [u8], dialect: Dialect) -> Bool {
  match (dialect, rest) {
    (:postgres, ['$', '0'..='9', ..]) => true
    (:mysql | :sqlite, ['?', ..]) => true
    (:sqlite, ['$' | '@' | '#', next, ..]) => is_word_byte(next)
    (:sqlite | :oracle, [':', '0'..='9', ..]) => true
    (:sql_server, ['@', 'p' | 'P', '0'..='9', ..]) => {
      suffix = rest[2..]
      suffix[..word_size(suffix)].all(b => b.is_digit())
    }
    else => false
  }
}

fn comment_size(rest: [u8], dialect: Dialect) -> Int? fails Flaw {
  spec expected = comment_opening(rest, dialect)

  claim if fails {
    fails :executable_comment or expected is :unclosed
  } else if result is some(size) {
    expected == :comment(size)
  } else {
    expected is :code
  }

  match (dialect, rest) {
    (:mysql, ['-', '-', next, ..]) if next > ' ' and next != 0x7f => none  // As in `5--1`.
    (:postgres, ['-', '-', ..]) => rest.find_where(b => b is '\n' | '\r') else rest.size
    (_, ['-', '-', ..]) | (:mysql, ['#', ..]) => rest.find_or_end('\n')
    (:mysql, ['/', '*', '!', ..] | ['/', '*', 'M', '!', ..]) => fail :executable_comment
    (_, ['/', '*', ..]) => block_comment_size(rest, dialect.nests_comments)
    else => none
  }
}

fn block_comment_size(rest: [u8], nests: Bool) -> Int fails Flaw {
  claim in_block(rest, 2, 1, nests) == if fails { :unclosed } else { :comment(result) }

  var depth = 1, at = 2
  while at < rest.size {
    invariant in_block(rest, at, depth, nests) == in_block(rest, 2, 1, nests)

    if rest[at..].starts_with("*/") {
      at += 2
      depth -= 1
      if depth == 0 { return at }
    } else if nests and rest[at..].starts_with("/*") {
      at += 2
      depth += 1
    } else {
      at += 1
    }
  }

  fail :unclosed_comment
}

// How a closing quote is written inside a string. Where a backslash does it, so does doubling.
type Escape = doubling | backslash

fn quoted_size(rest: [u8], dialect: Dialect) -> Int? fails Flaw {
  claim quote_opening(rest, dialect)
    == if fails { :unclosed } else if result is some(size) { :quoted(size) } else { :code }

  match (dialect, rest) {
    (:mysql, ['\'' | '"', ..]) => end_of_quote(rest, 1, rest[0], :backslash)
    (_, ['\'' | '"', ..]) => end_of_quote(rest, 1, rest[0], :doubling)
    (:mysql | :sqlite, ['`', ..]) => end_of_quote(rest, 1, '`', :doubling)
    (:sqlite, ['[', ..]) => end_of(rest, 1, "]")
    (:sql_server, ['[', ..]) => end_of_quote(rest, 1, ']', :doubling)
    (:postgres, ['e' | 'E', '\'', ..]) => escape_string_size(rest)
    (:postgres, ['$', ..]) => dollar_quote_size(rest)
    (:oracle, ['q' | 'Q', '\'', _, ..]) => end_of_oracle_quote(rest, 2)
    (:oracle, ['n' | 'N', 'q' | 'Q', '\'', _, ..]) => end_of_oracle_quote(rest, 3)
    else => none
  }
}

fn end_of_quote(rest: [u8], start: Size, quote: u8, escape: Escape) -> Int fails Flaw {
  spec expected = in_quotes(rest, start, quote, escape == :backslash)

  claim expected == if fails { :unclosed } else { :quoted(result) }

  var at: Int = start
  while at < rest.size {
    if rest[at] == quote {
      if rest.get(at + 1) != quote { return at + 1 }
      at += 2
    } else {
      at += if rest[at] == '\\' and escape == :backslash { 2 } else { 1 }
    }
  }

  fail :unclosed_quote
}

// Measures Postgres's `E'…'`, with the strings on later lines that continue it and share its
// escapes.
fn escape_string_size(rest: [u8]) -> Int fails Flaw {
  claim in_escape_string(rest, 2) == if fails { :unclosed } else { :quoted(result) }

  var start: Size = 2
  loop {
    decreases max(rest.size - start, 0)

    end = end_of_quote(rest, start, '\'', :backslash)
    start = 1 + (continuation(rest, end) else return end)
  }
}

// The position of a quote on a later line, if only spaces and line comments come before it.
pub fn continuation(rest: [u8], start: Size) -> Int? {
  claim result == next_part(rest, start, false, false)

  var is_later_line = false, is_in_comment = false
  for at in start..rest.size {
    b = rest[at]
    if b is '\n' | '\r' { (is_later_line, is_in_comment) = (true, false) }
    if rest[at..].starts_with("--") { is_in_comment = true }
    if is_in_comment or b.is_space() { continue }
    return if b == '\'' and is_later_line { at } else { none }
  }

  none
}

// Measures Postgres's `$tag$…$tag$`, whose tag may be empty.
fn dollar_quote_size(rest: [u8]) -> Int? fails Flaw {
  require rest.size > 0

  tag_size = try rest[1..].find_where(b => b == '$' or not is_word_byte(b))
  if rest[1 + tag_size] != '$' { return none }
  end_of(rest, tag_size + 2, rest[..tag_size + 2])
}

// `at` is the `[` of Oracle's `q'[…]'`, where any character can stand for the brackets.
fn end_of_oracle_quote(rest: [u8], at: Int) -> Int fails Flaw {
  require 0 <= at < rest.size

  claim in_delimiters(rest, at) == if fails { :unclosed } else { :quoted(result) }

  match rest[at] {
    '[' => end_of(rest, at + 1, "]'")
    '(' => end_of(rest, at + 1, ")'")
    '{' => end_of(rest, at + 1, "}'")
    '<' => end_of(rest, at + 1, ">'")
    else => {
      size = 1 + (rest[at + 1..].find_where(b => b is not 0x80..=0xbf) else fail :unclosed_quote)
      end_of(rest, at + size, concat([rest[at..at + size], "'"]))
    }
  }
}

fn end_of(rest: [u8], start: Int, closer: [u8]) -> Int fails Flaw {
  require 0 <= start <= rest.size

  claim up_to(rest, start, closer) == if fails { :unclosed } else { :quoted(result) }

  distance = rest[start..].find_bytes(closer) else fail :unclosed_quote
  start + distance + closer.size
}

// The tokens run from the start of `text` to `end`.
spec fn are_read_rightly(tokens: [Token], text: [u8], end: Int, dialect: Dialect) -> Bool {
  last = tokens.last() else return end == 0
  start = end - last.text.size
  0 <= start <= text.size
    and is_read_rightly(last.kind, last.text.size, text[start..], dialect)
    and are_read_rightly(tokens[..tokens.size - 1], text, start, dialect)
}

// A token of any other kind mustn't run over the start of a string or a comment.
spec fn is_read_rightly(kind: Kind, size: Int, rest: [u8], dialect: Dialect) -> Bool {
  match kind {
    :comment => opening(rest, dialect) == :comment(size)
    :quoted => opening(rest, dialect) == :quoted(size)
    :space | :word | :symbol | :blank => opening(rest, dialect) is :code
      and size <= rest.size
      and every at in 1..size { rest[at] is not '\'' | '"' | '`' | '[' | '-' | '/' | '#' }
  }
}
