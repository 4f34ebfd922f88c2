// Where each database's strings, quoted names and comments end. The scanner is proved to agree with
// this, so it shares none of the scanner's code.

import ./dialect { Dialect }

// What some text begins with. A size includes the quotes, and not the newline after a comment.
pub spec type Opening = code | comment(Int) | quoted(Int) | unclosed

pub spec fn opening(text: [u8], dialect: Dialect) -> Opening {
  comment = comment_opening(text, dialect)
  if comment is :code { quote_opening(text, dialect) } else { comment }
}

pub spec fn comment_opening(text: [u8], dialect: Dialect) -> Opening {
  has_dashes = text is ['-', '-', ..]
  is_line = if dialect == :mysql {
    text is ['#', ..] or (has_dashes and (text.size == 2 or text[2] is 0..=' ' | 0x7f))
  } else {
    has_dashes
  }

  if is_line {
    :comment(text.find_where(b => b == '\n' or (b == '\r' and dialect == :postgres)) else text.size)
  } else if text is ['/', '*', ..] {
    in_block(text, 2, 1, dialect is :postgres | :sql_server)
  } else {
    :code
  }
}

// `at` is inside `depth` block comments.
pub spec fn in_block(text: [u8], at: Int, depth: Int, nests: Bool) -> Opening {
  decreases max(text.size - at, 0)

  claim result is :comment(_) | :unclosed

  if not (0 <= at < text.size - 1) { return :unclosed }
  match (text[at], text[at + 1]) {
    ('*', '/') if depth == 1 => :comment(at + 2)
    ('*', '/') => in_block(text, at + 2, depth - 1, nests)
    ('/', '*') if nests => in_block(text, at + 2, depth + 1, nests)
    else => in_block(text, at + 1, depth, nests)
  }
}

pub spec fn quote_opening(text: [u8], dialect: Dialect) -> Opening {
  if text is ['\'' | '"', ..] { return in_quotes(text, 1, text[0], dialect == :mysql) }
  match dialect {
    :mysql | :sqlite if text is ['`', ..] => in_quotes(text, 1, '`', false)
    :sqlite if text is ['[', ..] => up_to(text, 1, "]".bytes)
    :sql_server if text is ['[', ..] => in_quotes(text, 1, ']', false)
    :postgres if text is ['e' | 'E', '\'', ..] => in_escape_string(text, 2)
    :postgres if text is ['$', ..] => in_dollars(text)
    :oracle if text is ['q' | 'Q', '\'', _, ..] => in_delimiters(text, 2)
    :oracle if text is ['n' | 'N', 'q' | 'Q', '\'', _, ..] => in_delimiters(text, 3)
    else => :code
  }
}

// The first quote ends it, unless it's doubled or escaped.
pub spec fn in_quotes(text: [u8], at: Int, quote: u8, has_escapes: Bool) -> Opening {
  decreases max(text.size - at, 0)

  claim result is :unclosed or (result is :quoted(end) and at < end <= text.size)

  if not (0 <= at < text.size) { return :unclosed }
  is_doubled = text[at] == quote and text.get(at + 1) == quote
  if text[at] == quote and not is_doubled { return :quoted(at + 1) }
  is_pair = is_doubled or (has_escapes and text[at] == '\\')
  in_quotes(text, at + if is_pair { 2 } else { 1 }, quote, has_escapes)
}

// The first `closer` ends it, whatever comes before.
pub spec fn up_to(text: [u8], at: Int, closer: [u8]) -> Opening {
  require 0 <= at <= text.size

  size = text[at..].find_bytes(closer) else return :unclosed
  :quoted(at + size + closer.size)
}

pub spec fn in_escape_string(text: [u8], at: Int) -> Opening {
  decreases max(text.size - at, 0)

  claim result is :quoted(_) | :unclosed

  :quoted(end) = in_quotes(text, at, '\'', true) else return :unclosed
  next = next_part(text, end, false, false) else return :quoted(end)
  in_escape_string(text, next + 1)
}

// Postgres joins two strings that have a newline between them, and only spaces and line comments.
pub spec fn next_part(text: [u8], at: Int, has_newline: Bool, is_comment: Bool) -> Int? {
  decreases max(text.size - at, 0)

  claim if result is some(next) { at <= next < text.size }

  if not (0 <= at < text.size) { return none }
  match text[at] {
    '\n' | '\r' => next_part(text, at + 1, true, false)
    _ if is_comment or text[at].is_space() => next_part(text, at + 1, has_newline, is_comment)
    '-' if text.get(at + 1) == '-' => next_part(text, at + 1, has_newline, true)
    '\'' if has_newline => at
    else => none
  }
}

// Postgres's `$tag$` is closed by the same tag. A `$` that begins no tag is code.
spec fn in_dollars(text: [u8]) -> Opening {
  require text.size > 0

  size = text[1..].find_where(b => not is_tag_byte(b)) else return :code
  if text[size + 1] == '$' { up_to(text, size + 2, text[..size + 2]) } else { :code }
}

spec fn is_tag_byte(b: u8) -> Bool { b is 'a'..='z' | 'A'..='Z' | '0'..='9' | '_' | 0x80..=0xff }

// Oracle's string ends with the character at `at`, or its partner if it's a bracket, and a quote.
pub spec fn in_delimiters(text: [u8], at: Int) -> Opening {
  require 0 <= at < text.size

  match text[at] {
    '[' => up_to(text, at + 1, "]'".bytes)
    '(' => up_to(text, at + 1, ")'".bytes)
    '{' => up_to(text, at + 1, "}'".bytes)
    '<' => up_to(text, at + 1, ">'".bytes)
    else => {
      more = text[at + 1..].find_where(b => b < 0x80 or b >= 0xc0) else return :unclosed
      end = at + 1 + more
      up_to(text, end, text[at..end] + "'".bytes)
    }
  }
}

// Nothing in a string can end it early or keep it open, once it's escaped in the usual way.
pub proof fn strings_hold_anything(contents: [u8], after: [u8], dialect: Dialect) {
  require after is not ['\'', ..]

  spec inside = escaped(contents, dialect == :mysql)

  claim opening(['\''] + inside + ['\''] + after, dialect) == :quoted(inside.size + 2)

  reads_past_escaped(['\''], contents, after, dialect == :mysql)
}

pub spec fn escaped(contents: [u8], has_escapes: Bool) -> [u8] {
  b = contents.first() else return []
  is_special = b == '\'' or (has_escapes and b == '\\')
  (if is_special { [b, b] } else { [b] }) + escaped(contents[1..], has_escapes)
}

proof fn reads_past_escaped(before: [u8], contents: [u8], after: [u8], has_escapes: Bool) {
  require after is not ['\'', ..]
  decreases contents.size

  spec inside = escaped(contents, has_escapes)

  claim in_quotes(before + inside + ['\''] + after, before.size, '\'', has_escapes)
    == :quoted(before.size + inside.size + 1)

  if contents.size > 0 {
    reads_past_escaped(
      before + escaped(contents[..1], has_escapes),
      contents[1..],
      after,
      has_escapes,
    )
  }
}
