// One fragment's text, and how its blanks are filled.

import ./dialect { Dialect }
import ./groups
import ./losses { text_loses_filter }
import ./meaning { is_filter_word, scanned }
import ./membership
import ./piece {
  Piece, cargo, comments_of, ellipsis, gap_of, has_code, has_dropped_out, has_gap, is_empty,
  is_intact, space,
}
import ./refusal { Refusal }
import ./scanner { BadSql, Token, scan }

pub type Template { pub readonly tokens: List<Token> }

// What a binding has expanded to. `absent` has whatever a nested fragment left as it dropped out.
pub type Fill = absent(List<Piece>) | placeholders(List<Piece>) | fragment(List<Piece>) | empty

// Scans a text, whose blanks have to be exactly the names that are bound.
pub fn Template.new(text: Str, bound: [Text], dialect: Dialect) -> Template fails BadSql | Refusal {
  claim if succeeds {
    scanned(text, dialect) is some(found)
      and (result.tokens == found or result.tokens == found + [Token { kind: :space, text: "\n" }])
  }

  // It never ends inside a line comment.
  claim if succeeds and result.tokens is [.., final] and final.kind == :comment {
    final.text.starts_with("/*")
  }

  // Each blank has exactly one binding, and each binding has a blank.
  claim if succeeds { bound.all_distinct(name => name) }
  claim if succeeds {
    every name in bound { result.tokens.any(token => token.blank_name() == name) }
  }

  claim if succeeds {
    every token in result.tokens {
      if token.blank_name() is some(name) { bound.has(name) }
    }
  }

  var tokens = scan(text.trim(), dialect)
  check_names(Set.of(tokens.filter_map(token => token.blank_name())), bound)

  // A final line comment would swallow whatever is joined on after it.
  if tokens.last() is some(last) and last.kind == :comment and not last.text.starts_with("/*") {
    tokens.push(Token { kind: :space, text: "\n" })
  }

  Template { tokens }
}

fn check_names(blanks: Set<Text>, bound: [Text]) fails Refusal {
  claim succeeds
    == (bound.all_distinct(name => name)
      and bound.all(name => blanks.has(name))
      and every name in blanks { bound.has(name) })

  var seen = Set<Text>()
  for at, name in bound {
    invariant every each: Text { seen.has(each) == bound[..at].has(each) }
    invariant bound[..at].all_distinct(each => each) and bound[..at].all(each => blanks.has(each))

    if not blanks.has(name) { fail :unused_binding(name) }
    if seen.has(name) { fail :duplicate_binding(name) }
    seen.add(name)
  }

  for name in blanks {
    if not seen.has(name) { fail :unbound_blank(name) }
  }
}

// `fills` has an entry for each name that's bound.
pub fn Template.fill(self, fills: Map<Text, Fill>) -> List<Piece> fails Refusal {
  proved require are_absent_without_code(fills)

  spec is_absent = any _, fill in fills { fill is :absent(_) }

  // Each blank gets what's bound to its name, and the text's own strings and comments stay.
  claim if succeeds and not is_absent {
    cargo(result) == @tokens.flat_map(token => cargo_for(token, fills))
  }

  // It drops out if a binding is absent, and leaves only the comments that those have left.
  claim if is_absent {
    succeeds
      and has_dropped_out(result)
      and cargo(result) == @tokens.flat_map(token => left_for(token, fills))
  }

  // Otherwise it has the code and the gaps of its blanks.
  claim if succeeds and not is_absent {
    has_code(result) == @tokens.any(token => brings_code(token, fills))
  }

  claim if succeeds and not is_absent and @tokens.any(token => brings_gap(token, fills)) {
    has_gap(result) or has_code(result)
  }

  claim if succeeds and are_intact(fills) { is_intact(result) }

  // A filter that has dropped out stays on record.
  claim if succeeds and is_absent and @drops_filter(fills) { result.has(:dropped_filter) }
  claim if succeeds and not is_absent and @tokens.any(token => brings_drop(token, fills)) {
    result.has(:dropped_filter)
  }

  // A clause's keyword, which has no blanks, keeps the word that makes it a filter's.
  claim if succeeds and fills.is_empty() and @tokens.any(token => is_filter_word(token)) {
    groups.has_filter_word(result)
  }

  if fills.any((_, fill) => fill is :absent(_)) { return @drop_out(fills) }

  var pieces = List<Piece>()
  for at, token in @tokens {
    invariant cargo(pieces) == @tokens[..at].flat_map(each => cargo_for(each, fills))
    invariant if are_intact(fills) { is_intact(pieces) }
    invariant if @tokens[..at].any(each => brings_drop(each, fills)) { pieces.has(:dropped_filter) }
    invariant if fills.is_empty() and @tokens[..at].any(each => is_filter_word(each)) {
      groups.has_filter_word(pieces)
    }

    invariant has_code(pieces) == @tokens[..at].any(each => brings_code(each, fills))
    invariant if @tokens[..at].any(each => brings_gap(each, fills)) {
      has_gap(pieces) or has_code(pieces)
    }

    name = token.blank_name() else {
      pieces.push(:token(token))
      continue
    }

    match fills.get(name) else panic("every blank is bound") {
      :absent(_) => panic("a fragment with an absent binding has dropped out")
      :placeholders(placeholders) => {
        if at > 0 and @tokens[at - 1].kind is :word | :blank { pieces.push(space()) }
        pieces.extend(placeholders)
      }
      :fragment(inner) => insert_fragment(edit pieces, inner, @tokens[at + 1..])
      :empty => {
        // Only a membership list can be empty. A gap in `a > :x - 1` would be valid, and wrong.
        is_last = is_next(@tokens[at + 1..], ")")
        if not (is_last and membership.awaits_list(pieces)) { fail :empty_blank(name) }
      }
    }
  }

  // The space between blanks that have all dropped out goes with them.
  if pieces.all(piece => piece.is_space() or piece is :dropped_filter | :gap(_)) {
    pieces.retain(piece => not piece.is_space())
  }

  pieces
}

fn Template.drop_out(self, fills: Map<Text, Fill>) -> List<Piece> {
  proved require are_absent_without_code(fills)

  claim has_dropped_out(result)
  claim cargo(result) == @tokens.flat_map(token => left_for(token, fills))
  claim if @drops_filter(fills) { result.has(:dropped_filter) }

  var pieces = List<Piece>(), comments = List<Piece>()
  for at, token in @tokens {
    invariant not has_code(comments)
    invariant cargo(comments) == @tokens[..at].flat_map(each => left_for(each, fills))
    invariant if at == 0 {
      pieces.is_empty()
    } else if is_filter_word(@tokens[0]) {
      pieces.first() == Piece.token(@tokens[0])
    }

    name = token.blank_name() else {
      pieces.push(:token(token))
      continue
    }

    filling = fills.get(name) else panic("every blank is bound")
    if filling is :absent(inner) { comments.append(comments_of(inner)) }
    match filling {
      :fragment(inner) => pieces.extend(inner)
      :absent(inner) if inner.any(piece => piece is :gap([_, ..])) => pieces.extend(inner)
      else => pieces.push(ellipsis())
    }
  }

  // Gaps at the start are kept apart, since each may begin with a keyword of its own.
  start = pieces.find_where(piece => piece.is_code()) else pieces.size
  var gaps = pieces[..start].filter(piece => piece is :gap(_))
  gaps.push(gap_of(pieces[start..]))

  if text_loses_filter(gaps, fills) { gaps.push(:dropped_filter) }
  comments + gaps
}

// The spaces keep tokens from merging, as `-` and `-1` would into a comment.
fn insert_fragment(edit pieces: List<Piece>, take inner: List<Piece>, after: [Token]) {
  claim cargo(pieces) == cargo(old pieces) + cargo(old inner)
  claim if (old pieces).has(:dropped_filter) or (old inner).has(:dropped_filter) {
    pieces.has(:dropped_filter)
  }

  claim if is_intact(old pieces) and is_intact(old inner) { is_intact(pieces) }
  claim has_code(pieces) == (has_code(old pieces) or has_code(old inner))
  claim if has_gap(old pieces) or has_gap(old inner) { has_gap(pieces) }

  part_final_minuses(edit pieces)
  if pieces.last() is some(last) {
    if is_empty(inner) {
      if last == space() { _ = pieces.pop() }
    } else if not (last.is_space() or last.spells("(")) {
      pieces.push(space())
    }
  }

  is_code = has_code(inner)
  if is_code { pieces.push(:blank_start) }
  pieces.append(inner)
  if is_code { pieces.push(:blank_end) }

  if after.first() is some(next) and not (next.kind == :space or next.text is ")" | "," | ";") {
    pieces.push(space())
  }
}

// MySQL reads `--` as two signs, but as a comment once there's a space after it.
fn part_final_minuses(edit pieces: List<Piece>) {
  claim cargo(pieces) == cargo(old pieces)
  claim if (old pieces).has(:dropped_filter) { pieces.has(:dropped_filter) }
  claim if is_intact(old pieces) { is_intact(pieces) }
  claim has_code(pieces) == has_code(old pieces) and has_gap(pieces) == has_gap(old pieces)

  for at in reverse 1..pieces.size {
    if not (pieces[at - 1].spells("-") and pieces[at].spells("-")) { break }
    pieces.insert(at, space())
  }
}

fn is_next(tokens: [Token], text: Str) -> Bool {
  tokens.first_where(token => token.is_code()) is some(first) and first.spells(text)
}

pub spec fn cargo_for(token: Token, fills: Map<Text, Fill>) -> [Piece] {
  name = token.blank_name() else return cargo([:token(token)])
  if fills.get(name) is some(fill) { fill.cargo() } else { [] }
}

pub spec fn left_for(token: Token, fills: Map<Text, Fill>) -> [Piece] {
  name = token.blank_name() else return []
  if fills.get(name) is some(:absent(pieces)) { cargo(pieces) } else { [] }
}

pub spec fn Fill.cargo(self) -> [Piece] { cargo(@pieces()) }

pub spec fn Fill.pieces(self) -> [Piece] {
  if self is :absent(pieces) | :placeholders(pieces) | :fragment(pieces) { pieces } else { [] }
}

pub spec fn are_absent_without_code(fills: Map<Text, Fill>) -> Bool {
  every _, fill in fills { fill is not :absent(_) or not has_code(fill.pieces()) }
}

pub spec fn brings_code(token: Token, fills: Map<Text, Fill>) -> Bool {
  name = token.blank_name() else return token.is_code()
  fills.get(name) is some(fill) and has_code(fill.pieces())
}

pub spec fn brings_gap(token: Token, fills: Map<Text, Fill>) -> Bool {
  token.blank_name() is some(name) and fills.get(name) is some(fill) and fill.has_gap()
}

// An empty one stands for a gap, since it's only accepted after code.
pub spec fn Fill.has_gap(self) -> Bool { self is :empty or has_gap(@pieces()) }

pub spec fn are_intact(fills: Map<Text, Fill>) -> Bool {
  every _, fill in fills { fill.is_intact() }
}

pub spec fn Fill.is_intact(self) -> Bool {
  self is :empty or (self is :placeholders(pieces) | :fragment(pieces) and is_intact(pieces))
}

pub spec fn Template.drops_filter(self, fills: Map<Text, Fill>) -> Bool {
  (@tokens is [first, ..] and is_filter_word(first))
    or any _, fill in fills { fill is :absent(_) and fill.has_drop() }
}

pub spec fn brings_drop(token: Token, fills: Map<Text, Fill>) -> Bool {
  token.blank_name() is some(name) and fills.get(name) is some(fill) and fill.has_drop()
}

pub spec fn Fill.has_drop(self) -> Bool {
  self is :absent(pieces) | :fragment(pieces) and pieces.has(:dropped_filter)
}
