// Joins handwritten SQL fragments with their bound values.

pub module

part proved

import ./core/dialect as dialects
import ./core/expansion { expand }
import ./core/gaps { close_gaps }
import ./core/groups { Joiner }
import ./core/guard { has_unfiltered_write }
import ./core/meaning { drops_out, is_whole, items_of, loses_filter }
import ./core/membership { write_empty_lists }
import ./core/outline { outline_of }
import ./core/piece { has_dropped_out }
import ./core/refusal
import ./core/scanner
import ./core/shares { are_shares, is_most_that_fit, share_size, shares_of, with_share }
import ./core/spacing { on_one_line }
import ./core/stages { checked_pieces }
import ./core/statement
import ./core/tree
import ./core/trial { find_split }

pub type Kind = scanner.Kind

pub type Token = scanner.Token

pub type Piece = piece.Piece

pub type Item<T> = meaning.Item<T>

// The database to write for: `postgres`, `mysql`, `sqlite`, `sql_server` or `oracle`.
pub type Dialect = dialects.Dialect

// The `text` and the `values` to give to a database driver.
pub type Statement<T: Owned> = statement.Statement<T>

// A mistake in one fragment's text, such as a string that isn't closed.
pub type BadSql = scanner.BadSql
pub type Flaw = scanner.Flaw

// Why the fragments and their bindings don't make a statement.
pub type Refusal = refusal.Refusal

// Some SQL, with values of your own type T. It can be reused, and rendered for any database.
pub type Fragment<T: Owned> { node: tree.Node<T> }

// What fills one named blank of one fragment.
pub type Binding<T: Owned> { inner: tree.Binding<T> }

// Handwritten SQL, with one binding for each `:name` in it. The text has to be written in your
// source, so that data can't get into it.
pub fn sql<T: Owned>(text: Literal, take bindings: List<Binding<T>> = []) -> Fragment<T> {
  claim result.node is :text(written, bound)
    and written == text
    and identical(bound, (old bindings).map(binding => binding.inner))

  var inner = List<tree.Binding<T>>()
  for binding in take bindings { inner.push(binding.inner) }
  Fragment { node: :text(text, inner) }
}

// Fills a blank with a placeholder for one value.
pub fn value<T: Owned>(name: Str, take item: T) -> Binding<T> { bind(name, :one(item)) }

// Like `value`, but if there's none, the whole `sql` fragment that has the blank drops out. So
// give each filter a fragment of its own.
pub fn optional<T: Owned>(name: Str, take item: T?) -> Binding<T> {
  value(name, item else return bind(name, :absent))
}

// Fills a blank with a placeholder for each item, with commas between them. With no items,
// `x IN (:name)` matches no rows, `x NOT IN (:name)` matches all, and any other use is refused.
// If it's `splittable`, `render_batches` may share its items among several statements.
pub fn list<T: Owned>(name: Str, take items: List<T>, splittable: Bool = false) -> Binding<T> {
  bind(name, :many(items), splittable)
}

// Like `list`, but its fragment drops out if there's no list. An empty one doesn't drop out.
pub fn optional_list<T: Owned>(
  name: Str,
  take items: List<T>?,
  splittable: Bool = false,
) -> Binding<T> {
  list(name, items else return bind(name, :absent), splittable)
}

// Fills a blank with rows of placeholders, as in `(?, ?), (?, ?)`. They need to have one width, and
// none may be empty. Having no rows is the same as an empty `list`.
pub fn rows<T: Owned>(
  name: Str,
  take items: List<List<T>>,
  splittable: Bool = false,
) -> Binding<T> {
  bind(name, :rows(items), splittable)
}

// Like `rows`, but its fragment drops out if there's no list of them. An empty one doesn't drop
// out.
pub fn optional_rows<T: Owned>(
  name: Str,
  take items: List<List<T>>?,
  splittable: Bool = false,
) -> Binding<T> {
  rows(name, items else return bind(name, :absent), splittable)
}

// Fills a blank with another fragment, which has blanks and bindings of its own. A `clause` or a
// `sequence` may drop out and leave a gap. Anything else that drops out is refused, unless it's all
// of an `IN (…)`, which is then an empty list.
pub fn nested<T: Owned>(name: Str, take fragment: Fragment<T>) -> Binding<T> {
  bind(name, :nested(fragment.node))
}

// Like `nested`, but if `fragment` drops out, so does the one that has the blank.
pub fn optional_nested<T: Owned>(name: Str, take fragment: Fragment<T>) -> Binding<T> {
  bind(name, :optional_nested(fragment.node))
}

fn bind<T: Owned>(
  name: Str,
  take filling: tree.Filling<T>,
  is_splittable: Bool = false,
) -> Binding<T> {
  Binding { inner: tree.Binding { name, filling, is_splittable } }
}

// Joins conditions with AND, in parentheses. Like every group, it leaves out the members that have
// dropped out, and drops out itself if none is left. A comment stays, but alone it's no member.
pub fn all_of<T: Owned>(take members: List<Fragment<T>>) -> Fragment<T> { group(:all_of, members) }

// Joins conditions with OR, in parentheses.
pub fn any_of<T: Owned>(take members: List<Fragment<T>>) -> Fragment<T> { group(:any_of, members) }

// Joins columns, assignments or rows with commas.
pub fn commas<T: Owned>(take members: List<Fragment<T>>) -> Fragment<T> { group(:commas, members) }

// Joins the parts of a statement with spaces.
pub fn sequence<T: Owned>(take members: List<Fragment<T>>) -> Fragment<T> {
  group(:sequence, members)
}

fn group<T: Owned>(joiner: Joiner, take members: List<Fragment<T>>) -> Fragment<T> {
  claim result.node is :group(used, joined)
    and used == joiner
    and identical(joined, (old members).map(member => member.node))

  var nodes = List<tree.Node<T>>()
  for member in take members { nodes.push(member.node) }
  Fragment { node: :group(joiner, nodes) }
}

// Puts a keyword such as WHERE, ORDER BY or NOT before `body`. If that drops out, so does this.
pub fn clause<T: Owned>(keyword: Literal, take body: Fragment<T>) -> Fragment<T> {
  Fragment { node: :clause(keyword, body.node) }
}

// Returns the statement's text, and its values in the order that the database expects. An UPDATE
// or DELETE with no filter left is refused, unless you pass `allow_unfiltered: true`. So is a
// statement with more values than `max_values`, which by default is the database's own limit.
// With `one_line`, each run of space becomes one space. Strings, quoted names and comments stay as
// they are, with any line break that ends a line comment or continues a string.
pub fn Fragment.render<T: Owned + Copy>(
  self,
  dialect: Dialect,
  allow_unfiltered: Bool = false,
  max_values: Int? = none,
  one_line: Bool = false,
) -> Statement<T> fails BadSql | Refusal {
  // The statement has the strings, comments and values of the fragments that stay, in order, and
  // each placeholder leads to the value that was bound to its blank.
  claim if succeeds { result.has_items(items_of(@node, dialect), dialect) }
  claim if drops_out(@node, dialect) { fails }
  claim before write_empty_lists(repaired, _) { not has_dropped_out(repaired) }

  // If nothing drops out, the expanded fragments are written as they are, but for empty lists and
  // `one_line`. Only a mistake in them, the check on writes or the limit can stop that.
  claim before statement.assemble(written, _, _) {
    not is_whole(@node, dialect) or any close_gaps(expanded) returned _ {
      any write_empty_lists(given, used) returned listed {
        given == expanded and used == dialect and is_laid_out(written, listed, dialect, one_line)
      }
    }
  }

  claim if is_whole(@node, dialect) and fails {
    expand failed
      or statement.check_string_ends failed
      or (fails Refusal.unfiltered_write and not allow_unfiltered)
      or fails Refusal.too_many_values(_, _)
  }

  // The limit is checked last, on the values that would be sent.
  spec most = max_values else dialect.max_values
  claim if succeeds { result.values.size <= most }
  claim every statement.assemble<T> returned made {
    if made.values.size <= most {
      succeeds
    } else {
      fails Refusal.too_many_values(count, given) and count == made.values.size and given == most
    }
  }

  // Unless that's allowed, nothing is written out that hasn't passed the check on writes.
  claim before statement.assemble(written, _, _) {
    allow_unfiltered or any outline_of(checked) returned _ {
      not has_unfiltered_write(outline_of(checked))
        and is_laid_out(written, checked, dialect, one_line)
    }
  }

  // That check is told if a filter has dropped out.
  claim before outline_of(checked) {
    checked.has(:dropped_filter) or not loses_filter(@node, dialect)
  }

  (pieces, values) = checked_pieces(@node, dialect, allow_unfiltered)
  laid_out = if one_line { on_one_line(pieces, dialect) } else { pieces }
  assembled = statement.assemble(laid_out, values, dialect)
  limit = max_values else dialect.max_values
  if assembled.values.size > limit { fail Refusal.too_many_values(assembled.values.size, limit) }
  assembled
}

spec fn is_laid_out(written: [Piece], pieces: [Piece], dialect: Dialect, one_line: Bool) -> Bool {
  if one_line { on_one_line(pieces, dialect) returned written } else { written == pieces }
}

// Like `render`, but shares the items of a `splittable` binding among as few statements as the
// limit allows. Its blank has to be all of an INSERT's VALUES, or of an `IN (…)` that every row
// must meet. README.md has the rules. The transaction around the batches is yours to make.
pub fn Fragment.render_batches<T: Owned + Copy>(
  self,
  dialect: Dialect,
  allow_unfiltered: Bool = false,
  max_values: Int? = none,
  one_line: Bool = false,
) -> List<Statement<T>> fails BadSql | Refusal {
  spec most = max_values else dialect.max_values

  claim if succeeds { result.all(batch => batch.values.size <= most) }

  // The shares have the items of the blank that was found, in order, and as many of them as fit.
  claim after find_split<T> returned found {
    if succeeds and found is some(chosen) and chosen.filling is not :many([]) | :rows([]) {
      any shares_of<T>(_, count) returned made {
        are_shares(made, chosen.filling, count)
          and is_most_that_fit(
            count,
            chosen.filling.item_width(),
            chosen.other_values,
            most,
            dialect,
          )
      }
    }
  }

  // Each share has one batch, with the strings, comments and values that `render` would give it.
  claim every shares_of<T> returned made {
    if succeeds {
      result.size == made.size and every at, batch in result {
        batch.has_items(items_of(with_share(@node, made[at]), dialect), dialect)
      }
    }
  }

  split = find_split(@node, dialect, allow_unfiltered)
    else return [@render(dialect, allow_unfiltered, max_values, one_line)]

  if split.filling is :many([]) | :rows([]) {
    return match split.role {
      :insert_values => []
      :membership => [@render(dialect, allow_unfiltered, max_values, one_line)]
    }
  }

  limit = max_values else dialect.max_values
  size = share_size(split.filling.item_width(), split.other_values, limit, dialect)
  shares = shares_of(split.filling, size)
  var batches = List<Statement<T>>()
  for done, share in shares {
    invariant batches.size == done and every at, earlier in batches {
      earlier.has_items(items_of(with_share(@node, shares[at]), dialect), dialect)
    }

    batch = Fragment { node: with_share(@node, share) }
    batches.push(batch.render(dialect, allow_unfiltered, max_values, one_line))
  }

  batches
}
