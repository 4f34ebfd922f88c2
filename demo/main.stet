// Builds a bookshop's search, update and deletion from whichever fields were filled in.

import fragments {
  Dialect, Fragment, Refusal, all_of, clause, commas, optional, optional_list, sequence, sql, value,
}

// This stands for whatever type your database driver takes.
type Value = text(Text) | number(Int)

data Search { author: Text? = none, shelves: List<Int>? = none }

fn Search.filters(self) -> Fragment<Value> {
  author = @author.map(name => Value.text(name))
  shelves = @shelves.map(ids => ids.map(id => Value.number(id)))
  clause("WHERE", all_of([
    sql("author = :author", [optional("author", author)]),
    sql("shelf IN (:shelves)", [optional_list("shelves", shelves)]),
  ]))
}

fn find_books(search: Search) -> Fragment<Value> {
  sequence([
    sql("SELECT title FROM books"),
    search.filters(),
    sql("ORDER BY title LIMIT :limit", [value("limit", Value.number(20))]),
  ])
}

fn change_books(search: Search, shelf: Int?, cents: Int?) -> Fragment<Value> {
  changes = commas([
    sql("shelf = :shelf", [optional("shelf", shelf.map(n => Value.number(n)))]),
    sql("cents = :cents", [optional("cents", cents.map(n => Value.number(n)))]),
  ])

  sequence([sql("UPDATE books"), clause("SET", changes), search.filters()])
}

fn delete_books(search: Search) -> Fragment<Value> {
  sequence([sql("DELETE FROM books"), search.filters()])
}

fn show(fragment: Fragment<Value>, dialect: Dialect) {
  statement = fragment.render(dialect) catch Refusal(why) {
    Console.print("refused: {why}")
    return
  }

  Console.print("{statement.text}\n  {statement.values}")
}

fn main() {
  search = Search { author: "O'Brien", shelves: [3, 4] }
  show(find_books(search), :postgres)
  show(find_books(Search {}), :postgres)
  show(find_books(Search { shelves: [] }), :sqlite)
  show(change_books(search, shelf: none, cents: 950), :mysql)
  show(delete_books(Search {}), :mysql)
}
