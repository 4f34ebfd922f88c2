// What the tests in tests/ need of a Fragment's insides. A user's text has to be a literal, and
// these let a test put one together.

pub fn drawn_sql(text: Str, bindings: [Binding<Int>] = []) -> Fragment<Int> {
  Fragment { node: :text(text, bindings.map(binding => binding.inner)) }
}

pub fn drawn_clause(keyword: Str, body: Fragment<Int>) -> Fragment<Int> {
  Fragment { node: :clause(keyword, body.node) }
}

// Puts the comment around each word, apart from a text that could drop out without it.
pub fn with_comments(fragment: Fragment<Int>, comment: Str) -> Fragment<Int> {
  Fragment { node: commented(fragment.node, comment) }
}

fn commented(node: tree.Node<Int>, comment: Str) -> tree.Node<Int> {
  match node {
    :text(":f", _) => node
    :text(text, bindings) => :text(" {text} ".replace(" ", comment), bindings)
    :clause(keyword, body) => :clause(" {keyword} ".replace(" ", comment), commented(body, comment))
    :group(joiner, members) => :group(joiner, members.map(member => commented(member, comment)))
  }
}
