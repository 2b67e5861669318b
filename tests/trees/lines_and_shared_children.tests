// A tree like README.md's, whose variables also hold their source line. Its `same_node` ignores
// that, so only `==` can tell if a line is lost.

import binders { Name, Pattern, Position, Supply, Syntax, Variable, Visitor }

type Lined = variable(Variable, Int) | apply(Lined, Lined) | lambda(Pattern, Lined)

Lined is Syntax {
  fn as_variable(self) -> Variable? {
    if self is :variable(variable, _) { variable } else { none }
  }

  fn from_variable(take variable: Variable) -> Lined { :variable(variable, 0) }

  fn set_variable(edit self, take variable: Variable) {
    if edit self is :variable(current, _) { current = variable }
  }

  fn same_node(self, other: Lined) -> Bool { self is :variable(_, _) or self == other }

  fn map_children(edit self, edit visitor: any Visitor<Lined>) {
    match edit self {
      :variable(_, _) => {}
      :apply(function, argument) => {
        visitor.child(edit function)
        visitor.child(edit argument)
      }
      :lambda(pattern, body) => visitor.under(edit pattern, edit body)
    }
  }
}

fn written(spelling: Str, line: Int) -> Lined { :variable(:free(Name(spelling)), line) }

test "variables stay on their lines" {
  pattern = Pattern { hints: ["x"] }
  parsed = Lined.lambda(pattern, :apply(written("f", 7), written("x", 8)))
  body = Lined.apply(written("f", 7), :variable(:bound(Position { depth: 0, index: 0 }), 8))

  var supply = Supply.new()
  names = supply.fresh_names(pattern)
  expect body.open(names).close(names) == body
  expect parsed.bind_names() == :lambda(pattern, body)
  expect Lined.lambda(pattern, body).readable().tree == parsed
  expect body.instantiate([written("a", 3)]) == :apply(written("f", 7), written("a", 3))
}
