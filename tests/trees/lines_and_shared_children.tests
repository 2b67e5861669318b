// A tree whose variables also hold their source line, and whose applications share their children.
// Its `same_node` ignores lines, so only `==` can tell if one is lost.

import binders { Hole, Name, Pattern, Position, Rule, Supply, Syntax, Variable, Visitor }

type Lined = variable(Variable, Int) | apply(Frozen<Lined>, Frozen<Lined>) | lambda(Pattern, Lined)

Lined is Syntax {
  fn as_variable(self) -> Variable? {
    if self is :variable(variable, _) { variable } else { none }
  }

  fn from_variable(take variable: Variable) -> Lined { :variable(variable, 0) }

  fn set_variable(edit self, take variable: Variable) {
    if edit self is :variable(current, _) { current = variable }
  }

  fn same_node(self, other: Lined) -> Bool { self is :variable(_, _) or self == other }

  fn map_children(edit self, edit visitor: any Visitor<Lined>) {
    match edit self {
      :variable(_, _) => {}
      :apply(function, argument) => {
        function.edit_value(child => visitor.child(edit child))
        argument.edit_value(child => visitor.child(edit child))
      }
      :lambda(pattern, body) => visitor.under(edit pattern, edit body)
    }
  }
}

fn written(spelling: Str, line: Int) -> Lined { :variable(:free(Name(spelling)), line) }

fn apply(take function: Lined, take argument: Lined) -> Lined {
  :apply(Frozen.of(function), Frozen.of(argument))
}

test "variables stay on their lines" {
  pattern = Pattern { hints: ["x"] }
  parsed = Lined.lambda(pattern, apply(written("f", 7), written("x", 8)))
  body = apply(written("f", 7), :variable(:bound(Position { depth: 0, index: 0 }), 8))

  var supply = Supply.new()
  names = supply.fresh_names(pattern)
  expect body.open(names).close(names) == body
  expect parsed.bind_names() == :lambda(pattern, body)
  expect Lined.lambda(pattern, body).readable().tree == parsed
  expect body.instantiate([written("a", 3)]) == apply(written("f", 7), written("a", 3))
}

test "a variable keeps what else its node holds, and a shared child isn't changed" {
  x = Frozen.of(written("x", 7))
  term = Lined.apply(x, x)
  body = term.close([Name("x")])
  expect not body.has_free(Name("x")) and term.has_free(Name("x"))
  expect body.open([Name("x")]) == term
}

test "the check accepts a shared child that's handed over in both its places" {
  x = Frozen.of(written("x", 7))
  both = Frozen.of(Lined.apply(x, x))
  expect Lined.apply(both, both).check_tree() succeeds
}

test "equality ignores what the tree's own comparison does, and leaves shared children whole" {
  on_line_1 = Frozen.of(written("x", 1))
  on_line_2 = Frozen.of(written("x", 2))
  term = Lined.apply(on_line_1, on_line_2)
  expect term.is_alpha_equal(:apply(on_line_2, on_line_1)) and term.has_free(Name("x"))
}

test "rules work on shared children, and leave the original whole" {
  a = Frozen.of(written("A", 1))
  rule = Rule.new(Lined.apply(a, a), a.value, [Hole("A")])

  on_line_2 = Frozen.of(written("x", 2))
  on_line_3 = Frozen.of(written("x", 3))
  both = Frozen.of(Lined.apply(on_line_2, on_line_3))
  var term = Lined.apply(both, both)
  expect term.match_rule(rule)?.get(Name("A")) == both.value
  expect term.rewrite([rule], 9).term == on_line_2.value
  expect term == :apply(both, both) and both.value == :apply(on_line_2, on_line_3)
}
