// A tree whose binders' names have to be identifiers.

import binders { Name, Pattern, Rewritten, Rule, Syntax, Variable, Visitor }

import ../support/building { name }

type Identifier = Text where it.bytes.first() is some('a'..='z' | '_')
type Lexed = variable(Variable) | lambda(Identifier, Lexed)

Lexed is Syntax {
  fn as_variable(self) -> Variable? {
    if self is :variable(variable) { variable } else { none }
  }

  fn from_variable(take variable: Variable) -> Lexed { :variable(variable) }

  fn set_variable(edit self, take variable: Variable) {
    if edit self is :variable(current) { current = variable }
  }

  fn map_children(edit self, edit visitor: any Visitor<Lexed>) {
    if edit self is :lambda(parameter, body) {
      var pattern = Pattern { hints: [parameter] }
      visitor.under(edit pattern, edit body)
      parameter = Identifier.of(pattern.hints[0]) else panic("not an identifier")
    }
  }

  fn same_node(self, other: Lexed) -> Bool { self == other }
}

fn function(take parameter: Identifier, take body: Lexed) -> Lexed {
  Lexed.lambda(parameter, body).bind_names()
}

test "functions can be compared" {
  identity = function("x", name("x"))
  expect identity.check_tree() succeeds
  expect identity.is_alpha_equal(function("y", name("y")))
  expect not identity.is_alpha_equal(function("y", name("x")))
}

test "functions can be matched and rewritten" {
  identity = function("x", name("x"))
  expect identity.rewrite([], 0).term == identity

  rule = Rule.new(identity, name<Lexed>("c"), [])
  var other = function("y", name("y"))
  expect other.match_rule(rule) is not none
  expect function("z", other).rewrite([rule], 9)
    == Rewritten { term: function("z", name("c")), steps: 1, is_finished: true }
}
