// A tree of types and expressions, neither of which can go in the other's place.

import runtime
import sim
import tasks

import binders { Hole, Name, Pattern, Rewritten, Rule, Syntax, Variable, Visitor }

type Type = variable(Variable) | int | list(Type)

type Expression =
  | variable(Variable)
  | lambda(Pattern, Type, Expression)
  | apply(Expression, Expression)
  | negate(Expression)

type Node = of_type(Type) | expression(Expression)

Node is Syntax {
  fn as_variable(self) -> Variable? {
    match self {
      :of_type(:variable(variable)) | :expression(:variable(variable)) => variable
      else => none
    }
  }

  fn from_variable(take variable: Variable) -> Node { :expression(:variable(variable)) }

  fn set_variable(edit self, take variable: Variable) {
    match edit self {
      :of_type(inner) => inner = :variable(variable)
      :expression(inner) => inner = :variable(variable)
    }
  }

  fn map_children(edit self, edit visitor: any Visitor<Node>) {
    match edit self {
      :of_type(:list(item)) => visit_type(edit item, edit visitor)
      :expression(:negate(inner)) => visit_expression(edit inner, edit visitor)
      :expression(:apply(function, argument)) => {
        visit_expression(edit function, edit visitor)
        visit_expression(edit argument, edit visitor)
      }
      :expression(:lambda(pattern, its_type, body)) => {
        visit_type(edit its_type, edit visitor)
        visitor.enter(edit pattern)
        visit_expression(edit body, edit visitor)
        visitor.leave()
      }
      else => {}
    }
  }

  fn same_node(self, other: Node) -> Bool { self == other }
}

fn visit_type(edit child: Type, edit visitor: any Visitor<Node>) {
  var node = Node.of_type(replace(edit child, :int))
  visitor.child(edit node)
  child = match take node {
    :of_type(changed) => changed
    :expression(:variable(variable)) => :variable(variable)
    :expression(_) => panic("given an expression for a type")
  }
}

fn visit_expression(edit child: Expression, edit visitor: any Visitor<Node>) {
  var node = Node.expression(replace(edit child, name("")))
  visitor.child(edit node)
  child = match take node {
    :expression(changed) => changed
    :of_type(:variable(variable)) => :variable(variable)
    :of_type(_) => panic("given a type for an expression")
  }
}

// An Expression isn't the Syntax, so building.name can't make one.
fn name(spelling: Str) -> Expression { :variable(:free(Name(spelling))) }

fn converted(take expression: Expression) -> Node { Node.expression(expression).bind_names() }

fn function(take its_type: Type, take body: Expression) -> Expression {
  :lambda(Pattern { hints: ["x"] }, its_type, body)
}

const t = Type.variable(:free(Name { spelling: "T" }))

fn identity() -> Expression { function(:list(:int), name("x")) }

test "a function with a type can be rewritten, matched and made into a rule" {
  whole = converted(identity())
  expect whole.check_tree() succeeds
  expect whole.rewrite([], 0).term == whole

  var term = copy whole
  a = converted(name("A"))
  expect term.match_rule(Rule.new(whole, whole, [])) is not none
  expect term.match_rule(Rule.new(a, a, [Hole("A")]))?.get(Name("A")) == whole
  expect term == whole
}

test "one rule may have holes for types and for expressions" {
  beta = Rule.new(
    converted(:apply(function(t, name("B")), name("A"))),
    converted(name("B")),
    [Hole("T"), Hole("A"), Hole("B", ["x"])],
    given: Map<Text, Node>.of_pairs([("x", converted(name("A")))]),
  )

  expect converted(:apply(identity(), name("y"))).rewrite([beta], 9)
    == Rewritten { term: converted(name("y")), steps: 1, is_finished: true }
}

test "a rule for one sort passes over the other" {
  cancel = Rule.new(converted(:negate(:negate(name("A")))), converted(name("A")), [Hole("A")])
  flatten = Rule.new(Node.of_type(:list(:list(t))), :of_type(:list(t)), [Hole("T")])

  var lists = Node.of_type(:list(:list(:int))), negations = converted(:negate(:negate(name("y"))))
  expect lists.match_rule(cancel) is none and lists == :of_type(:list(:list(:int)))
  expect negations.match_rule(flatten) is none
  expect negations == converted(:negate(:negate(name("y"))))

  term = converted(function(:list(:list(:int)), :negate(:negate(name("x")))))
  expect term.rewrite([cancel, flatten], 9)
    == Rewritten { term: converted(identity()), steps: 2, is_finished: true }
}

test "a step that puts a type in an expression's place is left to the traversal to refuse" {
  sim.allow_panics(1)
  rule = Rule.new(converted(name("y")), Node.of_type(:int), [])
  _ = tasks.isolated(() => converted(:negate(name("y"))).rewrite([rule], 1)) catch _ {}
  expect runtime.last_stop()?.message is some(why) and why.contains("a type for an expression")
}
