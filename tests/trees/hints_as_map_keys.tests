// A tree whose binders keep their names as a Map's keys, so a pattern can't hold one hint twice.

import binders { Hole, Name, Pattern, Rewritten, Rule, Syntax, Variable, Visitor }

import ../support/building { name }

type Mapped =
  | variable(Variable)
  | number(Int)
  | add(Mapped, Mapped)
  | letrec(Map<Text, Mapped>, Mapped)
  // Its values are outside its scope, and are handed over before its pattern.
  | let_in(Map<Text, Mapped>, Mapped)
  // The Map has each parameter's type.
  | lambda(Map<Text, Text>, Mapped)

Mapped is Syntax {
  fn as_variable(self) -> Variable? {
    if self is :variable(variable) { variable } else { none }
  }

  fn from_variable(take variable: Variable) -> Mapped { :variable(variable) }

  fn set_variable(edit self, take variable: Variable) {
    if edit self is :variable(current) { current = variable }
  }

  fn map_children(edit self, edit visitor: any Visitor<Mapped>) {
    match edit self {
      :variable(_) | :number(_) => {}
      :add(left, right) => {
        visitor.child(edit left)
        visitor.child(edit right)
      }
      :letrec(definitions, body) => {
        var pattern = Pattern { hints: definitions.keys() }, values = definitions.values()
        visitor.enter(edit pattern)
        for edit value in values { visitor.child(edit value) }
        visitor.child(edit body)
        visitor.leave()
        definitions = by_hint(pattern, values)
      }
      :let_in(definitions, body) => {
        var pattern = Pattern { hints: definitions.keys() }, values = definitions.values()
        for edit value in values { visitor.child(edit value) }
        visitor.under(edit pattern, edit body)
        definitions = by_hint(pattern, values)
      }
      :lambda(parameters, body) => {
        var pattern = Pattern { hints: parameters.keys() }
        visitor.under(edit pattern, edit body)
        parameters = by_hint(pattern, parameters.values())
      }
    }
  }

  fn same_node(self, other: Mapped) -> Bool { self == other }
}

fn by_hint<V: Owned + Copy>(pattern: Pattern, values: [V]) -> Map<Text, V> {
  var entries = Map<Text, V>()
  for at, value in values { entries[pattern.hints[at]] = value }
  entries
}

// The parameters are written as in "x:Int y:Bool".
fn function(parameters: Str, take body: Mapped) -> Mapped {
  var types = Map<Text, Text>()
  for parameter in parameters.words() {
    (spelling, its_type) = parameter.cut(':')
    types[spelling] = its_type else panic("expected a type")
  }

  :lambda(types, body)
}

// A Map's `==` ignores the order of its keys, but its text doesn't.
fn is_same(a: Mapped, b: Mapped) -> Bool { "{a}" == "{b}" }

fn is_finished_as(outcome: Rewritten<Mapped>, term: Mapped, steps: Size) -> Bool {
  is_same(outcome.term, term) and outcome.steps == steps and outcome.is_finished
}

test "a let keeps all of its definitions" {
  values = Map<Text, Mapped>.of_pairs([("x", Mapped.number(1)), ("y", Mapped.number(2))])
  sum = Mapped.add(name("x"), name("y"))
  term = each(Mapped.letrec(values, sum), Mapped.let_in(values, sum)).bind_names()
  expect term.check_tree() succeeds
  expect is_finished_as(term.rewrite([], 0), term, 0)

  add_zero = Rule.new(Mapped.add(name("A"), :number(0)), name<Mapped>("A"), [Hole("A")])
  plus_z = Mapped.add(term, name("z"))
  expect is_finished_as(plus_z.rewrite([add_zero], 9), plus_z, 0)

  var plus_zero = Mapped.add(term, :number(0))
  expect is_finished_as(plus_zero.rewrite([add_zero], 9), term, 1)
  expect plus_zero.match_rule(add_zero) is some(took) and is_same(took[Name("A")], term)
  expect is_same(plus_zero, :add(term, :number(0)))
}

fn converted(parameters: Str, body: Str) -> Mapped { function(parameters, name(body)).bind_names() }

test "a function keeps each parameter's type, and equality compares them all" {
  term = converted("x:Int y:Bool", "x")
  expect is_finished_as(term.rewrite([], 0), term, 0)
  expect term.is_alpha_equal(converted("y:Int x:Bool", "y"))
  expect not term.is_alpha_equal(converted("x:Bool y:Bool", "x"))
  expect not term.is_alpha_equal(converted("y:Bool x:Int", "x"))
  expect not term.is_alpha_equal(converted("x:Int y:Bool", "y"))
  expect not converted("x:Int y:Int", "x").is_alpha_equal(converted("x:Bool y:Int", "x"))
}

fn uncurry() -> Rule<Mapped> {
  left = function("a:Int", function("b:Bool", name("B")))
  Rule.new(left, function("a:Int b:Bool", name("B")), [Hole("B", ["a", "b"])])
}

test "a step that merges two binders keeps their hints" {
  term = function("x:Int", function("y:Bool", name("x"))).bind_names()
  expect is_finished_as(term.rewrite([uncurry()], 9), converted("x:Int y:Bool", "x"), 1)
}

test "both variables survive if they'd inherit one hint" {
  term = function("x:Int", function("x:Bool", name("x"))).bind_names()
  outcome = term.rewrite([uncurry()], 9)
  expect outcome.steps == 1 and outcome.is_finished
  expect outcome.term.is_alpha_equal(converted("u:Int v:Bool", "v"))
  expect outcome.term is :lambda(types, _) and types.values() == ["Int", "Bool"]
  expect is_same(outcome.term, converted("x:Int v0:Bool", "v0"))
}

test "a made-up hint passes over one that the node has" {
  merge = Rule.new(
    function("a:Int", function("b:Int c:Int", name("B"))),
    function("a:Int b:Int c:Int", name("B")),
    [Hole("B", ["a", "b", "c"])],
  )

  term = function("x:Int", function("x:Int v0:Int", :add(name("x"), name("v0")))).bind_names()
  merged = function("x:Int v1:Int v0:Int", :add(name("v1"), name("v0"))).bind_names()
  expect is_finished_as(term.rewrite([merge], 9), merged, 1)
}
