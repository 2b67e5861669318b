import binders { BindingError, Hole, Name, Pattern, Position, Rule, Syntax, Variable, Visitor }
import runtime
import sim
import tasks

import ../support/building { name }

// A tree that describes itself wrongly in each way that the package can notice.
type Faulty =
  | variable(Variable)
  | binder(Pattern, Faulty)
  | never_leaves(Pattern)
  | only_leaves
  | apply(Faulty, Faulty)
  // A recursive let, which hands over its pattern for its value and again for its body.
  | letrec(Pattern, Faulty, Faulty)
  | hands_over_a_copy(Pattern, Faulty)
  // These are variables as well. The first holds more, which is no mistake.
  | annotated(Variable, Text)
  | typed(Variable, Faulty)
  | declaring(Variable, Pattern)

Faulty is Syntax {
  fn as_variable(self) -> Variable? {
    match self {
      :variable(variable) | :annotated(variable, _) => variable
      :typed(variable, _) | :declaring(variable, _) => variable
      else => none
    }
  }

  fn from_variable(take variable: Variable) -> Faulty { :variable(variable) }

  fn set_variable(edit self, take variable: Variable) {
    match edit self {
      :variable(current) | :annotated(current, _) => current = variable
      :typed(current, _) | :declaring(current, _) => current = variable
      else => {}
    }
  }

  fn map_children(edit self, edit visitor: any Visitor<Faulty>) {
    match edit self {
      :variable(_) | :annotated(_, _) => {}
      :never_leaves(pattern) => visitor.enter(edit pattern)
      :only_leaves => visitor.leave()
      :binder(pattern, body) => visitor.under(edit pattern, edit body)
      :apply(function, argument) => {
        visitor.child(edit function)
        visitor.child(edit argument)
      }
      :letrec(pattern, value, body) => {
        visitor.under(edit pattern, edit value)
        visitor.under(edit pattern, edit body)
      }
      :hands_over_a_copy(pattern, body) => {
        var scratch = copy pattern
        visitor.under(edit scratch, edit body)
      }
      :typed(_, annotation) => visitor.child(edit annotation)
      :declaring(_, pattern) => {
        visitor.enter(edit pattern)
        visitor.leave()
      }
    }
  }

  fn same_node(self, other: Faulty) -> Bool { self == other }
}

type Operation =
  | open
  | close
  | instantiate
  | substitute
  | bind_names
  | readable
  | free_names
  | has_free
  | is_locally_closed
  | is_alpha_equal
  | new_rule
  | match_rule
  | rewrite

// Returns the term that the operation leaves.
fn run(operation: Operation, term: Faulty) -> Faulty fails BindingError {
  other = Name("other")
  match operation {
    :open => return term.open([other])
    :close => return term.close([other])
    :instantiate => return term.instantiate([])
    :substitute => return term.substitute(other, name("value"))
    :bind_names => return term.bind_names()
    :readable => return term.readable().tree
    :free_names => _ = term.free_names()
    :has_free => _ = term.has_free(other)
    :is_locally_closed => _ = term.is_locally_closed()
    :is_alpha_equal => _ = term.is_alpha_equal(term)
    :new_rule => _ = Rule.new(name<Faulty>("other"), term, []) catch _ {}
    :match_rule => _ = (copy term).match_rule(any_to_value())
    :rewrite => return term.rewrite([other_to_value()], 1).term
  }

  term
}

fn other_to_value() -> Rule<Faulty> {
  Rule.new(name("other"), name("value"), []) catch _ { panic("the rule is a good one") }
}

// It matches at the top, so the rest of the term is read.
fn any_to_value() -> Rule<Faulty> {
  Rule.new(name("A"), name("value"), [Hole("A")]) catch _ { panic("it's a good rule") }
}

fn why_it_stops(operation: Operation, term: Faulty) -> Text {
  _ = tasks.isolated(() => run(operation, term)) catch _ {
    return runtime.last_stop()?.message else ""
  }

  "it didn't stop"
}

test "a traversal with unbalanced scopes stops, and says why" {
  sim.allow_panics(3)
  operation = each(Operation.all.filter(operation => operation != :is_alpha_equal))
  pattern = Pattern { hints: ["x"] }
  expect why_it_stops(operation, :never_leaves(pattern))
    .contains("didn't leave a binder that it entered")
  expect why_it_stops(operation, :only_leaves).contains("left a binder that it hadn't entered")
  expect why_it_stops(operation, :binder(pattern, :only_leaves)).contains("that it hadn't entered")
}

test "matching stops at unbalanced scopes in the top node, even if the rule fails there" {
  sim.allow_panics(1)
  (term, words) = each(
    (Faulty.never_leaves(Pattern { hints: ["x"] }), "didn't leave a binder"),
    (Faulty.only_leaves, "hadn't entered"),
  )

  rule = Rule.new(Faulty.apply(name("f"), name("a")), name<Faulty>("a"), [])
  _ = tasks.isolated(() => (copy term).match_rule(rule)) catch _ {}
  expect runtime.last_stop()?.message is some(why) and why.contains(words)
}

test "every operation stops at a variable that reports a child or a binder" {
  sim.allow_panics(1)
  x = Variable.free(Name("x"))
  faulty = each(Faulty.typed(x, name("A")), Faulty.declaring(x, Pattern { hints: ["y"] }))
  term = Faulty.binder(Pattern { hints: ["A"] }, faulty)
  expect why_it_stops(each(Operation.all), term).contains("a child or a binder for a variable")
}

test "renaming and rewriting stop at a pattern that's handed over twice, whether or not it clashes" {
  sim.allow_panics(1)
  f = name<Faulty>("f")
  pattern = Pattern { hints: ["f"] }
  term = Faulty.letrec(pattern, :apply(f, name("g")), f).bind_names()

  // The other operations don't write hints, so they're right even so.
  own = Faulty.variable(:bound(Position { depth: 0, index: 0 }))
  value = name<Faulty>(each("f", "h"))
  substituted = term.substitute(Name("g"), value)
  expect substituted == :letrec(pattern, :apply(own, value), own)
  expect why_it_stops(each(:readable, :rewrite), substituted)
    .contains("handed over a pattern twice")
}

test "renaming and rewriting stop if a pattern's new spellings would be dropped" {
  sim.allow_panics(1)
  term = Faulty.hands_over_a_copy(Pattern { hints: ["x"] }, name("x"))
  expect why_it_stops(each(:readable, :rewrite), term).contains("dropped a change to it")
}

test "closing keeps a variable's type" {
  term = Faulty.annotated(:free(Name("x")), "Nat")
  expect term.close([Name("x")]) == :annotated(:bound(Position { depth: 0, index: 0 }), "Nat")
}

test "no operation returns a variable without the rest of its node" {
  held = each(
    Variable.free(Name(each("x", "y"))),
    Variable.bound(Position { depth: each(0..3), index: 0 }),
  )

  term = Faulty.binder(Pattern { hints: ["x"] }, :annotated(held, "Nat"))
  changed = run(each(Operation.all), term) catch BindingError(_) { return }
  expect changed is :binder(_, :annotated(_, "Nat"))
}
