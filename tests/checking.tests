import random { Rng }

import binders { Mistake, Name, Pattern, Position, Syntax, Variable, Visitor }

import ./support/model
import ./support/notation { parse }

// A tree whose first cases are right, and whose others each make one mistake.
type Slipping =
  | variable(Variable)
  | constant
  | pair(Slipping, Slipping)
  | binder(Pattern, Slipping)
  // It keeps its one hint as a Text, and so hands over a Pattern that it builds each time.
  | lambda(Text, Slipping)
  // It counts as a variable whenever what's inside it does.
  | brackets(Slipping)
  | child_twice(Slipping)
  | child_copied(Slipping)
  | first_twice(Slipping, Slipping)
  | second_copied(Slipping, Slipping)
  | keeps_only_names(Slipping)
  | keeps_only_positions(Slipping)
  | swaps(Slipping, Slipping)
  // These hand over a binder, and then its body as well, or the other way round.
  | binder_and_body(Slipping)
  | body_and_binder(Slipping)
  // A recursive let, which hands over its pattern for its value and again for its body.
  | letrec(Pattern, Slipping, Slipping)
  | pattern_copied(Pattern, Slipping)
  | last_hint_dropped(Pattern, Slipping)
  | never_leaves(Pattern, Slipping)
  | leaves_first(Pattern, Slipping)
  // The rest are variables.
  | typed(Variable, Slipping)
  | declaring(Variable, Pattern)
  | never_set(Variable)
  | never_bound(Variable)
  | never_freed(Variable)

Slipping is Syntax {
  fn as_variable(self) -> Variable? {
    match self {
      :variable(variable) | :typed(variable, _) | :declaring(variable, _) => variable
      :never_set(variable) | :never_bound(variable) | :never_freed(variable) => variable
      :brackets(inner) => inner.as_variable()
      else => none
    }
  }

  fn from_variable(take variable: Variable) -> Slipping { :variable(variable) }

  fn set_variable(edit self, take variable: Variable) {
    match edit self {
      :variable(current) | :typed(current, _) | :declaring(current, _) => current = variable
      :brackets(inner) => inner.set_variable(variable)
      :never_bound(current) => if variable is :free(_) { current = variable }
      :never_freed(current) => if current is :free(_) or variable is :bound(_) {
        current = variable
      }
      else => {}
    }
  }

  fn map_children(edit self, edit visitor: any Visitor<Slipping>) {
    match edit self {
      :pair(left, right) => {
        visitor.child(edit left)
        visitor.child(edit right)
      }
      :binder(pattern, body) => visitor.under(edit pattern, edit body)
      :lambda(hint, body) => {
        var pattern = Pattern { hints: [hint] }
        visitor.under(edit pattern, edit body)
        [only] = pattern.hints else panic("the pattern changed its size")
        hint = only
      }
      :brackets(inner) => if inner.as_variable() is none { visitor.child(edit inner) }
      :child_twice(child) => {
        visitor.child(edit child)
        visitor.child(edit child)
      }
      :child_copied(child) => _ = visit_copy(child, edit visitor)
      :first_twice(first, second) => {
        visitor.child(edit first)
        visitor.child(edit second)
        visitor.child(edit first)
      }
      :second_copied(first, second) => {
        visitor.child(edit first)
        _ = visit_copy(second, edit visitor)
      }
      :keeps_only_names(child) => {
        changed = visit_copy(child, edit visitor)
        if changed is not :variable(:bound(_)) { child = changed }
      }
      :keeps_only_positions(child) => {
        changed = visit_copy(child, edit visitor)
        if changed is not :variable(:free(_)) { child = changed }
      }
      :swaps(left, right) => {
        visitor.child(edit left)
        visitor.child(edit right)
        swap(edit left, edit right)
      }
      :binder_and_body(child) => {
        visitor.child(edit child)
        if edit child is :binder(_, body) { visitor.child(edit body) }
      }
      :body_and_binder(child) => {
        if edit child is :binder(_, body) { visitor.child(edit body) }
        visitor.child(edit child)
      }
      :letrec(pattern, value, body) => {
        visitor.under(edit pattern, edit value)
        visitor.under(edit pattern, edit body)
      }
      :pattern_copied(pattern, body) => {
        var scratch = copy pattern
        visitor.under(edit scratch, edit body)
      }
      :last_hint_dropped(pattern, body) => {
        last = pattern.hints[pattern.hints.size - 1]
        visitor.under(edit pattern, edit body)
        pattern.hints[pattern.hints.size - 1] = last
      }
      :never_leaves(pattern, body) => {
        visitor.enter(edit pattern)
        visitor.child(edit body)
      }
      :leaves_first(pattern, body) => {
        visitor.leave()
        visitor.child(edit body)
        visitor.enter(edit pattern)
      }
      :typed(_, annotation) => visitor.child(edit annotation)
      :declaring(_, pattern) => {
        visitor.enter(edit pattern)
        visitor.leave()
      }
      else => {}
    }
  }

  fn same_node(self, other: Slipping) -> Bool { self == other }
}

fn visit_copy(child: Slipping, edit visitor: any Visitor<Slipping>) -> Slipping {
  var scratch = copy child
  visitor.child(edit scratch)
  scratch
}

const x: Variable = :free(Name { spelling: "x" })
const of_x = Pattern { hints: ["x"] }

fn under_binders(count: Size, take inner: Slipping) -> Slipping {
  var term = inner
  for _ in 0..count { term = :binder(of_x, term) }
  term
}

fn verdict(term: any Syntax) -> Text {
  term.check_tree() catch mistake { return "{mistake}" }
  "no mistake"
}

test "the check fails if something is handed over twice, or as a copy" {
  depth = each(0, 3)
  child = each(Slipping.variable(x), Slipping.constant)
  expect verdict(under_binders(depth, :child_twice(child)))
    == "map_children handed over a child twice"
  expect verdict(under_binders(depth, :child_copied(child)))
    == "map_children dropped a change to a child"
  expect verdict(under_binders(depth, :letrec(of_x, child, child)))
    == "map_children handed over a pattern twice"
  expect verdict(under_binders(depth, :pattern_copied(of_x, child)))
    == "map_children dropped a change to a pattern"
}

test "a dropped change shows even if the child is what the check would have put there" {
  child = Slipping.variable(:bound(Position { depth: 0, index: each(0..3) }))
  expect Slipping.keeps_only_names(child).check_tree() fails :child_change_dropped
}

test "the check doesn't walk a child again for each time that it's handed over" {
  var term = Slipping.variable(x)
  for _ in 0..200 { term = :child_twice(term) }
  expect term.check_tree() fails :child_twice
}

test "the check fails if set_variable changes nothing" {
  expect verdict(Slipping.never_set(x)) == "as_variable didn't return what set_variable was given"
}

test "the check fails, and doesn't panic, at unbalanced scopes or a variable's child" {
  depth = each(0, 3)
  expect verdict(under_binders(depth, :never_leaves(of_x, :constant)))
    == "map_children didn't leave a binder that it entered"
  expect verdict(under_binders(depth, :leaves_first(of_x, :constant)))
    == "map_children left a binder that it hadn't entered"
  expect verdict(under_binders(depth, :typed(x, :constant)))
    == "map_children reported a child or a binder for a variable"
}

// A tree that has no room for a name's serial.
type Forgetful = constant | free(Text) | bound(Position)

Forgetful is Syntax {
  fn as_variable(self) -> Variable? {
    match self {
      :constant => none
      :free(spelling) => :free(Name(spelling))
      :bound(position) => :bound(position)
    }
  }

  fn from_variable(take variable: Variable) -> Forgetful {
    match variable {
      :free(name) => :free(name.spelling)
      :bound(position) => :bound(position)
    }
  }

  fn set_variable(edit self, take variable: Variable) { self = Forgetful.from_variable(variable) }
  fn map_children(edit self, edit _visitor: any Visitor<Forgetful>) {}
  fn same_node(self, other: Forgetful) -> Bool { self == other }
}

test "the check fails if from_variable loses part of a variable, whatever the term" {
  expect verdict(each(Forgetful.constant, Forgetful.free("x")))
    == "as_variable didn't return what from_variable was given"
}

// These look like what the check puts in a node, so they could be taken for its own changes.
fn random_variable(edit rng: Rng) -> Variable {
  match rng.below(3) {
    0 => :bound(Position { depth: rng.below(2), index: rng.below(3) })
    1 => :free(Name { spelling: "v{rng.below(3)}", serial: rng.below(2) })
    else => :free(Name { spelling: "a" })
  }
}

fn random_hints(edit rng: Rng) -> Pattern {
  Pattern { hints: List.filled_by(rng.between(1, 3), _ => "v{rng.below(3)}") }
}

fn random_right(edit rng: Rng) -> Slipping {
  match rng.below(8) {
    0 => :constant
    1 => :pair(random_right(edit rng), random_right(edit rng))
    2 => :binder(random_hints(edit rng), random_right(edit rng))
    3 => :lambda("v{rng.below(3)}", random_right(edit rng))
    4 => :brackets(random_right(edit rng))
    else => :variable(random_variable(edit rng))
  }
}

// A node of each kind that's wrong, and its mistake.
fn random_slips(edit rng: Rng) -> List<(Slipping, Mistake)> {
  variable = random_variable(edit rng)
  pattern = random_hints(edit rng)
  child = random_right(edit rng)
  other = random_right(edit rng)
  [
    (:child_twice(child), :child_twice),
    (:first_twice(child, other), :child_twice),
    (:child_copied(child), :child_change_dropped),
    (:second_copied(child, other), :child_change_dropped),
    (:keeps_only_names(child), :child_change_dropped),
    (:keeps_only_positions(child), :child_change_dropped),
    (:swaps(child, other), :unsteady),
    (:binder_and_body(:binder(pattern, child)), :unsteady),
    (:body_and_binder(:binder(pattern, child)), :unsteady),
    (:letrec(pattern, child, other), :pattern_twice),
    (:pattern_copied(pattern, child), :pattern_change_dropped),
    (:last_hint_dropped(pattern, child), :pattern_change_dropped),
    (:never_leaves(pattern, child), :left_too_few),
    (:leaves_first(pattern, child), :left_too_many),
    (:typed(variable, child), :variable_has_child),
    (:declaring(variable, pattern), :variable_has_child),
    (:never_set(variable), :wrong_set_variable),
    (:never_bound(variable), :wrong_set_variable),
    (:never_freed(variable), :wrong_set_variable),
  ]
}

// Puts a node at a random place in a term that's otherwise right.
fn buried(edit rng: Rng, take node: Slipping) -> Slipping {
  var term = node
  for _ in 0..rng.below(if rng.chance(0.1) { 100 } else { 4 }) {
    term = match rng.below(4) {
      0 => :pair(term, random_right(edit rng))
      1 => :pair(random_right(edit rng), term)
      2 => :brackets(:pair(term, :constant))
      else => :binder(random_hints(edit rng), term)
    }
  }

  term
}

test "the check names each mistake, wherever it is and whatever its node holds" (seed: u32) {
  model.for_many(seed, (edit rng) => {
    expect buried(edit rng, random_right(edit rng)).check_tree() succeeds
    for (node, mistake) in random_slips(edit rng) {
      expect verdict(buried(edit rng, node)) == "{mistake}"
    }
  })
}

test "the check accepts repeated children, loose positions, empty patterns and telescopes" {
  term =
    parse(each("call(x x)", "f(^0.0 [y: ^3.1])", "fn([: x])", "pi(Type() [A: ^0.0 [x: ^1.0]])"))
  expect term.check_tree() succeeds
}

test "the check accepts nodes of any shape" (seed: u32) {
  model.for_many(seed, (edit rng) => {
    expect model.near_miss(edit rng, model.random_nameless(edit rng)).check_tree() succeeds
  })
}
