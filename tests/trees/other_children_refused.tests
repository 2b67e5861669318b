// Rules on a tree whose places accept no more than they have to: a variable, or a node of the kind
// that was there. Any other is one that some tree would refuse, or would change.

import random { Rng }

import binders { Hole, Name, Pattern, Rewritten, Rule, Syntax, Variable, Visitor }

import ../support/building { name }
import ../support/model

// The first two are brackets, which count as the variable inside them.
type Kind = round | square | negate | list | lambda | pair | leaf

type Strict = variable(Variable) | node(Kind, List<Place>)
type Place { accepts: Kind?, child: Strict }

Strict is Syntax {
  fn as_variable(self) -> Variable? {
    match self {
      :variable(variable) => variable
      :node(:round | :square, [inner]) => inner.child.as_variable()
      :node(_, _) => none
    }
  }

  fn from_variable(take variable: Variable) -> Strict { :variable(variable) }

  fn set_variable(edit self, take variable: Variable) {
    match edit self {
      :variable(current) => current = variable
      :node(_, places) => places[0].child.set_variable(variable)
    }
  }

  fn map_children(edit self, edit visitor: any Visitor<Strict>) {
    if @as_variable() is not none { return }
    if edit self is :node(kind, places) {
      var pattern = Pattern { hints: [] }
      if kind is :lambda { visitor.enter(edit pattern) }
      for edit place in places {
        visitor.child(edit place.child)
        if place.child is :node(given, _) and given != place.accepts { panic("a wrong child") }
      }

      if kind is :lambda { visitor.leave() }
    }
  }

  fn same_node(self, other: Strict) -> Bool { self == other }
}

fn place_for(take child: Strict) -> Place {
  Place { accepts: if child is :node(kind, _) { kind } else { none }, child }
}

// Most nodes have one child, so there are long chains of them, and of brackets.
fn random_strict(edit rng: Rng, height: Int) -> Strict {
  if height <= 0 {
    return if rng.chance(0.3) { name("x") } else { :node(:leaf, []) }
  }

  kind = Kind.all[rng.below(if rng.chance(0.5) { 2 } else { 6 })]
  count = if kind is :pair { 2 } else { 1 }
  :node(kind, List.filled_by(count, _ => place_for(random_strict(edit rng, height - count))))
}

fn random_term(edit rng: Rng) -> Strict { random_strict(edit rng, rng.below(12)) }

test "any term comes back whole, if no rule matches or a hole takes it" (seed: u32) {
  model.for_many(seed, (edit rng) => {
    term = random_term(edit rng)
    expect term.check_tree() succeeds
    expect term.rewrite([], 0).term == term

    var tried = copy term
    expect tried.match_rule(Rule.new(name("A"), name("A"), [Hole("A")]))?.get(Name("A")) == term
    expect tried == term
  })
}

test "a rule with no holes matches just its left side, and leaves any term as it was" (seed: u32) {
  model.for_many(seed, (edit rng) => {
    left = random_term(edit rng)
    rule = Rule.new(left, left, [])
    for term in [left, random_term(edit rng)] {
      var tried = copy term
      expect (tried.match_rule(rule) is not none) == (term == left)
      expect tried == term
    }

    expect left.rewrite([rule], 1).term == left
  })
}

fn with_leaves_as_z(term: Strict, edit count: Size) -> Strict {
  :node(kind, places) = term else return term
  if kind is :leaf {
    count += 1
    return name("z")
  }

  :node(kind, places.map(place => Place {
    ..place,
    child: with_leaves_as_z(place.child, edit count),
  }))
}

test "a step changes nothing around it" (seed: u32) {
  rule = Rule.new(Strict.node(:leaf, []), name<Strict>("z"), [])
  model.for_many(seed, (edit rng) => {
    term = random_term(edit rng)
    var steps: Size = 0
    expected = with_leaves_as_z(term, edit steps)
    expect term.rewrite([rule], 1000) == Rewritten { term: expected, steps, is_finished: true }
  })
}
