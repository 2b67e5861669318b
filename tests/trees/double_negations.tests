// A tree that never holds a double negation, since its traversal cancels any that it finds.

import binders { Hole, Name, Rewritten, Rule, Syntax, Variable, Visitor }

type Formula = variable(Variable) | neg(Formula) | both(Formula, Formula)

Formula is Syntax {
  fn as_variable(self) -> Variable? {
    if self is :variable(variable) { variable } else { none }
  }

  fn from_variable(take variable: Variable) -> Formula { :variable(variable) }

  fn set_variable(edit self, take variable: Variable) {
    if edit self is :variable(current) { current = variable }
  }

  fn map_children(edit self, edit visitor: any Visitor<Formula>) {
    match edit self {
      :variable(_) => {}
      :neg(inner) => visitor.child(edit inner)
      :both(left, right) => {
        visitor.child(edit left)
        visitor.child(edit right)
      }
    }

    if self is :neg(:neg(inner)) { self = copy inner }
  }

  fn same_node(self, other: Formula) -> Bool { self == other }
}

const a = Formula.variable(:free(Name { spelling: "A" }))
const b = Formula.variable(:free(Name { spelling: "B" }))
const p = Formula.variable(:free(Name { spelling: "p" }))
const q = Formula.variable(:free(Name { spelling: "q" }))
const r = Formula.variable(:free(Name { spelling: "r" }))

fn first_of_two() -> Rule<Formula> {
  Rule.new(Formula.neg(:both(a, b)), a, [Hole("A"), Hole("B")])
}

test "matching leaves a negation as it was" {
  var other = Formula.neg(p), term = Formula.neg(:both(p, q))
  expect other.match_rule(first_of_two()) is none
  expect other == :neg(p)
  expect term.match_rule(first_of_two()) == Map.of_pairs([(Name("A"), p), (Name("B"), q)])
  expect term == :neg(:both(p, q))
}

test "a formula with several negations can be rewritten" {
  term = Formula.both(:neg(:both(p, q)), :neg(r))
  expect term.check_tree() succeeds
  expect term.rewrite([], 0).term == term
  expect term.rewrite([first_of_two()], 9)
    == Rewritten { term: Formula.both(p, :neg(r)), steps: 1, is_finished: true }
}

test "rules see a double negation that a step builds, and it's only cancelled at the end" {
  term = Formula.both(:neg(p), r)
  negate_p = Rule.new(p, Formula.neg(q), [])
  drop_q = Rule.new(Formula.both(q, a), a, [Hole("A")])
  outcome = term.rewrite([negate_p, drop_q], 9)
  expect outcome == Rewritten { term: Formula.both(q, r), steps: 1, is_finished: true }
  expect outcome.term.rewrite([negate_p, drop_q], 9).term == r

  // The inner negation is still a part.
  expect term.rewrite([negate_p, Rule.new(Formula.neg(q), r, [])], 9).term == :both(:neg(r), r)
}
