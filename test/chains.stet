// Rules on long chains of nodes with one child, any of which could be brackets that count as a
// variable. It checks each answer, and fails if one takes too long.

import binders { Hole, Name, Rule, Syntax, Variable, Visitor }

import ../tests/support/building { name, repeated }
import ../tests/support/timing { check }

type Term = variable(Variable) | negate(Term) | square(Term) | add(Term, Term) | brackets(Term)

Term is Syntax {
  fn as_variable(self) -> Variable? {
    match self {
      :variable(variable) => variable
      :brackets(inner) => inner.as_variable()
      else => none
    }
  }

  fn from_variable(take variable: Variable) -> Term { :variable(variable) }

  fn set_variable(edit self, take variable: Variable) {
    match edit self {
      :variable(current) => current = variable
      :brackets(inner) => inner.set_variable(variable)
      else => {}
    }
  }

  // allow(may-not-terminate): the visitor is only given parts of this node.
  fn map_children(edit self, edit visitor: any Visitor<Term>) {
    match edit self {
      :variable(_) => {}
      :negate(inner) | :square(inner) => visitor.child(edit inner)
      :add(left, right) => {
        visitor.child(edit left)
        visitor.child(edit right)
      }
      :brackets(inner) => if inner.as_variable() is none { visitor.child(edit inner) }
    }
  }

  fn same_node(self, other: Term) -> Bool { self == other }
}

fn removing(take left: Term) -> Rule<Term> { Rule.new(left, name("A"), [Hole("A")]) }

// Matches and rewrites a chain whose only step is at the bottom.
fn check_chain(title: Str, count: Int, wrap: fn(take Term) -> Term) {
  sum = Term.add(name("y"), name("z"))
  term = repeated(count, Term.add(sum, name("zero")), wrap)
  check("{title}, matched", () => {
    var tried = copy term
    tried.match_rule(removing(:square(name("A")))) is none and tried == term
  })

  check("{title}, rewritten", () => {
    outcome = term.rewrite([removing(:add(name("A"), name("zero")))], 9)
    outcome.steps == 1 and outcome.term == repeated(count, sum, wrap)
  })
}

fn main() {
  // Matching stops following a chain at about this length.
  for count in 9_999..=10_001 {
    check_chain("{count} negations", count, (take e) => :negate(e))
  }

  check_chain("a million negations", 1_000_000, (take e) => :negate(e))
  check_chain("100,000 negations of brackets", 100_000, (take e) => :negate(:brackets(e)))
  check_chain("2,000 brackets", 2000, (take e) => :brackets(e))

  large = Term.negate(:brackets(repeated(19, name<Term>("y"), (take e) => :add(copy e, e))))
  rules = [removing(:square(name("A"))), removing(:add(name("A"), name("zero")))]
  check("10,000 tries of each rule, at a short chain above a million nodes", () => {
    var goal = copy large
    for _ in 0..10_000 {
      for rule in rules {
        if goal.match_rule(rule) is not none { return false }
      }
    }

    true
  })
}
