// Rules on a tree whose brackets count as the variable that's inside them, and then hand over
// nothing. `check_tree` accepts that, so it has to work.

import binders { Hole, Name, Pattern, Position, Rule, Syntax, Variable, Visitor }

type Wrapping =
  | variable(Variable)
  | number(Int)
  | negate(Wrapping)
  | add(Wrapping, Wrapping)
  | lambda(Pattern, Wrapping)
  | brackets(Wrapping)

Wrapping is Syntax {
  fn as_variable(self) -> Variable? {
    match self {
      :variable(variable) => variable
      :brackets(inner) => inner.as_variable()
      else => none
    }
  }

  fn from_variable(take variable: Variable) -> Wrapping { :variable(variable) }

  fn set_variable(edit self, take variable: Variable) {
    match edit self {
      :variable(current) => current = variable
      :brackets(inner) => inner.set_variable(variable)
      else => {}
    }
  }

  fn map_children(edit self, edit visitor: any Visitor<Wrapping>) {
    match edit self {
      :variable(_) | :number(_) => {}
      :negate(inner) => visitor.child(edit inner)
      :add(left, right) => {
        visitor.child(edit left)
        visitor.child(edit right)
      }
      :lambda(pattern, body) => visitor.under(edit pattern, edit body)
      :brackets(inner) => if inner.as_variable() is none { visitor.child(edit inner) }
    }
  }

  fn same_node(self, other: Wrapping) -> Bool { self == other }
}

const a = Wrapping.variable(:free(Name { spelling: "A" }))
const y = Wrapping.variable(:free(Name { spelling: "y" }))
const zero = Wrapping.number(0)

fn add_zero() -> Rule<Wrapping> { Rule.new(Wrapping.add(a, zero), a, [Hole("A")]) }

test "any term comes back whole, if no rule matches or a hole takes it" (term: Wrapping) {
  expect term.check_tree() succeeds
  expect term.rewrite([], 0).term == term
  expect (copy term).match_rule(Rule.new(a, a, [Hole("A")]))?.get(Name("A")) == term
}

test "a rule with no holes matches what's equal to its left side" (left: Wrapping, term: Wrapping) {
  rule = Rule.new(left, zero, []) catch :not_locally_closed(_, _) {
    expect not left.is_locally_closed()
    return
  }

  var same = copy left, other = copy term
  expect same.match_rule(rule) is not none
  expect (other.match_rule(rule) is not none) == term.is_alpha_equal(left)
  expect same == left and other == term
}

test "rules see inside brackets, and may have their own" {
  term = Wrapping.brackets(:brackets(:add(:negate(y), zero)))
  expect term.rewrite([add_zero()], 9).term == :brackets(:brackets(:negate(y)))

  rule = Rule.new(Wrapping.brackets(:negate(a)), :brackets(:add(a, a)), [Hole("A")])
  expect term.rewrite([add_zero(), rule], 9).term == :brackets(:brackets(:add(y, y)))
}

test "brackets become a variable once what's inside them is one" {
  bracketed = Wrapping.brackets(:brackets(y))
  rules = [
    add_zero(),
    Rule.new(y, Wrapping.number(1), []),
    Rule.new(bracketed, Wrapping.number(2), []),
  ]
  term = Wrapping.brackets(:brackets(:add(y, zero)))
  expect term.rewrite(rules[..1], 9).term == bracketed

  // The inner y isn't a part any more, so only the last rule matches.
  first_step = Rule.new(zero, y, [])
  expect Wrapping.brackets(:brackets(zero)).rewrite(rules + [first_step], 9).term == :number(2)
}

test "brackets go with a variable that's replaced, and stay on one that's renamed" {
  (v, z) = (Name("v"), Name("z"))
  term = Wrapping.negate(:brackets(:variable(:free(v))))
  body = term.close([v])
  expect body == :negate(:brackets(:variable(:bound(Position { depth: 0, index: 0 }))))
  expect body.open([z]) == :negate(:brackets(:variable(:free(z))))

  sum = Wrapping.add(y, y)
  expect term.substitute(v, sum) == :negate(sum)
  expect body.instantiate([sum]) == :negate(sum)

  rule = Rule.new(Wrapping.add(a, zero), :negate(:brackets(a)), [Hole("A")])
  expect Wrapping.add(sum, zero).rewrite([rule], 9).term == :negate(sum)
}
