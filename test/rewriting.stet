// Rewrites large, deep and wide terms, checks each answer, and fails if one takes too long.

import binders { Hole, Name, Pattern, Position, Rule, Syntax }

import ../demo/expr { Expr }
import ../tests/support/building { name, position, repeated }
import ../tests/support/timing { check, timed }

fn call(callee: Str, take arguments: List<Expr>) -> Expr { :call(name(callee), arguments) }
fn function(hint: Str, take body: Expr) -> Expr { :function(Pattern { hints: [hint] }, body) }
fn plus_zero(take term: Expr) -> Expr { :add(term, :number(0)) }

fn add_zero() -> Rule<Expr> { Rule.new(plus_zero(name("A")), name("A"), [Hole("A")]) }

fn push_not() -> Rule<Expr> {
  Rule.new(
    call("not", [call("all", [function("x", name("P"))])]),
    call("some", [function("x", call("not", [name("P")]))]),
    [Hole("P", ["x"])],
  )
}

fn filter(take rows: Expr, take test: Expr) -> Expr { call("filter", [rows, function("r", test)]) }

fn merge_filters() -> Rule<Expr> {
  Rule.new(
    filter(filter(name("T"), name("P")), name("Q")),
    filter(name("T"), call("and", [name("P"), name("Q")])),
    [Hole("T"), Hole("P", ["r"]), Hole("Q", ["r"])],
  )
}

// Adds up the leaves from `start` on.
// allow(may-not-terminate): each call has about half as many leaves as the last.
fn balanced(start: Int, count: Int, leaf: fn(Int) -> Expr) -> Expr {
  if count == 1 { return leaf(start) }
  :add(balanced(start, count / 2, leaf), balanced(start + count / 2, count - count / 2, leaf))
}

fn check_rewriting(title: Str, term: Expr, rules: [Rule<Expr>], steps: Size, expected: Expr) {
  outcome = timed(title, 10s, () => term.rewrite(rules, steps))
  if outcome.steps != steps or not outcome.is_finished or outcome.term != expected {
    panic("a wrong answer")
  }
}

// A search tries many lemmas on one goal, and most fail at its top node.
fn check_failing_at_top(large: Expr, rules: [Rule<Expr>]) {
  check("10,000 tries of each rule, at the top", () => {
    var goal = copy large
    for _ in 0..10_000 {
      for rule in rules {
        if goal.match_rule(rule) is not none { return false }
      }
    }

    true
  })
}

fn main() {
  rules = [push_not(), merge_filters(), add_zero()]
  y = name<Expr>("y")
  check_rewriting(
    "a million nodes, with 100,000 parts to rewrite",
    balanced(0, 400_000, at => if at % 4 == 0 { plus_zero(y) } else { y }),
    rules,
    100_000,
    balanced(0, 400_000, _ => y),
  )

  check_rewriting(
    "100,000 nested binders",
    repeated(100_000, plus_zero(position(99_999)), (take body) => function("y", body)),
    rules,
    1,
    repeated(100_000, position<Expr>(99_999), (take body) => function("y", body)),
  )

  // The hole is checked, compared with its other place, and renumbered.
  deep = repeated(100_000, position<Expr>(100_000), (take body) => function("y", body))
  factor = Rule.new(
    Expr.add(function("x", name("P")), function("x", name("P"))),
    function("x", function("z", name("P"))),
    [Hole("P", ["x"])],
  )

  check_rewriting(
    "a hole that takes 100,000 nested binders",
    :add(function("y", deep), function("y", deep)),
    [factor],
    1,
    function(
      "y",
      function("z", repeated(100_000, position<Expr>(100_001), (take body) => function("y", body))),
    ),
  )

  check_rewriting(
    "a node with a million children",
    call("f", List.filled_by(1_000_000, at => if at % 10 == 0 { plus_zero(y) } else { y })),
    rules,
    100_000,
    call("f", List.filled(1_000_000, y)),
  )

  // These would be quadratic if a rule paid for what its holes take.
  chain = repeated(100_000, name<Expr>("z"), (take sum) => :add(sum, y))
  twice = Rule.new(Expr.add(name("A"), name("A")), Expr.number(2), [Hole("A")])
  check_rewriting(
    "a chain of 100,000, which two rules nearly match",
    chain,
    [add_zero(), twice],
    0,
    chain,
  )
  check_rewriting(
    "50,000 steps that each carry over all that's below",
    repeated(50_000, name<Expr>("z"), (take sum) => :add(plus_zero(sum), y)),
    rules,
    50_000,
    repeated(50_000, name<Expr>("z"), (take sum) => :add(sum, y)),
  )

  check_rewriting(
    "pushing a negation under each of 2,000 nested binders, which is quadratic",
    call("not", [
      repeated(2000, position<Expr>(1999), (take body) => call("all", [function("x", body)])),
    ]),
    rules,
    2000,
    repeated(2000, call("not", [position(1999)]), (take body) => call("some", [
      function("x", body),
    ])),
  )

  check_failing_at_top(
    function("x", balanced(0, 500_000, _ => y)),
    rules + [Rule.new(y, name("z"), [])],
  )

  // A million steps at one place mustn't use any stack.
  swap =
    Rule.new(Expr.add(name("A"), name("B")), :add(name("B"), name("A")), [Hole("A"), Hole("B")])
  swapped = plus_zero(y).rewrite([swap], 1_000_000)
  if swapped.term != plus_zero(y) or swapped.is_finished { panic("a wrong answer") }
}
