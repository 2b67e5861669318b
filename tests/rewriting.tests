import binders { Name, Rewritten, Rule, Syntax }

import ./support/model
import ./support/rule_model
import ./support/rule_notation { made, rule, term }
import ./support/notation { Term }

const ample = 1000

fn rewritten(rules: [Rule<Term>], whole: Str, limit: Int = ample) -> Rewritten<Term> {
  term(whole).rewrite(rules, limit)
}

fn finished(text: Str, steps: Size) -> Rewritten<Term> {
  Rewritten { term: term(text), steps, is_finished: true }
}

fn unfinished(text: Str, steps: Size) -> Rewritten<Term> {
  Rewritten { term: term(text), steps, is_finished: false }
}

fn printed(rules: [Rule<Term>], whole: Str) -> Text {
  "{rewritten(rules, whole).term.readable().tree}"
}

fn add_zero() -> Rule<Term> { rule("A", "add(A 0())", "A") }
fn inlining() -> Rule<Term> { rule("A B[x]", "let(A [x: B])", "B", [("x", "A")]) }

test "rewriting goes on until nothing matches, and a variable keeps its line" {
  expect rewritten([add_zero()], "fn([y: add(add(y@7 0()) 0())])") == finished("fn([y: y@7])", 2)
  expect rewritten([], "f(a)", each(0, ample)) == finished("f(a)", 0)
}

test "the limit stops it, and a name that's spelled like a hole is an ordinary one" {
  swap = rule("A B", "add(A B)", "add(B A)")
  expect rewritten([swap], "add(B A)", 1) == unfinished("add(A B)", 1)
  expect rewritten([swap], "add(B A)", 0) == unfinished("add(B A)", 0)
  expect rewritten([add_zero()], "add(a 0())", Int.max_value()) == finished("a", 1)
}

test "a hole that appears twice takes terms that are equal, and not just spelled alike" {
  rules = [rule("A", "sub(A A)", "0()")]
  expect rewritten(rules, "sub(fn([x: x]) fn([y: y]))") == finished("0()", 1)

  different = "fn([x: fn([x: sub(^1.0 ^0.0)])])"
  expect rewritten(rules, different) == finished(different, 0)
}

test "a constant is neither matched nor captured by a bound variable" {
  rules = [rule("", "zero", "c")]
  expect rewritten(rules, "fn([zero: zero])") == finished("fn([zero: zero])", 0)
  expect printed(rules, "fn([c: zero])") == "fn([c1: c])"
}

test "a binder is dropped only if its variable isn't used" {
  rules = [rule("P", "all([x: P])", "P")]
  expect rewritten(rules, "all([y: all([z: q(y)])])") == finished("all([y: q(y)])", 1)
  expect rewritten(rules, "all([y: all([z: q(z)])])") == finished("all([z: q(z)])", 1)
  expect rewritten(rules, "all([z: q(^1.0)])") == finished("q(^0.0)", 1)
}

test "a negation is pushed under quantifiers, which keep their names" {
  rules = [rule("P[x]", "not(all([x: P]))", "some([x: not(P)])")]
  expect rewritten(rules, "fn([k: not(all([n: all([m: less(n m k)])]))])")
    == finished("fn([k: some([n: some([m: not(less(n m k))])])])", 2)
}

test "two filters are merged, and a free name isn't captured" {
  rules = [rule("T P[r] Q[r]", "filter(filter(T [r: P]) [r: Q])", "filter(T [r: and(P Q)])")]
  expect printed(rules, "filter(filter(t [a: p(a)]) [b: q(b a)])")
    == "filter(t [a1: and(p(a1) q(a1 a))])"
}

test "an inlined value isn't captured" {
  expect printed([inlining()], "fn([y: let(y [v: fn([y: add(v y)])])])")
    == "fn([y: fn([y1: add(y y1)])])"
}

test "children go first, in order, and the earliest rule wins" {
  rules = [rule("A", "f(A)", "a"), rule("A", "g(A)", "b"), rule("A", "g(A)", "c")]
  whole = "h(f(g(z)) g(z))"
  expect rewritten(rules, whole, 1) == unfinished("h(f(b) g(z))", 1)
  expect rewritten(rules, whole, 2) == unfinished("h(a g(z))", 2)
  expect rewritten(rules, whole, 3) == finished("h(a b)", 3)
}

test "a left side that's just a hole matches every term, but not a node's binder" {
  rules = [rule("A", "A", "f(A)")]
  expect rewritten(rules, "g(a b)", 2) == unfinished("g(f(f(a)) b)", 2)
  expect rewritten(rules, "g([x: ] b)", 1) == unfinished("g([x: ] f(b))", 1)
}

test "what a step makes is rewritten in turn, even deep inside what a hole took" {
  expect rewritten([inlining(), add_zero()], "let(0() [v: f(fn([y: add(y v)]))])")
    == finished("f(fn([y: y]))", 2)
}

test "a listed variable keeps its line, and a given term brings its own" {
  flip = rule("P[x,y]", "all([x: [y: P]])", "each([y x: P])")
  expect rewritten([flip], "all([a: [b: f(a@1 b@2 ^2.0@3 c@4)]])")
    == finished("each([b a: f(a@1 b@2 ^1.0@3 c@4)])", 1)
  expect rewritten([inlining()], "let(a@1 [v: f(v@2 b@3)])") == finished("f(a@1 b@3)", 1)
}

test "a node that a rule builds holds what it held in the rule" {
  twice = rule("A", "twice(A)", "let(A@6 [t: mul(t@7 c@8)])")
  expect rewritten([twice], "twice(a@1)") == finished("let(a@1 [t: mul(t@7 c@8)])", 1)
}

test "a given term is used only where the right side doesn't bind its spelling" {
  unroll = rule("A B[x]", "let(A [x: B])", "f([y: B [x: B]])", [("x", "g(A)")])
  expect rewritten([unroll], "let(^0.0 [v: h(v ^1.1)])")
    == finished("f([y: h(g(^1.0) ^1.1) [v: h(v ^2.1)]])", 1)
}

test "a variable on the right takes the hint that matched the first of its namesakes" {
  expect rewritten([rule("", "f([x y: [x: ]])", "g([y x z x: ])")], "f([y x: [c: ]])")
    == finished("g([x y z y: ])", 1)

  delay = rule("A B[x]", "let(A [x: B])", "B", [("x", "fn([x: A])")])
  expect rewritten([delay], "let(a [v: v])") == finished("fn([v: a])", 1)
}

test "rewriting agrees with the model, down to each hint and line" (seed: u32) {
  model.for_many(seed, (edit rng) => {
    stated = List.filled_by(rng.between(1, 3), _ => rule_model.random_rule(edit rng))
    whole = rule_model.random_term(edit rng, stated)
    limit = rng.below(7)
    expect whole.rewrite(stated.map(one => made(one)), limit)
      == rule_model.rewrite(whole, stated, limit)
  })
}

// These two don't use the model's rewriting, so they don't share its reading of the rules.
test "a variable that's bound outside is treated just as a name in its place is" (seed: u32) {
  model.for_many(seed, (edit rng) => {
    stated = List.filled_by(rng.between(1, 3), _ => rule_model.random_rule(edit rng))
    rules = stated.map(one => made(one))
    body = rule_model.random_term(edit rng, stated)

    // Nothing can capture a name, and no rule has these.
    names = [Name("first"), Name("second")]
    opened = body.open(names).rewrite(rules, 6)
    expect body.rewrite(rules, 6) == Rewritten { ..opened, term: opened.term.close(names) }
  })
}

test "no variable escapes its binder, and no hole's name gets into the term" (seed: u32) {
  model.for_many(seed, (edit rng) => {
    stated = rule_model.random_rule(edit rng)
    loose = rule_model.random_term(edit rng, [stated]).substitute(Name("A"), term("a"))
    whole = loose.instantiate([term("a"), term("b")]).instantiate([term("c"), term("d")])
    expect whole.is_locally_closed()

    outcome = whole.rewrite([made(stated)], 6).term
    expect outcome.is_locally_closed()
    expect not stated.holes.any(hole => outcome.has_free(hole.name))
  })
}
