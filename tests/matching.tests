import binders { Name, Syntax }

import ./support/model
import ./support/rule_model
import ./support/rule_notation { made, rule, term }

// Says what each hole took, in a rule whose right side doesn't matter.
fn taken(holes: Str, left: Str, whole: Str) -> Text {
  found = term(whole).match_rule(rule(holes, left, "a")) else return "no match"
  found.map((hole, value) => "{hole} = {value}").join(", ")
}

test "a hole that lists a spelling gives a body that's ready to instantiate" {
  inlining = rule("A B[x]", "let(A [x: B])", "B", [("x", "A")])
  found = term("let(a [v: add(v v)])").match_rule(inlining) else panic("no match")
  expect found.size == 2 and found[Name("A")] == term("a")
  expect found[Name("B")].instantiate([term("b")]) == term("add(b b)")
}

test "all but the holes has to be equal, apart from what equality ignores" {
  expect taken("", "fn([x: f(x c)])", "fn([y: f(y@3 c@4)])") == ""
  expect taken("A", "A", "fn([y: y@3])") == "A = fn([y: ^0.0@3])"
  expect taken("A", "f(A c)", each("g(a c)", "f(a d)", "f(a c#1)", "f(a)", "f(a c c)", "c"))
    == "no match"

  expect taken("A", "f(A)", "f([: a])") == "no match"
  expect taken("A", "fn([x: A])", each("fn(a)", "fn([x y: a])", "fn([x: ] a)")) == "no match"
  expect taken("", "fn([x y: x])", each("fn([x y: y])", "fn([a b: x])")) == "no match"
  expect taken("", "fn([x: c])", "fn([c: c])") == "no match"
}

test "a hole may use only those of the left side's variables that it lists" {
  expect taken("P", "all([x: P])", "all([y: q(y)])") == "no match"
  expect taken("P", "all([x: P])", "all([y: fn([z: z x])])") == "P = fn([z: ^0.0 x])"
  expect taken("P[x]", "fn([x y: P])", "fn([a b: f(a@5)])") == "P = f(^0.0@5)"
  expect taken("P[x]", "fn([x y: P])", each("fn([a b: f(b)])", "fn([a b: ^0.2])")) == "no match"
}

test "a spelling means the nearest variable that has it" {
  expect taken("P[x]", "f([x: [x: P]])", "f([a: [b: b]])") == "P = ^0.0"
  expect taken("P[x]", "f([x: [x: P]])", "f([a: [b: a]])") == "no match"
  expect taken("P[x]", "f([x x: P])", "f([a b: b])") == "P = ^0.0"
  expect taken("P[x]", "f([x x: P])", "f([a b: a])") == "no match"
}

test "a body's variables are in the listed order, whichever binders they came from" {
  expect taken("P[z,x,y]", "f([x y: [z: P]])", "f([a b: [c: g(a b c [d: a])]])")
    == "P = g(^0.1 ^0.2 ^0.0 [d: ^1.1])"
}

test "a hole may use variables that are bound outside the term" {
  expect taken("P", "f([x: [y: P]])", "f([a: [b: ^2.3]])") == "P = ^0.3"
  expect taken("P[x]", "f([x: [y: P]])", "f([a: [b: g(a ^2.3)]])") == "P = g(^0.0 ^1.3)"
}

test "a hole that appears twice takes equal subterms, and keeps the first" {
  expect taken("A", "f(A A)", "f(fn([x: x@1]) fn([y: y@2]))") == "A = fn([x: ^0.0@1])"
  expect taken("A", "f(A A)", each("f(a b)", "f(g(a) g(a a))", "f(^0.0 ^1.0)")) == "no match"
  expect taken("A", "f(A [x: A])", "f(^0.0 [y: ^1.0])") == "A = ^0.0"
  expect taken("A", "f(A [x: A])", "f(^0.0 [y: ^0.0])") == "no match"

  left = "f([x y: P] [y x: P])"
  expect taken("P[x,y]", left, "f([a b: g(a b)] [c d: g(d c)])") == "P = g(^0.0 ^0.1)"
  expect taken("P[x,y]", left, "f([a b: g(a b)] [c d: g(c d)])") == "no match"
}

test "matching agrees with the model, and leaves the term as it was" (seed: u32) {
  model.for_many(seed, (edit rng) => {
    stated = rule_model.random_rule(edit rng)
    whole = rule_model.random_term(edit rng, [stated])
    var tried = copy whole
    expect tried.match_rule(made(stated)) == rule_model.match_rule(stated, whole)
    expect tried == whole
  })
}
