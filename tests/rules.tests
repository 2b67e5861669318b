import binders { Name, Position }

import ./support/rule_notation { rule }

fn verdict(holes: Str, left: Str, right: Str, given: [(Text, Text)] = []) -> Text {
  _ = rule(holes, left, right, given) catch error { return "{error}" }
  "made"
}

test "inlining needs its term for x" {
  expect rule("A B[x]", "let(A [x: B])", "B", [("x", "A")]) succeeds
  expect rule("A B[x]", "let(A [x: B])", "B") fails :meaningless_spelling(
    Name { spelling: "B", serial: 0 },
    "x",
    :right,
  )
}

test "a hole has to be declared once, list each spelling once, and be on the left" {
  expect verdict("A B A", "f(A B)", "A") == "the hole A is declared twice"
  expect verdict("A A[x]", "fn([x: A])", "a") == "the hole A is declared twice"
  expect verdict("P[x,y,x]", "fn([x y: P])", "a") == "the hole P lists x twice"
  expect verdict("A B", "f(A)", "B") == "the hole B isn't on the left side"
  expect verdict("A B", "f(A)", "A") == "the hole B isn't on the left side"

  // Neither a bound variable nor a fresh name is the hole that's spelled like it.
  expect verdict("A", each("fn([A: A])", "f(A#1)"), "a") == "the hole A isn't on the left side"
}

test "a listed spelling has to mean something wherever its hole appears" {
  left = each("fn([y: P])", "f([x: P] P)", "f(P [x: P])", "f([x: ] P)")
  expect verdict("P[x]", left, "a", [("x", "a")])
    == "the hole P lists x, which means nothing at a place where the left side has P"

  right = each("fn([y: P])", "f([x: P] P)")
  expect verdict("P[x]", "fn([x: P])", right, [("y", "a")])
    == "the hole P lists x, which means nothing at a place where the right side has P"
  expect verdict("P[x]", "fn([x: P])", right, [("x", "a")]) == "made"
}

test "a given term's holes list nothing, even if it binds their spellings or is never used" {
  given = each("f(P)", "fn([x: P])")
  expect verdict("P[x]", "fn([x: P])", "P", [("x", "a"), ("y", given)])
    == "the hole P lists spellings, so it can't be in the term that's given for y"
}

test "each of a rule's terms has to be locally closed" {
  expect verdict("", "fn([x: ^1.0])", "a") == "the left side has no binder for the variable at ^1.0"
  expect verdict("", "a", "fn([x: ^0.1])")
    == "the right side has no binder for the variable at ^0.1"
  expect rule("P[x]", "fn([x: P])", "fn([y: P])", [("x", "^0.0")]) fails :not_locally_closed(
    Position { depth: 0, index: 0 },
    :given("x"),
  )
}
