import binders { Syntax }

import ./support/model
import ./support/notation { parse }

// Compares two named terms.
fn are_equal(a: Str, b: Str) -> Bool {
  model.nameless(parse(a)).is_alpha_equal(model.nameless(parse(b)))
}

test are_equal {
  "fn([x: x])", "fn([y: y])"                   => true
  "fn([x y: f(x y z)])", "fn([y x: f(y x z)])" => true
  "fn([x: fn([x: x])])", "fn([a: fn([b: b])])" => true
  "fn([x: x@1 z@2])", "fn([y: y@3 z@4])"       => true
  "fn([x: fn([x: x])])", "fn([a: fn([b: a])])" => false
  "fn([x y: x])", "fn([x y: y])"               => false
  "fn([x: x])", "fn([y: x])"                   => false
  "fn([x: x])", "fn([x y: x])"                 => false
  "fn([x y: x])", "fn([x: [y: x]])"            => false
  "let(a [x: b])", "let([x: a b])"             => false
  "let([x: a] b)", "let([x: a b])"             => false
  "f(a)", "g(a)"                               => false
  "f(a)", "f(a a)"                             => false
  "f(g(a) b)", "f(g(a b))"                     => false
  "x", "x#1"                                   => false
  "x", "f()"                                   => false
}

test "changing a term's hints never makes it different" (seed: u32) {
  model.for_many(seed, (edit rng) => {
    term = model.random_nameless(edit rng)
    expect term.is_alpha_equal(model.map_hints(term, _ => model.random_spelling(edit rng)))
  })
}

test "terms are equal exactly when they're the same without their hints" (seed: u32) {
  model.for_many(seed, (edit rng) => {
    // Respelling a few of a named term's binders may or may not change what it means.
    named = model.random_named(edit rng)
    respelled = model.map_hints(named, hint => if rng.chance(0.2) { "y" } else { hint })
    for (a, b) in [
      (named, respelled),
      (model.random_bush(edit rng, 2), model.random_bush(edit rng, 2)),
    ] {
      left = model.nameless(a)
      right = model.nameless(b)
      expect left.is_alpha_equal(right)
        == (model.without_hints_or_lines(left) == model.without_hints_or_lines(right))
    }
  })
}

test "one small change is noticed, wherever it is" (seed: u32) {
  model.for_many(seed, (edit rng) => {
    term = model.random_nameless(edit rng)
    other = model.near_miss(edit rng, term)
    expected = model.without_hints_or_lines(term) == model.without_hints_or_lines(other)
    expect term.is_alpha_equal(other) == expected and other.is_alpha_equal(term) == expected
  })
}

test "one more variable in a pattern, or one more child, counts at any size" {
  for size in 0..300 {
    pattern = "x ".repeat(size)
    expect are_equal("f([{pattern}: a])", "f([{"y ".repeat(size)}: a])")
    expect not are_equal("f([{pattern}: a])", "f([{pattern} x: a])")
    expect not are_equal("f({"a ".repeat(size)})", "f({"a ".repeat(size + 1)})")
  }
}
