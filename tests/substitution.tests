import binders { Name, Pattern, Syntax }

import ./support/model
import ./support/notation { Term, parse }

fn with_x_as(value: Str, term: Str) -> Text { "{parse(term).substitute(Name("x"), parse(value))}" }

test with_x_as {
  "g(a)", "f(x y x#1 x)"                  => "f(g(a) y x#1 g(a))"
  "g(x)", "x"                             => "g(x)"
  // The binder's hint is y too, but the y that's put under it stays free.
  "y", "fn([y: f(x ^0.0)])"               => "fn([y: f(y ^0.0)])"
  // Nor is a position captured, if it points out of the value.
  "g(^0.0 [a: ^0.0 ^1.0])", "f(x [y: x])" => "f(g(^0.0 [a: ^0.0 ^1.0]) [y: g(^1.0 [a: ^0.0 ^2.0])])"
}

test "two names can be swapped in one substitution" {
  swapped = Map.of_pairs([(Name("x"), parse("y")), (Name("y"), parse("x"))])
  expect parse("f(x y)").substitute_all(swapped) == parse("f(y x)")
}

test "instantiating fills in a whole pattern, and fails if a value is missing" {
  body = parse("f(^0.1 [y: ^1.0 ^0.0 ^2.0] ^0.2)")
  expect body.instantiate([parse("y"), parse("g()"), parse("z")])
    == parse("f(g() [y: y ^0.0 ^1.0] z)")
  expect body.instantiate([parse("y")]) fails :missing(1)
}

test "a value keeps its own lines, and so does each position that's renumbered" {
  value = parse("g(a@1 ^0.0@2)")
  expect parse("f([y: x@3 y@4])").substitute(Name("x"), value) == parse("f([y: g(a@1 ^1.0@2) y@4])")
  expect parse("f([y: ^1.0@3 ^0.0@4 ^2.0@5])").instantiate([value])
    == parse("f([y: g(a@1 ^1.0@2) ^0.0@4 ^1.0@5])")
}

test "a position that points out of a value isn't captured, at any depth" {
  value = parse("g(^0.0 [a: ^0.0 ^1.0])")
  for depth in 0..300 {
    expected = parse(notation.nested(depth, "g(^{depth}.0 [a: ^0.0 ^{depth + 1}.0])"))
    expect parse(notation.nested(depth, "x")).substitute(Name("x"), value) == expected
    expect parse(notation.nested(depth, "^{depth}.0")).instantiate([value]) == expected
  }
}

// In these two, the terms lie under some binders that haven't been opened.

test "substitution agrees with renaming every binder and then replacing" (seed: u32) {
  model.for_many(seed, (edit rng) => {
    scopes = model.random_scopes(edit rng)
    term = model.random_named(edit rng)
    var named = Map<Name, Term>(), values = Map<Name, Term>()
    for name in model.free_names(model.nameless_under(scopes, term)) {
      if rng.chance(0.3) { continue }
      named[name] = model.random_bush(edit rng, 3)
      values[name] = model.nameless_under(scopes, named[name])
    }

    actual = model.nameless_under(scopes, term).substitute_all(values)
    expected = model.nameless_under(scopes, model.substitute(term, named))
    expect actual == model.map_hints(expected, hint => hint.trim_suffix("'"))
  })
}

test "instantiating agrees with substituting for the pattern's names" (seed: u32) {
  model.for_many(seed, (edit rng) => {
    scopes = model.random_scopes(edit rng)
    pattern = model.random_pattern(edit rng)
    body = model.random_named(edit rng)
    var named = Map<Name, Term>(), values = List<Term>()
    for hint in pattern.hints {
      named[Name(hint)] = model.random_bush(edit rng, 3)
      values.push(model.nameless_under(scopes, named[Name(hint)]))
    }

    actual = model.nameless_under(scopes + [pattern], body).instantiate(values)
    expected = model.nameless_under(scopes, model.substitute(body, named))
    expect actual == model.map_hints(expected, hint => hint.trim_suffix("'"))
  })
}
