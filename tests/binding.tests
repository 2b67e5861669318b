import binders { Name, Pattern, Syntax }

import ./model
import ./terms { names, parse }

fn closed(term: Str, over: Str) -> Text { "{parse(term).close(names(over))}" }

test closed {
  "f(x y z)", "y x"              => "f(^0.1 ^0.0 z)"
  "let(x [a: f(^0.0 x)] x)", "x" => "let(^0.0 [a: f(^0.0 ^1.0)] ^0.0)"
  "f(x x#1)", "x#1"              => "f(x ^0.0)"
  "x", "x x"                     => "^0.1"
  "f(^0.0 [a: ^0.0 ^1.0] x)", "" => "f(^1.0 [a: ^0.0 ^2.0] x)"
}

test "a pattern's hints are its names' spellings" {
  expect Pattern.of(names("x#4 y")).hints == ["x", "y"]
}

test "closing a term is writing a binder around it" (seed: u32) {
  model.for_many(seed, (edit rng) => {
    named = model.random_named(edit rng)
    scopes = model.random_scopes(edit rng)
    pattern = model.random_pattern(edit rng)

    // A name that `scopes` binds is already a position, which closing leaves to that binder.
    own = pattern.hints.filter(hint => not scopes.any(scope => scope.hints.has(hint)))
    body = model.nameless_under(scopes, named).close(own.map(hint => Name(hint)))
    expect body == model.nameless_under(scopes + [Pattern { hints: own }], named)
  })
}
