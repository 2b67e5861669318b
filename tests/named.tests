import binders { Syntax }

import ./support/model
import ./support/notation { parse }

fn bound(named: Str) -> Text { "{parse(named).bind_names()}" }

test bound {
  "let(x [x: x] x)"         => "let(x [x: ^0.0] x)"
  "fn([x y: [x: x y z] x])" => "fn([x y: [x: ^0.0 ^1.1 z] ^0.0])"
  "fn([x x: x] x)"          => "fn([x x: ^0.1] x)"
  "fn([x: x#1 ^1.0])"       => "fn([x: x#1 ^1.0])"
  "fn([x: x@1 y@2])"        => "fn([x: ^0.0@1 y@2])"
}

test "each name is bound to the binder that the model finds" (seed: u32) {
  model.for_many(seed, (edit rng) => {
    named = model.random_named(edit rng)
    expect named.bind_names() == model.nameless(named)
  })
}
