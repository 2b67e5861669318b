import binders { BindingError, Name, Pattern, Position, Supply, Syntax }

import ./support/model
import ./support/notation { names, parse }

fn closed(term: Str, over: Str) -> Text { "{parse(term).close(names(over))}" }

test closed {
  "f(x y z)", "y x"              => "f(^0.1 ^0.0 z)"
  "let(x [a: f(^0.0 x)] x)", "x" => "let(^0.0 [a: f(^0.0 ^1.0)] ^0.0)"
  "f(x x#1)", "x#1"              => "f(x ^0.0)"
  "x", "x x"                     => "^0.1"
  "f(^0.0 [a: ^0.0 ^1.0] x)", "" => "f(^1.0 [a: ^0.0 ^2.0] x)"
}

test "a pattern's hints are its names' spellings" {
  expect Pattern.of(names("x#4 y")).hints == ["x", "y"]
}

test "closing a term is writing a binder around it" (seed: u32) {
  model.for_many(seed, (edit rng) => {
    named = model.random_named(edit rng)
    scopes = model.random_scopes(edit rng)
    pattern = model.random_pattern(edit rng)

    // A name that `scopes` binds is already a position, which closing leaves to that binder.
    own = pattern.hints.filter(hint => not scopes.any(scope => scope.hints.has(hint)))
    body = model.nameless_under(scopes, named).close(own.map(hint => Name(hint)))
    expect body == model.nameless_under(scopes + [Pattern { hints: own }], named)
  })
}

fn opened(body: Str, using: Str) -> Text { "{parse(body).open(names(using))}" }

test opened {
  "f(^0.1 ^0.0 x)", "a#1 b#2"          => "f(b#2 a#1 x)"
  "let(^0.0 [y: f(^0.0 ^1.0)])", "x#1" => "let(x#1 [y: f(^0.0 x#1)])"
  "f(^1.0 [y: ^2.3])", "x#1"           => "f(^0.0 [y: ^1.3])"
  "f(^0.0 x)", "y"                     => "f(y x)"
}

test "a telescope is opened last binder first" {
  telescope = parse("pi(Type() [A: A [x: P(A x) [h: Q(A x h)]]])").bind_names()
  :node(_, [_, :scope(_, [_, :scope(_, [_, :scope(_, [:child(body)])])])]) =
    telescope else panic("not a telescope")

  var supply = Supply.new()
  (a, x, h) = (supply.fresh("A"), supply.fresh("x"), supply.fresh("h"))
  expect "{body.open([h]).open([x]).open([a])}" == "Q(A#1 x#2 h#3)"
  expect "{body.open([a]).open([x]).open([h])}" == "Q(h#3 x#2 A#1)"
}

test "opening refuses names that closing couldn't undo" {
  expect opened("f(^0.0 [y: x#1])", "x#1") fails :not_fresh(Name { spelling: "x", serial: 1 })
  expect opened("f(^0.0 ^0.2)", "a b a") fails :repeated(Name { spelling: "a", serial: 0 })
  expect opened("f(^0.0 [y: ^1.2] ^0.3)", "a b") fails :missing(2)
}

test "a refusal says what's wrong" {
  expect "{BindingError.not_fresh(Name("x"))}".contains("x, which is already free")
  expect "{BindingError.repeated(Name("x"))}".contains("x for two of its variables")
  expect "{BindingError.missing(2)}".contains("at index 2")
  expect "{BindingError.unbound(Position { depth: 1, index: 2 })}".contains("variable at ^1.2")
  expect "{BindingError.repeated_offer("y")}".contains(`respell "y"`)
}

test "opening with fresh names and closing over them gives the body back" (seed: u32) {
  model.for_many(seed, (edit rng) => {
    pattern = model.random_pattern(edit rng)
    body =
      model.nameless_under(model.random_scopes(edit rng) + [pattern], model.random_named(edit rng))

    var supply = Supply.new()
    supply.avoid(body.free_names())
    fresh = supply.fresh_names(pattern)
    expect body.open(fresh).close(fresh) == body
    expect Pattern.of(fresh) == pattern
  })
}

test "closing over names and opening with them gives the term back" (seed: u32) {
  model.for_many(seed, (edit rng) => {
    term = model.nameless_under(model.random_scopes(edit rng), model.random_named(edit rng))
    over = Set.of(List.filled_by(rng.below(4), _ => model.random_name(edit rng))).keys()
    expect term.close(over).open(over) == term
  })
}
