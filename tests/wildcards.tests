// Converting and printing with one spelling named as the wildcard.

import binders { Syntax }

import ./model
import ./terms { Term, names, parse }

fn converted(named: Str) -> Term { parse(named).bind_names(wildcard: "_") }

test "a wildcard binds nothing, so a name with its spelling stays free" {
  named = "fn([_: call(f _)])"
  expect converted(named).free_names().keys() == names("f _")
  expect parse(named).bind_names().free_names().keys() == names("f")
  expect parse("fn([* _: * _])").bind_names(wildcard: "*") == parse("fn([* _: * ^0.1])")
}

test "a wildcard keeps its place in its pattern" {
  :node(_, [:scope(_, [:child(body)])]) = converted("fn([_ x _: x])") else panic("not a binder")
  expect body.instantiate([parse("a"), parse("b"), parse("c")]) == parse("b")

  expect converted("fn([_ x: x])").is_alpha_equal(converted("fn([y x: x])"))
  expect not converted("fn([_ x: x])").is_alpha_equal(converted("fn([x _: x])"))
}

test "whichever spelling is the wildcard, names are bound as the model binds them" (seed: u32) {
  model.for_many(seed, (edit rng) => {
    named = model.random_named(edit rng)
    wildcard = model.random_spelling(edit rng)
    expect named.bind_names(wildcard) == model.nameless(named, wildcard)
  })
}
