import binders { Name, Syntax }
import ./support/model
import ./support/notation { names, parse }

test "free names are listed once each, in order, and hints aren't among them" {
  term = parse("let(b [x y: f(^0.0 a b a#1)] c)")
  expect term.free_names().keys() == names("b a a#1 c")
  expect parse("fn([x: ^0.0])").free_names().is_empty()
}

test "a name is free only if its serial matches too" {
  term = parse("fn([x: f(^0.0 y#1)])")
  expect term.has_free(Name { spelling: "y", serial: 1 })
  expect not term.has_free(Name("y")) and not term.has_free(Name("x"))
}

fn is_locally_closed(text: Str) -> Bool { parse(text).is_locally_closed() }

test is_locally_closed {
  "x"                           => true
  "^0.0"                        => false
  "fn([x y: ^0.1])"             => true
  "fn([x y: ^0.2])"             => false
  "fn([x y: fn([z: ^1.1])])"    => true
  "fn([x y: fn([z: ^0.1])])"    => false
  "fn([x: fn([z: ^2.0])])"      => false
  "let(^0.0 [x: ^0.0])"         => false
  "let([x: ^0.0] ^0.0)"         => false
  "arms([x y: ^0.1] [z: ^0.1])" => false
  "fn([x: ^72057594037927936])" => false
}

test "the queries agree with the model" (seed: u32) {
  model.for_many(seed, (edit rng) => {
    term = model.random_nameless(edit rng)
    name = model.random_name(edit rng)
    expect term.free_names().keys() == model.free_names(term)
    expect term.has_free(name) == model.free_names(term).has(name)
    expect term.is_locally_closed()
  })
}

test "a position that points nowhere is found, wherever it is" (seed: u32) {
  model.for_many(seed, (edit rng) => {
    term = model.near_miss(edit rng, model.random_nameless(edit rng))
    expect term.is_locally_closed() == model.unbound_positions(term).is_empty()
    if model.unbound_positions(term).first() is some(position) {
      expect term.readable() fails :unbound(position)
    } else {
      expect term.readable() succeeds
    }
  })
}

test "a position just past the last binder or variable points nowhere, at any size" {
  for size in 1..300 {
    pattern = "x ".repeat(size)
    expect is_locally_closed("f([{pattern}: ^0.{size - 1}])")
    expect not is_locally_closed("f([{pattern}: ^0.{size}])")
    expect parse("f([{pattern}: ^0.{size}])").readable() fails :unbound(_)
    expect is_locally_closed(notation.nested(size, "^{size - 1}.0"))
    expect not is_locally_closed(notation.nested(size, "^{size}.0"))
  }
}
