import binders { Name, Position, Syntax }

import ./support/model
import ./support/notation { Part, Term, parse }
import ./support/printing { clashing_term, expect_reads_back, random_reserved }

fn shown(term: Str) -> Text { "{parse(term).readable().tree}" }

test shown {
  // Shadowing is left alone where it's harmless.
  "f([x: [x: ^0.0]])"                 => "f([x: [x: x]])"
  "let(x [x: ^0.0] x)"                => "let(x [x: x] x)"
  "f([x: [x: ^1.0 ^0.0]])"            => "f([x: [x1: x x1]])"
  "f([x: ^0.0 x])"                    => "f([x1: x1 x])"
  "f([x x: ^0.0])"                    => "f([x x1: x])"
  // The innermost binder keeps x1, which it had first.
  "f([x: [x: [x1: ^2.0 ^1.0 ^0.0]]])" => "f([x: [x2: [x1: x x2 x1]]])"
  // A fresh name gives way to a written one, and a bound one to either.
  "f(x#1 y#2 x y#3)"                  => "f(x1 y x y1)"
  "f([x: ^0.0 x#1])"                  => "f([x1: x1 x])"
  // A recursive let has one binder around its value and its body.
  "letrec([f: call(^0.0 f) ^0.0])"    => "letrec([f1: call(f1 f) f1])"
  // A variable's node keeps its line.
  "f([x: ^0.0@1 x#1@2 y@3])"          => "f([x1: x1@1 x@2 y@3])"
}

test "a reserved word is only kept by a written free name" {
  readable = parse("f(pi if#1 [if pi: ^0.0 ^0.1])").readable(Set<Text>.of(["if", "pi"]))
  expect "{readable.tree}" == "f(pi if1 [if2 pi1: if2 pi1])"
}

test "terms that are shown together spell their free names alike" {
  readable = binders.readable_together([parse("p(x#2)"), parse("q(x#1 x#2)")])
  expect readable.tree == [parse("p(x)"), parse("q(x1 x)")]
  expect readable.spellings[Name { spelling: "x", serial: 1 }] == "x1"
}

test "a position that has no binder can't be spelled" {
  expect shown("f([x: ^1.0 ^2.0])") fails :unbound(Position { depth: 1, index: 0 })
  expect shown("f([x: [y: ^1.1]])") fails :unbound(Position { depth: 1, index: 1 })
}

test "reading a readable term back gives every variable its old meaning" (seed: u32) {
  model.for_many(seed, (edit rng) => {
    term = clashing_term(edit rng)
    readable = term.readable(random_reserved(edit rng))

    free = model.free_names(term)
    expect Set.of(free.map(name => readable.spellings[name])).size == free.size
    expect free.all(name => name.serial > 0 or readable.spellings[name] == name.spelling)
    expect_reads_back(readable, term)
  })
}

test "a variable is respelled exactly when its hint would clash" (seed: u32) {
  model.for_many(seed, (edit rng) => {
    term = clashing_term(edit rng)
    reserved = random_reserved(edit rng)
    readable = term.readable(reserved)
    check_hints([:child(term)], [:child(readable.tree)], reserved)
    check_free_names(readable.spellings, reserved)
  })
}

test "terms that are shown together keep their hints too, however long those are" (seed: u32) {
  model.for_many(seed, (edit rng) => {
    suffix = "é".repeat(rng.below(40))
    terms = List.filled_by(rng.below(10), _ => {
      term = model.nameless(model.random_bush(edit rng, 4))
      model.map_hints(
        term,
        _ => model.random_spelling(edit rng) + if rng.chance(0.5) { suffix } else { "" },
      )
    })

    var reserved = random_reserved(edit rng)
    for number in 1..rng.between(1, 100) { reserved.add("x{suffix}{number}") }

    readable = binders.readable_together(terms, reserved)
    expect readable.tree.size == terms.size
    for at, term in terms {
      check_hints([:child(term)], [:child(readable.tree[at])], reserved)
    }

    check_free_names(readable.spellings, reserved)
  })
}

fn check_free_names(spellings: Map<Name, Text>, reserved: Set<Text>) {
  for name, spelling in spellings {
    is_taken = spellings.any((other, its) => other != name and its == name.spelling)
    must_change = name.serial > 0 and (is_taken or reserved.has(name.spelling))
    expect (spelling != name.spelling) == must_change
  }
}

fn check_hints(before: [Part], after: [Part], reserved: Set<Text>) {
  for at, item in before {
    match (item, after[at]) {
      (:child(:node(_, was)), :child(:node(_, now))) => check_hints(was, now, reserved)
      (:scope(hinted, was), :scope(spelled, now)) => {
        // These are the spellings in this scope that refer to something outside it.
        outer = model.free_names(model.nameless(:node("", [after[at]]))).map(name => name.spelling)
        for index, hint in hinted.hints {
          clashes = outer.has(hint) or spelled.hints[..index].has(hint) or reserved.has(hint)
          expect (spelled.hints[index] != hint) == clashes
          expect not reserved.has(spelled.hints[index])
        }

        check_hints(was, now, reserved)
      }
      else => {}
    }
  }
}
