// Converting and printing with one spelling named as the wildcard.

import binders { Name, Pattern, Syntax }

import ./support/model
import ./support/notation { Term, names, parse }
import ./support/printing {
  always_v, clashing_term, erratic, expect_reads_back, primes, random_reserved, spellings_in,
  together,
}
import ./support/rule_notation

fn converted(named: Str) -> Term { parse(named).bind_names(wildcard: "_") }

test "a wildcard binds nothing, so a name with its spelling stays free" {
  named = "fn([_: call(f _)])"
  expect converted(named).free_names().keys() == names("f _")
  expect parse(named).bind_names().free_names().keys() == names("f")
  expect parse("fn([* _: * _])").bind_names(wildcard: "*") == parse("fn([* _: * ^0.1])")
}

test "a wildcard keeps its place in its pattern" {
  :node(_, [:scope(_, [:child(body)])]) = converted("fn([_ x _: x])") else panic("not a binder")
  expect body.instantiate([parse("a"), parse("b"), parse("c")]) == parse("b")

  expect converted("fn([_ x: x])").is_alpha_equal(converted("fn([y x: x])"))
  expect not converted("fn([_ x: x])").is_alpha_equal(converted("fn([x _: x])"))
}

test "whichever spelling is the wildcard, names are bound as the model binds them" (seed: u32) {
  model.for_many(seed, (edit rng) => {
    named = model.random_named(edit rng)
    wildcard = model.random_spelling(edit rng)
    expect named.bind_names(wildcard) == model.nameless(named, wildcard)
  })
}

fn shown(term: Term, reserved: [Text] = [], respell: binders.Respell? = none) -> Text {
  "{term.readable(Set.of(reserved), respell, wildcard: "_").tree}"
}

fn with_g_as(value: Str, named: Str) -> Term {
  converted(named).substitute(Name("g"), parse(value))
}

test "a pattern may have any number of wildcards" {
  named = each("fn([_ _: a])", "fn([x _ y _ _: call(x y)])")
  expect shown(converted(named)) == named
  expect "{parse("fn([_ _: a])").bind_names().readable().tree}" == "fn([_ _1: a])"
}

test "a wildcard stays even if it's reserved" {
  named = "fn([if _ _: if])"
  expect shown(converted(named), ["_", "if"]) == "fn([if1 _ _: if1])"
  expect "{parse(named).bind_names().readable(Set<Text>.of(["_", "if"])).tree}"
    == "fn([if1 _1 _2: if1])"
}

test "a wildcard doesn't give way to a free name that's spelled like it" {
  expect shown(converted("fn([_: call(f _)])")) == "fn([_: call(f _)])"

  term = with_g_as("_", "fn([_: call(g a)])")
  expect shown(term) == "fn([_: call(_ a)])"
  expect converted(shown(term)).is_alpha_equal(term)
  expect "{term.readable().tree}" == "fn([_1: call(_ a)])"
}

test "the other variables of a pattern are respelled as usual" {
  term = with_g_as("x", "fn([_ x _: call(x g)])")
  expect shown(term) == "fn([_ x1 _: call(x1 x)])"
  expect shown(term, respell: primes) == "fn([_ x' _: call(x' x)])"
  expect shown(converted("fn([_ _ _: a])"), respell: always_v) == "fn([_ _ _: a])"
}

test "any spelling can be the wildcard, and then no other is" {
  term = parse("fn([* * _ _: a])").bind_names(wildcard: "*")
  expect "{term.readable(wildcard: "*").tree}" == "fn([* * _ _1: a])"
}

test "terms that are shown together keep their wildcards" {
  all = [converted("fn([_ _: a])"), converted("fn([_ _ _: b])")]
  expect binders.readable_together(all, wildcard: "_").tree == all
}

test "a variable that's used gives up the wildcard's spelling" {
  expect shown(parse("fn([_: ^0.0])")) == "fn([_1: _1])"
  expect shown(parse("fn([_ _ _: ^0.1 _])")) == "fn([_ _1 _: _1 _])"
  expect shown(parse("fn([_: [_: ^1.0]])")) == "fn([_1: [_: _1]])"
  expect shown(parse("fn([_ _1: ^0.0])")) == "fn([_2 _1: _2])"
  expect shown(parse("fn([_: ^0.0])"), respell: primes) == "fn([_': _'])"
}

test "the wildcard is never a new spelling" {
  term = parse("fn([x x: ^0.1 y y#1])")
  expect "{term.readable(wildcard: "x1").tree}" == "fn([x x2: x2 y y1])"
  expect "{term.readable(respell: primes, wildcard: "y'").tree}" == "fn([x x': x' y y''])"
  expect term.readable(respell: always_v, wildcard: "v") fails :repeated_offer("y")
}

test "a fresh free name never prints as the wildcard" {
  term = parse("call(f _#1)")
  expect shown(term) == "call(f _1)"
  expect term.readable(wildcard: "_").spellings[names("_#1")[0]] == "_1"
  expect shown(term, respell: primes) == "call(f _')"
  expect "{term.readable().tree}" == "call(f _)"

  expect shown(converted("fn([_: call(f _#1 _#2 _)])")) == "fn([_: call(f _1 _2 _)])"
  expect shown(converted("fn([_1 _: call(f _#1 _1)])")) == "fn([_1 _: call(f _2 _1)])"
  expect shown(parse("fn([_: _#1 _#2])")) == "fn([_: _1 _2])"
  expect shown(parse("fn([_: _#1 _])")) == "fn([_: _1 _])"
  expect shown(parse("fn([_: _#1])"), ["_"]) == "fn([_: _1])"
}

test "a variable that a rule gives a wildcard's hint is respelled if it's used" {
  rule = rule_notation.rule("B[x]", "fn([x: B])", "fn([x: seq(x B)])")
  rewritten = converted("fn([_: _])").rewrite([rule], limit: 1).term
  expect shown(rewritten) == "fn([_1: seq(_1 _)])"
}

test "a rule's _ inherits a hint like any other spelling" {
  rule = rule_notation.rule("A", "fn([_ _: A])", "g(fn([_ _: A]))")
  outcome = converted("fn([y _: a])").rewrite([rule], limit: 1)
  expect outcome.term == parse("g(fn([y y: a]))")
  expect outcome.steps == 1 and not outcome.is_finished
  expect shown(outcome.term) == "g(fn([y y1: a]))"
}

test "closing knows no wildcard" {
  body = parse("f(_)").close(names("_"))
  expect body == parse("f(^0.0)")
  expect shown(:node("fn", [:scope(Pattern.of(names("_")), [:child(body)])])) == "fn([_1: f(_1)])"
}

// The wildcard is one of the spellings that these terms are full of. So it's also the hint of
// variables that are used, the spelling of free names, a reserved word and an offer.
test "only unused variables stay wildcards, and nothing else suffers for them" (seed: u32) {
  model.for_many(seed, (edit rng) => {
    all = List.filled_by(rng.below(3), _ => clashing_term(edit rng))
    reserved = random_reserved(edit rng)
    wildcard = model.random_spelling(edit rng)
    respell = if rng.chance(0.5) { primes(_, _) } else { erratic(_, _, seed, 1_000_000) }

    whole = together(all)
    free = model.free_names(whole)
    hints = free.map(name => name.spelling) + model.hints(whole)
    used = model.are_used(whole)

    // Those that don't have its spelling give way just as they do without it.
    plain = spellings_in(binders.readable_together(all, reserved), free)
    var expected = copy hints, unusable = Set.of(hints + [wildcard]).union(reserved)
    for at, hint in hints {
      gives_way = if hint != wildcard {
        plain[at] != hint
      } else if at < free.size {
        free[at].serial > 0
      } else {
        used[at - free.size]
      }

      if not gives_way { continue }
      expected[at] = model.first_usable(hint, unusable, respell) catch _ {
        expect binders.readable_together(all, reserved, respell, wildcard) fails :repeated_offer(
          named
        ) and named == hint
        return
      }

      unusable.add(expected[at])
    }

    expect spellings_in(binders.readable_together(all, reserved, respell, wildcard), free)
      == expected
  })
}

test "a term that's printed with a wildcard reads back with its old meaning" (seed: u32) {
  model.for_many(seed, (edit rng) => {
    term = clashing_term(edit rng)
    wildcard = model.random_spelling(edit rng)
    printed = term.readable(random_reserved(edit rng), wildcard: wildcard)
    expect_reads_back(printed, term, wildcard)
  })
}
