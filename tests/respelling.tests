// Renaming with a respelling function of the user's own.

import binders { Name, Pattern, Readable, Supply, Syntax }

import ./support/model
import ./support/notation { Term, parse }
import ./support/printing {
  always_v, erratic, expect_reads_back, primes, random_reserved, spellings_in, together,
}

fn with_g_as(value: Str, named: Str) -> Term {
  parse(named).bind_names().substitute(Name("g"), parse(value))
}

test "a variable that gives way is spelled as my language allows" {
  term = with_g_as("-", "fn([-: call(- g)])")
  expect "{term.readable(respell: primes).tree}" == "fn([-': call(-' -)])"
  expect "{term.readable().tree}" == "fn([-1: call(-1 -)])"
}

test "an empty hint is respelled too" {
  term = Term.node("fn", [:scope(Pattern { hints: ["", ""] }, [:child(parse("^0.1"))])])
  expect "{term.readable(respell: primes).tree}" == "fn([ ': '])"
}

test "an offer is passed over if it's a hint or is reserved" {
  term = with_g_as("call(x x')", "fn([x: call(x g)])")
  expect "{term.readable(respell: primes).tree}" == "fn([x'': call(x'' call(x x'))])"
  expect "{term.readable(Set<Text>.of(["x''"]), primes).tree}"
    == "fn([x''': call(x''' call(x x'))])"
}

test "fresh names are respelled in the order of their terms" {
  var supply = Supply.new()
  names = List.filled_by(3, _ => supply.fresh("n"))
  readable =
    binders.readable_together(names.map(name => Term.from_variable(:free(name))), respell: primes)
  expect readable.tree == [parse("n"), parse("n'"), parse("n''")]
  expect names.map(name => readable.spellings[name]) == ["n", "n'", "n''"]
}

fn aliases(_hint: Str, number: Int) -> Text { "t{number}" }

test "a function may ignore its hint" {
  term = parse("fn([a b c: f(^0.0 ^0.1 ^0.2 a c t2)])")
  expect "{term.readable(respell: aliases).tree}" == "fn([t1 b t3: f(t1 b t3 a c t2)])"
}

fn shown_with_v(value: Str, named: Str) -> Text {
  "{with_g_as(value, named).readable(respell: always_v).tree}"
}

test "a function that repeats itself only fails when another spelling is needed" {
  expect shown_with_v("x", "fn([x: fn([x: x])])") == "fn([x: fn([x: x])])"
  expect shown_with_v("x", "fn([x: call(x g)])") == "fn([v: call(v x)])"
  expect shown_with_v("call(x y)", "fn([x: fn([y: call(call(x y) g)])])") fails :repeated_offer("y")
}

fn stutter(hint: Str, number: Int) -> Text { primes(hint, max(number - 1, 1)) }

test "an offer that an earlier variable took counts toward a repeat" {
  expect parse("f(x x#1)").readable(respell: stutter).tree == parse("f(x x')")
  expect parse("f(x x#1 x#2)").readable(respell: stutter) fails :repeated_offer("x")
}

test "whoever gives way takes the first usable offer, and keeps its meaning" (seed: u32) {
  model.for_many(seed, (edit rng) => {
    all = List.filled_by(rng.below(4), _ => {
      term = model.nameless(model.random_bush(edit rng, 4))
      model.map_hints(term, _ => model.random_spelling(edit rng))
    })

    reserved = random_reserved(edit rng)
    variety = 10.pow(rng.below(4))
    respell = if rng.chance(0.2) { primes(_, _) } else { erratic(_, _, seed, variety) }

    // Who gives way doesn't depend on the function, and readable.tests checks it without one.
    whole = together(all)
    free = model.free_names(whole)
    hints = free.map(name => name.spelling) + model.hints(whole)
    var expected = spellings_in(binders.readable_together(all, reserved), free)
    var unusable = Set.of(hints).union(reserved)
    for at, hint in hints {
      if expected[at] == hint { continue }
      expected[at] = model.first_usable(hint, unusable, respell) catch _ {
        expect binders.readable_together(all, reserved, respell) fails :repeated_offer(named)
          and named == hint
        return
      }

      unusable.add(expected[at])
    }

    readable = binders.readable_together(all, reserved, respell)
    expect spellings_in(readable, free) == expected

    printed = Readable { tree: together(readable.tree), spellings: readable.spellings }
    expect_reads_back(printed, whole)
  })
}
