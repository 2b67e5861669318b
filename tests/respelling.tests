// Renaming with a respelling function of the user's own.

import random

import binders { Name, Readable, Syntax }

import ./model
import ./terms { Term, parse }

fn primes(hint: Str, number: Int) -> Text { hint + "'".repeat(number) }

// The package has no way to be given the function.
fn respelled(
  take all: List<Term>,
  reserved: Set<Text>,
  take _respell: fn(Str, Int) -> Text,
) -> Readable<List<Term>> {
  binders.readable_together(all, reserved)
}

fn with_g_as(value: Str, named: Str) -> Term {
  parse(named).bind_names().substitute(Name("g"), parse(value))
}

test "a variable that gives way is spelled as my language allows" {
  term = with_g_as("-", "fn([-: call(- g)])")
  expect "{respelled([term], Set(), primes).tree[0]}" == "fn([-': call(-' -)])"
  expect "{term.readable().tree}" == "fn([-1: call(-1 -)])"
}

// Offers what's most likely to go wrong: other hints, what's offered for other hints, an empty
// text, and the placeholders that renaming uses. The smaller `variety` is, the sooner it repeats.
fn erratic(hint: Str, number: Int, seed: u32, variety: Int) -> Text {
  var rng = random.new(Int(seed) + 1000 * number + hint.bytes.sum(byte => Int(byte)))
  match rng.below(8) {
    0 => model.random_spelling(edit rng)
    1 => hint.repeat(rng.below(2))
    else => "v{rng.below(variety)}"
  }
}

// The spelling of each variable: the free ones as they first occur, and then the bound ones.
fn spellings_in(readable: Readable<List<Term>>, free: [Name]) -> List<Text> {
  free.map(name => readable.spellings[name]) + model.hints(together(readable.tree))
}

fn together(all: [Term]) -> Term { :node("", all.map(term => :child(term))) }

test "whoever gives way takes the first usable offer, and keeps its meaning" (seed: u32) {
  model.for_many(seed, (edit rng) => {
    all = List.filled_by(rng.below(4), _ => {
      term = model.nameless(model.random_bush(edit rng, 4))
      model.map_hints(term, _ => model.random_spelling(edit rng))
    })

    reserved = Set.of(List.filled_by(rng.below(3), _ => model.random_spelling(edit rng)))
    variety = 10.pow(rng.below(4))
    respell = if rng.chance(0.2) { primes(_, _) } else { erratic(_, _, seed, variety) }

    // Who gives way doesn't depend on the function, and readable.tests checks it without one.
    whole = together(all)
    free = model.free_names(whole)
    hints = free.map(name => name.spelling) + model.hints(whole)
    var expected = spellings_in(binders.readable_together(all, reserved), free)
    var unusable = Set.of(hints).union(reserved)
    for at, hint in hints {
      if expected[at] == hint { continue }
      expected[at] = model.first_usable(hint, unusable, respell) catch _ {
        expect respelled(all, reserved, respell) fails :repeated_offer(named) and named == hint
        return
      }

      unusable.add(expected[at])
    }

    readable = respelled(all, reserved, respell)
    expect spellings_in(readable, free) == expected

    meant = model.map_variables(whole, (variable, _) => match variable {
      :free(name) => :free(Name(readable.spellings[name]))
      :bound(_) => variable
    })

    expect model.without_hints(model.nameless(together(readable.tree)))
      == model.without_hints(meant)
  })
}
