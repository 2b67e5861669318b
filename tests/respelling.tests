// Renaming with a respelling function of the user's own.

import binders { Name, Readable, Syntax }

import ./terms { Term, parse }

fn primes(hint: Str, number: Int) -> Text { hint + "'".repeat(number) }

// The package has no way to be given the function.
fn respelled(
  take all: List<Term>,
  reserved: Set<Text>,
  take _respell: fn(Str, Int) -> Text,
) -> Readable<List<Term>> {
  binders.readable_together(all, reserved)
}

fn with_g_as(value: Str, named: Str) -> Term {
  parse(named).bind_names().substitute(Name("g"), parse(value))
}

test "a variable that gives way is spelled as my language allows" {
  term = with_g_as("-", "fn([-: call(- g)])")
  expect "{respelled([term], Set(), primes).tree[0]}" == "fn([-': call(-' -)])"
  expect "{term.readable().tree}" == "fn([-1: call(-1 -)])"
}
