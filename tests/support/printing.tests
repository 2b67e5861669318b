// What the tests of printing share: terms, respelling functions, and checks of what's printed.

import random

import binders { Name, Readable }

import ./model
import ./notation { Term }

// With its hints shuffled, a term is full of binders that would capture if they were printed so.
pub fn clashing_term(edit rng: random.Rng) -> Term {
  model.map_hints(model.random_nameless(edit rng), _ => model.random_spelling(edit rng))
}

pub fn random_reserved(edit rng: random.Rng) -> Set<Text> {
  Set.of(List.filled_by(rng.below(3), _ => model.random_spelling(edit rng)))
}

pub fn primes(hint: Str, number: Int) -> Text { hint + "'".repeat(number) }

pub fn always_v(_hint: Str, _number: Int) -> Text { "v" }

// Offers what's most likely to go wrong: other hints, what's offered for other hints, an empty
// text, and the placeholders that renaming uses. The smaller `variety` is, the sooner it repeats.
pub fn erratic(hint: Str, number: Int, seed: u32, variety: Int) -> Text {
  var rng = random.new(Int(seed) + 1000 * number + hint.bytes.sum(byte => Int(byte)))
  match rng.below(8) {
    0 => model.random_spelling(edit rng)
    1 => hint.repeat(rng.below(2))
    else => "v{rng.below(variety)}"
  }
}

// The spelling of each variable: the free ones as they first occur, and then the bound ones.
pub fn spellings_in(readable: Readable<List<Term>>, free: [Name]) -> List<Text> {
  free.map(name => readable.spellings[name]) + model.hints(together(readable.tree))
}

pub fn together(all: [Term]) -> Term { :node("", all.map(term => :child(term))) }

// Expects the model to read what was printed as the term, apart from hints and from how its free
// names are now spelled.
pub fn expect_reads_back(printed: Readable<Term>, term: Term, wildcard: Text? = none) {
  meant = model.map_variables(term, (variable, _) => match variable {
    :free(name) => :free(Name(printed.spellings[name]))
    :bound(_) => variable
  })

  expect model.without_hints(model.nameless(printed.tree, wildcard)) == model.without_hints(meant)
}
