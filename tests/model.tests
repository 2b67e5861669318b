// Slow, textbook versions of the package's operations, and random terms to compare them on. Nothing
// here calls the package's code.
//
// A *named* term has no positions. Each name in it refers to the nearest binder that has its
// spelling, and is free if there's none.

import random { Rng }

import binders { Name, Pattern, Position, Variable }

import ./terms { Part, Term }

// The patterns around a place in a term, outermost first.
pub type Scopes = List<Pattern>

// Rebuilds a term, with `change`'s answer in place of each variable. Its node keeps its line.
pub fn map_variables(term: Term, change: fn(Variable, Scopes) -> Variable) -> Term {
  map_leaves(term, (variable, line, scopes) => :variable(change(variable, scopes), line))
}

// The same, but the answer replaces the variable's whole node.
fn map_leaves(term: Term, change: fn(Variable, Size, Scopes) -> Term) -> Term {
  only_child(map_parts([:child(term)], [], change))
}

fn map_parts(
  parts: [Part],
  scopes: Scopes,
  change: fn(Variable, Size, Scopes) -> Term,
) -> List<Part> {
  parts.map(item => match item {
    :child(:variable(variable, line)) => Part.child(change(variable, line, scopes))
    :child(:node(label, inner)) => :child(:node(label, map_parts(inner, scopes, change)))
    :scope(pattern, inner) => :scope(pattern, map_parts(inner, scopes + [pattern], change))
  })
}

pub fn only_child(parts: [Part]) -> Term {
  [:child(term)] = parts else panic("expected one child")
  term
}

// Converts a named term to its locally nameless form.
pub fn nameless(term: Term) -> Term {
  map_variables(term, (variable, scopes) => look_up(variable, scopes))
}

fn look_up(variable: Variable, scopes: Scopes) -> Variable {
  :free(Name { spelling, serial: 0 }) = variable else return variable
  for level, pattern in reverse scopes {
    if pattern.hints.find_last_where(hint => hint == spelling) is some(index) {
      return :bound(Position { depth: scopes.size - 1 - level, index })
    }
  }

  variable
}

pub fn free_names(term: Term) -> List<Name> {
  var found = List<Name>()
  _ = map_variables(term, (variable, _) => {
    if variable is :free(name) { _ = found.push_unique(name) }
    variable
  })

  found
}

// Rebuilds a term, with `change`'s answer in place of each hint.
pub fn map_hints(term: Term, change: fn(Str) -> Text) -> Term {
  only_child(map_hints_in([:child(term)], change))
}

fn map_hints_in(parts: [Part], change: fn(Str) -> Text) -> List<Part> {
  parts.map(item => match item {
    :child(:variable(_, _)) => item
    :child(:node(label, inner)) => :child(:node(label, map_hints_in(inner, change)))
    :scope(pattern, inner) => :scope(
      Pattern { hints: pattern.hints.map(hint => change(hint)) },
      map_hints_in(inner, change),
    )
  })
}

pub fn without_hints(term: Term) -> Term { map_hints(term, _ => "_") }

// Leaves out all that equality ignores.
pub fn without_hints_or_lines(term: Term) -> Term {
  map_leaves(without_hints(term), (variable, _, _) => :variable(variable, 0))
}

// Substitutes in a named term. It first gives every bound variable a prime, which no free name in
// these tests has, so that plain replacement can't capture.
pub fn substitute(term: Term, values: Map<Name, Term>) -> Term {
  primed = map_variables(term, (variable, scopes) => match variable {
    :free(name) if look_up(variable, scopes) is :bound(_) =>
      :free(Name { spelling: "{name.spelling}'" })
    else => variable
  })

  map_leaves(map_hints(primed, hint => "{hint}'"), (variable, line, _) => match variable {
    :free(name) if values.get(name) is some(value) => value
    else => :variable(variable, line)
  })
}

// There are few spellings, so that they often clash, and some are what a respelling would choose.
const spellings: List<Text> = ["x", "x", "x", "y", "y", "z", "x1", "x2", "x1_1"]

// Runs `check` many times, with numbers that `seed` decides.
pub fn for_many(seed: u32, check: fn(edit Rng)) {
  var rng = random.new(seed)
  for _ in 0..40 { check(edit rng) }
}

pub fn random_spelling(edit rng: Rng) -> Text { spellings[rng.below(spellings.size)] }

pub fn random_pattern(edit rng: Rng) -> Pattern {
  Pattern { hints: List.filled_by(rng.below(4), _ => random_spelling(edit rng)) }
}

pub fn random_name(edit rng: Rng) -> Name {
  Name { spelling: random_spelling(edit rng), serial: max(rng.below(12) - 9, 0) }
}

pub fn random_named(edit rng: Rng, height: Int = 5) -> Term {
  if height <= 0 or rng.chance(0.2) {
    return :variable(:free(random_name(edit rng)), rng.below(1000))
  }

  :node(if rng.chance(0.8) { "f" } else { "g" }, random_parts(edit rng, height - 1))
}

fn random_parts(edit rng: Rng, height: Int) -> List<Part> {
  List.filled_by(rng.below(4), _ => if height > 0 and rng.chance(0.5) {
    Part.scope(random_pattern(edit rng), random_parts(edit rng, height - 1))
  } else {
    :child(random_named(edit rng, height))
  })
}

pub fn random_nameless(edit rng: Rng) -> Term { nameless(random_named(edit rng)) }

// A named term as it's stored when it lies under `scopes`, so that some positions point out of it.
pub fn nameless_under(scopes: Scopes, term: Term) -> Term {
  map_variables(term, (variable, inner) => look_up(variable, scopes + inner))
}

pub fn random_scopes(edit rng: Rng) -> Scopes {
  List.filled_by(rng.below(3), _ => random_pattern(edit rng))
}
