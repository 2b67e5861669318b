// Slow, textbook versions of the package's operations, and random terms to compare them on. Nothing
// here calls the package's code.
//
// A *named* term has no positions. Each name in it refers to the nearest binder that has its
// spelling, and is free if there's none.

import random { Rng }

import binders { Name, Pattern, Position, Variable }

import ./notation { Part, Term }

// The patterns around a place in a term, outermost first.
pub type Scopes = List<Pattern>

// Rebuilds a term, with `change`'s answer in place of each variable. Its node keeps its line.
pub fn map_variables(term: Term, change: fn(Variable, Scopes) -> Variable) -> Term {
  map_leaves(term, (variable, line, scopes) => :variable(change(variable, scopes), line))
}

// The same, but the answer replaces the variable's whole node.
pub fn map_leaves(term: Term, change: fn(Variable, Size, Scopes) -> Term) -> Term {
  var changed = copy term, scopes = Scopes()
  change_leaves(edit changed, edit scopes, change)
  changed
}

fn change_leaves(edit term: Term, edit scopes: Scopes, change: fn(Variable, Size, Scopes) -> Term) {
  match edit term {
    :variable(variable, line) => term = change(variable, line, scopes)
    :node(_, parts) => change_leaves_in(edit parts, edit scopes, change)
  }
}

fn change_leaves_in(
  edit parts: List<Part>,
  edit scopes: Scopes,
  change: fn(Variable, Size, Scopes) -> Term,
) {
  for edit item in parts {
    match edit item {
      :child(inner) => change_leaves(edit inner, edit scopes, change)
      :scope(pattern, inner) => {
        scopes.push(pattern)
        change_leaves_in(edit inner, edit scopes, change)
        _ = scopes.pop()
      }
    }
  }
}

pub fn only_child(parts: [Part]) -> Term {
  [:child(term)] = parts else panic("expected one child")
  term
}

// Converts a named term to its locally nameless form. A name that's spelled as the wildcard stays
// free.
pub fn nameless(term: Term, wildcard: Text? = none) -> Term {
  map_variables(term, (variable, scopes) => match variable {
    :free(name) if name.spelling == wildcard => variable
    else => look_up(variable, scopes)
  })
}

fn look_up(variable: Variable, scopes: Scopes) -> Variable {
  :free(Name { spelling, serial: 0 }) = variable else return variable
  for level, pattern in reverse scopes {
    if pattern.hints.find_last_where(hint => hint == spelling) is some(index) {
      return :bound(Position { depth: scopes.size - 1 - level, index })
    }
  }

  variable
}

// Returns the positions that have no binder in the term, or no place in its pattern, in order.
pub fn unbound_positions(term: Term) -> List<Position> {
  var found = List<Position>()
  _ = map_variables(term, (variable, scopes) => {
    if variable is :bound(position) {
      has_binder = position.depth < scopes.size
        and position.index < scopes[scopes.size - 1 - position.depth].hints.size
      if not has_binder { found.push(position) }
    }

    variable
  })

  found
}

pub fn free_names(term: Term) -> List<Name> {
  var found = List<Name>()
  _ = map_variables(term, (variable, _) => {
    if variable is :free(name) { _ = found.push_unique(name) }
    variable
  })

  found
}

// Rebuilds a term, with `change`'s answer in place of each hint.
pub fn map_hints(term: Term, change: fn(Str) -> Text) -> Term {
  only_child(map_hints_in([:child(term)], change))
}

fn map_hints_in(parts: [Part], change: fn(Str) -> Text) -> List<Part> {
  parts.map(item => match item {
    :child(:variable(_, _)) => item
    :child(:node(label, inner)) => :child(:node(label, map_hints_in(inner, change)))
    :scope(pattern, inner) => :scope(
      Pattern { hints: pattern.hints.map(hint => change(hint)) },
      map_hints_in(inner, change),
    )
  })
}

// Returns the hints of all of a term's patterns, from left to right.
pub fn hints(term: Term) -> List<Text> {
  var found = List<Text>()
  _ = map_hints(term, hint => {
    found.push(hint)
    hint
  })

  found
}

// Whether the term uses each of its bound variables, in the order of `hints`.
pub fn are_used(term: Term) -> List<Bool> {
  var count = 0, used = List.filled(hints(term).size, false)
  numbered = map_hints(term, _ => {
    count += 1
    "{count - 1}"
  })

  _ = map_variables(numbered, (variable, scopes) => {
    if variable is :bound(position) {
      number = scopes[scopes.size - 1 - position.depth].hints[position.index]
      used[number.to_int() else panic("each hint is a number")] = true
    }

    variable
  })

  used
}

pub data RepeatedOffer { hint: Text }

// Returns the first offer for a hint that isn't in `unusable`.
pub fn first_usable(hint: Str, unusable: Set<Text>, respell: fn(Str, Int) -> Text) -> Text {
  var offers = List<Text>()
  loop {
    offer = respell(hint, offers.size + 1)
    if not unusable.has(offer) { return offer }
    if offers.has(offer) { fail RepeatedOffer { hint } }
    offers.push(offer)
  }
}

pub fn without_hints(term: Term) -> Term { map_hints(term, _ => "_") }

// Leaves out all that equality ignores.
pub fn without_hints_or_lines(term: Term) -> Term {
  map_leaves(without_hints(term), (variable, _, _) => :variable(variable, 0))
}

// Substitutes in a named term. It first gives every bound variable a prime, which no free name in
// these tests has, so that plain replacement can't capture.
pub fn substitute(term: Term, values: Map<Name, Term>) -> Term {
  primed = map_variables(term, (variable, scopes) => match variable {
    :free(name) if look_up(variable, scopes) is :bound(_) =>
      :free(Name { spelling: "{name.spelling}'" })
    else => variable
  })

  map_leaves(map_hints(primed, hint => "{hint}'"), (variable, line, _) => match variable {
    :free(name) if values.get(name) is some(value) => value
    else => :variable(variable, line)
  })
}

// There are few spellings, so that they often clash, and some are what a respelling would choose.
const spellings: List<Text> = ["x", "x", "x", "y", "y", "z", "x1", "x2", "x1_1"]

// Runs `check` many times, with numbers that `seed` decides.
pub fn for_many(seed: u32, check: fn(edit Rng)) {
  var rng = random.new(seed)
  for _ in 0..42 { check(edit rng) }
}

pub fn random_spelling(edit rng: Rng) -> Text { spellings[rng.below(spellings.size)] }

// One of many spellings, which a binder can keep without being shadowed at once.
fn rare_spelling(edit rng: Rng) -> Text { "v{rng.below(200)}" }

pub fn random_pattern(edit rng: Rng) -> Pattern {
  if rng.chance(0.1) { long_pattern(edit rng) } else { short_pattern(edit rng) }
}

fn short_pattern(edit rng: Rng) -> Pattern {
  Pattern { hints: List.filled_by(rng.below(4), _ => random_spelling(edit rng)) }
}

fn long_pattern(edit rng: Rng) -> Pattern { sparse_pattern(edit rng, rng.between(4, 80)) }

fn sparse_pattern(edit rng: Rng, size: Int) -> Pattern {
  Pattern {
    hints: List.filled_by(size, _ => if rng.chance(0.02) {
      random_spelling(edit rng)
    } else {
      rare_spelling(edit rng)
    }),
  }
}

pub fn random_name(edit rng: Rng) -> Name {
  Name { spelling: random_spelling(edit rng), serial: max(rng.below(12) - 9, 0) }
}

pub fn random_named(edit rng: Rng) -> Term {
  if rng.chance(0.05) { random_tower(edit rng) } else { random_bush(edit rng, 5) }
}

// A shallow term with short patterns, which is full of shadowing.
pub fn random_bush(edit rng: Rng, height: Int) -> Term {
  if height <= 0 or rng.chance(0.2) { return on_any_line(edit rng, random_name(edit rng)) }
  :node(if rng.chance(0.8) { "f" } else { "g" }, random_parts(edit rng, height - 1))
}

fn random_parts(edit rng: Rng, height: Int) -> List<Part> {
  List.filled_by(rng.below(4), _ => if height > 0 and rng.chance(0.5) {
    Part.scope(short_pattern(edit rng), random_parts(edit rng, height - 1))
  } else {
    :child(random_bush(edit rng, height))
  })
}

// Up to 100 nested binders, some with long patterns, whose variables are used far below them.
fn random_tower(edit rng: Rng) -> Term {
  var parts = random_leaves(edit rng, 40)
  for _ in 0..rng.between(1, 100) {
    pattern = if rng.chance(0.03) {
      long_pattern(edit rng)
    } else {
      sparse_pattern(edit rng, rng.below(3))
    }

    inner = replace(edit parts, random_leaves(edit rng, 2))
    parts.push(:scope(pattern, inner))
    parts.append(random_leaves(edit rng, 2))
    if rng.chance(0.7) { parts = [:child(:node("f", parts))] }
  }

  :node("f", parts)
}

fn random_leaves(edit rng: Rng, limit: Int) -> List<Part> {
  List.filled_by(rng.below(limit), _ => {
    name = if rng.chance(0.5) { random_name(edit rng) } else { Name(rare_spelling(edit rng)) }
    Part.child(on_any_line(edit rng, name))
  })
}

fn on_any_line(edit rng: Rng, take name: Name) -> Term { :variable(:free(name), rng.below(1000)) }

pub fn random_nameless(edit rng: Rng) -> Term { nameless(random_named(edit rng)) }

// A named term as it's stored when it lies under `scopes`, so that some positions point out of it.
pub fn nameless_under(scopes: Scopes, term: Term) -> Term {
  var changed = copy term, around = copy scopes
  change_leaves(
    edit changed,
    edit around,
    (variable, line, all) => :variable(look_up(variable, all), line),
  )
  changed
}

pub fn random_scopes(edit rng: Rng) -> Scopes {
  var scopes = List.filled_by(rng.below(3), _ => random_pattern(edit rng))
  if rng.chance(0.05) {
    for _ in 0..rng.below(50) { scopes.push(sparse_pattern(edit rng, 1)) }
  }

  scopes
}

// Makes one small change anywhere in a term, to a variable, a label, a pattern's size, a node's
// children or the end of a scope. The result may have positions that point nowhere.
pub fn near_miss(edit rng: Rng, term: Term) -> Term {
  var parts: List<Part> = [:child(term)], countdown = rng.below(count_parts(parts))
  change_one(edit rng, edit parts, edit countdown)
  if parts.size == 1 { only_child(parts) } else { :node("f", parts) }
}

fn count_parts(parts: [Part]) -> Int {
  parts.sum(item => match item {
    :child(:variable(_, _)) => 1
    :child(:node(_, inner)) | :scope(_, inner) => 1 + count_parts(inner)
  })
}

// Changes the part at which `countdown` reaches 0.
fn change_one(edit rng: Rng, edit parts: List<Part>, edit countdown: Int) {
  for at in 0..parts.size {
    countdown -= 1
    if countdown < 0 {
      parts = parts[..at] + changed(edit rng, parts[at]) + parts[at + 1..]
      return
    }

    match edit parts[at] {
      :child(:variable(_, _)) => {}
      :child(:node(_, inner)) | :scope(_, inner) => change_one(edit rng, edit inner, edit countdown)
    }

    if countdown < 0 { return }
  }
}

fn changed(edit rng: Rng, item: Part) -> List<Part> {
  match (item, rng.below(3)) {
    (:child(_), 0) => []
    (:child(:variable(:free(name), line)), _) => [
      :child(:variable(:free(Name { ..name, serial: name.serial + 1 }), line)),
    ]
    (:child(:variable(:bound(position), line)), 1) => [
      :child(:variable(:bound(Position { ..position, depth: position.depth + 1 }), line)),
    ]
    (:child(:variable(:bound(position), line)), _) => [
      :child(:variable(:bound(Position { ..position, index: position.index + 1 }), line)),
    ]
    (:child(:node(label, inner)), _) => [:child(:node("{label}2", inner))]
    (:scope(pattern, inner), 0) => [:scope(Pattern { hints: pattern.hints + ["x"] }, inner)]
    (:scope(pattern, inner), 1) => [
      :scope(Pattern { hints: pattern.hints.first_items(max(pattern.hints.size - 1, 0)) }, inner),
    ]
    (:scope(pattern, inner), _) => [Part.scope(pattern, [])] + inner
  }
}
