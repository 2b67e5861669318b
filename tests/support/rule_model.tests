// A slow, textbook version of matching and rewriting, and random rules to compare them on. Nothing
// here calls the package's code.
//
// It counts no binders. It gives each bound variable a name of its own, as in `x'3`, so that a
// subterm means the same wherever it's put, and it searches from the top again for each step.

import random { Rng }

import binders { Hole, Name, Pattern, Position, Rewritten, Variable }

import ./model
import ./notation { Part, Term }

// A rule's terms, which are nameless.
pub data Stated { left: Term, right: Term, holes: List<Hole>, given: Map<Text, Term> }

// Names each bound variable by its hint, `mark` and a number. A position that points out of the
// term becomes a name too, whose spelling is its index and whose serial says how far out it points.
fn named_apart(term: Term, mark: Str) -> Term {
  var count = 0
  numbered = model.map_hints(term, hint => {
    count += 1
    "{hint}'{mark}{count}"
  })

  model.map_variables(numbered, (variable, scopes) => match variable {
    :free(_) => variable
    :bound(Position { depth, index }) if depth < scopes.size =>
      written(scopes[scopes.size - 1 - depth].hints[index])
    :bound(Position { depth, index }) =>
      :free(Name { spelling: "{index}", serial: depth - scopes.size })
  })
}

// Undoes that. It stops at a variable that has escaped its binder.
fn unnamed(term: Term) -> Term {
  loosened = model.map_variables(term, (variable, scopes) => match variable {
    :free(name) if name.spelling.to_int() is some(index) =>
      :bound(Position { depth: name.serial + scopes.size, index })
    else => variable
  })

  bound = model.nameless(loosened)
  if model.free_names(bound).any(name => name.spelling.has('\'')) { panic("a variable escaped") }
  model.map_hints(bound, name => hint_of(name))
}

fn written(spelling: Str) -> Variable { :free(Name { spelling }) }
fn hint_of(name: Str) -> Text { name.cut('\'').0 }

fn nearest(spelling: Str, in_scope: [Text]) -> Text? {
  in_scope.last_where(name => hint_of(name) == spelling)
}

fn Stated.hole_at(self, term: Term) -> Hole? {
  :variable(:free(name), _) = term else return none
  @holes.first_where(hole => hole.name == name)
}

type Found {
  // Each variable that the left side binds, in order, and the one that matched it.
  partners: Map<Text, Text> = Map(),
  // What each hole took, under a binder of its listed variables.
  taken: Map<Name, (Pattern, Term)> = Map(),
}

fn Stated.find(self, term: Term) -> Found? {
  var found = Found {}
  left = named_apart(@left, "left")
  if @match_parts([:child(left)], [:child(term)], [], edit found) { found } else { none }
}

fn Stated.match_parts(
  self,
  left: [Part],
  parts: [Part],
  in_scope: [Text],
  edit found: Found,
) -> Bool {
  if left.size != parts.size { return false }
  for at, item in left {
    is_match = match (item, parts[at]) {
      (:child(mine), :child(its)) if @hole_at(mine) is some(hole) =>
        found.offer(hole, its, in_scope)
      (:child(:variable(:free(name), _)), :child(:variable(its, _))) => its
        == if found.partners.get(name.spelling) is some(other) {
          written(other)
        } else {
          :free(name)
        }
      (:child(:node(label, mine)), :child(:node(its_label, its))) =>
        label == its_label and @match_parts(mine, its, in_scope, edit found)
      (:scope(pattern, mine), :scope(its_pattern, its))
          if pattern.hints.size == its_pattern.hints.size => {
        for index, name in pattern.hints { found.partners[name] = its_pattern.hints[index] }
        @match_parts(mine, its, in_scope + pattern.hints, edit found)
      }
      else => false
    }

    if not is_match { return false }
  }

  true
}

fn Found.offer(edit self, hole: Hole, term: Term, in_scope: [Text]) -> Bool {
  listed =
    hole.spellings.map(spelling => @partners[nearest(spelling, in_scope) else panic("unbound")])
  used = model.free_names(term).map(name => name.spelling)
  if @partners.values().any(name => used.has(name) and not listed.has(name)) { return false }

  offered = (Pattern { hints: listed }, term)
  first = @taken.get_or_insert(hole.name, offered)
  for_comparing(first) == for_comparing(offered)
}

fn as_binder(taken: (Pattern, Term)) -> Term { :node("", [:scope(taken.0, [:child(taken.1)])]) }

fn for_comparing(taken: (Pattern, Term)) -> Term {
  model.without_hints_or_lines(model.nameless(as_binder(taken)))
}

pub fn match_rule(rule: Stated, term: Term) -> Map<Name, Term>? {
  found = try rule.find(named_apart(term, ""))
  Map.of(found.taken.keys(), hole => {
    taken = found.taken[hole]
    if taken.0.hints.is_empty() { return (hole, unnamed(taken.1)) }
    :node(_, [:scope(_, [:child(body)])]) = unnamed(as_binder(taken)) else panic("not a binder")
    (hole, body)
  })
}

fn Stated.fill(self, term: Term, mark: Str, found: Found) -> Term {
  model.only_child(@fill_parts([:child(named_apart(term, mark))], [], found))
}

// Gives one of the right side's variables the hint that it inherits.
fn Found.renamed(self, name: Str) -> Text {
  (hint, number) = name.cut('\'')
  namesake = @partners.keys().first_where(left => hint_of(left) == hint) else return name
  if number is some(rest) { "{hint_of(@partners[namesake])}'{rest}" } else { name }
}

fn Stated.fill_parts(self, parts: [Part], in_scope: [Text], found: Found) -> List<Part> {
  parts.map(item => match item {
    :child(term) if @hole_at(term) is some(hole) => Part.child(@fill_hole(hole, in_scope, found))
    :child(:variable(:free(name), line)) =>
      :child(:variable(:free(Name { ..name, spelling: found.renamed(name.spelling) }), line))
    :child(:variable(:bound(_), _)) => panic("a rule's terms are locally closed")
    :child(:node(label, inner)) => :child(:node(label, @fill_parts(inner, in_scope, found)))
    :scope(pattern, inner) => :scope(
      Pattern { hints: pattern.hints.map(name => found.renamed(name)) },
      @fill_parts(inner, in_scope + pattern.hints, found),
    )
  })
}

fn Stated.fill_hole(self, hole: Hole, in_scope: [Text], found: Found) -> Term {
  (listed, term) = found.taken[hole.name]
  model.map_leaves(term, (variable, line, _) => {
    at = listed.hints.find_where(name => written(name) == variable)
      else return :variable(variable, line)

    spelling = hole.spellings[at]
    name = nearest(spelling, in_scope) else return @fill(@given[spelling], "given", found)
    :variable(written(found.renamed(name)), line)
  })
}

// Replaces the first part that a rule matches, and says whether there was one.
fn step(edit parts: List<Part>, rules: [Stated]) -> Bool {
  for edit item in parts {
    match edit item {
      :scope(_, inner) => if step(edit inner, rules) { return true }
      :child(term) => {
        if edit term is :node(_, inner) and step(edit inner, rules) { return true }
        for rule in rules {
          found = rule.find(term) else continue
          term = rule.fill(rule.right, "right", found)
          return true
        }
      }
    }
  }

  false
}

pub fn rewrite(whole: Term, rules: [Stated], limit: Int) -> Rewritten<Term> {
  var term = copy whole, steps: Size = 0
  loop {
    var parts: List<Part> = [:child(named_apart(term, ""))]
    is_finished = not step(edit parts, rules)
    if is_finished or steps == limit { return Rewritten { term, steps, is_finished } }
    term = unnamed(model.only_child(parts))
    steps += 1
  }
}

// The rest makes named terms out of very few labels and spellings, so that rules often match.
const spellings: List<Text> = ["x", "y", "z"]

fn pick(edit rng: Rng, choices: [Text]) -> Text { choices[rng.below(choices.size)] }

// `leaf` makes each leaf from the spellings that are in scope.
fn random_shape(
  edit rng: Rng,
  height: Int,
  in_scope: [Text],
  leaf: fn(edit Rng, [Text]) -> Term,
) -> Term {
  if height <= 0 { return leaf(edit rng, in_scope) }
  :node(pick(edit rng, ["f", "g"]), random_parts(edit rng, height, in_scope, leaf))
}

fn random_parts(
  edit rng: Rng,
  height: Int,
  in_scope: [Text],
  leaf: fn(edit Rng, [Text]) -> Term,
) -> List<Part> {
  List.filled_by(rng.between(1, 2), _ => if rng.chance(0.35) {
    hints = List.filled_by(rng.below(4), _ => pick(edit rng, spellings))
    Part.scope(Pattern { hints }, random_parts(edit rng, height, in_scope + hints, leaf))
  } else {
    :child(random_shape(edit rng, rng.below(height), in_scope, leaf))
  })
}

fn random_variable(edit rng: Rng, choices: [Text]) -> Term {
  :variable(written(pick(edit rng, choices)), rng.below(1000))
}

// A rule's term, with each hole only where all that it lists is in scope or `given`.
fn random_side(edit rng: Rng, height: Int, holes: [Hole], given: [Text]) -> Term {
  model.nameless(random_shape(edit rng, height, given, (edit inner_rng, in_scope) => {
    allowed = holes.filter(hole => hole.spellings.all(spelling => in_scope.has(spelling)))
    names = allowed.map(hole => hole.name.spelling)
    random_variable(
      edit inner_rng,
      if names.size > 0 and inner_rng.chance(0.8) { names } else { spellings },
    )
  }))
}

pub fn random_rule(edit rng: Rng) -> Stated {
  all = ["A", "B", "P", "Q"].list().map(name => {
    var listed = copy spellings
    rng.shuffle(edit listed)
    Hole {
      name: Name { spelling: name },
      spellings: listed[..if name == "A" { 0 } else { rng.below(3) }],
    }
  })

  left = random_side(edit rng, if rng.chance(0.03) { 0 } else { rng.between(1, 2) }, all, [])
  holes = all.filter(hole => model.free_names(left).has(hole.name))
  plain = holes.filter(hole => hole.spellings.is_empty())
  given = Map.of(spellings.filter(_ => rng.chance(0.7)), spelling => {
    (spelling, random_side(edit rng, rng.below(2), plain, []))
  })

  Stated { left, right: random_side(edit rng, rng.below(3), holes, given.keys()), holes, given }
}

// A named term that's full of the rules' left sides. What's put for a hole is captured freely, so
// it may use a variable that isn't listed, or mean something else at each of the hole's places.
fn random_named(edit rng: Rng, rules: [Stated], levels: Int) -> Term {
  if levels <= 0 or rng.chance(0.15) { return random_variable(edit rng, spellings + ["A"]) }
  if rng.chance(0.3) {
    return random_shape(
      edit rng,
      1,
      [],
      (edit inner_rng, _) => random_named(edit inner_rng, rules, levels - 1),
    )
  }

  rule = rules[rng.below(rules.size)]
  values = Map.of(rule.holes, hole => (hole.name, random_named(edit rng, rules, levels - 1)))

  // Its binders get other hints than the rule's.
  model.map_leaves(
    model.map_hints(rule.left, hint => next_spelling(hint)),
    (variable, line, scopes) => match variable {
      :free(name) => values.get(name) else :variable(variable, line + 1)
      :bound(Position { depth, index }) =>
        :variable(written(scopes[scopes.size - 1 - depth].hints[index]), line + 1)
    },
  )
}

fn next_spelling(hint: Str) -> Text {
  if hint == "x" { "y" } else if hint == "y" { "z" } else { "x" }
}

// Some of its positions may point out of it.
pub fn random_term(edit rng: Rng, rules: [Stated]) -> Term {
  scopes = List.filled_by(rng.below(3), _ => Pattern { hints: ["w", pick(edit rng, spellings)] })
  model.nameless_under(scopes, random_named(edit rng, rules, rng.between(1, 3)))
}

test "the random terms often match, often don't, and often take several steps" {
  var rng = random.new(1), matched = 0, long = 0
  for _ in 0..300 {
    rule = random_rule(edit rng)
    term = random_term(edit rng, [rule])
    if match_rule(rule, term) is not none { matched += 1 }
    outcome = rewrite(term, [rule], 6)
    if outcome.is_finished and outcome.steps > 1 { long += 1 }
  }

  expect 75 < matched < 225 and long > 30
}
