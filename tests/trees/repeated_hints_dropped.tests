// Equality and rules against the models, on a tree that holds no more hints than it has to.

import random { Rng }

import binders { Name, Pattern, Rule, Syntax, Variable, Visitor }

import ../support/model
import ../support/rule_model { Stated }
import ../support/notation { Part, Term, parse }

// It drops a hint that's already in the same pattern, or if the node is a `g`, in the same node.
// The node then loses its label too, as a Map would lose what it has for that key.
type Picky { term: Term }

Picky is Syntax {
  fn as_variable(self) -> Variable? { @term.as_variable() }
  fn from_variable(take variable: Variable) -> Picky { picky(:variable(variable, 0)) }
  fn set_variable(edit self, take variable: Variable) { @term.set_variable(variable) }
  fn same_node(self, other: Picky) -> Bool { @term is :variable(_, _) or self == other }

  fn map_children(edit self, edit visitor: any Visitor<Picky>) {
    var seen = Set<Text>()
    if edit @term is :node(label, parts) {
      visit_parts(edit label, edit parts, edit seen, edit visitor)
    }
  }
}

// It also stops at a hint that the package mustn't make up, unless that came from the random terms.
fn is_allowed(hint: Str) -> Bool {
  hint.starts_with("x1_1")
    or (hint.bytes.first() is some('a'..='z') and hint.bytes.all(c => c is 'a'..='z' | '0'..='9'))
}

fn picky(take term: Term) -> Picky { Picky { term } }

fn visit_parts(
  edit label: Text,
  edit parts: List<Part>,
  edit seen: Set<Text>,
  edit visitor: any Visitor<Picky>,
) {
  for edit item in parts {
    match edit item {
      :child(inner) => {
        var child = picky(replace(edit inner, :node("", [])))
        visitor.child(edit child)
        inner = take child.term
      }
      :scope(pattern, inner) => {
        visitor.enter(edit pattern)
        if label != "g" { seen.clear() }
        if not pattern.hints.all(hint => is_allowed(hint)) { panic("given {pattern}") }
        size = pattern.hints.size
        pattern.hints.retain(hint => seen.add(hint))
        if pattern.hints.size < size { label = "lost" }
        visit_parts(edit label, edit inner, edit seen, edit visitor)
        visitor.leave()
      }
    }
  }
}

// Changes each hint that the tree would drop, to this mark and a number.
fn fitted(term: Term, mark: Str = "w") -> Term {
  :node(label, parts) = term else return term
  var seen = Set<Text>()
  :node(label, fitted_parts(label, parts, edit seen, mark))
}

fn fitted_parts(label: Str, parts: [Part], edit seen: Set<Text>, mark: Str) -> List<Part> {
  parts.map(item => match item {
    :child(inner) => Part.child(fitted(inner, mark))
    :scope(pattern, inner) => {
      if label != "g" { seen.clear() }
      hints = pattern.hints.map(hint => {
        own = if seen.has(hint) { "{mark}{seen.size}" } else { copy hint }
        seen.add(own)
        own
      })

      :scope(Pattern { hints }, fitted_parts(label, inner, edit seen, mark))
    }
  })
}

// Changing a rule's hints can leave a listed spelling with no meaning, so this may try again.
fn random_rule(edit rng: Rng) -> (Stated, Rule<Picky>) {
  loop {
    loose = rule_model.random_rule(edit rng)
    given = Map.of(loose.given.keys(), key => (key, fitted(loose.given[key])))
    stated = Stated {
      left: fitted(loose.left),
      right: fitted(loose.right),
      holes: loose.holes,
      given,
    }

    values = Map.of(given.keys(), key => (key, picky(given[key])))
    rule = Rule.new(
      picky(stated.left),
      picky(stated.right),
      stated.holes,
      values,
    ) catch :meaningless_spelling(_, _, _) {
      continue
    }

    return (stated, rule)
  }
}

// Its binders have few hints among them, so a step often brings two of one hint together.
fn random_term(edit rng: Rng, stated: Stated) -> Term {
  term = rule_model.random_term(edit rng, [stated])
  fitted(model.map_hints(term, _ => if rng.chance(0.5) { "y" } else { "v{rng.below(3)}" }))
}

test "any term comes back whole, and equals just what differs in its hints" (seed: u32) {
  model.for_many(seed, (edit rng) => {
    term = fitted(model.nameless(model.random_bush(edit rng, 4)))
    expect picky(term).check_tree() succeeds
    expect picky(term).rewrite([], 0).term.term == term

    respelled = model.map_hints(term, _ => model.random_spelling(edit rng))
    for other in [fitted(respelled), fitted(model.near_miss(edit rng, respelled))] {
      expect picky(term).is_alpha_equal(picky(other))
        == (model.without_hints_or_lines(term) == model.without_hints_or_lines(other))
    }
  })
}

fn lettered(hint: Str, number: Int) -> Text { "{hint}n{number}" }

test "any term can be printed and read back" (seed: u32) {
  model.for_many(seed, (edit rng) => {
    named = model.map_variables(model.random_bush(edit rng, 4), (_, _) => :free(Name("x")))
    term = picky(fitted(named)).bind_names().substitute(Name("x"), picky(parse("f(y z)")))
    expect term.readable(respell: lettered).tree.bind_names().is_alpha_equal(term)
  })
}

test "matching agrees with the model, and leaves the term as it was" (seed: u32) {
  model.for_many(seed, (edit rng) => {
    (stated, rule) = random_rule(edit rng)
    term = random_term(edit rng, stated)
    var tried = picky(term)
    found = tried.match_rule(rule).map(took => Map.of(took.keys(), hole => (hole, took[hole].term)))
    expect found == rule_model.match_rule(stated, term) and tried.term == term
  })
}

test "a step loses no variable, and changes only the hints that the tree can't hold" (seed: u32) {
  model.for_many(seed, (edit rng) => {
    (stated, rule) = random_rule(edit rng)
    whole = random_term(edit rng, stated)
    var term = copy whole
    for _ in 0..3 {
      expected = rule_model.rewrite(term, [stated], 1).term
      term = picky(term).rewrite([rule], 1).term.term
      expect model.without_hints(term) == model.without_hints(expected)

      hints = model.hints(term)
      for at, hint in model.hints(fitted(expected, "?")) {
        expect hint.starts_with("?") or hints[at] == hint
      }
    }

    expect picky(whole).rewrite([rule], 3).term.term == term
  })
}
