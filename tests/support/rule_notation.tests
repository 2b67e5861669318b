// A notation for rules, whose terms are named ones as notation.tests writes them.
//
//   A  P[x,y]              the holes, one of which lists two spellings

import binders { Hole, Rule }

import ./model
import ./rule_model { Stated }
import ./notation { Term, parse }

pub fn term(text: Str) -> Term { model.nameless(parse(text)) }

pub fn holes(text: Str) -> List<Hole> {
  text.words().map(word => {
    (name, listed) = word.trim_suffix("]").cut('[')
    Hole(name, if listed is some(all) { all.split(',').map(one => copy one) } else { [] })
  })
}

pub fn rule(declared: Str, left: Str, right: Str, given: [(Text, Text)] = []) -> Rule<Term> {
  values = Map.of(given, ((spelling, value)) => (spelling, term(value)))
  Rule.new(term(left), term(right), holes(declared), values)
}

pub fn made(stated: Stated) -> Rule<Term> {
  Rule.new(stated.left, stated.right, stated.holes, stated.given)
}
