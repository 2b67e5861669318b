// Equality and rules on a tree that keeps children and patterns in Maps. A Map's `==` ignores the
// order of its entries, though a loop over it doesn't.

import random { Rng }

import binders { Hole, Name, Pattern, Position, Rule, Syntax, Variable, Visitor }

import ../support/building { name }
import ../support/model

type Keyed =
  | variable(Variable)
  | record(Map<Text, Keyed>)
  // The same, but its fields are handed over in the order of their keys.
  | sorted(Map<Text, Keyed>)
  // Each table binds its columns in the body.
  | select(Map<Text, Pattern>, Keyed)

Keyed is Syntax {
  fn as_variable(self) -> Variable? {
    if self is :variable(variable) { variable } else { none }
  }

  fn from_variable(take variable: Variable) -> Keyed { :variable(variable) }

  fn set_variable(edit self, take variable: Variable) {
    if edit self is :variable(current) { current = variable }
  }

  fn map_children(edit self, edit visitor: any Visitor<Keyed>) {
    match edit self {
      :variable(_) => {}
      :record(fields) => for _, edit field in fields { visitor.child(edit field) }
      :sorted(fields) => for key in fields.keys().sorted() { visitor.child(edit fields[key]) }
      :select(tables, body) => {
        for _, edit columns in tables { visitor.enter(edit columns) }
        visitor.child(edit body)
        for _ in 0..tables.size { visitor.leave() }
      }
    }
  }

  fn same_node(self, other: Keyed) -> Bool { self == other }
}

test "records differ if their fields have each other's values" {
  a = Keyed.record(Map.of_pairs([("width", name("x")), ("height", name("y"))]))
  b = Keyed.record(Map.of_pairs([("height", name("x")), ("width", name("y"))]))
  expect not a.is_alpha_equal(b)
}

test "the order of a record's fields matters unless they're handed over sorted" {
  fields = Map<Text, Keyed>.of_pairs([("width", name("x")), ("height", name("y"))])
  reordered = Map<Text, Keyed>.of_pairs([("height", name("y")), ("width", name("x"))])
  expect not Keyed.record(fields).is_alpha_equal(:record(reordered))
  expect Keyed.sorted(fields).is_alpha_equal(:sorted(reordered))
}

test "the check accepts children and patterns that are in Maps" (seed: u32) {
  fields = Map<Text, Keyed>.of_pairs([("width", name("x")), ("height", name("x"))])
  expect Keyed.record(fields).check_tree() succeeds
  expect Keyed.sorted(fields).check_tree() succeeds

  var shape = random.new(seed), rng = random.new(seed)
  expect random_keyed(edit shape, edit rng, 3).check_tree() succeeds
}

test "queries differ if they select from different tables" {
  users = ("users", Pattern { hints: ["name"] })
  orders = ("orders", Pattern { hints: ["total"] })
  totals = Keyed.select(Map.of_pairs([users, orders]), name("total")).bind_names()
  names = Keyed.select(Map.of_pairs([orders, users]), name("name")).bind_names()
  expect not totals.is_alpha_equal(names)
}

// `shape` decides all that a traversal sees but the hints. `rng` decides those, and which entry of
// each Map has which key.
fn random_keyed(edit shape: Rng, edit rng: Rng, height: Int) -> Keyed {
  if height <= 0 or shape.chance(0.3) {
    position = Position { depth: shape.below(3), index: shape.below(2) }
    return if shape.chance(0.5) { :variable(:bound(position)) } else { name("x") }
  }

  count = shape.below(if shape.chance(0.1) { 30 } else { 4 })
  var keys = List.filled_by(count, at => "k{at}")
  if count > 0 and rng.chance(0.3) { keys.swap(rng.below(count), rng.below(count)) }
  if shape.chance(0.5) {
    return :record(Map.of(keys, key => (key, random_keyed(edit shape, edit rng, height - 1))))
  }

  tables = Map.of(keys, key => {
    (
      key,
      Pattern { hints: List.filled_by(shape.between(1, 2), _ => model.random_spelling(edit rng)) },
    )
  })

  :select(tables, random_keyed(edit shape, edit rng, height - 1))
}

// Writes out all of a term but its hints.
fn outline(term: Keyed) -> Text {
  match term {
    :variable(variable) => "{variable}"
    :record(fields) | :sorted(fields) =>
      "({fields.map((key, field) => "{key}: {outline(field)}").join(", ")})"
    :select(tables, body) => "({outline(body)} from {tables.map((key, columns) => "{key}/{columns.hints.size}").join(", ")})"
  }
}

test "terms are equal exactly when each child and pattern has the same key" (seed: u32) {
  model.for_many(seed, (edit rng) => {
    shape_seed = rng.next()
    var shape = random.new(shape_seed), same_shape = random.new(shape_seed)
    a = random_keyed(edit shape, edit rng, 3)
    b = random_keyed(edit same_shape, edit rng, 3)
    expect a.is_alpha_equal(b) == (outline(a) == outline(b))
  })
}

test "a rule matches exactly when each child and pattern has the same key" (seed: u32) {
  model.for_many(seed, (edit rng) => {
    shape_seed = rng.next()
    var shape = random.new(shape_seed), same_shape = random.new(shape_seed)
    left = with_binders(random_keyed(edit shape, edit rng, 3))
    term = with_binders(random_keyed(edit same_shape, edit rng, 3))
    rule = Rule.new(left, left, []) catch :not_locally_closed(_, _) {
      expect not left.is_locally_closed()
      return
    }

    var tried = copy term
    expect (tried.match_rule(rule) is not none) == (outline(left) == outline(term))
    expect "{tried}" == "{term}" and "{term.rewrite([], 0).term}" == "{term}"
  })
}

// Binds the positions that would point out of a random term.
fn with_binders(take body: Keyed) -> Keyed {
  :select(Map.of(["a", "b", "c"].list(), key => (key, Pattern { hints: ["p", "q"] })), body)
}

test "a hole takes the field that has its key, if fields are handed over sorted" {
  left = Keyed.sorted(Map.of_pairs([("width", name("W")), ("height", name("H"))]))
  rule = Rule.new(left, name<Keyed>("W"), [Hole("W"), Hole("H")])
  term = Keyed.sorted(Map.of_pairs([("height", name("y")), ("width", name("x"))]))
  expect term.rewrite([rule], 9).term == name<Keyed>("x")
}
