// Equality on a tree that keeps children and patterns in Maps. A Map's `==` ignores the order of
// its entries, though a loop over it doesn't.

import binders { Name, Pattern, Syntax, Variable, Visitor }

type Keyed =
  | variable(Variable)
  | record(Map<Text, Keyed>)
  // Each table binds its columns in the body.
  | select(Map<Text, Pattern>, Keyed)

Keyed is Syntax {
  fn as_variable(self) -> Variable? {
    if self is :variable(variable) { variable } else { none }
  }

  fn from_variable(take variable: Variable) -> Keyed { :variable(variable) }

  fn map_children(edit self, edit visitor: any Visitor<Keyed>) {
    match edit self {
      :variable(_) => {}
      :record(fields) => for _, edit field in fields { visitor.child(edit field) }
      :select(tables, body) => {
        for _, edit columns in tables { visitor.enter(edit columns) }
        visitor.child(edit body)
        for _ in 0..tables.size { visitor.leave() }
      }
    }
  }

  fn same_node(self, other: Keyed) -> Bool { self == other }
}

fn variable(spelling: Str) -> Keyed { :variable(:free(Name(spelling))) }

test "records differ if their fields have each other's values" {
  a = Keyed.record(Map.of_pairs([("width", variable("x")), ("height", variable("y"))]))
  b = Keyed.record(Map.of_pairs([("height", variable("x")), ("width", variable("y"))]))
  expect not a.is_alpha_equal(b)
}

test "queries differ if they select from different tables" {
  users = ("users", Pattern { hints: ["name"] })
  orders = ("orders", Pattern { hints: ["total"] })
  totals = Keyed.select(Map.of_pairs([users, orders]), variable("total")).bind_names()
  names = Keyed.select(Map.of_pairs([orders, users]), variable("name")).bind_names()
  expect not totals.is_alpha_equal(names)
}
