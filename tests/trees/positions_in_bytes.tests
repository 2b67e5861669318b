// The positions that the package makes up are no larger than README.md says.

import binders { Hole, Name, Pattern, Position, Rule, Syntax, Variable, Visitor }

type Narrow = free(Name) | bound(u8, u8) | list(List<Narrow>) | lambda(Pattern, List<Narrow>)

Narrow is Syntax {
  fn as_variable(self) -> Variable? {
    match self {
      :free(name) => :free(name)
      :bound(depth, index) => :bound(Position { depth: Size(depth), index: Size(index) })
      else => none
    }
  }

  fn from_variable(take variable: Variable) -> Narrow {
    match variable {
      :free(name) => :free(name)
      :bound(position) => :bound(u8(position.depth), u8(position.index))
    }
  }

  fn set_variable(edit self, take variable: Variable) { self = Narrow.from_variable(variable) }

  fn map_children(edit self, edit visitor: any Visitor<Narrow>) {
    match edit self {
      :list(items) => for edit item in items { visitor.child(edit item) }
      :lambda(pattern, items) => {
        visitor.enter(edit pattern)
        for edit item in items { visitor.child(edit item) }
        visitor.leave()
      }
      else => {}
    }
  }

  fn same_node(self, other: Narrow) -> Bool { self == other }
}

test "a byte is enough for a node that makes 256 calls of its visitor" {
  items = List.filled(256, Narrow.free(Name("y")))
  term = each(Narrow.list(items), Narrow.lambda(Pattern { hints: ["x", "x"] }, items[..254]))
  expect term.check_tree() succeeds
  expect term.is_alpha_equal(term)

  rule = Rule.new(term, term, [Hole("y")])
  expect (copy term).match_rule(rule) is not none
  expect term.rewrite([rule], 1).term == term
}
