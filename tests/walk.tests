import binders { Pattern, Syntax, Variable, Visitor }
import runtime
import sim
import tasks

// A tree whose traversal is wrong in each way that the walk can notice.
type Faulty = variable(Variable) | never_leaves(Pattern) | only_leaves | binder(Pattern, Faulty)

Faulty is Syntax {
  fn as_variable(self) -> Variable? {
    if self is :variable(variable) { variable } else { none }
  }

  fn from_variable(take variable: Variable) -> Faulty { :variable(variable) }

  fn map_children(edit self, edit visitor: any Visitor<Faulty>) {
    match edit self {
      :variable(_) => {}
      :never_leaves(pattern) => visitor.enter(edit pattern)
      :only_leaves => visitor.leave()
      :binder(pattern, body) => visitor.under(edit pattern, edit body)
    }
  }

  fn same_node(self, other: Faulty) -> Bool { self == other }
}

fn why_it_stops(term: Faulty) -> Text {
  _ = tasks.isolated(() => term.free_names()) catch _ {
    return runtime.last_stop()?.message else ""
  }

  "it didn't stop"
}

test "a traversal with unbalanced scopes stops, and says why" {
  sim.allow_panics(3)
  pattern = Pattern { hints: ["x"] }
  expect why_it_stops(:never_leaves(pattern)).contains("didn't leave a binder that it entered")
  expect why_it_stops(:only_leaves).contains("left a binder that it hadn't entered")
  expect why_it_stops(:binder(pattern, :only_leaves)).contains("that it hadn't entered")
}
