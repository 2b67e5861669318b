// A check of a tree's own functions, for its users' tests.

part of binders

// What `check_tree` can find wrong with a tree's functions.
pub type Mistake =
  | wrong_from_variable
  | wrong_set_variable
  | variable_has_child
  | left_too_many
  | left_too_few

Mistake is Shown {
  fn text(self) -> Text {
    match self {
      :wrong_from_variable => "as_variable didn't return what from_variable was given"
      :wrong_set_variable => "as_variable didn't return what set_variable was given"
      :variable_has_child => variable_has_child
      :left_too_many => left_too_many
      :left_too_few => left_too_few
    }
  }
}

// Tries your tree's functions on each node of this term, and fails at the first mistake. It's for
// your tests. It can't see a child or a pattern that `map_children` never hands over.
pub fn Syntax.check_tree(self) fails Mistake {
  // The package builds variables for any term, even one that has none.
  for probe in probes {
    check_holds(Self.from_variable(probe), probe, :wrong_from_variable)
  }

  // Each node is checked before its children are. A walk would take exponential time on nodes that
  // hand a child over twice.
  var pending: List<Self> = [self]
  while pending.pop() is some(node) {
    if node.as_variable() is some(variable) {
      check_variable(node, variable)
    } else {
      pending.append(check_node(node))
    }
  }
}

// Two variables of each kind, which differ in every field. The numbers are small, since a tree may
// store them in narrower types.
const probes: List<Variable> = [
  :free(Name { spelling: "a" }),
  :free(Name { spelling: "b", serial: 1 }),
  :bound(Position { depth: 0, index: 1 }),
  :bound(Position { depth: 2, index: 0 }),
]

fn check_variable<T: Syntax>(node: T, variable: Variable) fails Mistake {
  check_holds(T.from_variable(variable), variable, :wrong_from_variable)
  check_is_childless(node)

  // Going both ways tries each kind of variable in place of each.
  for route in [probes, probes.reversed()] {
    var changed = copy node
    for next in route + [variable] {
      changed.set_variable(next)
      check_holds(changed, next, :wrong_set_variable)
    }
  }
}

fn check_holds<T: Syntax>(node: T, variable: Variable, otherwise: Mistake) fails Mistake {
  if node.as_variable() != variable { fail otherwise }
  check_is_childless(node)
}

fn check_is_childless<T: Syntax>(variable: T) fails Mistake {
  var scratch = copy variable
  if not look_at(edit scratch).is_empty() { fail :variable_has_child }
}

// Checks a node that isn't a variable, and returns its children.
fn check_node<T: Syntax>(take whole: T) -> List<T> fails Mistake {
  var node = whole
  check_scopes(look_at(edit node))

  var dismantler = Dismantler<T> { pending: [] }
  node.map_children(edit dismantler)
  take dismantler.pending
}

fn check_scopes(sights: [Sight]) fails Mistake {
  var entered = 0
  for sight in sights {
    match sight {
      :child(_) => {}
      :enter(_) => entered += 1
      :leave if entered == 0 => fail :left_too_many
      :leave => entered -= 1
    }
  }

  if entered > 0 { fail :left_too_few }
}

// One thing that a node handed over. All that shows of a child is which variable it is, if any.
type Sight = child(Variable?) | enter(Pattern) | leave

fn look_at<T: Syntax>(edit node: T) -> List<Sight> {
  var onlooker = Onlooker<T> {}
  node.map_children(edit onlooker)
  take onlooker.sights
}

type Onlooker<T> { sights: List<Sight> = [] }

Onlooker<T: Syntax> is Visitor<T> {
  fn child(edit self, edit term: T) { @sights.push(:child(term.as_variable())) }
  fn enter(edit self, edit pattern: Pattern) { @sights.push(:enter(pattern)) }
  fn leave(edit self) { @sights.push(:leave) }
}
