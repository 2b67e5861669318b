// A check of a tree's own functions, for its users' tests.

part of binders

// Tries your tree's functions on each node of this term, and fails at the first mistake. It's for
// your tests. It can't see a child or a pattern that `map_children` never hands over.
pub fn Syntax.check_tree(self) fails Mistake {
  claim if @is_sample() { succeeds }

  // The package builds variables for any term, even one that has none.
  for probe in probes {
    check_holds(Self.from_variable(probe), probe, :wrong_from_variable)
  }

  check_subtree(self)
}

// Each node is checked before its children are. The package's walk would panic at some mistakes,
// and take exponential time on nodes that hand a child over twice.
// allow(may-not-terminate): `map_children` only hands over parts of a node, and trees are finite.
fn check_subtree<T: Syntax>(take term: T) fails Mistake {
  claim if (old term).is_sample() { succeeds }

  var pending: List<T> = [term]
  while pending.pop() is some(node) {
    if node.as_variable() is some(variable) {
      check_variable(node, variable)
    } else {
      pending.append(check_node(node))
    }
  }
}

// Two variables of each kind, which differ in every field. The numbers are small, since a tree may
// store them in narrower types.
const probes: List<Variable> = [
  :free(Name { spelling: "a" }),
  :free(Name { spelling: "b", serial: 1 }),
  :bound(Position { depth: 0, index: 1 }),
  :bound(Position { depth: 2, index: 0 }),
]

fn check_variable<T: Syntax>(node: T, variable: Variable) fails Mistake {
  check_holds(T.from_variable(variable), variable, :wrong_from_variable)
  check_is_childless(node)

  // Going both ways tries each kind of variable in place of each.
  for route in [probes, probes.reversed()] {
    var changed = copy node
    for next in route + [variable] {
      changed.set_variable(next)
      check_holds(changed, next, :wrong_set_variable)
    }
  }
}

fn check_holds<T: Syntax>(node: T, variable: Variable, otherwise: Mistake) fails Mistake {
  if node.as_variable() != variable { fail otherwise }
  check_is_childless(node)
}

fn check_is_childless<T: Syntax>(variable: T) fails Mistake {
  var scratch = copy variable
  if not look_at(edit scratch).is_empty() { fail :variable_has_child }
}

// Checks a node that isn't a variable, and returns the children that are still to be checked. It
// puts a different mark in each child and hint, and looks to see that they all stayed.
fn check_node<T: Syntax>(take whole: T) -> List<T> fails Mistake {
  require whole.as_variable() is none

  claim if (old whole).is_sample() { succeeds }

  var node = whole
  sights = look_at(edit node)
  if scope_mistake(sights) is some(mistake) { fail mistake }

  var marker = check_marks_stay(edit node, sights, :positions)

  // A node that hands over itself looks like a wrapper, and would keep the loop going for ever.
  // This way it runs out of stack, as it does in the other calls.
  if node.as_variable() is not none {
    for inner in take marker.replaced { check_subtree(inner) }
    return []
  }

  // A node may keep only one kind of variable, so try the other too.
  _ = check_marks_stay(edit node, marker.marks, :names)
  take marker.replaced
}

// `sights` are what the node hands over when nothing is changed.
fn check_marks_stay<T: Syntax>(edit node: T, sights: [Sight], kind: MarkKind) -> Marker<T>
    fails Mistake {
  var marker = Marker<T> { kind }
  node.map_children(edit marker)
  if marker.found != sights { fail why_found_changed(marker.found, sights, marker.marks) }

  // A wrapper, such as a pair of brackets, may count as the variable that's now inside it.
  kept = if node.as_variable() is some(mark) {
    [Sight.child(mark)].list()
  } else {
    look_at(edit node)
  }

  if kept != marker.marks { fail why_marks_changed(kept, marker.marks, sights) }
  marker
}

// If the marker met a mark that it had only just made, it was handed the same thing again.
fn why_found_changed(found: [Sight], expected: [Sight], marks: [Sight]) -> Mistake {
  at = first_difference(found, expected) else return :unsteady
  if not marks[..at].has(found[at]) { return :unsteady }
  match (found[at], expected[at]) {
    (:child(_), :child(_)) => :child_twice
    (:enter(_), :enter(_)) => :pattern_twice
    else => :unsteady
  }
}

// A mark that has turned up in another's place wasn't dropped, but moved.
fn why_marks_changed(kept: [Sight], marks: [Sight], before: [Sight]) -> Mistake {
  at = first_difference(kept, marks) else return :unsteady
  if kept[at] != before[at] and marks.has(kept[at]) { return :unsteady }
  match (kept[at], marks[at]) {
    (:child(_), :child(_)) => :child_change_dropped
    (:enter(_), :enter(_)) => :pattern_change_dropped
    else => :unsteady
  }
}

// This is none if the lists differ in size, since their places then don't correspond.
fn first_difference(a: [Sight], b: [Sight]) -> Size? {
  if a.size != b.size { return none }
  for at, sight in a {
    if sight != b[at] { return at }
  }

  none
}

// The check has to see its marks, so it notes which variable a child is, if any, and a whole
// pattern.
type Sight = Report<Variable?, Pattern>

fn look_at<T: Syntax>(edit node: T) -> List<Sight> {
  var onlooker = Onlooker<T> {}
  node.map_children(edit onlooker)
  take onlooker.sights
}

type Onlooker<T> { sights: List<Sight> = [] }

Onlooker<T: Syntax> is Visitor<T> {
  fn child(edit self, edit term: T) { @sights.push(:child(term.as_variable())) }
  fn enter(edit self, edit pattern: Pattern) { @sights.push(:enter(pattern)) }
  fn leave(edit self) { @sights.push(:leave) }
}

type MarkKind = positions | names

// Marks what it's handed, and notes what it found in each place and what it put there. A mark
// always differs from what it replaces, or it would seem to stay in a node that dropped it.
type Marker<T> {
  kind: MarkKind,
  hint_count: Size = 0,
  found: List<Sight> = [],
  marks: List<Sight> = [],
  replaced: List<T> = [],
}

Marker<T: Syntax> is Visitor<T> {
  fn child(edit self, edit term: T) {
    found = term.as_variable()
    mark: Variable = match @kind {
      :positions => {
        depth: Size = if found is :bound(Position { depth: 0, .. }) { 1 } else { 0 }
        :bound(Position { depth, index: @marks.size })
      }
      // These only ever replace positions.
      :names => :free(Name { spelling: made_up_spelling(@marks.size), serial: 1 })
    }

    @found.push(:child(found))
    @marks.push(:child(mark))
    @replaced.push(replace(edit term, T.from_variable(mark)))
  }

  // The pattern keeps its size, as it does in every other call, since a node may rely on that.
  fn enter(edit self, edit pattern: Pattern) {
    @found.push(:enter(pattern))
    for edit hint in pattern.hints {
      number = 2 * @hint_count
      hint = made_up_spelling(if hint == made_up_spelling(number) { number + 1 } else { number })
      @hint_count += 1
    }

    @marks.push(:enter(pattern))
  }

  fn leave(edit self) {
    @found.push(:leave)
    @marks.push(:leave)
  }
}
