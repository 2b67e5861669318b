// The tools for one node: looking at it, taking its children and hints out, and putting them back.

part of binders

// One call that a node made of its visitor, with whatever was noted of the child or the binder.
type Report<Child, Binder> = child(Child) | enter(Binder) | leave

// Where a node has children and binders. All that it notes is the size of each pattern.
type Shape = List<Report<(), Size>>

// Leaves the node as it was, and doesn't read its children.
fn shape_of<T: Syntax>(edit node: T) -> Shape {
  var reader = ShapeReader {}
  node.map_children(edit reader)
  take reader.shape
}

type ShapeReader { shape: Shape = [] }

ShapeReader is Visitor {
  fn child(edit self, edit _term: T) { @shape.push(:child(())) }
  fn enter(edit self, edit pattern: Pattern) { @shape.push(:enter(pattern.hints.size)) }
  fn leave(edit self) { @shape.push(:leave) }
}

// This is none if the node leaves just the binders that it enters.
fn scope_mistake<Child, Binder>(reports: [Report<Child, Binder>]) -> Mistake? {
  var entered = 0
  for report in reports {
    match report {
      :child(_) => {}
      :enter(_) => entered += 1
      :leave if entered == 0 => return :left_too_many
      :leave => entered -= 1
    }
  }

  if entered > 0 { :left_too_few } else { none }
}

// Spells every hint and free name that the package makes up for its own work. A tree may only
// accept identifiers.
fn made_up_spelling(number: Size) -> Text { "v{number}" }

// A *blank* is a node with placeholders for its children and hints, as `same_node` expects. They're
// numbered in the order that the node hands them over, so that `same_node` notices if two nodes'
// orders differ, as those of two Maps with the same keys may. Otherwise a child would be compared
// with the wrong one.

// Stands for the child that's at this index of its node's shape.
fn placeholder_child<T: Syntax>(index: Size) -> T {
  T.from_variable(:bound(Position { depth: 0, index }))
}

// The children that a blank of this shape has, in order.
fn placeholder_children<T: Syntax>(shape: Shape) -> List<T> {
  var children = List<T>()
  children.reserve(shape.size)
  for index, report in shape {
    if report is :child(_) { children.push(placeholder_child<T>(index)) }
  }

  children
}

// Stands for the hint that has this many before it, in all of its node's patterns. No two are
// alike, since a node may keep its hints as a Map's keys.
fn placeholder_hint(earlier_hints: Size) -> Text { made_up_spelling(earlier_hints) }

// Takes a tree apart, by turning one node at a time into its blank. The children that it takes out
// join `pending`, while `shape` and `hints` are just the latest node's.
type Dismantler<T> { pending: List<T> = [], shape: Shape = [], hints: List<Text> = [] }

// Returns the blank of the last node that's pending.
fn Dismantler.next_blank<T: Syntax>(edit self) -> T? {
  var node = try @pending.pop()
  @make_blank(edit node)
  node
}

fn Dismantler.make_blank<T: Syntax>(edit self, edit node: T) {
  @shape.clear()
  if not @hints.is_empty() { @hints.clear() }  // Most nodes have none, and this saves a call.
  if node.as_variable() is none { node.map_children(edit self) } else { check_is_leaf(edit node) }
}

// The patterns that the latest node had, in order.
fn Dismantler.patterns(self) -> List<Pattern> {
  var patterns = List<Pattern>(), start = 0
  for report in @shape {
    :enter(size) = report else continue
    patterns.push(Pattern { hints: @hints[start..start + size] })
    start += size
  }

  patterns
}

Dismantler<T: Syntax> is Visitor<T> {
  fn child(edit self, edit term: T) {
    @pending.push(replace(edit term, placeholder_child<T>(@shape.size)))
    @shape.push(:child(()))
  }

  fn enter(edit self, edit pattern: Pattern) {
    earlier = @hints.size
    for at, edit hint in pattern.hints {
      @hints.push(replace(edit hint, placeholder_hint(earlier + at)))
    }

    @shape.push(:enter(pattern.hints.size))
  }

  fn leave(edit self) { @shape.push(:leave) }
}

// Undoes a Dismantler's work. The next child and the next pattern are the last in their lists.
type Packer<T: Syntax> {
  children: List<T> = [],
  patterns: List<Pattern> = [],
  // How many hints the current node has handed over.
  hint_count: Size = 0,
}

// Gives a node its children and patterns. Its hints have to be a blank's placeholders.
fn Packer.fill(edit self, edit node: T) {
  @hint_count = 0
  node.map_children(edit self)
}

Packer<T: Syntax> is Visitor<T> {
  fn child(edit self, edit term: T) { term = @children.pop() else panic("{Mistake.unsteady}") }

  fn enter(edit self, edit pattern: Pattern) {
    // A pattern that's handed over twice would be left with placeholders for its hints.
    for hint in pattern.hints {
      if hint != placeholder_hint(@hint_count) { panic(pattern_not_kept) }
      @hint_count += 1
    }

    pattern = @patterns.pop() else panic("{Mistake.unsteady}")
  }

  fn leave(edit self) {}
}

// A variable's node is replaced whole, so a child of it would be skipped or lost in silence.
fn check_is_leaf<T: Syntax>(edit variable: T) {
  var visitor = ExpectingNothing {}
  variable.map_children(edit visitor)
}

type ExpectingNothing {}

ExpectingNothing is Visitor {
  fn child(edit self, edit _term: T) { panic(variable_has_child) }
  fn enter(edit self, edit _pattern: Pattern) { panic(variable_has_child) }
  fn leave(edit self) { panic(left_too_many) }
}
