// The tools for one node: looking at it, taking its children and hints out, and putting them back.

part of binders

// One thing that a node reported to its visitor.
type Report = child | enter(Size) | leave

// Takes a tree apart, a node at a time. `shape` is what the latest node reported, and `hint_count`
// is how many hints that had.
type Dismantler<T> { pending: List<T>, shape: List<Report> = [], hint_count: Size = 0 }

// Returns another node, with placeholders for its children and hints. They're numbered by when they
// were reported, so that `same_node` notices if two nodes report theirs in different orders, as two
// Maps with the same keys may. Otherwise a child would be compared with the wrong one. No two
// are alike, since a node may keep its hints as a Map's keys.
fn Dismantler.next_node<T: Syntax>(edit self) -> T? {
  var node = try @pending.pop()
  @hollow(edit node)
  node
}

fn Dismantler.hollow<T: Syntax>(edit self, edit node: T) {
  @shape.clear()
  @hint_count = 0
  if node.as_variable() is none { node.map_children(edit self) } else { check_is_leaf(edit node) }
}

Dismantler<T: Syntax> is Visitor<T> {
  fn child(edit self, edit term: T) {
    @pending.push(replace(edit term, placeholder<T>(@shape.size)))
    @shape.push(:child)
  }

  fn enter(edit self, edit pattern: Pattern) {
    for at, edit hint in pattern.hints { hint = made_up_spelling(@hint_count + at) }
    @hint_count += pattern.hints.size
    @shape.push(:enter(pattern.hints.size))
  }

  fn leave(edit self) { @shape.push(:leave) }
}

fn placeholder<T: Syntax>(number: Size) -> T {
  T.from_variable(:bound(Position { depth: 0, index: number }))
}

// Spells every hint and free name that the package makes up for its own work. A tree may only
// accept identifiers.
fn made_up_spelling(number: Size) -> Text { "v{number}" }

// Puts a node's children and hints back. The next of each is the last in its list.
type Packer<T: Syntax> {
  children: List<T> = [],
  patterns: List<Pattern> = [],
  hint_count: Size = 0,
}

Packer<T: Syntax> is Visitor<T> {
  fn child(edit self, edit term: T) { term = @children.pop() else panic("{Mistake.unsteady}") }

  fn enter(edit self, edit pattern: Pattern) {
    // A pattern that's handed over twice would be left with placeholders for its hints.
    for hint in pattern.hints {
      if hint != made_up_spelling(@hint_count) { panic(pattern_not_kept) }
      @hint_count += 1
    }

    pattern = @patterns.pop() else panic("{Mistake.unsteady}")
  }

  fn leave(edit self) {}
}

// A variable's node is replaced whole, so a child of it would be skipped or lost in silence.
fn check_is_leaf<T: Syntax>(edit variable: T) {
  var visitor = ExpectingNothing {}
  variable.map_children(edit visitor)
}

type ExpectingNothing {}

ExpectingNothing is Visitor {
  fn child(edit self, edit _term: T) { panic(variable_has_child) }
  fn enter(edit self, edit _pattern: Pattern) { panic(variable_has_child) }
  fn leave(edit self) { panic(left_too_many) }
}
