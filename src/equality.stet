// Equality that ignores the names of bound variables.

part of binders

// Whether the terms differ only in their hints, and in whatever your `same_node` ignores. Free
// variables have to be the same names.
pub fn Syntax.is_alpha_equal(self, other: Self) -> Bool {
  claim if @is_sample() { result == @sample().is_like(other.sample()) }

  // A traversal can't walk two trees side by side, so this takes a copy of each apart.
  var left = Dismantler<Self> { pending: [self] }, right = Dismantler<Self> { pending: [other] }
  while left.next_node() is some(a) and right.next_node() is some(b) {
    invariant if @is_sample() {
      left.pending.size == right.pending.size
        and @sample().is_like(other.sample()) == are_alike(left.pending, right.pending)
    }

    if a.as_variable() != b.as_variable() or left.shape != right.shape or not a.same_node(b) {
      return false
    }
  }

  // Nodes of equal shape have equally many children, so both sides ran out together.
  true
}

spec fn are_alike<T: Syntax>(left: [T], right: [T]) -> Bool {
  left.size == right.size
    and every at in 0..left.size { left[at].sample().is_like(right[at].sample()) }
}

// One thing that a node reported to its visitor.
type Report = child | enter(Size) | leave

// Takes a tree apart, a node at a time. `shape` is what the latest node reported, and `hint_count`
// is how many hints that had.
type Dismantler<T> { pending: List<T>, shape: List<Report> = [], hint_count: Size = 0 }

// Returns another node, with placeholders for its children and hints. They're numbered by when they
// were reported, so that `same_node` notices if two nodes report theirs in different orders, as two
// Maps with the same keys may. Otherwise a child would be compared with the wrong one. No two
// are alike, since a node may keep its hints as a Map's keys.
fn Dismantler.next_node<T: Syntax>(edit self) -> T? {
  var node = try @pending.pop()
  @hollow(edit node)
  node
}

fn Dismantler.hollow<T: Syntax>(edit self, edit node: T) {
  @shape.clear()
  @hint_count = 0
  if node.as_variable() is none { node.map_children(edit self) } else { check_is_leaf(edit node) }
}

Dismantler<T: Syntax> is Visitor<T> {
  fn child(edit self, edit term: T) {
    @pending.push(replace(edit term, placeholder<T>(@shape.size)))
    @shape.push(:child)
  }

  fn enter(edit self, edit pattern: Pattern) {
    for at, edit hint in pattern.hints { hint = stamp(@hint_count + at) }
    @hint_count += pattern.hints.size
    @shape.push(:enter(pattern.hints.size))
  }

  fn leave(edit self) { @shape.push(:leave) }
}

fn placeholder<T: Syntax>(number: Size) -> T {
  T.from_variable(:bound(Position { depth: 0, index: number }))
}

// Every hint that the package makes up for its own work. A tree may only accept identifiers.
fn stamp(number: Size) -> Text { "v{number}" }
