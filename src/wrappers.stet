// A wrapper, such as a pair of brackets, counts as the variable that's inside it. A placeholder
// would turn it into a variable for good, and nothing else shows which nodes with one child are
// wrappers. Nor can just any node stand in for that child, since the tree may refuse it or change
// it. So this keeps the child, and cuts the term off further down.

part of binders

// Whether the node, which isn't a variable, hands over nothing but one child that isn't one either.
fn may_be_wrapper<T: Syntax>(edit node: T) -> Bool {
  var glance = Glance<T> {}
  node.map_children(edit glance)
  glance.calls == 1 and glance.starts_with_node
}

type Glance<T> { calls: Size = 0, starts_with_node: Bool = false }

Glance<T: Syntax> is Visitor<T> {
  fn child(edit self, edit term: T) {
    if @calls == 0 { @starts_with_node = term.as_variable() is none }
    @calls += 1
  }

  fn enter(edit self, edit _pattern: Pattern) { @calls += 1 }
  fn leave(edit self) { @calls += 1 }
}

// Takes a spare copy of a term apart, once its wrappers are known, to give each its frame. `heads`
// are in the order that a Dismantler meets them, and `at` is the next.
type Framer<T: Syntax> {
  heads: List<Frozen<Head<T>>>,
  at: Size,
  spare: Dismantler<T>,
  // The innermost of each kind, among the wrappers that lie directly inside the current one.
  inside: List<Frozen<Head<T>>> = [],
}

// allow(may-not-terminate): each pass moves on by a head.
fn Framer.framed(take self) -> List<Frozen<Head<T>>> {
  var framer = self
  while framer.spare.pending.pop() is some(next) {
    var node = next
    framer.child(edit node)
  }

  take framer.heads
}

Framer<T: Syntax> is Visitor<T> {
  // allow(may-not-terminate): it only goes through wrappers, as the tree's `as_variable` does.
  fn child(edit self, edit term: T) {
    at = @at
    @at += 1
    if not @heads[at].is_wrapper() {
      @inside.clear()
      return @spare.make_blank(edit term)
    }

    term.map_children(edit self)
    @heads[at].edit_value(head => if edit head is :node(shell) { shell.wrapper = term })

    // Otherwise each frame in a long run of brackets would have all that are inside it.
    if @inside.first_where(inner => inner.is_like(@heads[at].value))?.value is some(:node(shell)) {
      term = shell.frame()
    } else {
      @inside.push(@heads[at])
    }
  }

  fn enter(edit self, edit _pattern: Pattern) { panic("{Mistake.unsteady}") }
  fn leave(edit self) { panic("{Mistake.unsteady}") }
}

// Following a chain recurses, so one that's longer than this is copied with all that's below it.
const longest_followed = 10_000

// Copies a term down to its first node that can't be a wrapper, and leaves the term as it was.
fn stump_of<T: Syntax>(edit term: T) -> T {
  var chain = Chain<T> {}
  chain.child(edit term)
  if chain.end is some(shape) { cut_below(edit term, chain.length, shape) } else { copy term }
}

// Follows nodes that have just one child. `end` is what the node after them hands over.
type Chain<T> { length: Size = 0, end: Shape? = none }

Chain<T: Syntax> is Visitor<T> {
  // allow(may-not-terminate): it stops at `longest_followed`.
  fn child(edit self, edit term: T) {
    shape = shape_of(edit term)
    if shape is not [:child(_)] {
      @end = shape
    } else if @length < longest_followed {
      @length += 1
      term.map_children(edit self)
    }
  }

  fn enter(edit self, edit _pattern: Pattern) {}
  fn leave(edit self) {}
}

// Copies a term with placeholders for the children of the node that's `levels` down, and that has
// this shape. Those children aren't read, and are then put back.
fn cut_below<T: Syntax>(edit term: T, levels: Size, shape: Shape) -> T {
  var swapper = Swapper { others: placeholder_children<T>(shape), levels }
  term.map_children(edit swapper)
  cut = copy term
  swapper.count = 0
  term.map_children(edit swapper)
  cut
}

type Swapper<T> { others: List<T>, levels: Size, count: Size = 0 }

Swapper<T: Syntax> is Visitor<T> {
  // allow(may-not-terminate): each call has one level fewer to go down.
  fn child(edit self, edit term: T) {
    if @levels > 0 {
      @levels -= 1
      term.map_children(edit self)
      @levels += 1
      return
    }

    edit other = @others.get(@count) else panic("{Mistake.unsteady}")
    swap(edit term, edit other)
    @count += 1
  }

  fn enter(edit self, edit _pattern: Pattern) {}
  fn leave(edit self) {}
}
