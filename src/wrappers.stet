// A wrapper, such as a pair of brackets, counts as the variable that's inside it. A placeholder
// would turn it into a variable for good, and nothing else shows which nodes with one child are
// wrappers. Nor can just any node stand in for that child, since the tree may refuse it or change
// it. So this keeps the child, and cuts the term off further down.

part of binders

// Takes a spare copy of a term apart, once its wrappers are known, to give each its frame. `heads`
// are in the order that a Dismantler meets them, and `at` is the next.
type Framer<T: Syntax> {
  heads: List<Frozen<Head<T>>>,
  at: Size,
  spare: Dismantler<T>,
  // The frames of the wrappers that lie directly inside the current one, one of each kind.
  inside: List<Frozen<Head<T>>> = [],
}

// allow(may-not-terminate): each pass moves on by a head.
fn Framer.framed(take self) -> List<Frozen<Head<T>>> {
  var framer = self
  while framer.spare.pending.pop() is some(next) {
    var node = next
    framer.child(edit node)
  }

  take framer.heads
}

Framer<T: Syntax> is Visitor<T> {
  // allow(may-not-terminate): it only goes through wrappers, as the tree's `as_variable` does.
  fn child(edit self, edit term: T) {
    at = @at
    @at += 1
    if not @heads[at].is_wrapper() {
      @inside.clear()
      return @spare.hollow(edit term)
    }

    term.map_children(edit self)
    @heads[at].edit_value(head => if edit head is :node(shell) { shell.wrapper = term })

    // Otherwise each frame in a long run of brackets would have all that are inside it.
    if @inside.first_where(inner => inner.is_like(@heads[at].value))?.value is some(:node(shell)) {
      term = shell.frame()
    } else {
      @inside.push(@heads[at])
    }
  }

  fn enter(edit self, edit _pattern: Pattern) { panic("{Mistake.unsteady}") }
  fn leave(edit self) { panic("{Mistake.unsteady}") }
}
