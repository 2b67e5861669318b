// What rules keep of a node once its children are out, and how that works for wrappers.
//
// For most nodes the *blank* is enough. That's the node with a placeholder for each child and hint,
// so `same_node` can compare it, and a Packer can fill it again.
//
// A *wrapper*, such as a pair of brackets, counts as the variable that's inside it. Placeholders
// are variables, so its blank is one too, and hands over no child to be put back. Nothing else
// shows which nodes are wrappers. Nor can just any node stand in for the child, since the tree may
// refuse it or change it. Three kinds of copy get around that:
//
// - A *frame* is a wrapper around a cut-down version of its own child. It's filled in place of the
//   blank.
// - A *spare* is a copy of a term that's about to be taken apart. The frames are made from it, once
//   the blanks have shown which nodes need one.
// - A *stump* is a copy of just the top of a term. It can be made blank when the term itself has to
//   stay as it is.

part of binders

// Only a wrapper has a frame.
type Shell<T: Syntax> { blank: T, shape: Shape, frame: T? = none }

fn Shell.node_to_fill(self) -> T { @frame else @blank }

fn Head.is_wrapper(self) -> Bool {
  self is :node(shell) and shell.blank.as_variable() is not none
}

// Whether the node hands over nothing but one child, which isn't a variable.
fn may_be_wrapper<T: Syntax>(edit node: T) -> Bool {
  var glance = Glance<T> {}
  node.map_children(edit glance)
  glance.calls == 1 and glance.starts_with_node
}

type Glance<T> { calls: Size = 0, starts_with_node: Bool = false }

Glance<T: Syntax> is Visitor<T> {
  fn child(edit self, edit term: T) {
    if @calls == 0 { @starts_with_node = term.as_variable() is none }
    @calls += 1
  }

  fn enter(edit self, edit _pattern: Pattern) { @calls += 1 }
  fn leave(edit self) { @calls += 1 }
}

// What was still to be taken apart, and how many pieces had been made by then.
type Spare<T> { pending: List<T>, earlier_pieces: Size }

// Copies what's pending if the next node, which is the last, may be a wrapper. One spare serves for
// the rest of the term.
fn spare_if_needed<T: Syntax>(edit pending: List<T>, earlier_pieces: Size) -> Spare<T>? {
  edit next = pending.last() else return none
  if may_be_wrapper(edit next) { Spare { pending, earlier_pieces } } else { none }
}

// Gives each wrapper among the pieces its frame.
// allow(may-not-terminate): each pass moves on by a piece.
fn with_frames<T: Syntax>(take pieces: List<Piece<T>>, take spare: Spare<T>) -> List<Piece<T>> {
  at = spare.earlier_pieces
  if not pieces[at..].any(piece => piece.head.is_wrapper()) { return pieces }

  var framer = Framer { pieces, at, dismantler: Dismantler<T> { pending: take spare.pending } }
  while framer.dismantler.pending.pop() is some(next) {
    var node = next
    framer.child(edit node)
  }

  take framer.pieces
}

// Takes a spare apart, and so meets its nodes in the order of the `pieces`. `at` is the next.
type Framer<T: Syntax> {
  pieces: List<Piece<T>>,
  at: Size,
  dismantler: Dismantler<T>,
  // The innermost of each kind, among the wrappers that lie directly inside the current one.
  inside: List<Frozen<Head<T>>> = [],
}

Framer<T: Syntax> is Visitor<T> {
  // allow(may-not-terminate): it only goes through wrappers, as the tree's `as_variable` does.
  fn child(edit self, edit term: T) {
    at = @at
    @at += 1
    if not @pieces[at].head.is_wrapper() {
      @inside.clear()
      return @dismantler.make_blank(edit term)
    }

    term.map_children(edit self)
    @pieces[at].head.edit_value(head => if edit head is :node(shell) { shell.frame = term })

    // Otherwise each frame in a long run of brackets would have all that are inside it.
    framed = @pieces[at].head
    if @inside.first_where(inner => inner.is_like(framed.value))?.value is some(:node(shell)) {
      term = shell.node_to_fill()
    } else {
      @inside.push(framed)
    }
  }

  fn enter(edit self, edit _pattern: Pattern) { panic("{Mistake.unsteady}") }
  fn leave(edit self) { panic("{Mistake.unsteady}") }
}

// Whether a term that isn't a variable has this shell at its top. It leaves the term as it was, and
// only reads below the top if both have just one child.
fn Shell.is_like_top_of(self, edit term: T) -> Bool {
  shape = shape_of(edit term)
  mistake = scope_mistake(shape)
  if mistake == :left_too_many { panic(left_too_many) }
  if mistake == :left_too_few { panic(left_too_few) }
  if shape != @shape { return false }

  var dismantler = Dismantler<T> {}, top = stump_of(edit term, shape)
  dismantler.make_blank(edit top)
  @blank.same_node(top)
}

// Following a chain recurses, so one that's longer than this is copied with all that's below it.
const longest_followed = 10_000

// Copies a term of this shape down to its first node that can't be a wrapper.
fn stump_of<T: Syntax>(edit term: T, shape: Shape) -> T {
  if shape is not [:child(_)] { return cut_below(edit term, 0, shape) }

  var chain = Chain<T> { length: 1 }
  term.map_children(edit chain)
  if chain.end is some(end) { cut_below(edit term, chain.length, end) } else { copy term }
}

// Follows nodes that have just one child. `end` is the shape of the node after them.
type Chain<T> { length: Size, end: Shape? = none }

Chain<T: Syntax> is Visitor<T> {
  // allow(may-not-terminate): it stops at `longest_followed`.
  fn child(edit self, edit term: T) {
    shape = shape_of(edit term)
    if shape is not [:child(_)] {
      @end = shape
    } else if @length < longest_followed {
      @length += 1
      term.map_children(edit self)
    }
  }

  fn enter(edit self, edit _pattern: Pattern) {}
  fn leave(edit self) {}
}

// Copies a term with placeholders for the children of the node that's `levels` down, and that has
// this shape. Those children aren't read, and are then put back.
fn cut_below<T: Syntax>(edit term: T, levels: Size, shape: Shape) -> T {
  var swapper = Swapper { others: placeholder_children<T>(shape), levels }
  term.map_children(edit swapper)
  cut = copy term
  swapper.count = 0
  term.map_children(edit swapper)
  cut
}

type Swapper<T> { others: List<T>, levels: Size, count: Size = 0 }

Swapper<T: Syntax> is Visitor<T> {
  // allow(may-not-terminate): each call has one level fewer to go down.
  fn child(edit self, edit term: T) {
    if @levels > 0 {
      @levels -= 1
      term.map_children(edit self)
      @levels += 1
      return
    }

    edit other = @others.get(@count) else panic("{Mistake.unsteady}")
    swap(edit term, edit other)
    @count += 1
  }

  fn enter(edit self, edit _pattern: Pattern) {}
  fn leave(edit self) {}
}
