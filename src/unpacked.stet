// A term that has been taken apart, for rules to work on. `map_children` only walks one tree at a
// time, and has to own it, so a rule would otherwise copy each part that it's tried on.
//
// Most of the code that goes through one is a loop. Recursing would keep several of the user's
// nodes on the stack for each level, and run out of it long before a walk does.

part of binders

// Copying one costs nothing, since what it holds is shared.
type Unpacked<T: Syntax> {
  head: Frozen<Head<T>>,
  parts: Frozen<List<Unpacked<T>>>,
  // Whether the rules are known to match nowhere in it, so that it needn't be searched again.
  is_settled: Bool = false,
}

type Head<T: Syntax> =
  // The T is the variable's node, for whatever else that holds. It may still have an old variable.
  | variable(Variable, T)
  | node(Shell<T>)
  // One of a node's binders, whose parts are what's in its scope. It isn't a term.
  | binder(Pattern)

fn Unpacked.new(take head: Head<T>, take parts: List<Unpacked<T>> = []) -> Unpacked<T> {
  Unpacked { head: Frozen.of(head), parts: Frozen.of(parts) }
}

fn unpack<T: Syntax>(take whole: T) -> Unpacked<T> { assembled(pieces_of(whole)) }

// One node of a term, and the patterns that were taken out of it.
type Piece<T: Syntax> { head: Frozen<Head<T>>, patterns: List<Pattern> }

// Lists a term's nodes, each before its children, and those from last to first.
// allow(may-not-terminate): `map_children` only hands over parts of a node, and trees are finite.
fn pieces_of<T: Syntax>(take whole: T) -> List<Piece<T>> {
  var dismantler = Dismantler<T> { pending: [whole] }, pieces = List<Piece<T>>()
  var spare: Spare<T>? = none
  while not dismantler.pending.is_empty() {
    if spare is none {
      spare = spare_if_needed(edit dismantler.pending, pieces.size)
    }

    pieces.push(dismantler.next_piece())
  }

  if take spare is some(kept) { with_frames(pieces, kept) } else { pieces }
}

fn Dismantler.next_piece<T: Syntax>(edit self) -> Piece<T> {
  var node = @pending.pop() else panic("a node is pending")
  variable = node.as_variable()
  @make_blank(edit node)
  head: Head<T> = match variable {
    some(found) => :variable(found, node)
    none => :node(Shell { blank: node, shape: @shape })
  }

  Piece { head: Frozen.of(head), patterns: @patterns() }
}

// Starting from the last piece, this meets a node's children in order, and then the node.
fn assembled<T: Syntax>(take pieces: List<Piece<T>>) -> Unpacked<T> {
  var rest = pieces, done = List<Unpacked<T>>()
  no_parts = Frozen.of(List<Unpacked<T>>())
  while rest.pop() is some(Piece { head, patterns }) {
    parts = if head is :node(shell) and not shell.shape.is_empty() {
      children = done.split_off(done.size - shell.shape.count(report => report is :child(_)))
      Frozen.of(arranged(shell.shape, children, patterns))
    } else {
      no_parts
    }

    done.push(Unpacked { head, parts })
  }

  done[0]
}

// Puts a node's children under its binders.
fn arranged<T: Syntax>(
  shape: Shape,
  take children: List<Unpacked<T>>,
  take patterns: List<Pattern>,
) -> List<Unpacked<T>> {
  var parts = List<Unpacked<T>>(), later_children = children, later_patterns = patterns
  later_children.reverse()
  later_patterns.reverse()

  // Each binder that has been entered and not yet left, and how many parts came before it.
  var entered = List<(Pattern, Size)>()
  for report in shape {
    match report {
      :child(_) => parts.push(later_children.pop() else panic("each child was taken out"))
      :enter(_) => {
        pattern = later_patterns.pop() else panic("each pattern was taken out")
        entered.push((pattern, parts.size))
      }
      :leave => {
        (pattern, start) = entered.pop() else panic(left_too_many)
        in_scope = parts.split_off(start)
        parts.push(Unpacked.new(:binder(pattern), in_scope))
      }
    }
  }

  if not entered.is_empty() { panic(left_too_few) }
  parts
}

// Whether two heads are the same, apart from hints and from which variable each one is.
fn Head.is_like(self, other: Head<T>) -> Bool {
  match (self, other) {
    (:variable(variable, node), :variable(_, its_node)) =>
      with_variable(node, variable).same_node(with_variable(its_node, variable))
    (:node(shell), :node(its_shell)) =>
      shell.shape == its_shell.shape and shell.blank.same_node(its_shell.blank)
    (:binder(pattern), :binder(its_pattern)) => pattern.hints.size == its_pattern.hints.size
    else => false
  }
}

fn Head.as_variable(self) -> Variable? {
  if self is :variable(variable, _) { variable } else { none }
}

// How many binders this head's parts are under, if it's under `depth` itself.
fn Head.depth_inside(self, depth: Size) -> Size {
  if self is :binder(_) { depth + 1 } else { depth }
}

fn with_variable<T: Syntax>(node: T, take variable: Variable) -> T {
  var changed = copy node
  changed.set_variable(variable)
  changed
}

// A part that a loop is rebuilding from the leaves up, and what has become of its parts so far.
// `depth` counts the binders around it.
type Visit<T: Syntax> { term: Unpacked<T>, depth: Size = 0, done: List<Unpacked<T>> = [] }

// Starts on the first of its parts that isn't done.
fn Visit.next(self) -> Visit<T>? {
  term = try @term.parts.value.get(@done.size)
  Visit { term, depth: @term.head.depth_inside(@depth) }
}

fn Visit.rebuilt(take self) -> Unpacked<T> {
  if @done.is_empty() { return take @term }

  is_settled = @term.is_settled and @done.all(inner => inner.is_settled)
  Unpacked { head: @term.head, parts: Frozen.of(take @done), is_settled }
}

// Puts the term back together.
// allow(may-not-terminate): each part is pending once.
fn Unpacked.pack(self) -> T {
  var heads = List<Frozen<Head<T>>>(), pending: List<Unpacked<T>> = [self]
  while pending.pop() is some(next) {
    heads.push(next.head)
    for _, inner in reverse next.parts.value { pending.push(inner) }
  }

  var packer = Packer<T> {}
  while heads.pop() is some(head) {
    match head.value {
      :variable(variable, node) => packer.children.push(with_variable(node, variable))
      :binder(pattern) => packer.patterns.push(pattern)
      :node(shell) => {
        var node = shell.node_to_fill()
        packer.fill(edit node)
        packer.children.push(node)
      }
    }
  }

  packer.children.remove(0)
}
