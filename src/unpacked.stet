// A term that has been taken apart, for rules to work on. `map_children` only walks one tree at a
// time, and has to own it, so a rule would otherwise copy each part that it's tried on.

part of binders

// Copying one costs nothing, since what it holds is shared.
type Unpacked<T: Syntax> { head: Frozen<Head<T>>, parts: Frozen<List<Unpacked<T>>> }

type Head<T: Syntax> =
  // The T is the variable's node, for whatever else that holds. It may still have an old variable.
  | variable(Variable, T)
  | node(Shell<T>)
  // One of a node's binders, whose parts are what's in its scope. It isn't a term.
  | binder(Pattern)

// A node without its children and hints. `blank` has placeholders for them, as `same_node` expects.
type Shell<T: Syntax> {
  blank: T,
  shape: List<Report>,
  // A wrapper, such as a pair of brackets, counts as the variable that's inside it. So its blank
  // hands over nothing, and it takes this version, around some other node, to put its child back.
  wrapper: T? = none,
}

// A copy of the node that's ready to be given its children.
fn Shell.frame(self) -> T { @wrapper else @blank }

fn Unpacked.new(take head: Head<T>, take parts: List<Unpacked<T>> = []) -> Unpacked<T> {
  Unpacked { head: Frozen.of(head), parts: Frozen.of(parts) }
}

// allow(may-not-terminate): `map_children` only hands over parts of a node, and trees are finite.
fn unpack<T: Syntax>(take whole: T) -> Unpacked<T> {
  var term = whole
  if term.as_variable() is some(variable) {
    check_is_leaf(edit term)
    return Unpacked.new(:variable(variable, term))
  }

  var unpacker = Unpacker<T> { may_be_wrapper: look_at(edit term) is [:child(none)] }
  term.map_children(edit unpacker)
  if not unpacker.entered.is_empty() { panic(left_too_few) }

  var shell = Shell { blank: term, shape: take unpacker.shape }
  if unpacker.may_be_wrapper { shell.finish_blank() }
  Unpacked.new(:node(shell), take unpacker.parts)
}

// Puts the placeholder in a node that may be a wrapper, which shows whether it is.
fn Shell.finish_blank(edit self) {
  frame = copy @blank
  var packer = Packer<T> { children: [placeholder<T>(0)] }
  @blank.map_children(edit packer)
  if @blank.as_variable() is not none { @wrapper = frame }
}

// Takes out a node's children and hints, and leaves the placeholders that equality does.
type Unpacker<T: Syntax> {
  // Then it leaves the child's own frame instead, which isn't a variable.
  may_be_wrapper: Bool,
  shape: List<Report> = [],
  parts: List<Unpacked<T>> = [],
  // Each binder that has been entered and not yet left, with the parts that came before it.
  entered: List<(Pattern, List<Unpacked<T>>)> = [],
}

Unpacker<T: Syntax> is Visitor<T> {
  fn child(edit self, edit term: T) {
    child = unpack(replace(edit term, placeholder<T>(@shape.size)))
    if @may_be_wrapper and child.head is :node(shell) { term = shell.frame() }
    @parts.push(child)
    @shape.push(:child)
  }

  fn enter(edit self, edit pattern: Pattern) {
    @entered.push((pattern, replace(edit @parts, [])))
    for edit hint in pattern.hints { hint = placeholder_hint(@shape.size) }
    @shape.push(:enter(pattern.hints.size))
  }

  fn leave(edit self) {
    (pattern, earlier) = @entered.pop() else panic(left_too_many)
    in_scope = replace(edit @parts, earlier)
    @parts.push(Unpacked.new(:binder(pattern), in_scope))
    @shape.push(:leave)
  }
}

// Whether two heads are the same, apart from hints and from which variable each one is.
fn Head.is_like(self, other: Head<T>) -> Bool {
  match (self, other) {
    (:variable(variable, node), :variable(_, its_node)) =>
      with_variable(node, variable).same_node(with_variable(its_node, variable))
    (:node(shell), :node(its_shell)) =>
      shell.shape == its_shell.shape and shell.blank.same_node(its_shell.blank)
    (:binder(pattern), :binder(its_pattern)) => pattern.hints.size == its_pattern.hints.size
    else => false
  }
}

fn Head.as_variable(self) -> Variable? {
  if self is :variable(variable, _) { variable } else { none }
}

// How many binders this head's parts are under, if it's under `depth` itself.
fn Head.depth_inside(self, depth: Size) -> Size {
  if self is :binder(_) { depth + 1 } else { depth }
}

fn with_variable<T: Syntax>(node: T, take variable: Variable) -> T {
  var changed = copy node
  changed.set_variable(variable)
  changed
}

// Puts the term back together.
// allow(may-not-terminate): each call is on a part of the last.
fn Unpacked.pack(self) -> T {
  match @head.value {
    :variable(variable, node) => with_variable(node, variable)
    :node(shell) => {
      var node = shell.frame(), packer = Packer<T> {}
      packer.add(@parts.value)
      node.map_children(edit packer)
      node
    }
    :binder(_) => panic("a binder is only packed with its node")
  }
}

// Puts a node's children and hints back. The next of each is the last in its list.
type Packer<T: Syntax> { children: List<T> = [], patterns: List<Pattern> = [], reports: Size = 0 }

fn Packer.add(edit self, parts: [Unpacked<T>]) {
  for _, item in reverse parts {
    if item.head is :binder(pattern) {
      @add(item.parts.value)
      @patterns.push(pattern)
    } else {
      @children.push(item.pack())
    }
  }
}

const hands_over_more = "map_children handed over more than it did before"

Packer<T: Syntax> is Visitor<T> {
  fn child(edit self, edit term: T) {
    term = @children.pop() else panic(hands_over_more)
    @reports += 1
  }

  fn enter(edit self, edit pattern: Pattern) {
    // A pattern that's handed over twice would be left with placeholders for its hints.
    if pattern.hints.any(hint => hint != placeholder_hint(@reports)) { panic(pattern_not_kept) }
    pattern = @patterns.pop() else panic(hands_over_more)
    @reports += 1
  }

  fn leave(edit self) { @reports += 1 }
}
