// A term that has been taken apart, for rules to work on. `map_children` only walks one tree at a
// time, and has to own it, so a rule would otherwise copy each part that it's tried on.

part of binders

// Copying one costs nothing, since what it holds is shared.
type Unpacked<T: Syntax> { head: Frozen<Head<T>>, parts: Frozen<List<Unpacked<T>>> }

type Head<T: Syntax> =
  // The T is the variable's node, for whatever else that holds.
  | variable(Variable, T)
  | node(Shell<T>)
  // One of a node's binders, whose parts are what's in its scope. It isn't a term.
  | binder(Pattern)

// A node without its children and hints. `blank` has placeholders for them, as `same_node` expects.
type Shell<T: Syntax> { blank: T, shape: List<Report> }

fn Unpacked.new(take head: Head<T>, take parts: List<Unpacked<T>> = []) -> Unpacked<T> {
  Unpacked { head: Frozen.of(head), parts: Frozen.of(parts) }
}

// allow(may-not-terminate): `map_children` only hands over parts of a node, and trees are finite.
fn unpack<T: Syntax>(take whole: T) -> Unpacked<T> {
  var term = whole
  if term.as_variable() is some(variable) {
    check_is_leaf(edit term)
    return Unpacked.new(:variable(variable, term))
  }

  var unpacker = Unpacker<T> {}
  term.map_children(edit unpacker)
  if not unpacker.entered.is_empty() { panic(left_too_few) }
  Unpacked.new(:node(Shell { blank: term, shape: take unpacker.shape }), take unpacker.parts)
}

// Takes out a node's children and hints, and leaves the placeholders that equality does.
type Unpacker<T: Syntax> {
  shape: List<Report> = [],
  parts: List<Unpacked<T>> = [],
  // Each binder that has been entered and not yet left, with the parts that came before it.
  entered: List<(Pattern, List<Unpacked<T>>)> = [],
}

Unpacker<T: Syntax> is Visitor<T> {
  fn child(edit self, edit term: T) {
    @parts.push(unpack(replace(edit term, placeholder<T>(@shape.size))))
    @shape.push(:child)
  }

  fn enter(edit self, edit pattern: Pattern) {
    @entered.push((pattern, replace(edit @parts, [])))
    for edit hint in pattern.hints { hint = placeholder_hint(@shape.size) }
    @shape.push(:enter(pattern.hints.size))
  }

  fn leave(edit self) {
    (pattern, earlier) = @entered.pop() else panic(left_too_many)
    in_scope = replace(edit @parts, earlier)
    @parts.push(Unpacked.new(:binder(pattern), in_scope))
    @shape.push(:leave)
  }
}
