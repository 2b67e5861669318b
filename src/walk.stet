// The one traversal, which drives the user's `map_children` and keeps count of the binders.

part of binders

// What an operation does at each variable and binder of a term.
trait Pass<T: Syntax> {
  // `node` is the variable's node, and `depth` counts the binders that the walk is inside.
  variable(edit self, edit node: T, take variable: Variable, depth: Size) uses nothing

  enter(edit self, edit _pattern: Pattern) uses nothing {}
  leave(edit self) uses nothing {}

  // What the pass has done, once it has been over a part of a term that's `depth` binders inside
  // it. `before` is the pass as it was, and the part has changed from `was` to `now`.
  spec has_walked(self, _before: Self, _was: Sample, _now: Sample, _depth: Int) -> Bool { true }
}

// Takes the pass over the whole term, and returns it with whatever it has gathered.
fn walk<T: Syntax, P: Pass<T>>(edit term: T, take pass: P) -> P {
  var walker = Walker<T, P> { pass }
  walker.child(edit term)
  take walker.pass
}

// The same, for a pass that only looks. Users write a single traversal, which edits, so this gives
// it a copy.
fn inspect<T: Syntax, P: Pass<T>>(term: T, take pass: P) -> P {
  var scratch = copy term
  walk(edit scratch, pass)
}

type Walker<T, P> {
  pass: P,
  depth: Size = 0,
  // How many of those binders the current node has entered itself.
  entered: Size = 0,
}

// Unbalanced scopes would silently give variables the wrong binders, so they panic.
Walker<T: Syntax, P: Pass<T>> is Visitor<T> {
  // allow(may-not-terminate): `map_children` only hands over parts of a node, and trees are finite.
  fn child(edit self, edit term: T) {
    claim @depth == old @depth and @entered == old @entered

    // This can't hold for every `map_children`, so it's proved for the trees in use. The prover
    // tries it for all trees if a generic caller has no claim of its own, even a pass's `variable`.
    claim if (old term).is_sample() {
      @pass.has_walked(old @pass, (old term).sample(), term.sample(), @depth)
    }

    if term.as_variable() is some(variable) {
      check_is_leaf(edit term)
      return @pass.variable(edit term, variable, @depth)
    }

    depth = @depth
    entered_by_parent = replace(edit @entered, 0)
    term.map_children(edit self)
    if @depth != depth { panic(left_too_few) }
    @entered = entered_by_parent
  }

  fn enter(edit self, edit pattern: Pattern) {
    @pass.enter(edit pattern)
    @depth += 1
    @entered += 1
  }

  fn leave(edit self) {
    if @entered == 0 { panic(left_too_many) }
    @pass.leave()
    @depth -= 1
    @entered -= 1
  }
}
