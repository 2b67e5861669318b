// Putting terms in place of variables. A value's free variables are names, and binders only bind
// positions, so nothing has to be renamed.

part of binders

// Puts `value` in place of each free occurrence of `name`.
pub fn Syntax.substitute(take self, name: Name, take value: Self) -> Self {
  claim if (old self).is_sample() {
    result.meaning() == (old self).meaning().with_name_as(name, (old value).meaning())
  }

  var values = Map<Name, Self>()
  values[name] = value
  proof one_name(@meaning(), name, values)
  @substitute_all(values)
}

// Puts each value in place of its name, all at once, so names inside the values are left alone.
pub fn Syntax.substitute_all(take self, values: Map<Name, Self>) -> Self {
  claim if (old self).is_sample() {
    result.meaning() == (old self).meaning().with_names_as(values)
  }

  var term = self
  _ = walk(edit term, Substituting { values })
  term
}

// Takes a binder's body, and puts the value at each variable's index in place of that variable, as
// in a beta reduction. It fails if the body uses a variable that has no value.
pub fn Syntax.instantiate(take self, values: [Self]) -> Self fails BindingError {
  claim if (old self).is_sample() { fails == not (old self).meaning().fits(values.size) }
  claim if (old self).is_sample() and succeeds {
    result.meaning() == (old self).meaning().with_pattern_as(values)
  }

  var body = self
  if walk(edit body, Instantiating { values }).error is some(error) { fail error }
  body
}

type Substituting<T> { values: read Map<Name, T> }

Substituting<T: Syntax> is Pass<T> {
  spec fn has_walked(self, before: Substituting<T>, was: Sample, now: Sample, depth: Int) -> Bool {
    identical(self, before)
      and meaning_at(now, depth) == meaning_at(was, depth).with_names_as(@values)
  }

  fn variable(edit self, edit node: T, take variable: Variable, depth: Size) {
    claim (variable is :free(name) and @values.has(name)) or identical(node, old node)

    if variable is :free(name) and @values.get(name) is some(value) {
      node = moved_under(value, depth)
    }
  }
}

type Instantiating<T> { values: [T], error: BindingError? = none }

Instantiating<T: Syntax> is Pass<T> {
  spec fn has_walked(self, before: Instantiating<T>, was: Sample, now: Sample, depth: Int) -> Bool {
    identical(@values, before.values)
      and (@error is none) == (before.error is none and meaning_at(was, depth).fits(@values.size))
      and (@error is not none
        or meaning_at(now, depth) == meaning_at(was, depth).with_pattern_as(@values))
  }

  fn variable(edit self, edit node: T, take variable: Variable, depth: Size) {
    claim if variable is :free(_) { identical(node, old node) and @error == old @error }

    :bound(position) = variable else return
    if position.depth != depth {
      node.set_variable(:bound(position.unshifted(depth)))
    } else if @values.get(position.index) is some(value) {
      node = moved_under(value, depth)
    } else if @error is none {
      @error = :missing(position.index)
    }
  }
}

// Copies a value to a place that's under `added` more binders. If it was taken from an unopened
// body, some of its positions point out of it, and those binders would otherwise capture them.
fn moved_under<T: Syntax>(value: T, added: Size) -> T {
  claim if value.is_sample() { meaning_at(result.sample(), added) == value.meaning() }

  var moved = copy value
  if added > 0 { _ = walk(edit moved, Shifting { added }) }
  moved
}

type Shifting { added: Size }

Shifting is Pass {
  spec fn has_walked(self, before: Shifting, was: Sample, now: Sample, depth: Int) -> Bool {
    @added == before.added and meaning_at(now, depth + @added) == meaning_at(was, depth)
  }

  fn variable(edit self, edit node: T, take variable: Variable, depth: Size) {
    if variable is :bound(position) { node.set_variable(:bound(position.shifted(depth, @added))) }
  }
}
