// Questions about a term's variables.

part of binders

// Returns the names of the free variables, in the order that they first occur.
pub fn Syntax.free_names(self) -> Set<Name> {
  claim if @is_sample() {
    every name: Name { result.has(name) == @meaning().refers_to(:free(name)) }
  }

  take inspect(self, FreeNames {}).names
}

// Whether `name` occurs free.
pub fn Syntax.has_free(self, name: Name) -> Bool {
  claim if @is_sample() { result == @meaning().refers_to(:free(name)) }

  inspect(self, Search { name }).is_found
}

// Whether every bound variable has its binder in this term, and a place in that binder's pattern.
// Check this of a term that was read from outside. It's seldom true of a binder's unopened body.
pub fn Syntax.is_locally_closed(self) -> Bool {
  claim if @is_sample() { result == @sample().is_scoped([]) }

  inspect(self, ScopeCheck {}).is_sound
}

type FreeNames { names: Set<Name> = Set() }

FreeNames is Pass {
  spec fn has_walked(self, before: FreeNames, was: Sample, _now: Sample, depth: Int) -> Bool {
    every name: Name {
      @names.has(name) == (before.names.has(name) or meaning_at(was, depth).refers_to(:free(name)))
    }
  }

  fn variable(edit self, edit _node: T, take variable: Variable, _depth: Size) {
    if take variable is :free(name) { @names.add(name) }
  }
}

type Search { name: read Name, is_found: Bool = false }

Search is Pass {
  spec fn has_walked(self, before: Search, was: Sample, _now: Sample, depth: Int) -> Bool {
    @name == before.name
      and @is_found == (before.is_found or meaning_at(was, depth).refers_to(:free(@name)))
  }

  fn variable(edit self, edit _node: T, take variable: Variable, _depth: Size) {
    if variable is :free(name) and name == @name { @is_found = true }
  }
}

type ScopeCheck { pattern_sizes: List<Size> = [], is_sound: Bool = true }

ScopeCheck is Pass {
  spec fn has_walked(self, before: ScopeCheck, was: Sample, _now: Sample, depth: Int) -> Bool {
    @pattern_sizes == before.pattern_sizes
      and if @pattern_sizes.size == depth {
        @is_sound == (before.is_sound and was.is_scoped(@pattern_sizes))
      }
  }

  fn variable(edit self, edit _node: T, take variable: Variable, depth: Size) {
    :bound(position) = variable else return
    has_binder =
      @pattern_sizes.get(depth - 1 - position.depth) is some(size) and position.index < size

    if not has_binder { @is_sound = false }
  }

  fn enter(edit self, edit pattern: Pattern) { @pattern_sizes.push(pattern.hints.size) }
  fn leave(edit self) { _ = @pattern_sizes.pop() }
}
