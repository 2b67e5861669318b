// Questions about a term's variables.

part of binders

// Returns the names of the free variables, in the order that they first occur.
pub fn Syntax.free_names(self) -> Set<Name> { take inspect(self, FreeNames {}).names }

// Whether `name` occurs free.
pub fn Syntax.has_free(self, name: Name) -> Bool { inspect(self, Search { name }).is_found }

// Whether every bound variable has its binder in this term, and a place in that binder's pattern.
// Check this of a term that was read from outside. It's seldom true of a binder's unopened body.
pub fn Syntax.is_locally_closed(self) -> Bool { inspect(self, ScopeCheck {}).is_sound }

type FreeNames { names: Set<Name> = Set() }

FreeNames is Pass {
  fn variable(edit self, edit _node: T, take variable: Variable, _depth: Size) {
    if take variable is :free(name) { @names.add(name) }
  }
}

type Search { name: read Name, is_found: Bool = false }

Search is Pass {
  fn variable(edit self, edit _node: T, take variable: Variable, _depth: Size) {
    if variable is :free(name) and name == @name { @is_found = true }
  }
}

type ScopeCheck { pattern_sizes: List<Size> = [], is_sound: Bool = true }

ScopeCheck is Pass {
  fn variable(edit self, edit _node: T, take variable: Variable, depth: Size) {
    :bound(position) = variable else return
    has_binder =
      @pattern_sizes.get(depth - 1 - position.depth) is some(size) and position.index < size

    if not has_binder { @is_sound = false }
  }

  fn enter(edit self, edit pattern: Pattern) { @pattern_sizes.push(pattern.hints.size) }
  fn leave(edit self) { _ = @pattern_sizes.pop() }
}
