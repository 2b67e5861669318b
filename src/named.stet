// Converting a tree whose variables are all names, as a parser builds it.

part of binders

// Binds each written name to the nearest binder that has its spelling as a hint, in one walk. Use
// this only on a parser's tree or a Readable's: elsewhere hints mean nothing, and this would let
// them capture free variables.
pub fn Syntax.bind_names(take self) -> Self {
  var term = self
  _ = walk(edit term, Resolving {})
  term
}

// A pattern's variable. `level` counts the binders around its own.
type Declaration { level: Size, index: Size }

type Resolving {
  // The declarations of each spelling that are in scope, innermost last.
  in_scope: Map<Text, List<Declaration>> = Map(),
  patterns: List<Pattern> = [],
}

Resolving is Pass {
  fn variable(edit self, edit node: T, take variable: Variable, depth: Size) {
    :free(Name { spelling, serial: 0 }) = variable else return
    if @in_scope.get(spelling)?.last() is some(nearest) {
      node.set_variable(:bound(Position { depth: depth - 1 - nearest.level, index: nearest.index }))
    }
  }

  fn enter(edit self, edit pattern: Pattern) {
    for index, hint in pattern.hints {
      @in_scope.get_or_insert(hint, []).push(Declaration { level: @patterns.size, index })
    }

    @patterns.push(pattern)
  }

  fn leave(edit self) {
    pattern = @patterns.pop() else panic("the walk only leaves a binder that it entered")
    for hint in pattern.hints { _ = @in_scope[hint].pop() }
  }
}
