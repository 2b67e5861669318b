// Converting a tree whose variables are all names, as a parser builds it.

part of binders

// Binds each written name to the nearest binder that has its spelling as a hint, in one walk. Use
// this only on a parser's tree or a Readable's: elsewhere hints mean nothing, and this would let
// them capture free variables. A `wildcard` keeps its place in a pattern but binds nothing, so a
// name with that spelling stays free.
pub fn Syntax.bind_names(take self, wildcard: Text? = none) -> Self {
  claim if (old self).is_sample() { (old self).sample().binds_to(result.sample(), [], wildcard) }

  var term = self
  _ = walk(edit term, Resolving { wildcard })
  term
}

// A pattern's variable. `level` counts the binders around its own.
type Declaration { level: Size, index: Size }

type Resolving {
  wildcard: Text?,
  // The declarations of each spelling that are in scope, innermost last.
  in_scope: Map<Text, List<Declaration>> = Map(),
  patterns: List<Pattern> = [],
}

spec fn Resolving.declarations(self, spelling: Text) -> [Declaration] {
  @in_scope.get(spelling) else []
}

// Whether each spelling's last declaration is the one that a reader would find.
spec fn Resolving.is_current(self) -> Bool {
  every spelling: Text {
    if @declarations(spelling).last() is some(last) {
      is_nearest(spelling, @patterns, last.level, last.index)
    } else {
      not is_declared(spelling, @patterns)
    }
  }
}

// Whether taking off the last declaration for each of these hints would leave those in `fewer`.
spec fn Resolving.has_added(self, hints: [Text], fewer: Resolving) -> Bool {
  every spelling: Text {
    all = @declarations(spelling)
    fewer.declarations(spelling) == all[..max(all.size - hints.count_of(spelling), 0)]
  }
}

Resolving is Pass {
  spec fn has_walked(self, before: Resolving, was: Sample, now: Sample, depth: Int) -> Bool {
    @wildcard == before.wildcard
      and @patterns == before.patterns
      and (every spelling: Text { @declarations(spelling) == before.declarations(spelling) })
      and if before.is_current() and @patterns.size == depth {
        was.binds_to(now, @patterns, @wildcard)
      }
  }

  fn variable(edit self, edit node: T, take variable: Variable, depth: Size) {
    :free(Name { spelling, serial: 0 }) = variable else return
    if spelling == @wildcard { return }
    if @in_scope.get(spelling)?.last() is some(nearest) {
      node.set_variable(:bound(Position { depth: depth - 1 - nearest.level, index: nearest.index }))
    }
  }

  fn enter(edit self, edit pattern: Pattern) {
    claim pattern == old pattern and @patterns == old @patterns + [pattern]
    claim @has_added(pattern.hints, old self)
    claim if (old self).is_current() { @is_current() }

    for index, hint in pattern.hints {
      invariant @has_added(pattern.hints[..index], old self)
      invariant every spelling in pattern.hints[..index] {
        @declarations(spelling).last() is some(last)
          and last.level == @patterns.size
          and last.index < index
          and pattern.hints[last.index] == spelling
          and every later in last.index + 1..index { pattern.hints[later] != spelling }
      }

      @in_scope.get_or_insert(hint, []).push(Declaration { level: @patterns.size, index })
    }

    @patterns.push(pattern)
  }

  fn leave(edit self) {
    claim (old @patterns).last() is some(left)
      and @patterns + [left] == old @patterns
      and (old self).has_added(left.hints, self)

    pattern = @patterns.pop() else panic("the walk only leaves a binder that it entered")
    for index, hint in pattern.hints {
      invariant (old self).has_added(pattern.hints[..index], self)

      _ = @in_scope[hint].pop()
    }
  }
}
