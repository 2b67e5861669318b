// What a rule's hole may take, and what it means to compare or move that. Only claims use these.

part of binders

// No hole is declared twice, or lists a spelling twice.
spec fn are_declared_once(holes: [Hole]) -> Bool {
  every at, hole in holes {
    (every earlier in 0..at { holes[earlier].name != hole.name })
      and every index in 0..hole.spellings.size {
        every earlier in 0..index { hole.spellings[earlier] != hole.spellings[index] }
      }
  }
}

// In these, a hole's subterm goes from one of the hole's places to another, and `depth` counts the
// subterm's own binders around the part that's being looked at.

// Whether the variable's binder is one of the rule's own.
spec fn Place.binds(self, variable: Variable, depth: Int) -> Bool {
  referent_at(variable, depth) is :outer(distance, _) and distance < @depth
}

spec fn Listed.is_variable(self, variable: Variable, depth: Int) -> Bool {
  self is :variable(position)
    and referent_at(variable, depth) == :outer(position.depth, position.index)
}

// Whether each variable that the subterm takes from the rule's binders is listed.
spec fn Place.allows<T: Syntax>(self, term: Unpacked<T>, depth: Int) -> Bool {
  (if term.head is :variable(variable, _) and @binds(variable, depth) {
    any item in @listed { item.is_variable(variable, depth) }
  }) and every inner in term.parts.value { @allows(inner, depth_in(term, depth)) }
}

// Where the variable is in the hole's list.
spec fn Place.index_of(self, variable: Variable, depth: Int) -> Int? {
  @listed.find_where(item => item.is_variable(variable, depth))
}

// Whether two subterms are equal, once the variables that are listed at their places are lined up.
spec fn are_lined_up<T: Syntax>(
  a: Unpacked<T>,
  b: Unpacked<T>,
  depth: Int,
  from: Place,
  to: Place,
) -> Bool {
  a.head.is_like(b.head.value)
    and (if a.head is :variable(mine, _) and b.head is :variable(its, _) {
      from.binds(mine, depth) == to.binds(its, depth)
        and if from.binds(mine, depth) {
          from.index_of(mine, depth) == to.index_of(its, depth)
        } else {
          referent_at(mine, depth + from.depth) == referent_at(its, depth + to.depth)
        }
    })
    and a.parts.value.size == b.parts.value.size
    and every at, inner in a.parts.value {
      are_lined_up(inner, b.parts.value[at], depth_in(a, depth), from, to)
    }
}

spec fn depth_in<T: Syntax>(term: Unpacked<T>, depth: Int) -> Int {
  if term.head is :binder(_) { depth + 1 } else { depth }
}

// Whether `now` is `was` with nothing captured. A variable that the rule doesn't bind refers to
// what it did, as seen from the top of the matched part. A listed one is what its spelling now
// means.
spec fn is_carried<T: Syntax>(
  was: Unpacked<T>,
  now: Unpacked<T>,
  depth: Int,
  from: Place,
  to: Place,
  values: Map<Text, Unpacked<T>>,
) -> Bool {
  :variable(variable, node) = was.head
    else return identical(now.head, was.head)
      and now.parts.value.size == was.parts.value.size
      and every at, inner in was.parts.value {
        is_carried(inner, now.parts.value[at], depth_in(was, depth), from, to, values)
      }

  if not from.binds(variable, depth) {
    return now.head is :variable(moved, its_node)
      and identical(its_node, node)
      and referent_at(moved, depth + to.depth) == referent_at(variable, depth + from.depth)
  }

  at = from.index_of(variable, depth) else return true
  match to.listed.get(at) {
    some(:given(spelling)) =>
      values.get(spelling) is some(value) and is_placed(value, now, 0, depth + to.depth)
    some(item) => now.head is :variable(moved, its_node)
      and identical(its_node, node)
      and item.is_variable(moved, depth)
    none => false
  }
}

// Whether `now` is this value under `added` more binders, none of which captures anything.
spec fn is_placed<T: Syntax>(value: Unpacked<T>, now: Unpacked<T>, depth: Int, added: Int) -> Bool {
  :variable(variable, node) = value.head
    else return identical(now.head, value.head)
      and now.parts.value.size == value.parts.value.size
      and every at, inner in value.parts.value {
        is_placed(inner, now.parts.value[at], depth_in(value, depth), added)
      }

  now.head is :variable(moved, its_node)
    and identical(its_node, node)
    and referent_at(moved, depth + added) == referent_at(variable, depth)
}

// The rest say how far the loops that compare and move subterms have got.

spec fn all_line_up<T: Syntax>(
  pairs: [(Unpacked<T>, Unpacked<T>, Size)],
  from: Place,
  to: Place,
) -> Bool {
  every pair in pairs { are_lined_up(pair.0, pair.1, pair.2, from, to) }
}

// Whether the loop has gone down from `whole`, through each of `around`, to `visit`.
spec fn leads_to<T: Syntax>(whole: Unpacked<T>, around: [Visit<T>], visit: Visit<T>) -> Bool {
  (around.first() else visit).starts_at(whole)
    and (every at in 1..around.size { around[at - 1].is_waiting_for(around[at]) })
    and if around.last() is some(parent) { parent.is_waiting_for(visit) }
}

spec fn Visit.starts_at(self, whole: Unpacked<T>) -> Bool {
  identical(@term, whole) and @depth == 0
}

spec fn Visit.is_waiting_for(self, inner: Visit<T>) -> Bool {
  @done.size < @term.parts.value.size
    and identical(@term.parts.value[@done.size], inner.term)
    and inner.depth == depth_in(@term, @depth)
}

spec fn Visit.has_carried(self, from: Place, to: Place, values: Map<Text, Unpacked<T>>) -> Bool {
  @done.size <= @term.parts.value.size and every at, now in @done {
    is_carried(@term.parts.value[at], now, depth_in(@term, @depth), from, to, values)
  }
}
