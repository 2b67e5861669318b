// What it takes to prove the claims about comparing and moving what holes take.

part of binders

// Whether the loop has gone down from `whole`, through each of `around`, to `visit`.
spec fn leads_to<T: Syntax>(whole: Unpacked<T>, around: [Visit<T>], visit: Visit<T>) -> Bool {
  (around.first() else visit).starts_at(whole)
    and (every at in 1..around.size { around[at - 1].is_waiting_for(around[at]) })
    and if around.last() is some(parent) { parent.is_waiting_for(visit) }
}

spec fn Visit.starts_at(self, whole: Unpacked<T>) -> Bool {
  identical(@term, whole) and @depth == 0
}

spec fn Visit.is_waiting_for(self, inner: Visit<T>) -> Bool {
  @done.size < @term.parts.value.size
    and identical(@term.parts.value[@done.size], inner.term)
    and inner.depth == depth_in(@term, @depth)
}

spec fn Visit.has_carried(self, from: Place, to: Place, values: Map<Text, Unpacked<T>>) -> Bool {
  @done.size <= @term.parts.value.size and every at, now in @done {
    is_carried(@term.parts.value[at], now, depth_in(@term, @depth), from, to, values)
  }
}

proof fn carried_in_place<T: Syntax>(
  term: Unpacked<T>,
  depth: Int,
  place: Place,
  values: Map<Text, Unpacked<T>>,
) {
  claim is_carried(term, term, depth, place, place, values)

  prove every inner in term.parts.value {
    is_carried(inner, inner, depth_in(term, depth), place, place, values)
  } by {
    carried_in_place(inner, depth_in(term, depth), place, values)
  }
}

proof fn carried_is_placed<T: Syntax>(
  value: Unpacked<T>,
  now: Unpacked<T>,
  depth: Int,
  from: Place,
  to: Place,
  values: Map<Text, Unpacked<T>>,
) {
  require from.depth == 0 and is_carried(value, now, depth, from, to, values)

  claim is_placed(value, now, depth, to.depth)

  if value.head is not :variable(_, _) {
    prove every at, inner in value.parts.value {
      is_placed(inner, now.parts.value[at], depth_in(value, depth), to.depth)
    } by {
      carried_is_placed(inner, now.parts.value[at], depth_in(value, depth), from, to, values)
    }
  }
}

spec fn all_line_up<T: Syntax>(
  pairs: [(Unpacked<T>, Unpacked<T>, Size)],
  from: Place,
  to: Place,
) -> Bool {
  every pair in pairs { are_lined_up(pair.0, pair.1, pair.2, from, to) }
}
