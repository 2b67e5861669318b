// Facts about moving what a hole took, which take an induction.

part of binders

proof fn carried_in_place<T: Syntax>(
  term: Unpacked<T>,
  depth: Int,
  place: Place,
  values: Map<Text, Unpacked<T>>,
) {
  claim is_carried(term, term, depth, place, place, values)

  prove every inner in term.parts.value {
    is_carried(inner, inner, depth_in(term, depth), place, place, values)
  } by {
    carried_in_place(inner, depth_in(term, depth), place, values)
  }
}

proof fn carried_is_placed<T: Syntax>(
  value: Unpacked<T>,
  now: Unpacked<T>,
  depth: Int,
  from: Place,
  to: Place,
  values: Map<Text, Unpacked<T>>,
) {
  require from.depth == 0 and is_carried(value, now, depth, from, to, values)

  claim is_placed(value, now, depth, to.depth)

  if value.head is not :variable(_, _) {
    prove every at, inner in value.parts.value {
      is_placed(inner, now.parts.value[at], depth_in(value, depth), to.depth)
    } by {
      carried_is_placed(inner, now.parts.value[at], depth_in(value, depth), from, to, values)
    }
  }
}
