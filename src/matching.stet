// Matching a rule's left side against a term, and moving what its holes took.

part of binders

// Matches the rule against this whole term, and returns what each hole took. For a hole that lists
// spellings, that's the body of one binder of those variables, in the listed order. Positions that
// point out of the term still do, from wherever the term itself is.
pub fn Syntax.match_rule(self, rule: Rule<Self>) -> Map<Name, Self>? {
  found = try rule.left.match_part(unpack(self))
  var by_hole = Map<Name, Self>()
  for hole, taken in found.holes {
    by_hole[hole] = taken.moved_to(taken.place.as_body(), Map()).pack()
  }

  by_hole
}

// What a hole took, as it is in the matched part, and the place where it did.
type Taken<T: Syntax> { term: Unpacked<T>, place: Frozen<Place> }

type Match<T: Syntax> {
  holes: Map<Name, Taken<T>> = Map(),
  // For each hint on the left, that of the variable that matched the first to have it.
  hints: Map<Text, Text> = Map(),
}

// Looking into what a hole takes can be slow, so that waits until all else is known to match.
fn Template.match_part(self, term: Unpacked<T>) -> Match<T>? {
  if not @has_outline_of(term) { return none }
  var found = Match<T> {}
  if found.fill_holes(self, term) { found } else { none }
}

// Whether the term is like this one everywhere but at its holes.
fn Template.has_outline_of(self, term: Unpacked<T>) -> Bool {
  :fixed(head, parts) = self else return true
  if parts.size != term.parts.value.size { return false }
  if head.as_variable() != term.head.as_variable() or not head.is_like(term.head.value) {
    return false
  }

  for at, inner in parts {
    if not inner.has_outline_of(term.parts.value[at]) { return false }
  }

  true
}

// Takes a term that has the template's outline, and returns false if a hole can't take its share.
fn Match.fill_holes(edit self, template: Template<T>, term: Unpacked<T>) -> Bool {
  match template {
    :hole(hole, place) => {
      if @holes.get(hole) is some(first) {
        return are_lined_up(first.term, first.place.value, term, place.value, 0)
      }

      @holes[hole] = Taken { term, place }
      place.depth == 0 or uses_only_listed(term, place.value, 0)
    }
    :fixed(head, parts) => {
      if head is :binder(pattern) and term.head is :binder(matched) {
        for at, hint in pattern.hints { _ = @hints.get_or_insert(hint, matched.hints[at]) }
      }

      for at, inner in parts {
        if not @fill_holes(inner, term.parts.value[at]) { return false }
      }

      true
    }
  }
}

// What a variable is to the hole whose subterm has it.
type Role =
  // It's free, or its binder is in the subterm.
  | own(Variable)
  // The rule binds it, and the hole lists it at this index.
  | listed(Size)
  | unlisted
  // Its binder is outside the matched part, and this is its position from the top of that.
  | outside(Position)

// Here and below, `depth` counts the subterm's own binders around what's being looked at.
fn Place.role(self, variable: Variable, depth: Size) -> Role {
  :bound(position) = variable else return :own(variable)
  if position.depth < depth { return :own(variable) }

  from_hole = Position { depth: position.depth - depth, index: position.index }
  if from_hole.depth >= @depth {
    return :outside(Position { depth: from_hole.depth - @depth, index: position.index })
  }

  if @listed.find(:variable(from_hole)) is some(at) { :listed(at) } else { :unlisted }
}

fn uses_only_listed<T: Syntax>(term: Unpacked<T>, place: Place, depth: Size) -> Bool {
  if term.head is :variable(variable, _) and place.role(variable, depth) is :unlisted {
    return false
  }

  for inner in term.parts.value {
    if not uses_only_listed(inner, place, term.head.depth_inside(depth)) { return false }
  }

  true
}

// Whether two subterms, each at its own place, are equal once their listed variables are lined up.
fn are_lined_up<T: Syntax>(
  first: Unpacked<T>,
  first_place: Place,
  term: Unpacked<T>,
  place: Place,
  depth: Size,
) -> Bool {
  if first.head is :variable(a, _) and term.head is :variable(b, _) {
    if first_place.role(a, depth) != place.role(b, depth) { return false }
  }

  if first.parts.value.size != term.parts.value.size or not first.head.is_like(term.head.value) {
    return false
  }

  inside = first.head.depth_inside(depth)
  for at, inner in first.parts.value {
    if not are_lined_up(inner, first_place, term.parts.value[at], place, inside) { return false }
  }

  true
}

// The place of a body, just under a binder of this place's listed variables, if it has any.
fn Place.as_body(self) -> Place {
  Place {
    depth: if @listed.is_empty() { 0 } else { 1 },
    listed: List.filled_by(@listed.size, index => :variable(Position { depth: 0, index })),
  }
}

// The place of a term that's under none of the rule's binders.
const top = Place { depth: 0, listed: [] }

// Returns the subterm as it's written at another place of the same hole. `values` has a term, as
// it's written at the top, for each spelling that's given there.
fn Taken.moved_to(self, to: Place, values: Map<Text, Unpacked<T>>) -> Unpacked<T> {
  moved(@term, @place.value, to, values, 0)
}

// allow(may-not-terminate): each call is on a part of the last, or on a value, which lists nothing.
fn moved<T: Syntax>(
  term: Unpacked<T>,
  from: Place,
  to: Place,
  values: Map<Text, Unpacked<T>>,
  depth: Size,
) -> Unpacked<T> {
  if depth == 0 and from == to { return term }

  if term.head is :variable(variable, node) {
    position = match from.role(variable, depth) {
      :own(_) => return term
      :outside(position) => position.shifted(0, to.depth)
      :listed(at) => match to.listed[at] {
        :variable(position) => position
        :given(spelling) => return moved(
          values[spelling],
          top,
          Place { depth: to.depth + depth, listed: [] },
          values,
          0,
        )
      }
      :unlisted => panic("a hole only takes the variables that it lists")
    }

    return Unpacked.new(:variable(:bound(position.shifted(0, depth)), node))
  }

  var parts = List<Unpacked<T>>()
  for inner in term.parts.value {
    parts.push(moved(inner, from, to, values, term.head.depth_inside(depth)))
  }

  Unpacked { head: term.head, parts: Frozen.of(parts) }
}
