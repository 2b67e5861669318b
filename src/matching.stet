// Matching a rule's left side against a term, and moving what its holes took.

part of binders

// Matches the rule against this whole term, and returns what each hole took. For a hole that lists
// spellings, that's the body of one binder of those variables, in the listed order. Positions that
// point out of the term still do, from wherever the term itself is.
//
// It leaves the term as it was. Only a term that can be edited can be looked into without a copy.
pub fn Syntax.match_rule(edit self, rule: Rule<Self>) -> Map<Name, Self>? {
  claim if (old self).is_sample() { @sample() == (old self).sample() }

  if rule.left.fails_at_top(edit self) { return none }

  found = try rule.left.match_part(unpack(self))
  var by_hole = Map<Name, Self>()
  for hole, taken in found.holes {
    by_hole[hole] = taken.moved_to(taken.place.as_body(), Map()).pack()
  }

  by_hole
}

// Whether the term's top node rules out a match.
fn Template.fails_at_top(self, edit term: T) -> Bool {
  :fixed(head, _) = self else return false
  is_variable = term.as_variable() is not none
  :node(shell) = head else return not is_variable
  is_variable or not shell.is_like_top_of(edit term)
}

// What a hole took, as it is in the matched part, and the place where it did.
type Taken<T: Syntax> { term: Unpacked<T>, place: Frozen<Place> }

type Match<T: Syntax> {
  holes: Map<Name, Taken<T>> = Map(),
  // For each hint on the left, that of the variable that matched the first to have it.
  hints: Map<Text, Text> = Map(),
}

// Looking into what a hole takes can be slow, so that waits until all else is known to match.
fn Template.match_part(self, term: Unpacked<T>) -> Match<T>? {
  if not @has_outline_of(term) { return none }
  var found = Match<T> {}
  if found.fill_holes(self, term) { found } else { none }
}

// Whether the term is like this one everywhere but at its holes.
fn Template.has_outline_of(self, term: Unpacked<T>) -> Bool {
  :fixed(head, parts) = self else return true
  if parts.size != term.parts.value.size { return false }
  if head.as_variable() != term.head.as_variable() or not head.is_like(term.head.value) {
    return false
  }

  for at, inner in parts {
    if not inner.has_outline_of(term.parts.value[at]) { return false }
  }

  true
}

// Takes a term that has the template's outline, and returns false if a hole can't take its share.
fn Match.fill_holes(edit self, template: Template<T>, term: Unpacked<T>) -> Bool {
  match template {
    :hole(hole, place) => {
      taken = Taken { term, place }
      if @holes.get(hole) is some(first) { return first.is_lined_up_with(taken) }

      @holes[hole] = taken
      place.depth == 0 or uses_only_listed(term, place.value, 0)
    }
    :fixed(head, parts) => {
      if head is :binder(pattern) and term.head is :binder(matched) {
        for at, hint in pattern.hints { _ = @hints.get_or_insert(hint, matched.hints[at]) }
      }

      for at, inner in parts {
        if not @fill_holes(inner, term.parts.value[at]) { return false }
      }

      true
    }
  }
}

// What a variable is to the hole whose subterm has it.
type Role =
  // It's free, or its binder is in the subterm.
  | own(Variable)
  // The rule binds it, and the hole lists it at this index.
  | listed(Size)
  | unlisted
  // Its binder is outside the matched part, and this is its position from the top of that.
  | outside(Position)

// Here and below, `depth` counts the subterm's own binders around what's being looked at.
fn Place.role(self, variable: Variable, depth: Size) -> Role {
  :bound(position) = variable else return :own(variable)
  if position.depth < depth { return :own(variable) }

  from_hole = Position { depth: position.depth - depth, index: position.index }
  if from_hole.depth >= @depth {
    return :outside(Position { depth: from_hole.depth - @depth, index: position.index })
  }

  if @listed.find(:variable(from_hole)) is some(at) { :listed(at) } else { :unlisted }
}

fn uses_only_listed<T: Syntax>(term: Unpacked<T>, place: Place, depth: Size) -> Bool {
  claim result == place.allows(term, depth)

  if term.head is :variable(variable, _) and place.role(variable, depth) is :unlisted {
    return false
  }

  for inner in term.parts.value {
    if not uses_only_listed(inner, place, term.head.depth_inside(depth)) { return false }
  }

  true
}

// Whether two subterms, each at its own place, are equal once their listed variables are lined up.
// allow(may-not-terminate): each pair of parts is pending once.
fn Taken.is_lined_up_with(self, other: Taken<T>) -> Bool {
  spec answer = are_lined_up(@term, other.term, 0, @place.value, other.place.value)

  claim result == answer

  var pending: List<(Unpacked<T>, Unpacked<T>, Size)> = [(@term, other.term, 0)]
  while pending.pop() is some((mine, its, depth)) {
    invariant answer == all_line_up(pending, @place.value, other.place.value)

    if mine.head is :variable(a, _) and its.head is :variable(b, _) {
      if @place.role(a, depth) != other.place.role(b, depth) { return false }
    }

    if mine.parts.value.size != its.parts.value.size or not mine.head.is_like(its.head.value) {
      return false
    }

    spec rest = all_line_up(pending, @place.value, other.place.value)
    for at, inner in mine.parts.value {
      invariant all_line_up(pending, @place.value, other.place.value)
        == (rest and every done in 0..at {
          are_lined_up(
            mine.parts.value[done],
            its.parts.value[done],
            depth_in(mine, depth),
            @place.value,
            other.place.value,
          )
        })

      pending.push((inner, its.parts.value[at], mine.head.depth_inside(depth)))
    }
  }

  true
}

// The place of a body, just under a binder of this place's listed variables, if it has any.
fn Place.as_body(self) -> Place {
  Place {
    depth: if @listed.is_empty() { 0 } else { 1 },
    listed: List.filled_by(@listed.size, index => :variable(Position { depth: 0, index })),
  }
}

// Returns the subterm as it's written at another place of the same hole. `values` has a term for
// each spelling that's given there, as it's written under none of the rule's binders.
// allow(may-not-terminate): each part is visited once, and a value lists nothing.
fn Taken.moved_to(self, to: Place, values: Map<Text, Unpacked<T>>) -> Unpacked<T> {
  claim is_carried(@term, result, 0, @place.value, to, values)

  if @place.value == to {
    proof carried_in_place(@term, 0, to, values)
    return @term
  }

  var around = List<Visit<T>>(), visit = Visit { term: @term }
  loop {
    invariant leads_to(@term, around, visit)
    invariant visit.has_carried(@place.value, to, values)
    invariant every outer in around { outer.has_carried(@place.value, to, values) }

    if visit.next() is some(inner) {
      around.push(replace(edit visit, inner))
      continue
    }

    term = if visit.term.head is :variable(_, _) {
      moved_variable(visit.term, visit.depth, @place.value, to, values)
    } else {
      visit.rebuilt()
    }

    visit = around.pop() else return term
    visit.done.push(term)
  }
}

fn moved_variable<T: Syntax>(
  term: Unpacked<T>,
  depth: Size,
  from: Place,
  to: Place,
  values: Map<Text, Unpacked<T>>,
) -> Unpacked<T> {
  claim is_carried(term, result, depth, from, to, values)

  :variable(variable, node) = term.head else panic("expected a variable")
  position = match from.role(variable, depth) {
    :own(_) => return term
    :outside(position) => position.shifted(0, to.depth)
    :listed(at) => match to.listed[at] {
      :variable(position) => position
      :given(spelling) => return placed_under(values[spelling], to.depth + depth)
    }
    :unlisted => panic("a hole only takes the variables that it lists")
  }

  // Renumbering variables can't make a rule match, so what was settled stays so.
  Unpacked { ..term, head: Frozen.of(:variable(:bound(position.shifted(0, depth)), node)) }
}

// Moves a value under this many binders. What's around it there has to be searched again.
fn placed_under<T: Syntax>(value: Unpacked<T>, depth: Size) -> Unpacked<T> {
  claim is_placed(value, result, 0, depth)

  taken = Taken { term: value, place: Frozen.of(Place { depth: 0, listed: [] }) }
  to = Place { depth, listed: [] }
  values = Map<Text, Unpacked<T>>()
  moved = taken.moved_to(to, values)
  proof carried_is_placed(value, moved, 0, taken.place.value, to, values)
  Unpacked { ..moved, is_settled: false }
}
