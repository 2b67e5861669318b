// Going under a binder by opening its body with names, and coming back by closing it over them.

part of binders

// Opens a binder's body, by turning each of the binder's variables into the name at its index. It
// fails unless the names are fresh for the body, so closing over them always gives the body back.
pub fn Syntax.open(take self, names: [Name]) -> Self fails BindingError {
  claim if (old self).is_sample() { succeeds == (old self).meaning().can_open(names) }
  claim if (old self).is_sample() and succeeds {
    result.meaning() == (old self).meaning().opened(names)
  }

  places = distinct_places_of(names)
  var body = self
  if walk(edit body, Opening { names, places }).error is some(error) { fail error }
  body
}

// Makes this term the body of a binder whose pattern is `Pattern.of(names)`, by turning each of
// those names into its position. If a name is listed twice, the later one shadows the earlier.
pub fn Syntax.close(take self, names: [Name]) -> Self {
  claim if (old self).is_sample() { result.meaning() == (old self).meaning().closed(names) }

  var term = self
  _ = walk(edit term, Closing { names: proof_only(names), places: places_of(names) })
  term
}

// A pass keeps its first failure for later, so that users' traversals needn't pass failures on.
type Opening { names: [Name], places: Map<Name, Size>, error: BindingError? = none }

Opening is Pass {
  spec fn has_walked(self, before: Opening, was: Sample, now: Sample, depth: Int) -> Bool {
    body = meaning_at(was, depth)
    is_accepted = before.error is none and body.fits(@names.size) and body.avoids(@names)
    @names == before.names
      and identical(@places, before.places)
      and if are_places_of(@places, @names) {
        (@error is none) == is_accepted
          and if is_accepted { meaning_at(now, depth) == body.opened(@names) }
      }
  }

  fn variable(edit self, edit node: T, take variable: Variable, depth: Size) {
    if @error is not none { return }
    node.set_variable(opened(variable, depth, @names, @places)) catch error { @error = error }
  }
}

type Closing { names: ProofOnly<List<Name>>, places: Map<Name, Size> }

Closing is Pass {
  spec fn has_walked(self, before: Closing, was: Sample, now: Sample, depth: Int) -> Bool {
    identical(self, before)
      and if are_places_of(@places, @names) {
        meaning_at(now, depth) == meaning_at(was, depth).closed(@names)
      }
  }

  fn variable(edit self, edit node: T, take variable: Variable, depth: Size) {
    node.set_variable(closed(variable, depth, @places))
  }
}

// Maps each name to the last place where it's listed.
fn places_of(names: [Name]) -> Map<Name, Size> {
  claim are_places_of(result, names)

  var places = Map<Name, Size>()
  for index, name in names { places[name] = index }
  places
}

spec fn are_places_of(places: Map<Name, Size>, names: [Name]) -> Bool {
  (every name, index in places { index < names.size and names[index] == name })
    and every index, name in names { places.get(name) is some(last) and last >= index }
}

fn distinct_places_of(names: [Name]) -> Map<Name, Size> fails BindingError {
  places = places_of(names)
  for index, name in names {
    if places[name] != index { fail :repeated(name) }
  }

  places
}

// What opening does to a variable that's `depth` binders inside the body.
fn opened(take variable: Variable, depth: Size, names: [Name], places: Map<Name, Size>) -> Variable
    fails BindingError {
  match variable {
    :free(name) if places.has(name) => fail :not_fresh(name)
    :free(_) => variable
    :bound(position) if position.depth == depth =>
      :free(names.get(position.index) else fail :missing(position.index))
    :bound(position) => :bound(position.unshifted(depth))
  }
}

// What closing does to a variable that's `depth` binders inside the body.
fn closed(take variable: Variable, depth: Size, places: Map<Name, Size>) -> Variable {
  match variable {
    :free(name) if places.get(name) is some(index) => :bound(Position { depth, index })
    :free(_) => variable
    :bound(position) => :bound(position.shifted(depth, 1))
  }
}

// What a position that's `depth` binders inside a term becomes, when the term is put under `added`
// more. One that refers to a binder outside the term has to step over them.
fn Position.shifted(self, depth: Size, added: Size) -> Position {
  // None of the added binders captures it, and it still refers to the same variable.
  claim not (depth <= result.depth < depth + added)
  claim result.index == @index
  claim if @depth < depth { result.depth == @depth } else { result.depth - added == @depth }

  if @depth < depth { self } else { Position { depth: @depth + added, index: @index } }
}

// What a position that's `depth` binders inside a body becomes, when the body's own binder is taken
// away. One that refers to a binder further out has one fewer to step over.
fn Position.unshifted(self, depth: Size) -> Position {
  if @depth <= depth { self } else { Position { depth: @depth - 1, index: @index } }
}
