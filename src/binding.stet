// Going under a binder by opening its body with names, and coming back by closing it over them.

part of binders

// Opens a binder's body, by turning each of the binder's variables into the name at its index. It
// fails unless the names are fresh for the body, so closing over them always gives the body back.
pub fn Syntax.open(take self, names: [Name]) -> Self fails BindingError {
  places = distinct_places_of(names)
  var body = self
  if walk(edit body, Opening { names, places }).error is some(error) { fail error }
  body
}

// Makes this term the body of a binder whose pattern is `Pattern.of(names)`, by turning each of
// those names into its position. If a name is listed twice, the later one shadows the earlier.
pub fn Syntax.close(take self, names: [Name]) -> Self {
  var term = self
  _ = walk(edit term, Closing { places: places_of(names) })
  term
}

// A pass keeps its first failure for later, so that users' traversals needn't pass failures on.
type Opening { names: [Name], places: Map<Name, Size>, error: BindingError? = none }

Opening is Pass {
  fn variable(edit self, edit node: T, take variable: Variable, depth: Size) {
    if @error is not none { return }
    node.set_variable(opened(variable, depth, @names, @places)) catch error { @error = error }
  }
}

type Closing { places: Map<Name, Size> }

Closing is Pass {
  fn variable(edit self, edit node: T, take variable: Variable, depth: Size) {
    node.set_variable(closed(variable, depth, @places))
  }
}

// Maps each name to the last place where it's listed.
fn places_of(names: [Name]) -> Map<Name, Size> {
  claim every name, index in result { index < names.size and names[index] == name }
  claim every index, name in names { result.get(name) is some(last) and last >= index }

  var places = Map<Name, Size>()
  for index, name in names { places[name] = index }
  places
}

fn distinct_places_of(names: [Name]) -> Map<Name, Size> fails BindingError {
  places = places_of(names)
  for index, name in names {
    if places[name] != index { fail :repeated(name) }
  }

  places
}

// What opening does to a variable that's `depth` binders inside the body.
fn opened(take variable: Variable, depth: Size, names: [Name], places: Map<Name, Size>) -> Variable
    fails BindingError {
  match variable {
    :free(name) if places.has(name) => fail :not_fresh(name)
    :free(_) => variable
    :bound(position) if position.depth == depth =>
      :free(names.get(position.index) else fail :missing(position.index))
    :bound(position) => :bound(position.unshifted(depth))
  }
}

// What closing does to a variable that's `depth` binders inside the body.
fn closed(take variable: Variable, depth: Size, places: Map<Name, Size>) -> Variable {
  match variable {
    :free(name) if places.get(name) is some(index) => :bound(Position { depth, index })
    :free(_) => variable
    :bound(position) => :bound(position.shifted(depth, 1))
  }
}

// What a position that's `depth` binders inside a term becomes, when the term is put under `added`
// more. One that refers to a binder outside the term has to step over them.
fn Position.shifted(self, depth: Size, added: Size) -> Position {
  // None of the added binders captures it, and it still refers to the same variable.
  claim not (depth <= result.depth < depth + added)
  claim result.index == @index
  claim if @depth < depth { result.depth == @depth } else { result.depth - added == @depth }

  if @depth < depth { self } else { Position { depth: @depth + added, index: @index } }
}

// What a position that's `depth` binders inside a body becomes, when the body's own binder is taken
// away. One that refers to a binder further out has one fewer to step over.
fn Position.unshifted(self, depth: Size) -> Position {
  if @depth <= depth { self } else { Position { depth: @depth - 1, index: @index } }
}
