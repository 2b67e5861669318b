// Closing a term over names, which makes it a binder's body.

part of binders

// Makes this term the body of a binder whose pattern is `Pattern.of(names)`, by turning each of
// those names into its position. If a name is listed twice, the later one shadows the earlier.
pub fn Syntax.close(take self, names: [Name]) -> Self {
  var term = self
  _ = walk(edit term, Closing { places: places_of(names) })
  term
}

type Closing { places: Map<Name, Size> }

Closing is Pass {
  fn variable(edit self, edit node: T, take variable: Variable, depth: Size) {
    node.set_variable(closed(variable, depth, @places))
  }
}

// Maps each name to the last place where it's listed.
fn places_of(names: [Name]) -> Map<Name, Size> {
  var places = Map<Name, Size>()
  for index, name in names { places[name] = index }
  places
}

// What closing does to a variable that's `depth` binders inside the body.
fn closed(take variable: Variable, depth: Size, places: Map<Name, Size>) -> Variable {
  match variable {
    :free(name) if places.get(name) is some(index) => :bound(Position { depth, index })
    :free(_) => variable
    :bound(position) => :bound(position.shifted(depth, 1))
  }
}

// What a position that's `depth` binders inside a term becomes, when the term is put under `added`
// more. One that refers to a binder outside the term has to step over them.
fn Position.shifted(self, depth: Size, added: Size) -> Position {
  if @depth < depth { self } else { Position { depth: @depth + added, index: @index } }
}
