// Laws about what opening and closing do to each variable of a body, at any depth. These
// functions are only here for their claims.

part of binders

spec fn are_distinct(names: [Name]) -> Bool {
  every i in 0..names.size {
    every j in 0..i { names[i] != names[j] }
  }
}

// Opening with distinct names accepts a variable unless it's one of them, or is the binder's and
// has no name. Whenever it accepts one, closing gives it back.
fn open_then_close(variable: Variable, depth: Size, names: [Name]) -> Variable fails BindingError {
  spec is_refused = match variable {
    :free(name) => names.has(name)
    :bound(position) => position.depth == depth and position.index >= names.size
  }

  claim fails == (is_refused or not are_distinct(names))
  claim if succeeds { result == variable }

  closed(opened(variable, depth, names, distinct_places_of(names)), depth, places_of(names))
}

// Opening undoes closing too.
fn close_then_open(variable: Variable, depth: Size, names: [Name]) -> Variable fails BindingError {
  claim succeeds and result == variable

  places = places_of(names)
  opened(closed(variable, depth, places), depth, names, places)
}
