// What a term means, and what each operation should do to that. Only claims use these.

part of binders

// What a variable refers to. Unlike a position, this stays right wherever its term is put.
spec type Referent =
  | free(Name)
  // A variable of a binder in the term itself, by its position's depth and index.
  | inner(Int, Int)
  // A variable of a binder around the term, by how far out that is from the root, and its index.
  | outer(Int, Int)

// A Sample with a referent for each variable. Capturing a variable would change its referent.
spec type Meaning =
  | variable(Referent, Int)
  | leaf(Int)
  | pair(Meaning, Meaning)
  | binder(Pattern, Meaning)

spec fn Syntax.meaning(self) -> Meaning { meaning_at(@sample(), 0) }

// The meaning of a part of a term that's `depth` binders inside it.
spec fn meaning_at(term: Sample, depth: Int) -> Meaning {
  match term {
    :variable(variable, extra) => :variable(referent_at(variable, depth), extra)
    :leaf(label) => :leaf(label)
    :pair(left, right) => :pair(meaning_at(left, depth), meaning_at(right, depth))
    :binder(pattern, body) => :binder(pattern, meaning_at(body, depth + 1))
  }
}

spec fn referent_at(variable: Variable, depth: Int) -> Referent {
  match variable {
    :free(name) => :free(name)
    :bound(position) if position.depth < depth => :inner(position.depth, position.index)
    :bound(position) => :outer(position.depth - depth, position.index)
  }
}

spec fn Meaning.refers_to(self, referent: Referent) -> Bool {
  match self {
    :variable(found, _) => found == referent
    :leaf(_) => false
    :pair(left, right) => left.refers_to(referent) or right.refers_to(referent)
    :binder(_, body) => body.refers_to(referent)
  }
}

// Whether a pattern of this size has each variable that a body uses of the binder just around it.
spec fn Meaning.fits(self, size: Int) -> Bool {
  match self {
    :variable(:outer(0, index), _) => index < size
    :variable(_, _) | :leaf(_) => true
    :pair(left, right) => left.fits(size) and right.fits(size)
    :binder(_, body) => body.fits(size)
  }
}

// These put values in just as they are, so every variable keeps its referent.

spec fn Meaning.with_name_as(self, name: Name, value: Meaning) -> Meaning {
  match self {
    :variable(:free(found), _) if found == name => value
    :variable(_, _) | :leaf(_) => self
    :pair(left, right) => :pair(left.with_name_as(name, value), right.with_name_as(name, value))
    :binder(pattern, body) => :binder(pattern, body.with_name_as(name, value))
  }
}

spec fn Meaning.with_names_as<T: Syntax>(self, values: Map<Name, T>) -> Meaning {
  match self {
    :variable(:free(name), _) if values.get(name) is some(value) => value.meaning()
    :variable(_, _) | :leaf(_) => self
    :pair(left, right) => :pair(left.with_names_as(values), right.with_names_as(values))
    :binder(pattern, body) => :binder(pattern, body.with_names_as(values))
  }
}

// The binder just around the body is gone, so those further out are one nearer.
spec fn Meaning.with_pattern_as<T: Syntax>(self, values: [T]) -> Meaning {
  match self {
    :variable(:outer(0, index), _) if values.get(index) is some(value) => value.meaning()
    :variable(:outer(distance, index), extra) => :variable(:outer(distance - 1, index), extra)
    :variable(_, _) | :leaf(_) => self
    :pair(left, right) => :pair(left.with_pattern_as(values), right.with_pattern_as(values))
    :binder(pattern, body) => :binder(pattern, body.with_pattern_as(values))
  }
}

// Whether `open` should accept these names for a body.
spec fn Meaning.can_open(self, names: [Name]) -> Bool {
  are_distinct(names) and @fits(names.size) and @avoids(names)
}

spec fn are_distinct(names: [Name]) -> Bool {
  every i in 0..names.size {
    every j in 0..i { names[i] != names[j] }
  }
}

spec fn Meaning.avoids(self, names: [Name]) -> Bool {
  every name in names { not @refers_to(:free(name)) }
}

// The variables of the binder just around the body become names, and that binder is gone.
spec fn Meaning.opened(self, names: [Name]) -> Meaning {
  match self {
    :variable(:outer(0, index), extra) if names.get(index) is some(name) =>
      :variable(:free(name), extra)
    :variable(:outer(distance, index), extra) => :variable(:outer(distance - 1, index), extra)
    :variable(_, _) | :leaf(_) => self
    :pair(left, right) => :pair(left.opened(names), right.opened(names))
    :binder(pattern, body) => :binder(pattern, body.opened(names))
  }
}

// The names become the variables of a new binder just around the term.
spec fn Meaning.closed(self, names: [Name]) -> Meaning {
  match self {
    :variable(:free(name), extra)
      if names.find_last_where(listed => listed == name) is some(index) =>
        :variable(:outer(0, index), extra)
    :variable(:outer(distance, index), extra) => :variable(:outer(distance + 1, index), extra)
    :variable(_, _) | :leaf(_) => self
    :pair(left, right) => :pair(left.closed(names), right.closed(names))
    :binder(pattern, body) => :binder(pattern, body.closed(names))
  }
}

// Whether every variable that isn't free has its binder, and a place in that binder's pattern. The
// term lies inside binders whose patterns have these sizes, outermost first.
spec fn Sample.is_scoped(self, sizes: [Int]) -> Bool {
  match self {
    :variable(:bound(position), _) =>
      position.depth < sizes.size and position.index < sizes[sizes.size - 1 - position.depth]
    :variable(:free(_), _) | :leaf(_) => true
    :pair(left, right) => left.is_scoped(sizes) and right.is_scoped(sizes)
    :binder(pattern, body) => body.is_scoped(sizes + [pattern.hints.size])
  }
}

// Whether two terms are the same apart from the spellings of their hints.
spec fn Sample.is_like(self, other: Sample) -> Bool {
  match (self, other) {
    (:pair(a, b), :pair(c, d)) => a.is_like(c) and b.is_like(d)
    (:binder(pattern, body), :binder(its_pattern, its_body)) =>
      pattern.hints.size == its_pattern.hints.size and body.is_like(its_body)
    else => self == other
  }
}
