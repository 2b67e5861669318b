// What a term means, and what each operation should do to that. Only claims use these.

part of binders

// What a variable refers to. Unlike a position, this stays right wherever its term is put.
spec type Referent =
  | free(Name)
  // A variable of a binder in the term itself, by its position's depth and index.
  | inner(Int, Int)
  // A variable of a binder around the term, by how far out that is from the root, and its index.
  | outer(Int, Int)

// A Sample with a referent for each variable. Capturing a variable would change its referent.
spec type Meaning =
  | variable(Referent, Int)
  | leaf(Int)
  | pair(Meaning, Meaning)
  | binder(Pattern, Meaning)

spec fn Syntax.meaning(self) -> Meaning { meaning_at(@sample(), 0) }

// The meaning of a part of a term that's `depth` binders inside it.
spec fn meaning_at(term: Sample, depth: Int) -> Meaning {
  match term {
    :variable(variable, extra) => :variable(referent_at(variable, depth), extra)
    :leaf(label) => :leaf(label)
    :pair(left, right) => :pair(meaning_at(left, depth), meaning_at(right, depth))
    :binder(pattern, body) => :binder(pattern, meaning_at(body, depth + 1))
  }
}

spec fn referent_at(variable: Variable, depth: Int) -> Referent {
  match variable {
    :free(name) => :free(name)
    :bound(position) if position.depth < depth => :inner(position.depth, position.index)
    :bound(position) => :outer(position.depth - depth, position.index)
  }
}

spec fn Meaning.refers_to(self, referent: Referent) -> Bool {
  match self {
    :variable(found, _) => found == referent
    :leaf(_) => false
    :pair(left, right) => left.refers_to(referent) or right.refers_to(referent)
    :binder(_, body) => body.refers_to(referent)
  }
}

// Whether a pattern of this size has each variable that a body uses of the binder just around it.
spec fn Meaning.fits(self, size: Int) -> Bool {
  match self {
    :variable(:outer(0, index), _) => index < size
    :variable(_, _) | :leaf(_) => true
    :pair(left, right) => left.fits(size) and right.fits(size)
    :binder(_, body) => body.fits(size)
  }
}

// These put values in just as they are, so every variable keeps its referent.

spec fn Meaning.with_name_as(self, name: Name, value: Meaning) -> Meaning {
  match self {
    :variable(:free(found), _) if found == name => value
    :variable(_, _) | :leaf(_) => self
    :pair(left, right) => :pair(left.with_name_as(name, value), right.with_name_as(name, value))
    :binder(pattern, body) => :binder(pattern, body.with_name_as(name, value))
  }
}

spec fn Meaning.with_names_as<T: Syntax>(self, values: Map<Name, T>) -> Meaning {
  match self {
    :variable(:free(name), _) if values.get(name) is some(value) => value.meaning()
    :variable(_, _) | :leaf(_) => self
    :pair(left, right) => :pair(left.with_names_as(values), right.with_names_as(values))
    :binder(pattern, body) => :binder(pattern, body.with_names_as(values))
  }
}

// The binder just around the body is gone, so those further out are one nearer.
spec fn Meaning.with_pattern_as<T: Syntax>(self, values: [T]) -> Meaning {
  match self {
    :variable(:outer(0, index), _) if values.get(index) is some(value) => value.meaning()
    :variable(:outer(distance, index), extra) => :variable(:outer(distance - 1, index), extra)
    :variable(_, _) | :leaf(_) => self
    :pair(left, right) => :pair(left.with_pattern_as(values), right.with_pattern_as(values))
    :binder(pattern, body) => :binder(pattern, body.with_pattern_as(values))
  }
}

// Whether `open` should accept these names for a body.
spec fn Meaning.can_open(self, names: [Name]) -> Bool {
  are_distinct(names) and @fits(names.size) and @avoids(names)
}

spec fn are_distinct(names: [Name]) -> Bool {
  every i in 0..names.size {
    every j in 0..i { names[i] != names[j] }
  }
}

spec fn Meaning.avoids(self, names: [Name]) -> Bool {
  every name in names { not @refers_to(:free(name)) }
}

// The variables of the binder just around the body become names, and that binder is gone.
spec fn Meaning.opened(self, names: [Name]) -> Meaning {
  match self {
    :variable(:outer(0, index), extra) if names.get(index) is some(name) =>
      :variable(:free(name), extra)
    :variable(:outer(distance, index), extra) => :variable(:outer(distance - 1, index), extra)
    :variable(_, _) | :leaf(_) => self
    :pair(left, right) => :pair(left.opened(names), right.opened(names))
    :binder(pattern, body) => :binder(pattern, body.opened(names))
  }
}

// The names become the variables of a new binder just around the term.
spec fn Meaning.closed(self, names: [Name]) -> Meaning {
  match self {
    :variable(:free(name), extra)
      if names.find_last_where(listed => listed == name) is some(index) =>
        :variable(:outer(0, index), extra)
    :variable(:outer(distance, index), extra) => :variable(:outer(distance + 1, index), extra)
    :variable(_, _) | :leaf(_) => self
    :pair(left, right) => :pair(left.closed(names), right.closed(names))
    :binder(pattern, body) => :binder(pattern, body.closed(names))
  }
}

// Whether every variable that isn't free has its binder, and a place in that binder's pattern. The
// term lies inside binders whose patterns have these sizes, outermost first.
spec fn Sample.is_scoped(self, sizes: [Int]) -> Bool {
  match self {
    :variable(:bound(position), _) =>
      position.depth < sizes.size and position.index < sizes[sizes.size - 1 - position.depth]
    :variable(:free(_), _) | :leaf(_) => true
    :pair(left, right) => left.is_scoped(sizes) and right.is_scoped(sizes)
    :binder(pattern, body) => body.is_scoped(sizes + [pattern.hints.size])
  }
}

// Whether two terms are the same apart from the spellings of their hints.
spec fn Sample.is_like(self, other: Sample) -> Bool {
  match (self, other) {
    (:pair(a, b), :pair(c, d)) => a.is_like(c) and b.is_like(d)
    (:binder(pattern, body), :binder(its_pattern, its_body)) =>
      pattern.hints.size == its_pattern.hints.size and body.is_like(its_body)
    else => self == other
  }
}

// In these, `scopes` has the patterns around a place in a term, outermost first.

spec fn is_declared(spelling: Text, scopes: [Pattern]) -> Bool {
  any pattern in scopes { pattern.hints.has(spelling) }
}

// Whether someone who read `spelling` there would take it for this variable of this pattern.
spec fn is_nearest(spelling: Text, scopes: [Pattern], level: Int, index: Int) -> Bool {
  0 <= level < scopes.size
    and scopes[level].hints.get(index) == spelling
    and (every later in index + 1..scopes[level].hints.size {
      scopes[level].hints[later] != spelling
    })
    and every inner in level + 1..scopes.size { not scopes[inner].hints.has(spelling) }
}

// Whether `term` is this tree with each written name bound to the nearest binder of its spelling,
// unless that's the wildcard.
spec fn Sample.binds_to(self, term: Sample, scopes: [Pattern], wildcard: Text?) -> Bool {
  match (self, term) {
    (:variable(:free(name), extra), :variable(variable, its_extra))
      if name.serial == 0 and name.spelling != wildcard and is_declared(name.spelling, scopes) =>
        extra == its_extra
          and variable is :bound(position)
          and is_nearest(name.spelling, scopes, scopes.size - 1 - position.depth, position.index)
    (:pair(a, b), :pair(c, d)) =>
      a.binds_to(c, scopes, wildcard) and b.binds_to(d, scopes, wildcard)
    (:binder(pattern, body), :binder(its_pattern, its_body)) =>
      pattern == its_pattern and body.binds_to(its_body, scopes + [pattern], wildcard)
    else => self == term
  }
}

// Whether `tree` is this term with every variable spelled out, so that a reader takes each one for
// what it is. `scopes` are the tree's own, and `spellings` are those of the free names. The reader
// knows that the wildcard binds nothing.
spec fn Sample.is_printed_as(
  self,
  tree: Sample,
  scopes: [Pattern],
  spellings: Map<Name, Text>,
  wildcard: Text?,
) -> Bool {
  match (self, tree) {
    (:variable(variable, extra), :variable(:free(shown), its_extra)) => extra == its_extra
      and shown.serial == 0
      and match variable {
        :free(name) => spellings.get(name) == shown.spelling
          and (shown.spelling == wildcard or not is_declared(shown.spelling, scopes))
        :bound(position) => shown.spelling != wildcard
          and is_nearest(shown.spelling, scopes, scopes.size - 1 - position.depth, position.index)
      }
    (:leaf(label), :leaf(its_label)) => label == its_label
    (:pair(a, b), :pair(c, d)) => a.is_printed_as(c, scopes, spellings, wildcard)
      and b.is_printed_as(d, scopes, spellings, wildcard)
    (:binder(pattern, body), :binder(its_pattern, its_body)) => pattern.hints.size
        == its_pattern.hints.size
      and body.is_printed_as(its_body, scopes + [its_pattern], spellings, wildcard)
    else => false
  }
}

// No two free names are spelled alike, and a written one is spelled as it was written.
spec fn spells_apart(spellings: Map<Name, Text>) -> Bool {
  every name, spelling in spellings {
    (name.serial > 0 or spelling == name.spelling)
      and every other, its_spelling in spellings { other == name or its_spelling != spelling }
  }
}

// No binder in the term spells a variable as one of these words, apart from the wildcard.
spec fn Sample.hints_avoid(self, words: Set<Text>, wildcard: Text?) -> Bool {
  match self {
    :variable(_, _) | :leaf(_) => true
    :pair(left, right) => left.hints_avoid(words, wildcard) and right.hints_avoid(words, wildcard)
    :binder(pattern, body) => body.hints_avoid(words, wildcard)
      and every hint in pattern.hints { hint == wildcard or not words.has(hint) }
  }
}

// No fresh name is spelled as one of these words, or as the wildcard.
spec fn fresh_names_avoid(spellings: Map<Name, Text>, words: Set<Text>, wildcard: Text?) -> Bool {
  every name, spelling in spellings {
    name.serial == 0 or (spelling != wildcard and not words.has(spelling))
  }
}

// No hole is declared twice, or lists a spelling twice.
spec fn are_declared_once(holes: [Hole]) -> Bool {
  every at, hole in holes {
    (every earlier in 0..at { holes[earlier].name != hole.name })
      and every index in 0..hole.spellings.size {
        every earlier in 0..index { hole.spellings[earlier] != hole.spellings[index] }
      }
  }
}

// In these, a hole's subterm goes from one of the hole's places to another, and `depth` counts the
// subterm's own binders around the part that's being looked at.

// Whether the variable's binder is one of the rule's own.
spec fn Place.binds(self, variable: Variable, depth: Int) -> Bool {
  referent_at(variable, depth) is :outer(distance, _) and distance < @depth
}

spec fn Listed.is_variable(self, variable: Variable, depth: Int) -> Bool {
  self is :variable(position)
    and referent_at(variable, depth) == :outer(position.depth, position.index)
}

// Whether each variable that the subterm takes from the rule's binders is listed.
spec fn Place.allows<T: Syntax>(self, term: Unpacked<T>, depth: Int) -> Bool {
  (if term.head is :variable(variable, _) and @binds(variable, depth) {
    any item in @listed { item.is_variable(variable, depth) }
  }) and every inner in term.parts.value { @allows(inner, depth_in(term, depth)) }
}

// Where the variable is in the hole's list.
spec fn Place.index_of(self, variable: Variable, depth: Int) -> Int? {
  @listed.find_where(item => item.is_variable(variable, depth))
}

// Whether two subterms are equal, once the variables that are listed at their places are lined up.
spec fn are_lined_up<T: Syntax>(
  a: Unpacked<T>,
  b: Unpacked<T>,
  depth: Int,
  from: Place,
  to: Place,
) -> Bool {
  a.head.is_like(b.head.value)
    and (if a.head is :variable(mine, _) and b.head is :variable(its, _) {
      from.binds(mine, depth) == to.binds(its, depth)
        and if from.binds(mine, depth) {
          from.index_of(mine, depth) == to.index_of(its, depth)
        } else {
          referent_at(mine, depth + from.depth) == referent_at(its, depth + to.depth)
        }
    })
    and a.parts.value.size == b.parts.value.size
    and every at, inner in a.parts.value {
      are_lined_up(inner, b.parts.value[at], depth_in(a, depth), from, to)
    }
}

spec fn depth_in<T: Syntax>(term: Unpacked<T>, depth: Int) -> Int {
  if term.head is :binder(_) { depth + 1 } else { depth }
}

// Whether `now` is `was` with nothing captured. A variable that the rule doesn't bind refers to
// what it did, as seen from the top of the matched part. A listed one is what its spelling now
// means.
spec fn is_carried<T: Syntax>(
  was: Unpacked<T>,
  now: Unpacked<T>,
  depth: Int,
  from: Place,
  to: Place,
  values: Map<Text, Unpacked<T>>,
) -> Bool {
  :variable(variable, node) = was.head
    else return identical(now.head, was.head)
      and now.parts.value.size == was.parts.value.size
      and every at, inner in was.parts.value {
        is_carried(inner, now.parts.value[at], depth_in(was, depth), from, to, values)
      }

  if not from.binds(variable, depth) {
    return now.head is :variable(moved, its_node)
      and identical(its_node, node)
      and referent_at(moved, depth + to.depth) == referent_at(variable, depth + from.depth)
  }

  at = from.index_of(variable, depth) else return true
  match to.listed.get(at) {
    some(:given(spelling)) =>
      values.get(spelling) is some(value) and is_placed(value, now, 0, depth + to.depth)
    some(item) => now.head is :variable(moved, its_node)
      and identical(its_node, node)
      and item.is_variable(moved, depth)
    none => false
  }
}

// Whether `now` is this value under `added` more binders, none of which captures anything.
spec fn is_placed<T: Syntax>(value: Unpacked<T>, now: Unpacked<T>, depth: Int, added: Int) -> Bool {
  :variable(variable, node) = value.head
    else return identical(now.head, value.head)
      and now.parts.value.size == value.parts.value.size
      and every at, inner in value.parts.value {
        is_placed(inner, now.parts.value[at], depth_in(value, depth), added)
      }

  now.head is :variable(moved, its_node)
    and identical(its_node, node)
    and referent_at(moved, depth + added) == referent_at(variable, depth)
}
