// What it means to print a term with names, and to read one. Only claims use these.

part of binders

// In these, `scopes` has the patterns around a place in a term, outermost first.

spec fn is_declared(spelling: Text, scopes: [Pattern]) -> Bool {
  any pattern in scopes { pattern.hints.has(spelling) }
}

// Whether someone who read `spelling` there would take it for this variable of this pattern.
spec fn is_nearest(spelling: Text, scopes: [Pattern], level: Int, index: Int) -> Bool {
  0 <= level < scopes.size
    and scopes[level].hints.get(index) == spelling
    and (every later in index + 1..scopes[level].hints.size {
      scopes[level].hints[later] != spelling
    })
    and every inner in level + 1..scopes.size { not scopes[inner].hints.has(spelling) }
}

// Whether `term` is this tree with each written name bound to the nearest binder of its spelling,
// unless that's the wildcard.
spec fn Sample.binds_to(self, term: Sample, scopes: [Pattern], wildcard: Text?) -> Bool {
  match (self, term) {
    (:variable(:free(name), extra), :variable(variable, its_extra))
      if name.serial == 0 and name.spelling != wildcard and is_declared(name.spelling, scopes) =>
        extra == its_extra
          and variable is :bound(position)
          and is_nearest(name.spelling, scopes, scopes.size - 1 - position.depth, position.index)
    (:pair(a, b), :pair(c, d)) =>
      a.binds_to(c, scopes, wildcard) and b.binds_to(d, scopes, wildcard)
    (:binder(pattern, body), :binder(its_pattern, its_body)) =>
      pattern == its_pattern and body.binds_to(its_body, scopes + [pattern], wildcard)
    else => self == term
  }
}

// Whether `tree` is this term with every variable spelled out, so that a reader takes each one for
// what it is. `scopes` are the tree's own, and `spellings` are those of the free names. The reader
// knows that the wildcard binds nothing.
spec fn Sample.is_printed_as(
  self,
  tree: Sample,
  scopes: [Pattern],
  spellings: Map<Name, Text>,
  wildcard: Text?,
) -> Bool {
  match (self, tree) {
    (:variable(variable, extra), :variable(:free(shown), its_extra)) => extra == its_extra
      and shown.serial == 0
      and match variable {
        :free(name) => spellings.get(name) == shown.spelling
          and (shown.spelling == wildcard or not is_declared(shown.spelling, scopes))
        :bound(position) => shown.spelling != wildcard
          and is_nearest(shown.spelling, scopes, scopes.size - 1 - position.depth, position.index)
      }
    (:leaf(label), :leaf(its_label)) => label == its_label
    (:pair(a, b), :pair(c, d)) => a.is_printed_as(c, scopes, spellings, wildcard)
      and b.is_printed_as(d, scopes, spellings, wildcard)
    (:binder(pattern, body), :binder(its_pattern, its_body)) => pattern.hints.size
        == its_pattern.hints.size
      and body.is_printed_as(its_body, scopes + [its_pattern], spellings, wildcard)
    else => false
  }
}

// No two free names are spelled alike, and a written one is spelled as it was written.
spec fn spells_apart(spellings: Map<Name, Text>) -> Bool {
  every name, spelling in spellings {
    (name.serial > 0 or spelling == name.spelling)
      and every other, its_spelling in spellings { other == name or its_spelling != spelling }
  }
}

// No binder in the term spells a variable as one of these words, apart from the wildcard.
spec fn Sample.hints_avoid(self, words: Set<Text>, wildcard: Text?) -> Bool {
  match self {
    :variable(_, _) | :leaf(_) => true
    :pair(left, right) => left.hints_avoid(words, wildcard) and right.hints_avoid(words, wildcard)
    :binder(pattern, body) => body.hints_avoid(words, wildcard)
      and every hint in pattern.hints { hint == wildcard or not words.has(hint) }
  }
}

// No fresh name is spelled as one of these words, or as the wildcard.
spec fn fresh_names_avoid(spellings: Map<Name, Text>, words: Set<Text>, wildcard: Text?) -> Bool {
  every name, spelling in spellings {
    name.serial == 0 or (spelling != wildcard and not words.has(spelling))
  }
}

spec fn Sample.has_no_fresh_names(self) -> Bool {
  match self {
    :variable(:free(name), _) => name.serial == 0
    :variable(:bound(_), _) | :leaf(_) => true
    :pair(left, right) => left.has_no_fresh_names() and right.has_no_fresh_names()
    :binder(_, body) => body.has_no_fresh_names()
  }
}
