// Giving every variable a spelling, for printing.

part of binders

// A term that's ready to print. Every variable in `tree` is a written name, which refers to the
// nearest binder that has it as a hint, so a printer needs no environment. `tree.bind_names()`
// turns it back into a term to work with, though its fresh free names will be written ones.
pub data Readable<T> {
  tree: T,
  // How each free name is spelled in the tree. Only a fresh name's spelling can have changed.
  spellings: Map<Name, Text>,
}

// Your own way to respell a variable that gives up its hint. Given the hint and a number, counted
// from 1, it offers a spelling. It's a stored function, so a closure won't do.
pub type Respell = spellings.Respell

// Spells out every variable. Each keeps its hint, unless that would capture another variable, is
// taken by an earlier one in its pattern, or is `reserved`, as your keywords and constants should
// be. Then it takes the first offer of `respell` that isn't reserved or in use, or with no
// `respell` it's numbered. It fails if the term isn't locally closed, or if an offer for a hint is
// repeated before a usable one.
//
// A bound variable whose hint is the `wildcard` always keeps it, unless the variable is used. Then
// it's respelled, since a wildcard binds nothing. So is a fresh free name with that spelling. Give
// `bind_names` the same wildcard to read the term back.
pub fn Syntax.readable(
  take self,
  reserved: Set<Text> = Set(),
  respell: Respell? = none,
  wildcard: Text? = none,
) -> Readable<Self> fails BindingError {
  claim if (old self).is_sample() {
    if not (old self).sample().is_scoped([]) {
      fails
    } else {
      succeeds or (respell is not none and fails :repeated_offer(_))
    }
  }

  claim if (old self).is_sample() and succeeds {
    (old self).sample().is_printed_as(result.tree.sample(), [], result.spellings, wildcard)
      and spells_apart(result.spellings)
  }

  claim if (old self).is_sample() and succeeds {
    result.tree.sample().hints_avoid(reserved, wildcard)
      and fresh_names_avoid(result.spellings, reserved, wildcard)
  }

  var all = readable_together([self], reserved, respell, wildcard)
  Readable { tree: all.tree.remove(0), spellings: all.spellings }
}

// The same for terms that are shown together, such as a goal and its hypotheses, so that a free
// name is spelled alike in them all.
pub fn readable_together<T: Syntax>(
  take terms: List<T>,
  reserved: Set<Text> = Set(),
  respell: Respell? = none,
  wildcard: Text? = none,
) -> Readable<List<T>> fails BindingError {
  claim if are_samples(old terms) {
    if every term in old terms { term.sample().is_scoped([]) } {
      succeeds or (respell is not none and fails :repeated_offer(_))
    } else {
      fails
    }
  }

  claim if are_samples(old terms) and succeeds {
    result.tree.size == (old terms).size
      and spells_apart(result.spellings)
      and every at, term in old terms {
        term.sample().is_printed_as(result.tree[at].sample(), [], result.spellings, wildcard)
      }
  }

  claim if are_samples(old terms) and succeeds {
    fresh_names_avoid(result.spellings, reserved, wildcard)
      and every tree in result.tree { tree.sample().hints_avoid(reserved, wildcard) }
  }

  var trees = terms
  survey = survey_all(edit trees)
  if survey.error is some(error) { fail error }

  chosen = survey.choose(reserved, respell, wildcard) catch spellings.RepeatedOffer { hint } {
    fail :repeated_offer(hint)
  }

  spec surveyed = trees
  respell_all(edit trees, chosen)
  proof if are_samples(old terms) {
    all_are_printed(old terms, surveyed, trees, survey, chosen, wildcard)
  }

  proof if are_samples(old terms) { all_avoid(surveyed, trees, chosen, reserved, wildcard) }
  Readable { tree: trees, spellings: chosen.free }
}

fn survey_all<T: Syntax>(edit trees: List<T>) -> Survey {
  claim trees.size == (old trees).size
  claim if are_samples(old trees) { result.has_surveyed_all(old trees, trees) }

  var survey = Survey {}
  for at, edit tree in trees {
    invariant if are_samples(old trees) { survey.has_surveyed_all((old trees)[..at], trees[..at]) }

    survey = walk(edit tree, survey)
  }

  survey
}

// A spelling for each free name, and for each bound variable by its number.
type Choice { free: Map<Name, Text>, bound: List<Text> }

fn Survey.choose(self, reserved: Set<Text>, respell: Respell?, wildcard: Text?) -> Choice
    fails spellings.RepeatedOffer {
  claim if respell is none { succeeds }
  claim if @is_sound() and succeeds {
    result.avoids_clashes(self, wildcard) and spells_apart(result.free)
  }

  claim if @is_sound() and succeeds {
    fresh_names_avoid(result.free, reserved, wildcard)
      and every spelling in result.bound { spelling == wildcard or not reserved.has(spelling) }
  }

  // Written names go first, so that the others give way to them.
  names = @free.keys().sorted_by(name => name.serial > 0)
  usages = names.map(name => @usage_of(name)) + @bound
  var chosen = spellings.choose(usages, reserved, respell, wildcard)
  proof if @is_sound() {
    prove every later, name in names {
      every earlier in 0..later {
        names[earlier] != name and spellings.clashes(usages[earlier], usages[later])
      }
    }

    prove every later in 0..names.size {
      every earlier in 0..later { chosen[earlier] != chosen[later] }
    }

    prove every at, name in names { name.serial > 0 or chosen[at] == name.spelling }
  }

  bound = chosen.split_off(names.size)
  var free = Map<Name, Text>()
  for at, name in names {
    invariant every i in 0..at { free.get(names[i]) == chosen[i] }
    invariant every key, spelling in free {
      any i in 0..at { names[i] == key and chosen[i] == spelling }
    }

    free[name] = chosen[at]
  }

  Choice { free, bound }
}

fn respell_all<T: Syntax>(edit trees: List<T>, chosen: Choice) {
  claim trees.size == (old trees).size
  claim if are_samples(old trees) { chosen.has_spelled_all(old trees, trees) }

  var respelling = Respelling { chosen }
  for at, edit tree in trees {
    invariant identical(respelling.chosen, chosen)
    invariant if are_samples(old trees) {
      chosen.has_spelled_all((old trees)[..at], trees[..at])
        and respelling.numbering.scopes.size == 0
        and respelling.numbering.count == total_bound((old trees)[..at])
    }

    respelling = walk(edit tree, respelling)
  }
}

// Numbers the bound variables in the order that a walk meets their patterns.
type Numbering { count: Size = 0, scopes: List<Numbers> = [] }
type Numbers { first: Size, count: Size }

fn Numbering.enter(edit self, pattern: Pattern) {
  @scopes.push(Numbers { first: @count, count: pattern.hints.size })
  @count += pattern.hints.size
}

fn Numbering.leave(edit self) -> Numbers {
  @scopes.pop() else panic("the walk only leaves a binder that it entered")
}

fn Numbering.find(self, position: Position) -> Size? {
  scope = try @scopes.get(@scopes.size - 1 - position.depth)
  if position.index < scope.count { scope.first + position.index } else { none }
}

// The first walk, which notes when each variable is in scope and when it's mentioned. It leaves a
// made-up spelling in place of each hint. A pattern that's handed over twice would get two sets of
// spellings and have room for one, and the second walk can tell that from those.
type Survey {
  // The free variables count as declared at time 0, by one pattern around everything.
  time: Size = 1,
  free: Map<Name, List<Size>> = Map(),
  bound: List<spellings.Usage> = [],
  numbering: Numbering = Numbering {},
  error: BindingError? = none,
}

Survey is Pass {
  spec fn has_walked(self, before: Survey, was: Sample, now: Sample, _depth: Int) -> Bool {
    @has_surveyed(before, was, now)
  }

  fn variable(edit self, edit _node: T, take variable: Variable, _depth: Size) {
    match variable {
      :free(name) => @free.get_or_insert_by(name, () => [0]).push(@time)
      :bound(position) if @numbering.find(position) is some(number) =>
        @bound[number].mentions.push(@time)
      :bound(position) => if @error is none { @error = :unbound(position) }
    }

    @time += 1
  }

  fn enter(edit self, edit pattern: Pattern) {
    claim pattern.hints.size == (old pattern).hints.size
      and @has_entered(old self, pattern.hints.size)

    @numbering.enter(pattern)
    for edit slot in pattern.hints {
      hint = replace(edit slot, made_up_spelling(@bound.size))
      @bound.push(spellings.Usage { hint, start: @time, end: @time + 1, mentions: [@time] })
    }

    @time += 1
  }

  fn leave(edit self) {
    claim @has_left(old self)

    scope = @numbering.leave()
    for edit usage in @bound[scope.first..scope.first + scope.count] { usage.end = @time }
  }
}

fn Survey.usage_of(self, name: Name) -> spellings.Usage {
  spellings.Usage {
    hint: name.spelling,
    start: 0,
    end: @time,
    mentions: @free[name],
    kind: if name.serial == 0 { :written } else { :fresh },
  }
}

// The second walk, which writes the chosen spellings into the tree.
type Respelling { chosen: read Choice, numbering: Numbering = Numbering {} }

Respelling is Pass {
  spec fn has_walked(self, before: Respelling, was: Sample, now: Sample, _depth: Int) -> Bool {
    identical(@chosen, before.chosen)
      and @numbering.scopes == before.numbering.scopes
      and @numbering.count == before.numbering.count + was.bound_count()
      and @chosen.has_spelled(was, now, before.numbering.count, @numbering.firsts())
  }

  fn variable(edit self, edit node: T, take variable: Variable, _depth: Size) {
    spelling = match variable {
      :free(name) => @chosen.free[name]
      :bound(position) =>
        @chosen.bound[@numbering.find(position) else panic("the survey found its binder")]
    }

    node.set_variable(:free(Name(spelling)))
  }

  fn enter(edit self, edit pattern: Pattern) {
    claim identical(@chosen, old @chosen) and @chosen.spells(pattern, old @numbering.count)
    claim pattern.hints.size == (old pattern).hints.size
      and @numbering.has_entered(old @numbering, pattern.hints.size)

    for index, edit slot in pattern.hints {
      number = @numbering.count + index
      if slot != made_up_spelling(number) { panic(pattern_not_kept) }
      slot = copy @chosen.bound[number]
    }

    @numbering.enter(pattern)
  }

  fn leave(edit self) { _ = @numbering.leave() }
}
