// Giving every variable a spelling, for printing.

part of binders

// A term that's ready to print. Every variable in `tree` is a written name, which refers to the
// nearest binder that has it as a hint, so a printer needs no environment. `tree.bind_names()`
// turns it back into a term to work with.
pub data Readable<T> {
  tree: T,
  // How each free name is spelled in the tree. Only a fresh name's spelling can have changed.
  spellings: Map<Name, Text>,
}

// Spells out every variable. Each keeps its hint, unless that would capture another variable, is
// taken by an earlier one in its pattern, or is `reserved`, as your keywords and constants should
// be. It fails if the term isn't locally closed.
pub fn Syntax.readable(take self, reserved: Set<Text> = Set()) -> Readable<Self>
    fails BindingError {
  var all = readable_together([self], reserved)
  Readable { tree: all.tree.remove(0), spellings: all.spellings }
}

// The same for terms that are shown together, such as a goal and its hypotheses, so that a free
// name is spelled alike in them all.
pub fn readable_together<T: Syntax>(
  take terms: List<T>,
  reserved: Set<Text> = Set(),
) -> Readable<List<T>> fails BindingError {
  var trees = terms, survey = Survey {}
  for edit tree in trees { survey = walk(edit tree, survey) }
  if survey.error is some(error) { fail error }

  // Written names go first, so that the others give way to them.
  names = survey.free.keys().sorted_by(name => name.serial > 0)
  chosen = spellings.choose(names.map(name => survey.usage_of(name)) + survey.bound, reserved)

  var respelling = Respelling { free: Map(), bound: chosen[names.size..] }
  for at, name in names { respelling.free[name] = chosen[at] }
  for edit tree in trees { respelling = walk(edit tree, respelling) }
  Readable { tree: trees, spellings: respelling.free }
}

// Numbers the bound variables in the order that a walk meets their patterns.
type Numbering { count: Size = 0, scopes: List<Numbers> = [] }
type Numbers { first: Size, count: Size }

fn Numbering.enter(edit self, pattern: Pattern) {
  @scopes.push(Numbers { first: @count, count: pattern.hints.size })
  @count += pattern.hints.size
}

fn Numbering.leave(edit self) -> Numbers {
  @scopes.pop() else panic("the walk only leaves a binder that it entered")
}

fn Numbering.find(self, position: Position) -> Size? {
  scope = try @scopes.get(@scopes.size - 1 - position.depth)
  if position.index < scope.count { scope.first + position.index } else { none }
}

// What stands in place of a hint between the two walks. A pattern that's handed over twice would
// get two sets of spellings and have room for one, and its stamps give that away.
fn stamp(number: Size) -> Text { "v{number}" }

const pattern_not_kept = "map_children handed over a pattern twice, or dropped a change to it"

// The first walk, which notes when each variable is in scope and when it's mentioned.
type Survey {
  // The free variables count as declared at time 0, by one pattern around everything.
  time: Size = 1,
  free: Map<Name, List<Size>> = Map(),
  bound: List<spellings.Usage> = [],
  numbering: Numbering = Numbering {},
  error: BindingError? = none,
}

Survey is Pass {
  fn variable(edit self, edit _node: T, take variable: Variable, _depth: Size) {
    match variable {
      :free(name) => @free.get_or_insert_by(name, () => [0]).push(@time)
      :bound(position) if @numbering.find(position) is some(number) =>
        @bound[number].mentions.push(@time)
      :bound(position) => if @error is none { @error = :unbound(position) }
    }

    @time += 1
  }

  fn enter(edit self, edit pattern: Pattern) {
    @numbering.enter(pattern)
    for edit slot in pattern.hints {
      hint = replace(edit slot, stamp(@bound.size))
      @bound.push(spellings.Usage { hint, start: @time, end: @time + 1, mentions: [@time] })
    }

    @time += 1
  }

  fn leave(edit self) {
    scope = @numbering.leave()
    for edit usage in @bound[scope.first..scope.first + scope.count] { usage.end = @time }
  }
}

fn Survey.usage_of(self, name: Name) -> spellings.Usage {
  spellings.Usage {
    hint: name.spelling,
    start: 0,
    end: @time,
    mentions: @free[name],
    is_written: name.serial == 0,
  }
}

// The second walk, which writes the chosen spellings into the tree.
type Respelling { free: Map<Name, Text>, bound: [Text], numbering: Numbering = Numbering {} }

Respelling is Pass {
  fn variable(edit self, edit node: T, take variable: Variable, _depth: Size) {
    spelling = match variable {
      :free(name) => @free[name]
      :bound(position) =>
        @bound[@numbering.find(position) else panic("the survey found its binder")]
    }

    node.set_variable(:free(Name(spelling)))
  }

  fn enter(edit self, edit pattern: Pattern) {
    for index, edit slot in pattern.hints {
      number = @numbering.count + index
      if slot != stamp(number) { panic(pattern_not_kept) }
      slot = copy @bound[number]
    }

    @numbering.enter(pattern)
  }

  fn leave(edit self) { _ = @numbering.leave() }
}
