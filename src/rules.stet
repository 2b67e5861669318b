// Rules for rewriting, which are stated as terms of the user's own tree.

part of binders

// A free name that stands for any subterm in a rule. Of the variables that the left side binds, the
// subterm may use only those that are listed here, each of which means the rule's nearest bound
// variable with that hint.
pub data Hole { name: Name, spellings: List<Text> = [] }

pub fn Hole.new(take spelling: Text, take spellings: List<Text> = []) -> Hole {
  Hole { name: Name(spelling), spellings }
}

// One of a rule's terms.
pub type RuleTerm = left | right | given(Text)

// Why a rule can't be made.
pub type RuleError =
  | repeated_hole(Name)
  | repeated_spelling(Name, Text)
  | not_on_left(Name)
  // The hole appears in this term at a place where the spelling means nothing.
  | meaningless_spelling(Name, Text, RuleTerm)
  // The hole lists spellings, and is in the term that's given for this one.
  | listing_in_given(Name, Text)
  // This position has no binder in the term, or no place in its binder's pattern.
  | not_locally_closed(Position, RuleTerm)

pub type Rule<T: Syntax> { left: Template<T>, right: Template<T>, given: Map<Text, Template<T>> }

// One of a rule's terms, with its holes picked out.
type Template<T: Syntax> = hole(Name, Frozen<Place>) | fixed(Frozen<Head<T>>, List<Template<T>>)

// Where a hole appears: under how many of the rule's binders, and what its spellings mean there.
type Place { depth: Size, listed: List<Listed> }
type Listed = variable(Position) | given(Text)

// Makes the rule that turns `left` into `right`. Free names that aren't `holes` are constants.
// Where a hole lists a spelling that the right side doesn't bind, `given` has a term to put for it.
pub fn Rule.new<T: Syntax>(
  take left: T,
  take right: T,
  holes: [Hole],
  given: Map<Text, T> = Map(),
) -> Rule<T> fails RuleError {
  claim if succeeds and (old left).is_sample() {
    are_declared_once(holes)
      and every hole in holes { (old left).meaning().refers_to(:free(hole.name)) }
  }

  declared = Declared {
    holes: spellings_by_hole(holes, left.free_names()),
    given: Set.of(given.keys()),
  }

  var rule = Rule {
    left: declared.template(unpack(left), :left),
    right: declared.template(unpack(right), :right),
    given: Map(),
  }

  for spelling, term in given {
    rule.given[spelling] = declared.template(unpack(term), :given(spelling))
  }

  rule
}

fn spellings_by_hole(holes: [Hole], on_left: Set<Name>) -> Map<Name, List<Text>> fails RuleError {
  claim succeeds == (are_declared_once(holes) and every hole in holes { on_left.has(hole.name) })

  var declared = Map<Name, List<Text>>()
  for count, hole in holes {
    invariant every name: Name {
      declared.has(name) == any at in 0..count { holes[at].name == name }
    }

    if declared.has(hole.name) { fail :repeated_hole(hole.name) }
    for at, spelling in hole.spellings {
      if hole.spellings[..at].has(spelling) { fail :repeated_spelling(hole.name, spelling) }
    }

    if not on_left.has(hole.name) { fail :not_on_left(hole.name) }
    declared[hole.name] = hole.spellings
  }

  declared
}

// What each of a rule's holes lists, and the spellings that it gives terms for.
type Declared { holes: Map<Name, List<Text>>, given: Set<Text> }

fn Declared.template<T: Syntax>(self, term: Unpacked<T>, within: RuleTerm) -> Template<T>
    fails RuleError {
  var scopes = List<Pattern>()
  @template_under(edit scopes, term, within)
}

// `scopes` has the patterns around this part of the rule's term, outermost first.
fn Declared.template_under<T: Syntax>(
  self,
  edit scopes: List<Pattern>,
  term: Unpacked<T>,
  within: RuleTerm,
) -> Template<T> fails RuleError {
  match term.head.value {
    :variable(:free(name), _) if @holes.has(name) =>
      return :hole(name, Frozen.of(@place(name, scopes, within)))
    :variable(:bound(position), _) if not is_in_scope(position, scopes) =>
      fail :not_locally_closed(position, within)
    :binder(pattern) => scopes.push(pattern)
    :variable(_, _) | :node(_) => {}
  }

  var parts = List<Template<T>>()
  for inner in term.parts.value { parts.push(@template_under(edit scopes, inner, within)) }
  if term.head is :binder(_) { _ = scopes.pop() }
  :fixed(term.head, parts)
}

fn Declared.place(self, hole: Name, scopes: [Pattern], within: RuleTerm) -> Place fails RuleError {
  var listed = List<Listed>()
  for spelling in @holes[hole] {
    if within is :given(given) { fail :listing_in_given(hole, given) }
    if nearest(spelling, scopes) is some(position) {
      listed.push(:variable(position))
    } else if within is :right and @given.has(spelling) {
      listed.push(:given(spelling))
    } else {
      fail :meaningless_spelling(hole, spelling, within)
    }
  }

  Place { depth: scopes.size, listed }
}

fn nearest(spelling: Text, scopes: [Pattern]) -> Position? {
  for level, pattern in reverse scopes {
    if pattern.hints.find_last_where(hint => hint == spelling) is some(index) {
      return Position { depth: scopes.size - 1 - level, index }
    }
  }

  none
}

fn is_in_scope(position: Position, scopes: [Pattern]) -> Bool {
  scopes.get(scopes.size - 1 - position.depth) is some(pattern)
    and position.index < pattern.hints.size
}

RuleTerm is Shown {
  fn text(self) -> Text {
    match self {
      :left => "the left side"
      :right => "the right side"
      :given(spelling) => "the term that's given for {spelling}"
    }
  }
}

RuleError is Shown {
  fn text(self) -> Text {
    match self {
      :repeated_hole(hole) => "the hole {hole} is declared twice"
      :repeated_spelling(hole, spelling) => "the hole {hole} lists {spelling} twice"
      :not_on_left(hole) => "the hole {hole} isn't on the left side"
      :meaningless_spelling(hole, spelling, within) =>
        "the hole {hole} lists {spelling}, which means nothing at a place where {within} has {hole}"
      :listing_in_given(hole, spelling) =>
        "the hole {hole} lists spellings, so it can't be in {RuleTerm.given(spelling)}"
      :not_locally_closed(position, within) =>
        "{within} has no binder for the variable at {position}"
    }
  }
}
