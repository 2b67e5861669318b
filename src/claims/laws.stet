// Laws that callers rely on. These functions are only here for their claims, and to have the
// generic operations proved for Sample.

part of binders

// Opening with distinct names accepts a variable unless it's one of them, or is the binder's and
// has no name. Whenever it accepts one, closing gives it back.
fn open_then_close(variable: Variable, depth: Size, names: [Name]) -> Variable fails BindingError {
  spec is_refused = match variable {
    :free(name) => names.has(name)
    :bound(position) => position.depth == depth and position.index >= names.size
  }

  claim fails == (is_refused or not are_distinct(names))
  claim if succeeds { result == variable }

  closed(opened(variable, depth, names, distinct_places_of(names)), depth, places_of(names))
}

// Opening undoes closing too.
fn close_then_open(variable: Variable, depth: Size, names: [Name]) -> Variable fails BindingError {
  claim succeeds and result == variable

  places = places_of(names)
  opened(closed(variable, depth, places), depth, names, places)
}

// The same two laws, for whole terms.
fn open_then_close_term(body: Sample, names: [Name]) -> Sample fails BindingError {
  claim succeeds == body.meaning().can_open(names)
  claim if succeeds { result == body }

  reclosed = body.open(names).close(names)
  proof closing_undoes_opening(body, 0, names)
  proof meaning_decides_term(reclosed, body, 0)
  reclosed
}

fn close_then_open_term(term: Sample, names: [Name]) -> Sample fails BindingError {
  claim fails == not are_distinct(names)
  claim if succeeds { result == term }

  proof opening_undoes_closing(term, 0, names)
  reopened = term.close(names).open(names)
  proof meaning_decides_term(reopened, term, 0)
  reopened
}

// Going under a binder as README.md says to never fails, and coming back gives the same binder.
fn reopen(pattern: Pattern, body: Sample, edit supply: Supply) -> Sample fails BindingError {
  claim succeeds == body.meaning().fits(pattern.hints.size)
  claim if succeeds {
    result is :binder(its_pattern, its_body) and its_pattern == pattern and its_body == body
  }

  supply.avoid(body.free_names())
  names = supply.fresh_names(pattern)
  :binder(Pattern.of(names), open_then_close_term(body, names))
}

// Each `sample_` function is the only call of its operation on a Sample. Without it, that
// operation's claim would be about nothing.
fn sample_has_free(term: Sample, name: Name) -> Bool {
  claim result == term.meaning().refers_to(:free(name))

  term.has_free(name)
}

fn sample_is_locally_closed(term: Sample) -> Bool {
  claim result == term.is_scoped([])

  term.is_locally_closed()
}

// Sample's functions are right, so the check has nothing to report.
fn sample_check_tree(term: Sample) fails Mistake {
  claim succeeds

  term.check_tree()
}

fn sample_rule(left: Sample, right: Sample, holes: [Hole], given: Map<Text, Sample>) -> Rule<Sample>
    fails RuleError {
  claim if succeeds {
    are_declared_once(holes) and every hole in holes { left.meaning().refers_to(:free(hole.name)) }
  }

  Rule.new(left, right, holes, given)
}

fn sample_match_rule(edit term: Sample, rule: Rule<Sample>) -> Map<Name, Sample>? {
  claim term == old term

  term.match_rule(rule)
}

fn sample_rewrite(term: Sample, rules: [Rule<Sample>], limit: Size) -> Rewritten<Sample> {
  claim result.steps <= limit and (result.is_finished or result.steps == limit)

  term.rewrite(rules, limit)
}

// Substituting loses no variable to a binder, and makes none up.
fn substitute_captures_nothing(term: Sample, name: Name, value: Sample) -> Sample {
  claim every referent: Referent {
    result.meaning().refers_to(referent)
      == ((term.meaning().refers_to(referent) and referent != :free(name))
        or (term.meaning().refers_to(:free(name)) and value.meaning().refers_to(referent)))
  } by {
    referents_after_substituting(term.meaning(), name, value.meaning(), referent)
  }

  term.substitute(name, value)
}

// Whatever a value refers to, it still does once it has been put in a body.
fn instantiate_captures_nothing(body: Sample, values: [Sample], index: Size) -> Sample
    fails BindingError {
  require index < values.size

  claim if succeeds and body.meaning().refers_to(:outer(0, index)) {
    every referent: Referent {
      if values[index].meaning().refers_to(referent) { result.meaning().refers_to(referent) }
    }
  }

  proof referents_after_instantiating(body.meaning(), values, index)
  body.instantiate(values)
}

fn sample_is_alpha_equal(a: Sample, b: Sample) -> Bool {
  claim result == a.is_like(b)

  a.is_alpha_equal(b)
}

fn sample_bind_names(tree: Sample, wildcard: Text?) -> Sample {
  claim tree.binds_to(result, [], wildcard)

  tree.bind_names(wildcard)
}

// Printing a term and reading it back gives the same term, apart from hints. A fresh free name
// would come back as a written one, so this is for terms that have none.
fn print_then_read(term: Sample, reserved: Set<Text>, wildcard: Text?) -> Sample
    fails BindingError {
  claim succeeds == term.is_scoped([])
  claim if succeeds and term.has_no_fresh_names() { result.is_like(term) }

  printed = term.readable(reserved, wildcard: wildcard)
  Readable { tree, spellings: spelled } = printed
  reread = tree.bind_names(wildcard)
  proof if term.has_no_fresh_names() { reads_back(term, tree, reread, [], spelled, wildcard) }
  reread
}

// The same, whatever a respelling function returns. A proof only covers the functions that the
// package stores, and this table can stand for any.
fn respell_then_read(
  term: Sample,
  reserved: Set<Text>,
  offers: Map<(Text, Int), Text>,
  wildcard: Text?,
) -> Sample fails BindingError {
  claim if succeeds and term.has_no_fresh_names() { result.is_like(term) }

  printed = term.readable(reserved, offer_from(_, _, offers), wildcard)
  Readable { tree, spellings: spelled } = printed
  reread = tree.bind_names(wildcard)
  proof if term.has_no_fresh_names() { reads_back(term, tree, reread, [], spelled, wildcard) }
  reread
}

fn offer_from(hint: Str, number: Int, offers: Map<(Text, Int), Text>) -> Text {
  offers.get((hint, number)) else ""
}
