// Laws that callers rely on: of opening and closing, of substituting, and of printing. These
// functions are only here for their claims, and to have their operations proved for Sample.

part of binders

// Closing undoes opening, whenever opening accepts the names.
fn open_then_close_term(body: Sample, names: [Name]) -> Sample fails BindingError {
  claim succeeds == body.meaning().can_open(names)
  claim if succeeds { result == body }

  reclosed = body.open(names).close(names)
  proof closing_undoes_opening(body, 0, names)
  proof meaning_decides_term(reclosed, body, 0)
  reclosed
}

// Opening undoes closing, if the names are distinct.
fn close_then_open_term(term: Sample, names: [Name]) -> Sample fails BindingError {
  claim fails == not are_distinct(names)
  claim if succeeds { result == term }

  proof opening_undoes_closing(term, 0, names)
  reopened = term.close(names).open(names)
  proof meaning_decides_term(reopened, term, 0)
  reopened
}

// The two laws above are only about Sample. These two are about the step that's taken at each
// variable, so they hold in any tree, a user's included. Opening with distinct names accepts a
// variable unless it's one of them, or is the binder's and has no name.
fn open_then_close(variable: Variable, depth: Size, names: [Name]) -> Variable fails BindingError {
  spec is_refused = match variable {
    :free(name) => names.has(name)
    :bound(position) => position.depth == depth and position.index >= names.size
  }

  claim fails == (is_refused or not are_distinct(names))
  claim if succeeds { result == variable }

  closed(opened(variable, depth, names, distinct_places_of(names)), depth, places_of(names))
}

// The other way round, for one variable. Unlike a whole `open`, this holds even if a name repeats.
fn close_then_open(variable: Variable, depth: Size, names: [Name]) -> Variable fails BindingError {
  claim succeeds and result == variable

  places = places_of(names)
  opened(closed(variable, depth, places), depth, names, places)
}

// Going under a binder as README.md says to never fails, and coming back gives the same binder.
fn reopen(pattern: Pattern, body: Sample, edit supply: Supply) -> Sample fails BindingError {
  claim succeeds == body.meaning().fits(pattern.hints.size)
  claim if succeeds {
    result is :binder(its_pattern, its_body) and its_pattern == pattern and its_body == body
  }

  supply.avoid(body.free_names())
  names = supply.fresh_names(pattern)
  :binder(Pattern.of(names), open_then_close_term(body, names))
}

// Substituting loses no variable to a binder, and makes none up.
fn substitute_captures_nothing(term: Sample, name: Name, value: Sample) -> Sample {
  claim every referent: Referent {
    result.meaning().refers_to(referent)
      == ((term.meaning().refers_to(referent) and referent != :free(name))
        or (term.meaning().refers_to(:free(name)) and value.meaning().refers_to(referent)))
  } by {
    referents_after_substituting(term.meaning(), name, value.meaning(), referent)
  }

  term.substitute(name, value)
}

// Whatever a value refers to, it still does once it has been put in a body.
fn instantiate_captures_nothing(body: Sample, values: [Sample], index: Size) -> Sample
    fails BindingError {
  require index < values.size

  claim if succeeds and body.meaning().refers_to(:outer(0, index)) {
    every referent: Referent {
      if values[index].meaning().refers_to(referent) { result.meaning().refers_to(referent) }
    }
  }

  proof referents_after_instantiating(body.meaning(), values, index)
  body.instantiate(values)
}

// Printing a term and reading it back gives the same term, apart from hints. A fresh free name
// would come back as a written one, so this is for terms that have none.
//
// That holds with or without a respelling function. A proof only covers the functions that the
// package stores, and the table of `offers` can stand for any.
fn print_then_read(
  term: Sample,
  reserved: Set<Text>,
  offers: Map<(Text, Int), Text>?,
  wildcard: Text?,
) -> Sample fails BindingError {
  claim if offers is none { succeeds == term.is_scoped([]) }
  claim if succeeds and term.has_no_fresh_names() { result.is_like(term) }

  respell: Respell? = if offers is some(table) { offer_from(_, _, table) } else { none }
  printed = term.readable(reserved, respell, wildcard)
  Readable { tree, spellings: spelled } = printed
  reread = tree.bind_names(wildcard)
  proof if term.has_no_fresh_names() { reads_back(term, tree, reread, [], spelled, wildcard) }
  reread
}

fn offer_from(hint: Str, number: Int, offers: Map<(Text, Int), Text>) -> Text {
  offers.get((hint, number)) else ""
}
