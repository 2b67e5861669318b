// Facts about meanings that take an induction.

part of binders

proof fn one_name<T: Syntax>(meaning: Meaning, name: Name, values: Map<Name, T>) {
  require every other: Name { values.has(other) == (other == name) }

  claim meaning.with_names_as(values) == meaning.with_name_as(name, values[name].meaning())
}

proof fn referents_after_substituting(
  meaning: Meaning,
  name: Name,
  value: Meaning,
  referent: Referent,
) {
  claim meaning.with_name_as(name, value).refers_to(referent)
    == ((meaning.refers_to(referent) and referent != :free(name))
      or (meaning.refers_to(:free(name)) and value.refers_to(referent)))
}

proof fn referents_after_instantiating(meaning: Meaning, values: [Sample], index: Int) {
  require 0 <= index < values.size

  claim every referent: Referent {
    if meaning.refers_to(:outer(0, index)) and values[index].meaning().refers_to(referent) {
      meaning.with_pattern_as(values).refers_to(referent)
    }
  }
}

proof fn meaning_decides_term(a: Sample, b: Sample, depth: Int) {
  require meaning_at(a, depth) == meaning_at(b, depth)

  claim a == b
}

proof fn closing_undoes_opening(body: Sample, depth: Int, names: [Name]) {
  require meaning_at(body, depth).can_open(names)

  claim meaning_at(body, depth).opened(names).closed(names) == meaning_at(body, depth)
}

proof fn opening_undoes_closing(term: Sample, depth: Int, names: [Name]) {
  claim meaning_at(term, depth).closed(names).fits(names.size)
  claim meaning_at(term, depth).closed(names).avoids(names)
  claim meaning_at(term, depth).closed(names).opened(names) == meaning_at(term, depth)
}
