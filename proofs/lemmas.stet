// Facts about meanings that take an induction.

part of binders

proof fn one_name<T: Syntax>(meaning: Meaning, name: Name, values: Map<Name, T>) {
  require every other: Name { values.has(other) == (other == name) }

  claim meaning.with_names_as(values) == meaning.with_name_as(name, values[name].meaning())
}

proof fn referents_after_substituting(
  meaning: Meaning,
  name: Name,
  value: Meaning,
  referent: Referent,
) {
  claim meaning.with_name_as(name, value).refers_to(referent)
    == ((meaning.refers_to(referent) and referent != :free(name))
      or (meaning.refers_to(:free(name)) and value.refers_to(referent)))
}

proof fn referents_after_instantiating(meaning: Meaning, values: [Sample], index: Int) {
  require 0 <= index < values.size

  claim every referent: Referent {
    if meaning.refers_to(:outer(0, index)) and values[index].meaning().refers_to(referent) {
      meaning.with_pattern_as(values).refers_to(referent)
    }
  }
}
