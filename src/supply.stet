// The supply of fresh names.

part of binders

// Hands out names that differ from every written name, and from each other. Use one supply for all
// the terms that may meet. It's unique because a copy would hand out the same names again.
pub unique type Supply { last_serial: Size, avoided_serials: Set<Size> }
  claim every pub method {
    every name: Name {
      if (old self).rules_out(name) { @rules_out(name) }
    }
  }

pub fn Supply.new() -> Supply { Supply { last_serial: 0, avoided_serials: Set() } }

// Whether the supply can no longer return this name.
pub spec fn Supply.rules_out(self, name: Name) -> Bool {
  name.serial <= @last_serial or @avoided_serials.has(name.serial)
}

// Returns a new name, which keeps `hint` as its spelling.
pub fn Supply.fresh(edit self, hint: Str) -> Name {
  claim not (old self).rules_out(result) and @rules_out(result)
  claim result.serial > 0 and result.spelling == hint

  @last_serial += 1
  while @avoided_serials.has(@last_serial) { @last_serial += 1 }
  Name { spelling: hint, serial: @last_serial }
}

// Returns a new name for each of a pattern's variables.
pub fn Supply.fresh_names(edit self, pattern: Pattern) -> List<Name> {
  claim result.size == pattern.hints.size
  claim every at, name in result { name.serial > 0 and name.spelling == pattern.hints[at] }
  claim every name in result { not (old self).rules_out(name) and @rules_out(name) }
  claim every at, name in result { not result[..at].has(name) }

  var names = List<Name>()
  for hint in pattern.hints { names.push(@fresh(hint)) }
  names
}

// Keeps the supply from ever returning these names. If a term was saved by an earlier run, or made
// with another supply, pass its `free_names()`.
pub fn Supply.avoid(edit self, names: Set<Name>) {
  claim every name in names { @rules_out(name) }

  for name in names { @avoided_serials.add(name.serial) }
}
