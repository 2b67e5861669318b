// Builds terms of any tree, for the tests and for the scripts in test/.

import binders { Name, Position, Syntax }

pub fn name<T: Syntax>(spelling: Str) -> T { T.from_variable(:free(Name(spelling))) }

pub fn position<T: Syntax>(depth: Size, index: Size = 0) -> T {
  T.from_variable(:bound(Position { depth, index }))
}

// Wraps a term this many times.
pub fn repeated<T: Syntax>(count: Int, take inner: T, wrap: fn(take T) -> T) -> T {
  var term = inner
  for _ in 0..count { term = wrap(term) }
  term
}
