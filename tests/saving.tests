import bytes { Bytes }
import json { Json }

import binders { Pattern, Variable }

data Saved { pattern: Pattern, variables: List<Variable> }
Saved is Json, Bytes

test "a user's type that holds variables and patterns can be saved and read back" (saved: Saved) {
  expect json.decode<Saved>(json.encode(saved)) == saved
  expect bytes.try_decode<Saved>(bytes.encode(saved)) == saved
}
