import binders { Name, Pattern, Supply, Syntax }

import ./support/notation { names, parse }

test "fresh names keep their hints, and differ even if the hints don't" {
  var supply = Supply.new()
  expect supply.fresh_names(Pattern { hints: ["x", "y", "x"] }) == names("x#1 y#2 x#3")
  expect supply.fresh("x") == Name { spelling: "x", serial: 4 }
}

test "avoiding the largest serial doesn't use the supply up" {
  var supply = Supply.new()
  supply.avoid(Set.of(names("x#1 x#2 x#72057594037927936")))
  expect "{supply.fresh("x")}" == "x#3"
}

test "two supplies can give one name, unless the second avoids the first's" {
  var first = Supply.new(), second = Supply.new(), careful = Supply.new()
  x = first.fresh("x")
  opened = parse("f(^0.0 g)").open([x])
  expect opened == parse("f(x#1 g)")

  captured = opened.substitute(Name("g"), :variable(:free(second.fresh("x")), 0))
  expect captured.close([x]) == parse("f(^0.0 ^0.0)")

  careful.avoid(opened.free_names())
  kept_apart = opened.substitute(Name("g"), :variable(:free(careful.fresh("x")), 0))
  expect kept_apart.close([x]) == parse("f(^0.0 x#2)")
}

type SmallSerial = Size where it < 12
type Step = fresh | avoid(SmallSerial)

test "a fresh name was never written, returned or avoided" (steps: List<Step>) {
  var supply = Supply.new(), in_use = Set.of([Name("x")])
  for step in steps {
    match step {
      :fresh => {
        name = supply.fresh("x")
        expect not in_use.has(name)
        in_use.add(name)
      }
      :avoid(serial) => {
        name = Name { spelling: "x", serial }
        supply.avoid(Set.of([name]))
        in_use.add(name)
      }
    }
  }
}
