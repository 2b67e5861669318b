import binders { Name, Pattern, Supply }

import ./terms { names }

test "fresh names keep their hints, and differ even if the hints don't" {
  var supply = Supply.new()
  expect supply.fresh_names(Pattern { hints: ["x", "y", "x"] }) == names("x#1 y#2 x#3")
  expect supply.fresh("x") == Name { spelling: "x", serial: 4 }
}

test "avoiding the largest serial doesn't use the supply up" {
  var supply = Supply.new()
  supply.avoid(Set.of(names("x#1 x#2 x#72057594037927936")))
  expect "{supply.fresh("x")}" == "x#3"
}

type SmallSerial = Size where it < 12
type Step = fresh | avoid(SmallSerial)

test "a fresh name was never written, returned or avoided" (steps: List<Step>) {
  var supply = Supply.new(), in_use = Set.of([Name("x")])
  for step in steps {
    match step {
      :fresh => {
        name = supply.fresh("x")
        expect not in_use.has(name)
        in_use.add(name)
      }
      :avoid(serial) => {
        name = Name { spelling: "x", serial }
        supply.avoid(Set.of([name]))
        in_use.add(name)
      }
    }
  }
}
