fn usage(hint: Str, end: Size, mentions: [Size]) -> Usage {
  Usage { hint, start: mentions[0], end, mentions }
}

test "a variable may shadow one that isn't mentioned in its scope" {
  expect choose([usage("x", 9, [0, 1, 5]), usage("x", 5, [2, 4])], Set()) == ["x", "x"]
}

test "a variable gives way to one that's mentioned in its scope" {
  expect choose([usage("x", 9, [0, 4]), usage("x", 5, [2, 3])], Set()) == ["x", "x1"]
}

test "a variable that gave its hint up doesn't stand in another's way" {
  usages = [usage("x", 9, [0, 8]), usage("x", 9, [1, 3]), usage("x", 5, [2, 4])]
  expect choose(usages, Set()) == ["x", "x1", "x"]
}

test "a new spelling is neither a hint nor reserved" {
  usages = ["x", "x", "x1", "x1", "if"].map(hint => usage(hint, 1, [0]))
  reserved = Set<Text>.of(["x2", "if"])
  expect choose(usages, reserved) == ["x", "x3", "x1", "x1_1", "if1"]
}
