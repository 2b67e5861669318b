import system { FakeLog, FakeStdout }

test "the demo renames only the variable that would capture" {
  var stdout = FakeStdout.new()
  code = with Console = edit stdout, Log = FakeLog.new() { main() }
  expect code == 0
  expect stdout.out.utf8_lossy() == """
    (fn x => (fn y => (x + y)))(y)
      becomes (fn y1 => (y + y1))
      with free variables [y]
    (fn x => (fn y => (x + y)))((1 + 2))
      becomes (fn y => (3 + y))
      with free variables []
    (let x, y = y, x in f(x, y))
      becomes f(y, x)
      with free variables [f, y, x]
    (fn y1 => (y + y1)) equals (fn z => (y + z))
    (fn y1 => (y + y1)) differs from (fn y => (y + y))

    """
}
