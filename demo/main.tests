import system { FakeLog, FakeStdout }

test "the demo finds the knot and the link" {
  var stdout = FakeStdout.new()
  code = with Console = edit stdout, Log = FakeLog.new() { main() }
  expect code == 0
  expect stdout.out.utf8_lossy().trim_end() == """
    As given: 16 vertices, 5 crossings
      linking number 1
      9 colorings
    Simplified: 11 vertices, 5 crossings
      linking number 1
      9 colorings
    With the ring reversed: 16 vertices, 5 crossings
      linking number -1
      9 colorings
    Verdicts: rope knotted, ring inconclusive
    The rope's polynomial is 1,-1,1, which matches 3_1
    A tighter ring: edge 11 of loop 0 touches edge 0 of loop 1
    """
}
