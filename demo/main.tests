import system { FakeLog, FakeStdout }

test "the demo meets its targets, and then refuses and repairs a contradiction" {
  var stdout = FakeStdout.new()
  code = with Console = edit stdout, Log = FakeLog.new() { main() }
  printed = stdout.out.utf8_lossy()
  expect code == 0
  expect printed.contains("Target -0.7, achieved -0.70")
  expect printed.contains("Refused: the targets among columns [0, 1, 2] contradict one another")
  expect printed.contains("price and demand: asked for -0.7, repaired to -0.59")
}
