import system { FakeLog, FakeStdout }

test "the demo finds the town's exceptions, its island and its spillover" {
  var stdout = FakeStdout.new()
  code = with Console = edit stdout, Log = FakeLog.new() { main() }
  expect code == 0

  printed = stdout.out.utf8_lossy()
  expect printed.contains("H H H - H H") and printed.contains("C C + C C")
  expect printed.contains("isolated: 1\n")
  expect printed.contains("Influence of neighbors: 0.58 ± 0.02")
  expect printed.contains("2.59 ± 0.14 to all the others")
}
