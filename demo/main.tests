import system { FakeLog, FakeStdout }

test "the viewer is told what it skipped, and every order is billed and shipped" {
  var stdout = FakeStdout.new()
  code = with Console = edit stdout, Log = FakeLog.new() { main() }
  expect code == 0
  expect stdout.out.utf8_lossy().lines() == [
    "viewer: (2 lines skipped)",
    "viewer: request 3",
    "viewer: request 4",
    "viewer: request 5",
    "latecomer: request 3",
    "latecomer: request 4",
    "latecomer: request 5",
    "the viewer saw 3 and missed 2",
    "billed order 1 (kettle)",
    "billed order 2 (lamp)",
    "order 3 has to wait for shipping",
    "shipped order 1 (kettle)",
    "shipped order 2 (lamp)",
    "billed order 3 (rug)",
    "shipped order 3 (rug)",
  ]
}
