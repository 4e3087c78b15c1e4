import system { FakeLog, FakeStdout }

test "the demo prints its blocks at each stage" {
  var stdout = FakeStdout.new()
  code = with Console = edit stdout, Log = FakeLog.new() { main() }
  expect code == 0
  expect stdout.out.utf8_lossy().lines() == [
    "built (40 bytes in use)",
    "  block 0: [10, 11, 12, 13, 14, 15]",
    "  block 1: [20]",
    "  block 2: [30, 31]",
    "edited (56 bytes in use)",
    "  block 0: [10, 12, 13]",
    "  block 1: [20, 30, 99, 31]",
    "  block 2: []",
    "  block 3: [14, 15]",
    "frozen (36 bytes)",
    "  block 0: [10, 12, 13]",
    "  block 1: [20, 30, 99, 31]",
    "  block 2: []",
    "  block 3: [14, 15]",
  ]
}
