import system { FakeLog, FakeStdout }

test "the demo finds the ring's hole, and then its gap" {
  var stdout = FakeStdout.new()
  code = with Console = edit stdout, Log = FakeLog.new() { main() }
  expect code == 0
  expect stdout.out.utf8_lossy().lines() == [
    "z = 0: solid area 0.0",
    "z = 1: solid area 124.2",
    "  loop 0: outer, 48 points, area 375.8",
    "  loop 1: hole, 48 points, area 251.6, inside loop 0",
    "z = 2: solid area 248.5",
    "  loop 0: outer, 24 points, area 447.2",
    "  loop 1: hole, 24 points, area 198.8, inside loop 0",
    "z = 4: solid area 0.0",
    "  loop 0: outer, 24 points, area 310.6",
    "  loop 1: hole, 24 points, area 310.6, inside loop 0",
    "Without its first triangle:",
    "z = 1: solid area unknown",
    "  loop 0: hole, 48 points, area 251.6",
    "  open chain: there's a gap at the edge from vertex 0 to 25",
  ]
}
