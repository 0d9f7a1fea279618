import system { FakeLog, FakeStdout }

// An exhaustive search finds no trip shorter than 107.7 km. About three seeds in five find that
// one, and the demo's is among them.
test "the demo finds the shortest trip" {
  var stdout = FakeStdout.new()
  code = with Console = edit stdout, Log = FakeLog.new() { main() }
  expect code == 0
  expect stdout.out.utf8_lossy().contains(": 107.7 km\n\nThe best trip")
  expect stdout.out.utf8_lossy().contains("Saved and resumed after 5 rounds")
}
