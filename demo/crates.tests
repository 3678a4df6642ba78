import system { FakeLog, FakeStdout }

test "it prints three puzzles whose solutions are shortest" {
  var stdout = FakeStdout.new()
  code = with Console = edit stdout, Log = FakeLog.new() { main() }
  expect code == 0
  expect stdout.out.utf8_lossy().count("moves, proved shortest") == 3
}
