import system { FakeLog, FakeStdout }

test "the demo runs a whole day" {
  var stdout = FakeStdout.new()
  code = with Console = edit stdout, Log = FakeLog.new() { main() }
  expect code == 0
  expect stdout.out.utf8_lossy().lines().count(line => line.contains("gaps")) == 12
}
