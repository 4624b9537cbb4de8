import system { FakeLog, FakeStdout }

test "the coat grows its stripes, and goes dark beyond the gap" {
  var stdout = FakeStdout.new()
  with Console = edit stdout, Log = FakeLog.new() { main() }
  expect stdout.out.utf8_lossy() == "red red gold gold red red\nred red gold dark dark dark\n"
}
