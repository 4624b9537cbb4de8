import system { FakeLog, FakeStdout }

test "the ribbon goes round the tear, and the patched wall looks as it first did" {
  var stdout = FakeStdout.new()
  code = with Console = edit stdout, Log = FakeLog.new() { main() }
  expect code == 0

  printed = stdout.out.utf8_lossy()
  scenes = printed.split_text("\n\n").map(scene => scene.lines())
  [grown, _, report, healed, patched, ..] = scenes else panic("a scene is missing")
  expect report[0] == "Pins: settled" and report[1].starts_with("Route: settling")

  // The tiles just below the tear are 29 to 32 hops from the first pin, and a stripe starts at 30.
  expect grown[1 + 10][30..34] == "...." and healed[1 + 10][30..34] == "=###"
  expect patched[1..] == grown[1..]
}
