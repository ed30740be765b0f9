import system { FakeLog, FakeStdout }

test "the demo draws every cut of both rows" {
  var stdout = FakeStdout.new()
  code = with Console = edit stdout, Log = FakeLog.new() { main() }
  expect code == 0

  // Each row has 13 outlines. The top one also has the hook, and a cut that the slip split in two.
  expect stdout.out.utf8_lossy().count("<polyline") == 28
}

test "the top row is cut without a fault" {
  cutter = with Log = FakeLog.new() { cut_word(profile, slips: true) }
  expect cutter.fault is none
}
