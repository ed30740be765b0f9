import system { FakeLog, FakeStdout }

test "the demo draws every cut of all three rows" {
  var stdout = FakeStdout.new()
  code = with Console = edit stdout, Log = FakeLog.new() { main() }
  expect code == 0

  // The word has 13 outlines. The top row also has the hook, and a cut that the slip split in two.
  // The bottom row has the hook and 12 pieces.
  expect stdout.out.utf8_lossy().count("<polyline") == 15 + 13 + 13
}

test "the top row is cut without a fault" {
  cutter = with Log = FakeLog.new() { cut_word(profile, slips: true) }
  expect cutter.fault is none
}

test "the bridged row is cut without a fault" {
  cutter = with Log = FakeLog.new() {
    cut_word(profile, slips: false, bridges: Bridges { width: 50 })
  }

  expect cutter.fault is none
}
