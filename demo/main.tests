import system { FakeLog, FakeStdout }

test "the call makes way for the keyboard, is tucked and brought out, and then shrinks and hides" {
  var stdout = FakeStdout.new()
  code = with Console = edit stdout, Log = FakeLog.new() { main() }
  expect code == 0
  printed = stdout.out.utf8_lossy()
  expect printed.lines().filter_map(line => line.strip_prefix("  call ")) == [
    "is at home",
    "made way for keyboard",
    "is at home",
    "is at home",
    "is tucked away",
    "is at home",
    "shrank to 132x74 for keyboard",
    "hid for keyboard",
    "shrank to 120x68 for keyboard",
    "is at home",
  ]
}
