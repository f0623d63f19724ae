import system { FakeLog, FakeStdout }

test "the demo narrows its readings to 10 bits, and no further" {
  var stdout = FakeStdout.new()
  code = with Console = edit stdout, Log = FakeLog.new() { main() }
  expect code == 0
  expect stdout.out.utf8_lossy().lines() == [
    "525600 readings of 32 bits take 2102408 bytes",
    "525600 readings of 10 bits take 657008 bytes",
    "can't use 8 bits: the value -174 at index 0 doesn't fit in 8 bits",
    "spring's last reading of 0 was on its day 28",
    "the newest readings are [-173, -173, -173, -173, -173, -173, -172, -172]",
  ]
}
