import system { FakeLog, FakeStdout }

// The measurements were made from a frequency of 7.3 and a damping of 0.12, with a little noise.
test "the demo recovers the spring's parameters" {
  var stdout = FakeStdout.new()
  code = with Console = edit stdout, Log = FakeLog.new() { main() }
  expect code == 0
  expect stdout.out.utf8_lossy().lines() == [
    "following 4 dips",
    "from frequency 7.30, damping 0.12, error 0.012: settled after 471 requests",
    "from frequency 5.11, damping 0.29, error 0.686: settled after 103 requests",
    "from frequency 9.56, damping 0.29, error 0.704: settled after 114 requests",
    "from frequency 3.33, damping 0.29, error 0.707: settled after 122 requests",
    "best: frequency 7.30, damping 0.12, error 0.012",
    "also: frequency 5.18, damping 0.30, error 0.684",
    "also: frequency 9.34, damping 0.30, error 0.697",
    "also: frequency 3.41, damping 0.30, error 0.705",
    "if the slope is at most 2, no error is below -0.573",
  ]
}
