import system { FakeLog, FakeStdout }

test "the demo lists its blocks, and covers them without blocking a partner" {
  var stdout = FakeStdout.new()
  code = with Console = edit stdout, Log = FakeLog.new() { main() }
  expect code == 0
  lines = stdout.out.utf8_lossy().lines().map(line => "{line}")
  expect lines == [
    "116 addresses: 192.0.2.0/26 192.0.2.64/27 198.51.100.3/32 198.51.100.4/30 198.51.100.8/30 "
      + "198.51.100.12/31 198.51.100.14/32 203.0.113.8/29",
    "Sparing the partners takes at least 4 rules.",
    "6 rules add 1: 192.0.2.0/26 192.0.2.64/27 198.51.100.3/32 198.51.100.4/30 198.51.100.8/29 "
      + "203.0.113.8/29",
    "4 rules add 4: 192.0.2.0/26 192.0.2.64/27 198.51.100.0/28 203.0.113.8/29",
    "Adding at most 3 takes 6 rules, which add 1.",
  ]
}
