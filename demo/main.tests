import system { FakeLog, FakeStdout }

test "the demo reads its timer, and loads a delay" {
  var stdout = FakeStdout.new()
  code = with Console = edit stdout, Log = FakeLog.new() { main() }
  expect code == 0
  expect stdout.out.utf8_lossy().lines() == [
    "The timer wraps after 4294967295 ticks.",
    "0x5921e82a is tick 1000.",
    "0x02c054e3 is 250000 ticks later.",
    "Load 0xed18f1f5, and 48000 ticks later it reads 0.",
    "A bad read: the counter never reaches the state 0xffffffff.",
    "A stricter plan: meeting work_limit takes an allowance of 48256 bytes.",
  ]
}
