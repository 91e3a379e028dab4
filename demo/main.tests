import system { FakeLog, FakeStdout }

test "all the sponsors are drawn, and the fine ring is held back" {
  var stdout = FakeStdout.new(), log = FakeLog.new()
  code = with Console = edit stdout, Log = edit log { main() }
  expect code == 0
  expect stdout.out.utf8_lossy().count("<path ") == 16
  expect log.lines == ["\"Orbit\" is held back 20% by max_height"]
}
