import system { FakeLog, FakeStdout }

test "all the sponsors are drawn, and the fine ring is held back" {
  var stdout = FakeStdout.new(), log = FakeLog.new()
  code = with Console = edit stdout, Log = edit log { main() }
  expect code == 0
  expect stdout.out.utf8_lossy().count("<path ") == 16
  expect log.lines == ["\"Orbit\" is held back 17% by max_height"]
}

test "each tier has a panel and a title, from the top down" {
  var stdout = FakeStdout.new(), log = FakeLog.new()
  _ = with Console = edit stdout, Log = edit log { main() }
  picture = stdout.out.utf8_lossy()
  expect picture.count("<rect ") == 3
  drawn = picture.split_text("</text>").map(part => part.cut_last('>').1 else "")
  expect drawn[..3] == ["Gold", "Silver", "Bronze"]
}
