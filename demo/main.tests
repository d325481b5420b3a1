import system { FakeLog, FakeStdout }

test "the demo ends near the strongest recipe" {
  var stdout = FakeStdout.new()
  code = with Console = edit stdout, Log = FakeLog.new() { main() }
  expect code == 0

  printed = stdout.out.utf8_lossy()
  [.., best, last] = printed.lines() else panic("the demo prints at least two lines")
  expect best.words().get(2)?.to_int() is some(strength) and strength >= 380
  expect last.ends_with("of 80 samples melted")
}
