import system { FakeLog, FakeStdout }

test "the demo shrinks its city and answers from the result" {
  set_time_limit(120s)
  var stdout = FakeStdout.new()
  code = with Console = edit stdout, Log = FakeLog.new() { main() }
  expect code == 0
  printed = stdout.out.utf8_lossy()
  expect printed.contains("7 to 7 takes 0 s.") and printed.contains("places are within an hour")
}
