import system { FakeDisk, FakeEnv, FakeLog, FakeStdout }

with Console = FakeStdout.new(),
  Log = FakeLog.new(),
  Fs, Disk, FileInfo, FileControl = FakeDisk.new()

fn run(take arguments: List<Text>) -> u8 {
  with Env = FakeEnv { arguments, trusts_arguments: true } { main() }
}

test "a negative number of places gets the usage, as a word does, and makes no file" {
  expect run(["make", "driving", each("abc", "-5"), "times"]) == 1
  expect Log.lines.size == 1 and Log.lines[0].contains(usage)
  expect not Fs.files.has("times")
}
