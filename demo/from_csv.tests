import system { FakeDisk, FakeLog, FakeStdout }

with Fs, Disk, FileInfo, FileControl = FakeDisk.new()

test "the demo publishes its rows as a file, and answers by code" {
  var stdout = FakeStdout.new()
  code = with Console = edit stdout, Log = FakeLog.new() { main() }
  expect code == 0 and Fs.files.has("town.hubt")
  printed = stdout.out.utf8_lossy()
  expect printed.contains("Dock to Mill takes about") and printed.contains("Dock is 0 s away")
  expect printed.contains("there's no way from Zoo to Dock\nthere's no Moon here")
}
