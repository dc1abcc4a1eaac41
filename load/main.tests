import system { FakeDisk, FakeEnv, FakeLog, FakeStdout }

with Console = FakeStdout.new(),
  Log = FakeLog.new(),
  Fs, Disk, FileInfo, FileControl = FakeDisk.new()

fn run(take arguments: List<Text>) -> u8 {
  with Env = FakeEnv { arguments, trusts_arguments: true } { main() }
}

test "a negative number of places gets the usage, as a word does, and makes no file" {
  expect run(["make", "driving", each("abc", "-5"), "times"]) == 1
  expect Log.lines.size == 1 and Log.lines[0].contains(usage)
  expect not Fs.files.has("times")
}

type Power = Int where 0 <= it <= 62

// The counts in between are left out, since they're right but would take hours or all the memory.
test "a number of places makes its table, unless no table could have it" (
  kind: Kind,
  power: Power,
  is_negative: Bool,
) {
  count = if is_negative { -(1 << power) } else { (1 << power) - 1 }
  if count > 31 and Size.of(i128(count) * count * 4) is not none { return }

  code = run(["make", kind.name, "{count}", "times"])
  if 0 <= count <= 31 {
    expect code == 0 and io.read("times").size == count * count * 4
  } else {
    expect code == 1 and Log.lines[0].contains(usage) and not Fs.files.has("times")
  }
}

test "any bytes are shrunk if they're a table, and otherwise refused" (bytes: List<u8>) {
  io.save("times", bytes)
  size = (bytes.size / 4).isqrt()
  is_table = bytes.size == size * size * 4
    and List
      .filled_by(size, place => bytes.load_le32(place * (size + 1) * 4))
      .all(own_time => own_time <= tolerance)

  expect run([each("shrink", "shrink_small"), "times", "file"]) == if is_table { 0 } else { 1 }
  expect Fs.files.has("file") == is_table
}

test "a table of no places goes through each stage, and has no journeys to time" {
  expect run(["make", "driving", "0", "times"]) == 0 and run(["shrink", "times", "file"]) == 0
  expect run(["ask", "file"]) == 0
}
