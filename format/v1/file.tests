import ../bits { Writer }
import ../envelope { checksum_size, with_checksum }
import ../forging { resealed }

// This has 52 places, a tolerance of 12, and returns that take about as long as the way there.
const sample: [u8] = embed "samples/driving.hubt"

fn sample_file() -> List<u8> { copy sample }

test "the sample has hubs, a gap, and both shared and separate records" {
  file = open(sample_file())
  mirrored = List.filled_by(16, tile => tile / 4 > tile % 4 and file.record(tile / 4, tile % 4).1)
  expect not file.hubs.is_empty() and file.time(3, 40) is none
  expect 0 < mirrored.count(is_mirrored => is_mirrored) < 6
}

// Apps keep old files, so this is put together by hand from the descriptions of the format.
test "a file of version 1 is read as the format says" {
  var out = Writer.new()
  fields = [
    // The header has "HUBT", version 1, 3 places, a tolerance of 10, 1 hub and two widths.
    [0x54425548, 32],
    [1, 8],
    [3, 32],
    [10, 32],
    [1, 8],
    [9, 6],
    [1, 6],
    // The order.
    [2, 2],
    [0, 2],
    [1, 2],
    [2, 2],  // Place 2 is the hub.
    // Legs have 4 bits, in units of 5 seconds.
    [4, 6],
    [0, 1],
    // To the hub, they're 0, 3 and 9.
    [0, 32],
    [0, 32],
    [0x0930, 32],
    [0, 32],
    // From it, they're 0, 4 and 8.
    [0, 32],
    [0, 32],
    [0x0840, 32],
    [0, 32],
    [0, 1],  // The index.
    // The record has one route, two planes and gaps.
    [1, 3],
    [2, 3],
    [1, 1],
    [0, 1],
    [1, 1],
    [300, 9],
    // The third row has a width of 2.
    [0b000, 16],
    [0b100, 16],
    [0b11_10, 32],  // Its first journey is 2 steps of 21 seconds quicker, and its second is a gap.
  ]

  for [value, width] in fields { out.put(value, width) }
  file = open(with_checksum(out.finish()))
  expect file.tolerance == 10 and file.hubs == [2]
  expect file.times_from(0, 3600) == [0, 355, 315]
  expect file.times_from(1, 3600) == [promise.unreachable, 0, 303]
  expect file.times_from(2, 3600) == [320, 340, 0]
}

test "a file may have 255 hubs, bases of 33 bits and entries of 56" {
  var out = envelope.start(1)
  for [value, width] in [[2, 32], [0, 32], [255, 8], [33, 6], [56, 6]] { out.put(value, width) }
  for place in [0, 1] { out.put(place, 1) }
  for _ in 0..255 { out.put(1, 1) }

  // Legs have 3 bits, and are the same both ways. Only the last hub's have any length.
  out.put(3, 6)
  out.put(1, 1)
  for _ in 0..255 { out.put(0, 16 * 3) }
  out.put(0b100_011, 16 * 3)

  // The index has one entry, and its record one route.
  for [value, width] in [[0, 56], [1, 8], [255, 8], [4_000_000_000, 33]] { out.put(value, width) }
  file = open(with_checksum(out.finish()))
  expect file.hubs.size == 255 and file.time(0, 1) == 4_000_000_007
}

test "a failure says what's wrong with the file" {
  var bytes = sample_file()
  expect open(copy "from,to,seconds".bytes) fails :wrong_format
  expect open(bytes + [0]) fails :damaged
  bytes[4] = 2
  expect open(bytes) fails :unknown_version(2)
}

test "a file with any bit flipped is refused" {
  bytes = sample_file()
  for bit in 0..bytes.size * 8 {
    var changed = bytes
    changed[bit / 8] ^= u8(1) << (bit % 8)
    expect open(changed) fails _
  }
}

test "a file that's cut short is refused, even with a good checksum" {
  bytes = sample_file()
  for size in 0..bytes.size {
    expect open(copy bytes[..size]) fails _
    if size >= checksum_size { expect open(resealed(bytes[..size])) fails _ }
  }
}

// A forged file may say anything, but it has to agree with itself, and mustn't cause a panic.
fn try_forgery(take bytes: List<u8>, starts: [Int]) {
  file = open(resealed(bytes)) catch _ { return }
  for start in starts {
    if start >= file.place_count() { continue }
    for end, seconds in file.times_from(start, promise.unreachable) {
      expect (file.time(start, end) else promise.unreachable) == seconds
    }
  }
}

test "a file that's forged at any one bit is safe to read" {
  set_time_limit(120s)
  bytes = sample_file()
  for bit in 0..(bytes.size - checksum_size) * 8 {
    var changed = bytes
    changed[bit / 8] ^= u8(1) << (bit % 8)
    try_forgery(changed, [bit % 52])
  }
}

test "a file that's forged in many places is safe to read" (changes: List<(u16, u8)>) {
  var bytes = sample_file()
  for (at, byte) in changes { bytes[Int(at) % bytes.size] = byte }
  try_forgery(bytes, List.filled_by(52, place => place))
}

test "a header can't make a small file take much memory" {
  var bytes = sample_file()
  bytes.store_le32(5, 0xFFFF_FFFF)
  expect open(resealed(bytes)) fails :damaged
}
