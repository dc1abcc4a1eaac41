import crc
import random
import ../forging { resealed }
import ./legs { Legs }
import ./tile { Routes, Tile }
import ./writer { Contents, Strip, write }

// Apps keep old files, so this is put together by hand from the descriptions of the format.
fn three_places() -> List<u8> {
  var out = envelope.start(2)

  // The header has 3 places, a tolerance of 10, a unit of 5, 2 hubs, and blocks of 4 bytes.
  for [value, width] in [[3, 32], [10, 32], [5, 16], [2, 8], [0, 1], [0, 1], [2, 6]] {
    out.put(value, width)
  }

  for place in [2, 0, 1] { out.put(place, 2) }
  for hub in [2, 1] { out.put(hub, 2) }
  out.put(16, 16)
  var bytes = out.finish()
  bytes.grow_to(32, 0)

  // These are the legs to each hub, and then from each.
  for run in [[u8(0), 3, 9], [9, 6, 0], [0, 4, 8], [8, 4, 0]] {
    bytes.extend(run)
    bytes.grow_by(13, 0)
  }

  // The tile has four levels and gaps. Its routes take 60 units and 62.
  bytes.extend([3 * 8 + 4, 0, 1, 0, 0, 60, 0, 2])

  // The third row's first journey is 2 steps of 21 seconds slower, and its second is a gap.
  var record = List.filled(64, u8(0))
  record.store_le16(8, 0b10_11 << 12)
  envelope.with_checksum(bytes + record)
}

fn all_answers(file: File) -> List<u32> {
  size = file.place_count()
  List.filled_by(size * size, i => file.time(i / size, i % size) else promise.unreachable)
}

test "a file of version 2 is read as the format says" {
  file = open(three_places())
  expect file.tolerance == 10 and file.hubs == [2, 1]
  expect all_answers(file) == [0, 340, 315, promise.unreachable, 0, 387, 320, 340, 0]
}

// The writer shares the reader's limits, so only numbers that are spelled out can hold them still.
test "a file may have 64 hubs, a unit of 4,096 seconds and blocks of a megabyte" {
  var out = envelope.start(2)
  header = [[2, 32], [0, 32], [4096, 16], [64, 8], [0, 1], [1, 1], [20, 6]]
  for [value, width] in header { out.put(value, width) }
  for place in [0, 1] { out.put(place, 1) }
  for _ in 0..64 { out.put(1, 1) }
  out.put(1, 16)
  var bytes = out.finish()

  // Only the last hub has legs, and the one tile goes by it, with a base of 10 units.
  bytes.grow_to(32 + 63 * 16, 0)
  bytes.extend([3, 4])
  bytes.grow_by(14, 0)
  bytes.extend([8, 63, 63, 0, 0, 10, 0, 0])
  bytes.grow_by(1 << 20, 0)
  bytes.put_le64(crc.crc64(0, bytes))

  file = open(bytes)
  expect file.hubs.size == 64 and file.time(0, 1) == 17 * 4096
}

// Returns a file of 250 places and 3 hubs, with a tile of each kind that has up to `shape_count`
// shapes, and random legs, routes and records. Its layout is spelled out here, so that it stays as
// it is when the writer changes.
fn all_kinds(tolerance: u32, shape_count: Int, is_wide: Bool) -> List<u8> {
  var rng = random.new(shape_count)
  record_sizes = [0, 32, 52, 64, 76, 84, 92, 96, 104, 112, 128]
  var index = List<u8>(), records = List<u8>(), block_counts = List<Int>()
  for row in 0..16 {
    var block = 0
    for column in 0..16 {
      number = row * 16 + column
      kind = if 248 <= number <= 250 { number } else { number % (shape_count * 8) }
      index.extend([u8(kind), u8(rng.below(3)), u8(rng.below(3))])
      index.put_le16(u16(if kind < 8 { rng.below(1 << 16) } else { block }))
      index.put_le16(u16.wrap(rng.below(2000) - 500))
      index.append(rng.bytes(1 + Int(is_wide)))
      size = match kind {
        248 | 250 => 0
        249 => 1024
        else => record_sizes.get(kind / 8) else ((kind / 8 - 6) * 32)
      }

      records.append(rng.bytes(size.round_up(8)))
      block += size.ceil_div(8)
    }

    block_counts.push(block)
  }

  var out = envelope.start(2)
  header = [[250, 32], [Int(tolerance), 32], [7, 16], [3, 8], [Int(is_wide), 1], [0, 1], [3, 6]]
  for [value, width] in header { out.put(value, width) }
  for position in 0..250 { out.put(position * 7 % 250, 8) }
  for hub in [5, 60, 200] { out.put(hub, 8) }
  for count in block_counts { out.put(count, 16) }
  var bytes = out.finish()
  bytes.grow_to(bytes.size.round_up(16), 0)
  all_legs = rng.bytes(2 * 16 * 3 * 16 * (1 + Int(is_wide)))
  envelope.with_checksum(bytes + all_legs + index + records)
}

fn checksum_of_all_kinds(tolerance: u32, shape_count: Int, is_wide: Bool) -> u32 {
  var answers = List<u8>()
  answers.put_le32s(all_answers(open(all_kinds(tolerance, shape_count, is_wide))), time => time)
  crc.crc32(0, answers)
}

// These were taken with the first package that read version 2, and must never change. The largest
// tolerance has the longest steps, and so allows only 17 shapes.
test checksum_of_all_kinds {
  0, 31, false          => 0x7d00b97e
  30, 31, false         => 0xe6d017bb
  31, 31, true          => 0x0b8e64ec
  0xFFFF_FFFF, 17, true => 0x76f151a1
}

const two_way_sample: [u8] = embed "samples/two_way.hubt"

test "the two-way sample shares tiles at every pace" {
  file = open(copy two_way_sample)
  var paces = Set<u8>()
  for start, from in file.starts {
    for end, to in file.ends {
      if file.bytes[file.starts[end].entry_at + file.ends[start].entry_at] == tile.mirrored {
        paces.add(file.bytes[from.entry_at + to.entry_at] & 3)
      }
    }
  }

  expect paces.size == 4
}

// Returns a file of 40 places with one hub, which has each kind of tile. A place's leg to the hub
// is its number in its group, and its leg back is twice that.
fn every_kind(is_wide: Bool) -> List<u8> {
  var outward = [u16(0); side], back = [u16(0); side], sheet = [[u32(0); side]; side]
  for member in 0..side {
    (outward[member], back[member]) = (u16(member), u16(2 * member))
    sheet[member][3] = u32(member % 5)
  }

  var records = List<u8>()
  digits.write(edit records, digits.shape_for(5), sheet)
  digits.write(edit records, digits.shape_for(32), sheet)
  records.put_le32s(List.filled_by(256, cell => cell), cell => u32(cell) << 24 | 0xFF_FFFF)

  routes = Routes { base: 100, lag: if is_wide { 300 } else { 0 } }
  rows: List<List<Tile>> = [
    [
      Tile { kind: 0, routes: Routes { base: -10 } },
      Tile { kind: tile.kind_for(digits.shape_for(5), true, 0), routes },
      Tile { kind: tile.kind_for(digits.shape_for(32), false, 3), routes, record_at: 76 },
    ],
    [
      Tile { kind: tile.mirrored },
      Tile { kind: tile.exact, record_at: 76 + 160 },
      Tile { kind: tile.impossible },
    ],
    [
      Tile { kind: tile.mirrored },
      Tile { kind: tile.kind_for(0, true, 0), routes, gaps: [1, 0x23] },
      Tile { kind: 0, routes },
    ],
  ]

  all_legs = Legs {
    unit: 2,
    is_wide,
    hub_count: 1,
    to_hubs: [outward].repeat(3),
    from_hubs: [back].repeat(3),
  }

  strips = rows.map(tiles => Strip { tiles, records })
  order = List.filled_by(40, place => place)
  write(Contents { tolerance: 4, order, hubs: [7], legs: all_legs, strips })
}

test "each kind of tile is read as it was written" (is_wide: Bool) {
  file = open(every_kind(is_wide))
  expect file.time(1, 2) == 0 and file.time(2, 9) == 20
  expect file.time(3, 18) == 214 + 2 * 9 and file.time(3, 20) is none
  expect file.time(3, 36) == 222 + 4 * 3
  expect file.time(18, 3) == file.time(3, 18) and file.time(36, 3) == file.time(3, 36)
  expect file.time(17, 18) == 0x12FF_FFFF and file.time(31, 30) == 0xFEFF_FFFF
  expect file.time(16, 32) is none
  expect file.time(32, 17) is none and file.time(34, 19) is none and file.time(32, 16) == 200
}

test "a strip with many records gets larger blocks" {
  var records = List<u8>()
  digits.write(edit records, digits.shape_for(3), [[2; side]; side])
  records.put_le32s(List.filled_by(256, cell => cell), cell => u32(cell))
  small = Tile { kind: tile.kind_for(digits.shape_for(3), false, 0) }
  full = [small] + List.filled(256, Tile { kind: tile.exact, record_at: 52 }) + [small]
  strips = [Strip { tiles: full, records }]
    + List.filled(257, Strip { tiles: List.filled(258, Tile { kind: 0 }), records: [] })

  no_legs = Legs { unit: 1, is_wide: false, hub_count: 0, to_hubs: [], from_hubs: [] }
  order = List.filled_by(258 * side, place => place)
  file = open(write(Contents { tolerance: 4, order, hubs: [], legs: no_legs, strips }))
  expect file.block_size == 8
  expect file.time(1, 2) == 18 and file.time(1, 257 * side) == 18
  expect file.time(1, side + 2) == 0x12 and file.time(15, 256 * side + 15) == 0xFF
  check_rows(file, [1, 20], promise.unreachable)
}

// A forged file may say anything, but it has to agree with itself, and mustn't cause a panic.
fn check_rows(file: File, starts: [Int], limit: u32) {
  for start in starts {
    if start >= file.place_count() { continue }
    for end, seconds in file.times_from(start, limit) {
      answer = file.time(start, end) else promise.unreachable
      expect seconds == answer or (answer > limit and seconds == promise.unreachable)
    }
  }
}

const every_place: List<Int> = List.filled_by(40, place => place)

test "rows agree with single journeys, in each kind of tile" {
  file = open(every_kind(each(false, true)))
  check_rows(file, every_place, each(0, 199, 200, 205, 206, 230, promise.unreachable))
}

test "a failure says what's wrong with the file" {
  var bytes = every_kind(false)
  expect open(copy "from,to,seconds".bytes) fails :wrong_format
  expect open(bytes + [0]) fails :damaged
  bytes[4] = 3
  expect open(bytes) fails :unknown_version(3)
}

test "a file with any bit flipped is refused" {
  bytes = every_kind(false)
  for bit in 0..bytes.size * 8 {
    var changed = bytes
    changed[bit / 8] ^= u8(1) << (bit % 8)
    expect open(changed) fails _
  }
}

test "a file that's cut short is refused, even with a good checksum" {
  bytes = every_kind(false)
  for size in 0..bytes.size {
    expect open(copy bytes[..size]) fails _
    if size >= envelope.checksum_size { expect open(resealed(bytes[..size])) fails _ }
  }
}

fn try_forgery(bytes: [u8], starts: [Int], limit: u32) {
  file = open(resealed(bytes)) catch _ { return }
  check_rows(file, starts, limit)
}

test "a file that's forged at any one bit is safe to read" {
  set_time_limit(120s)
  bytes = every_kind(each(false, true))
  for bit in 0..(bytes.size - envelope.checksum_size) * 8 {
    var changed = copy bytes
    changed[bit / 8] ^= u8(1) << (bit % 8)
    try_forgery(changed, [bit % 16, 16 + bit % 16, 32 + bit % 8], promise.unreachable)
  }
}

// The index ends where the 1,260 bytes of records start.
test "a file with any byte in its index is safe to read" {
  set_time_limit(120s)
  is_wide = each(false, true)
  bytes = every_kind(is_wide)
  index_end = bytes.size - envelope.checksum_size - 1260
  expect bytes[index_end - 5 * entry_size(is_wide)] == tile.exact
  for at in index_end - 9 * entry_size(is_wide)..index_end {
    for byte in 0..256 {
      var changed = copy bytes
      changed[at] = u8(byte)
      try_forgery(changed, [3, 20, 39], 220)
    }
  }
}

test "a file that's forged in many places is safe to read" (
  changes: List<(u16, u8)>,
  is_wide: Bool,
  limit: u32,
) {
  var bytes = every_kind(is_wide)
  for (at, byte) in changes { bytes[Int(at) % bytes.size] = byte }
  try_forgery(bytes, every_place, limit)
}

// Returns a file of two places, in which each number is as large as it can be.
fn largest_file(levels: Int) -> List<u8> {
  shape = digits.shape_for(levels)
  var records = List<u8>()
  digits.write(edit records, shape, [[u32(levels - 1); side]; side])
  routes = Routes { base: i16.max_value(), lag: u16.max_value() }
  runs: List<legs.Run> = [[u16.max_value(); side]]
  all_legs = Legs {
    unit: legs.max_unit,
    is_wide: true,
    hub_count: 1,
    to_hubs: runs,
    from_hubs: runs,
  }

  strip = Strip { tiles: [Tile { kind: tile.kind_for(shape, false, 0), routes }], records }
  write(Contents {
    tolerance: u32.max_value(),
    order: [0, 1],
    hubs: [0],
    legs: all_legs,
    strips: [strip],
  })
}

test "a kind whose times could overflow is refused" {
  file = open(largest_file(1024))
  expect file.time(0, 1) == u32((2 * 65535 + 32767) * 4096 + (1023 << 20))
  check_rows(file, [0, 1], promise.unreachable)
  expect open(largest_file(2048)) fails :damaged
}

test "a header can't make a small file take much memory" {
  var bytes = every_kind(false)
  bytes.store_le32(5, 0xFFFF_FFFF)
  expect open(resealed(bytes)) fails :damaged
}
