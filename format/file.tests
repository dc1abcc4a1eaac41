import ./tile { Routes, Tile }

// Apps keep old files, so this is put together by hand from the descriptions of the format.
fn three_places() -> List<u8> {
  var out = envelope.start(2)

  // The header has 3 places, a tolerance of 10, a unit of 5, 2 hubs, and blocks of 4 bytes.
  for [value, width] in [[3, 32], [10, 32], [5, 16], [2, 8], [0, 1], [0, 1], [2, 6]] {
    out.put(value, width)
  }

  for place in [2, 0, 1] { out.put(place, 2) }
  for hub in [2, 1] { out.put(hub, 2) }
  out.put(16, 16)
  var bytes = out.finish()
  bytes.grow_to(32, 0)

  // These are the legs to each hub, and then from each.
  for run in [[u8(0), 3, 9], [9, 6, 0], [0, 4, 8], [8, 4, 0]] {
    bytes.extend(run)
    bytes.grow_by(13, 0)
  }

  // The tile has four levels and gaps. Its routes take 60 units and 62.
  bytes.extend([3 * 8 + 4, 0, 2, 0, 0, 60, 0, 2])

  // The third row's first journey is 2 steps of 21 seconds slower, and its second is a gap.
  var record = List.filled(64, u8(0))
  record.store_le16(8, 0b10_11 << 12)
  envelope.with_checksum(bytes + record)
}

fn all_answers(file: File) -> List<u32> {
  size = file.place_count()
  List.filled_by(size * size, i => file.time(i / size, i % size) else promise.unreachable)
}

test "a file of version 2 is read as the format says" {
  file = open(three_places())
  expect file.tolerance == 10 and file.hubs == [2, 1]
  expect all_answers(file) == [0, 340, 315, promise.unreachable, 0, 387, 320, 340, 0]
}

// Returns a file of 40 places with one hub, which has each kind of tile. A place's leg to the hub
// is its number in its group, and its leg back is twice that.
fn every_kind(is_wide: Bool) -> List<u8> {
  var outward = [u16(0); side], back = [u16(0); side], sheet = [[u32(0); side]; side]
  for member in 0..side {
    (outward[member], back[member]) = (u16(member), u16(2 * member))
    sheet[member][3] = u32(member % 5)
  }

  var records = List<u8>()
  digits.write(edit records, digits.shape_for(5), sheet)
  digits.write(edit records, digits.shape_for(32), sheet)
  records.put_le32s(List.filled_by(256, cell => cell), cell => u32(cell) << 24 | 0xFF_FFFF)

  routes = Routes { base: 100, lag: if is_wide { 300 } else { 0 } }
  rows: List<List<Tile>> = [
    [
      Tile { kind: 0, routes: Routes { base: -10 } },
      Tile { kind: tile.kind_for(digits.shape_for(5), true, 0), routes },
      Tile { kind: tile.kind_for(digits.shape_for(32), false, 3), routes, record_at: 76 },
    ],
    [
      Tile { kind: tile.mirrored },
      Tile { kind: tile.exact, record_at: 76 + 160 },
      Tile { kind: tile.impossible },
    ],
    [
      Tile { kind: tile.mirrored },
      Tile { kind: tile.kind_for(0, true, 0), routes, gaps: [1, 0x23] },
      Tile { kind: 0, routes },
    ],
  ]

  all_legs = Legs {
    unit: 2,
    is_wide,
    hub_count: 1,
    to_hubs: [outward].repeat(3),
    from_hubs: [back].repeat(3),
  }

  strips = rows.map(tiles => Strip { tiles, records })
  order = List.filled_by(40, place => place)
  write(Contents { tolerance: 4, order, hubs: [7], legs: all_legs, strips })
}

test "each kind of tile is read as it was written" (is_wide: Bool) {
  file = open(every_kind(is_wide))
  expect file.time(1, 2) == 0 and file.time(2, 9) == 20
  expect file.time(3, 18) == 214 + 2 * 9 and file.time(3, 20) is none
  expect file.time(3, 36) == 222 + 4 * 3
  expect file.time(18, 3) == file.time(3, 18) and file.time(36, 3) == file.time(3, 36)
  expect file.time(17, 18) == 0x12FF_FFFF and file.time(31, 30) == 0xFEFF_FFFF
  expect file.time(16, 32) is none
  expect file.time(32, 17) is none and file.time(34, 19) is none and file.time(32, 16) == 200
}

test "a strip with many records gets larger blocks" {
  tiles = List.filled(300, Tile { kind: tile.exact }) + [Tile { kind: tile.kind_for(2, false, 0) }]
  expect smallest_block([Strip { tiles, records: [] }]) == (3, [300 * 128 + 7])
}
