import random

// In this order, each time is 1,000 seconds, plus `extra`.
fn network_for(hub: Hub, tolerance: u32, extra: fn(Int, Int) -> u32) -> Network {
  times = List.filled_by(32 * 32, i => extra(i / 32, i % 32).saturating_add(1000))
  order = List.filled_by(32, place => place)
  Network.new(Grid.new(times, order), [hub], tolerance, 4)
}

const last_place = Hub { place: 31, whole_group: none }

test "legs count from the quickest, to the nearest unit" {
  found =
    network_for(last_place, 30, (start, _) => [u32(0), 5, 6, unreachable, 300][start % 5]).legs
  expect found.to_hubs[0][..6] == [0, 1, 2, 0, 75, 0]
  expect found.unit == 4 and not found.is_wide and not found.is_shared()
}

test "long legs get a longer unit, or two bytes if the tolerance is too small for that" {
  (tolerance, unit, is_wide) = each((u32(30), 12, false), (u32(22), 4, true))
  found = network_for(last_place, tolerance, (start, _) => u32(start % 16 * 200)).legs
  expect found.unit == unit and found.is_wide == is_wide
  expect found.to_hubs[0][15] == u16(3000 / unit)
}

test "a hub that stands for its group evens out the waits" {
  hub = Hub { place: 31, whole_group: 1 }
  found = network_for(hub, 30, (start, end) => u32((start + end) % 2 * 120)).legs
  expect found.to_hubs[0] == [0; side] and found.is_shared()
}

test "legs are shared despite a few groups, unless their digits would take more room" {
  (unlike_groups, seconds, is_shared) = each((1, 9000, true), (6, 20, true), (6, 9000, false))
  outward = List.filled(300 * 64, [F32(0); side])
  var back = copy outward
  for edit spread in back[..unlike_groups * 64] { spread[5] = F32(seconds) }
  expect are_worth_sharing(outward, back, 300, 64, 30) == is_shared
}

test "a tile that a hub explains needs no record" {
  var rng = random.new(1)
  (ways_in, ways_out) = (rng.bytes(32), rng.bytes(32))
  times = List.filled_by(32 * 32, i => u32(ways_in[i / 32]) + u32(ways_out[i % 32]))
  order = List.filled_by(32, place => place)
  grid = Grid.new(times, order)
  network = Network.new(grid, [Hub { place: 30, whole_group: none }], 0, 1)
  sheet = grid.sheet(0, 1)
  targets = Targets { quicker: sheet, slower: sheet, own_cells: [0; side] }
  for (hub_count, has_record) in [(0, true), (1, false)] {
    var tiler = Tiler.new(network, hub_count)
    found = try tiler.tile(targets, Between { rows: 0, columns: 1 })
    expect (found.record_size() > 0) == has_record and tiler.records.size == found.record_size()
  }
}
