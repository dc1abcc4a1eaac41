// A shrunken table of version 1, which is still read but no longer written.
//
// The places are put in an order, and each 16 in a row are a group. There's a
// tile for the journeys from each group to each group. Everything is packed by bits:
//
//   header    "HUBT", the version (8 bits), the number of places (32), the tolerance (32), the
//             number of hubs (8), and the widths of a route's base (6) and of an index entry (6)
//   order     the number of the place at each position
//   hubs      the number of the place that each hub is, from hub 1
//   legs      for each group, see legs.stet
//   index     for each tile, row by row, a bit that's set if it shares the record of its mirror
//             image, with rows and columns swapped, and then where that starts among the records
//   records   see tile.stet, and then zeros to fill a byte
//   checksum  the CRC-64 of all the bytes before it

import ../bits { Width }
import ../envelope { Unreadable }
import ./legs
import ../promise
import ./tile { Layout, Record, side }

pub const version = 1

// A time with its tolerance fits in this many bits, and so does a route's base.
const max_base_width = 33

fn group_count(place_count: Int) -> Int { place_count.ceil_div(side) }

// A step is as long as a window, so that no correction can jump over one.
fn full_step(tolerance: u32) -> promise.Step { 2 * Int(tolerance) + 1 }

// The tiles stay packed in `bytes`. Only what's small is unpacked beside them.
pub type File {
  bytes: List<u8>,
  pub readonly tolerance: u32,
  pub readonly hubs: List<Size>,
  layout: Layout,
  unit: Int,
  legs: List<legs.Stored>,
  order: List<u32>,
  // Where each place is in the order.
  positions: List<u32>,
  index_at: Int,
  entry_width: Width,
  records_at: Int,
}

// Checks all that a lookup will rely on, since anyone can give a forged file a good checksum.
pub fn open(take bytes: List<u8>) -> File fails Unreadable {
  var input = envelope.open(bytes, version)
  place_count = input.next(32)
  tolerance = u32(input.next(32))
  hub_count = input.next(8)
  base_width = input.next_within(6, 0, max_base_width)
  entry_width = input.next_within(6, Int(place_count > 0), bits.max_width)
  layout = Layout { hub_count, base_width, step: full_step(tolerance) }

  (order, positions) = input.next_order(place_count)
  hubs = input.next_places(hub_count, place_count)

  unit = legs.unit_for(tolerance)
  var all_legs = List<legs.Stored>()
  for _ in 0..group_count(place_count) {
    stored = legs.Stored.at(bytes, input.at, input.end, hub_count, unit) else fail :damaged
    _ = input.skip(stored.end - input.at, 1)
    all_legs.push(stored)
  }

  tile_count = group_count(place_count).pow(2)
  index_at = input.skip(tile_count, entry_width)
  records_at = input.at
  for number in 0..tile_count {
    entry = bits.read(bytes, index_at + number * entry_width, entry_width)
    if not tile.is_sound(bytes, records_at + (entry >> 1), input.end, layout) { fail :damaged }
  }

  File {
    bytes,
    tolerance,
    hubs,
    layout,
    unit,
    legs: all_legs,
    order,
    positions,
    index_at,
    entry_width,
    records_at,
  }
}

pub fn File.place_count(self) -> Size { @positions.size }

pub fn File.places_in_order(self) -> [u32] { @order }

pub fn File.time(self, start: Size, end: Size) -> u32? {
  require start < @place_count(), end < @place_count()
  claim if start == end { result == 0 }

  if start == end { return 0 }
  var row = Int(@positions[start]), column = Int(@positions[end])
  (record, is_mirrored) = @record(row / side, column / side)
  if is_mirrored { (row, column) = (column, row) }
  correction = try record.correction(row % side, column % side)

  var quickest = Int.max_value()
  for index in 0..record.route_count {
    route = record.route(index)
    to_hub = @legs[row / side].to_hubs.leg(@bytes, route.hub, row % side)
    from_hub = @legs[column / side].from_hubs.leg(@bytes, route.hub, column % side)
    quickest = min(quickest, route.base + (to_hub + from_hub) * @unit)
  }

  promise.to_seconds(quickest - correction)
}

// Returns the time to each place, or `unreachable`. That may also stand for a time over `limit`.
pub simd fn File.times_from(self, start: Size, limit: u32) -> List<u32> {
  require start < @place_count()
  claim result.size == @place_count()

  var times = List.filled(@place_count(), promise.unreachable)
  position = Int(@positions[start])
  (own_group, member) = (position / side, position % side)
  for group, far_legs in @legs {
    (record, is_mirrored) = @record(own_group, group)
    if record.route_count == 0 { continue }

    // In a mirrored record, this place is at the end of each route.
    own_side = if is_mirrored { @legs[own_group].from_hubs } else { @legs[own_group].to_hubs }
    far_side = if is_mirrored { far_legs.to_hubs } else { far_legs.from_hubs }

    var routes = [tile.Route { hub: 0, base: 0 }; tile.max_routes], soonest = Int.max_value()
    for index, edit route in routes[..record.route_count] {
      route = record.route(index)
      route.base += own_side.leg(@bytes, route.hub, member) * @unit
      soonest = min(soonest, route.base)
    }

    if promise.to_seconds(soonest - record.correction_limit()) > limit { continue }

    var quickest = [Int.max_value(); side]
    for route in routes[..record.route_count] {
      far_side.each_leg(@bytes, route.hub, (other, leg) => {
        quickest[other] = min(quickest[other], route.base + leg * @unit)
      })
    }

    var answers = [promise.unreachable; side]
    if is_mirrored {
      record.each_in_column(member, (row, less) => {
        answers[row] = promise.to_seconds(quickest[row] - less)
      })
    } else {
      record.each_in_row(member, (column, less) => {
        answers[column] = promise.to_seconds(quickest[column] - less)
      })
    }

    for other, place in @order[group * side..].first_items(side) { times[place] = answers[other] }
  }

  times[start] = 0
  times
}

// Returns the record for a tile, and whether its rows and columns are swapped.
inline fn File.record(self, row_group: Int, column_group: Int) -> (Record, Bool) {
  number = row_group * group_count(@place_count()) + column_group
  entry = bits.read(@bytes, @index_at + number * @entry_width, @entry_width)
  (Record.at(@bytes, @records_at + (entry >> 1), @layout), entry & 1 == 1)
}
