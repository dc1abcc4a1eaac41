// A shrunken table of version 1, which small files use. It's packed tighter than version 2, and is
// slower to read.
//
// The places are put in an order, and each 16 in a row are a group. There's a
// tile for the journeys from each group to each group. Everything is packed by bits:
//
//   header    "HUBT", the version (8 bits), the number of places (32), the tolerance (32), the
//             number of hubs (8), and the widths of a route's base (6) and of an index entry (6)
//   order     the number of the place at each position
//   hubs      the number of the place that each hub is, from hub 1
//   legs      for each group, see legs.stet
//   index     for each tile, row by row, a bit that's set if it shares the record of its mirror
//             image, with rows and columns swapped, and then where that starts among the records
//   records   see tile.stet, and then zeros to fill a byte
//   checksum  the CRC-64 of all the bytes before it

must not panic

import ../bits { Width }
import ../envelope { Unreadable }
import ./legs { Runs, Unit }
import ../promise
import ./tile { Correction, Layout, Member, Record, side }

pub const version = 1

pub fn group_count(place_count: Int) -> Int { place_count.ceil_div(side) }

// A step is as long as a window, so that no correction can jump over one.
pub fn full_step(tolerance: u32) -> promise.Step { 2 * Int(tolerance) + 1 }

// The tiles stay packed in `bytes`. Only what's small is unpacked beside them.
pub type File {
  bytes: List<u8>,
  pub readonly tolerance: u32,
  pub readonly hubs: List<Size>,
  layout: Layout,
  unit: Unit,
  legs: List<legs.Stored>,
  order: List<u32>,
  // Where each place is in the order.
  positions: List<u32>,
  index: Index,
}
  claim @order.size == @positions.size and envelope.are_inverse(@order, @positions)
  claim @legs.size == @order.size.ceil_div(side) and @order.size < 1 << 32
  claim every stored in @legs { stored.is_readable(@bytes, @layout.hub_count, @unit) }
  claim every number in 0..@legs.size * @legs.size { @index.is_sound(@bytes, number, @layout) }

data Index { at: Int, entry_width: Width, records_at: Int }

spec fn Index.entry(self, bytes: [u8], number: Int) -> Int {
  bits.field_at(bytes, @at + number * @entry_width, @entry_width)
}

spec fn Index.is_sound(self, bytes: [u8], number: Int, layout: Layout) -> Bool {
  opaque

  record_at = @records_at + (@entry(bytes, number) >> 1)
  @at >= 0
    and bytes.size <= 1 << 48
    and bits.reaches(bytes, @at + number * @entry_width)
    and tile.has_head(bytes, record_at)
    and Record.at(bytes, record_at, layout).is_readable(layout.hub_count)
}

// Checks all that a lookup will rely on, since anyone can give a forged file a good checksum.
pub fn open(take bytes: List<u8>) -> File fails Unreadable {
  claim if succeeds { envelope.is_sealed(old bytes, version) }
  claim never panics
  claim terminates

  var input = envelope.open(bytes, version)
  place_count = input.next(32)
  tolerance = u32(input.next(32))
  hub_count = input.next(8)
  base_width = input.next_within(6, 0, tile.max_base_width)
  entry_width = input.next_within(6, Int(place_count > 0), bits.max_width)
  layout = Layout { hub_count, base_width, step: full_step(tolerance) }

  (order, positions) = input.next_order(place_count)
  hubs = input.next_places(hub_count, place_count)

  unit = legs.unit_for(tolerance)
  var all_legs = List<legs.Stored>()
  for group in 0..group_count(place_count) {
    invariant all_legs.size == group and input.at <= input.end and input.end == (bytes.size - 8) * 8

    stored = legs.Stored.at(bytes, input.at, input.end, hub_count, unit) else fail :damaged
    _ = input.skip(stored.end - input.at, 1)
    all_legs.push(stored)
  }

  tile_count = all_legs.size * all_legs.size
  index_at = input.skip(tile_count, entry_width)
  index = Index { at: index_at, entry_width, records_at: input.at }
  for number in 0..tile_count {
    invariant every done in 0..number { index.is_sound(bytes, done, layout) }

    prove 0 <= number * entry_width <= tile_count * entry_width
    entry = bits.read(bytes, index_at + number * entry_width, entry_width)
    if not tile.is_sound(bytes, index.records_at + (entry >> 1), input.end, layout) {
      fail :damaged
    }
  }

  File { bytes, tolerance, hubs, layout, unit, legs: all_legs, order, positions, index }
}

pub fn File.place_count(self) -> Size { @positions.size }

pub fn File.places_in_order(self) -> [u32] { @order }

// The seconds that a journey takes, or `unreachable`. A lookup and a row are both proved to give
// this.
pub spec fn File.answer(self, start: Size, end: Size) -> u32 {
  opaque

  require start < @place_count(), end < @place_count()
  claim if start == end { result == 0 }

  (row, column) = (@positions[start], @positions[end])
  if start == end {
    0
  } else {
    @answer_in(row / side, row % side, column / side, column % side)
  }
}

spec fn File.answer_in(
  self,
  row_group: Size,
  row: Member,
  column_group: Size,
  column: Member,
) -> u32 {
  opaque

  require row_group < @legs.size, column_group < @legs.size

  (record, is_mirrored) = @record(row_group, column_group)
  (near, far) = (@legs[row_group], @legs[column_group])
  if is_mirrored {
    ends = Ends { one: near.from_hubs, one_member: row, other: far.to_hubs, other_member: column }
    corrected(@quickest_of(record, ends, record.route_count), record.correction_for(column, row))
  } else {
    ends = Ends { one: near.to_hubs, one_member: row, other: far.from_hubs, other_member: column }
    corrected(@quickest_of(record, ends, record.route_count), record.correction_for(row, column))
  }
}

// The legs at a journey's two ends.
data Ends { one: Runs, one_member: Member, other: Runs, other_member: Member }

// The quickest of a record's first `count` routes.
spec fn File.quickest_of(self, record: Record, ends: Ends, count: Int) -> Int {
  decreases count
  claim 0 <= result <= Int.max_value()

  if count <= 0 { return Int.max_value() }
  route = record.route_at(count - 1)
  one = ends.one.seconds(@bytes, route.hub, ends.one_member, @unit)
  other = ends.other.seconds(@bytes, route.hub, ends.other_member, @unit)
  min(@quickest_of(record, ends, count - 1), route.base + one + other)
}

inline fn corrected(quickest: Int, correction: Correction?) -> u32 {
  proved require quickest >= 0
  claim never panics

  promise.to_seconds(quickest - (correction else return promise.unreachable))
}

pub fn File.time(self, start: Size, end: Size) -> u32? {
  require start < @place_count(), end < @place_count()
  claim result == promise.as_optional(@answer(start, end))
  claim never panics

  if start == end { return 0 }
  (from, to) = (Int(@positions[start]), Int(@positions[end]))
  (record, is_mirrored) = @record(from / side, to / side)
  (row, column) = if is_mirrored { (to, from) } else { (from, to) }
  correction = try record.correction(row % side, column % side)

  (one, other) = @sides(from / side, to / side, is_mirrored)
  spec ends = Ends { one, one_member: from % side, other, other_member: to % side }
  var quickest = Int.max_value()
  for index in 0..record.route_count {
    invariant quickest == @quickest_of(record, ends, index)

    route = record.route(index)
    quickest = min(
      quickest,
      route.base + @leg(one, route.hub, from % side) + @leg(other, route.hub, to % side),
    )
  }

  promise.to_seconds(quickest - correction)
}

// Returns the time to each place, or `unreachable`. That may also stand for a time over `limit`.
pub simd fn File.times_from(self, start: Size, limit: u32) -> List<u32> {
  require start < @place_count()
  claim result.size == @place_count()
  claim every end, seconds in result { promise.stands_for(seconds, @answer(start, end), limit) }
  claim never panics

  var times = List.filled(@place_count(), promise.unreachable)
  position = Int(@positions[start])
  (own_group, member) = (position / side, position % side)
  for group in 0..@legs.size {
    answers = @answers(own_group, member, group, limit) else continue
    for other, place in @order[group * side..].first_items(side) {
      invariant @is_filled_to(times, own_group, member, limit, group * side + other)

      times[place] = answers[other]
    }
  }

  times[start] = 0
  times
}

// Whether a row has its times for the positions before `end`, and no others yet.
spec fn File.is_filled_to(
  self,
  times: [u32],
  group: Size,
  member: Member,
  limit: u32,
  end: Int,
) -> Bool {
  require group < @legs.size

  times.size == @positions.size and every place, position in @positions {
    if position < end {
      promise.stands_for(
        times[place],
        @answer_in(group, member, position / side, position % side),
        limit,
      )
    } else {
      times[place] == promise.unreachable
    }
  }
}

// Returns the times from a member of one group to each of another's, or none if all are over
// `limit`.
inline fn File.answers(
  self,
  own_group: Size,
  member: Member,
  group: Size,
  limit: u32,
) -> [u32; side]? {
  proved require own_group < @legs.size, group < @legs.size
  claim every other in 0..side {
    if result is some(found) {
      found[other] == @answer_in(own_group, member, group, other)
    } else {
      promise.stands_for(promise.unreachable, @answer_in(own_group, member, group, other), limit)
    }
  }

  claim never panics

  (record, is_mirrored) = @record(own_group, group)
  if record.route_count == 0 { return none }

  (own_side, far_side) = @sides(own_group, group, is_mirrored)
  spec ends = Ends { one: own_side, one_member: member, other: far_side, other_member: 0 }
  var routes = [tile.Route { hub: 0, base: 0 }; tile.max_routes], soonest = Int.max_value()
  for index in 0..record.route_count {
    invariant soonest >= 0
      and every other in 0..side { soonest <= @quickest_of(record, ends.to(other), index) }
    invariant every done in 0..index {
      routes[done].hub == record.route_at(done).hub
        and routes[done].base
          == record.route_at(done).base
            + own_side.seconds(@bytes, record.route_at(done).hub, member, @unit)
    }

    var route = record.route(index)
    route.base += @leg(own_side, route.hub, member)
    routes[index] = route
    soonest = min(soonest, route.base)
  }

  most_off = record.correction_limit()
  if promise.to_seconds(soonest - most_off) > limit {
    // No route is quicker than `soonest`, and no correction takes off more.
    prove every other in 0..side { @answer_in(own_group, member, group, other) > limit } by {
      prove soonest <= @quickest_of(record, ends.to(other), record.route_count)
      prove (record.correction_for(member, other) else 0) <= most_off
      prove (record.correction_for(other, member) else 0) <= most_off
    }

    return none
  }

  var quickest = [Int.max_value(); side]
  for index, route in routes[..record.route_count] {
    invariant every k in 0..side { quickest[k] == @quickest_of(record, ends.to(k), index) }

    for other in 0..side {
      quickest[other] = min(quickest[other], route.base + @leg(far_side, route.hub, other))
    }
  }

  corrections = if is_mirrored {
    record.corrections_in_column(member)
  } else {
    record.corrections_in_row(member)
  }

  var answers = [promise.unreachable; side]
  for other in 0..side {
    invariant every k in 0..other { answers[k] == @answer_in(own_group, member, group, k) }

    answers[other] = corrected(quickest[other], corrections[other])
  }

  answers
}

spec fn Ends.to(self, other_member: Member) -> Ends { Ends { ..self, other_member } }

// Returns the legs of a journey's start and of its end. In a mirrored record, the start is at the
// end of each route.
inline fn File.sides(self, start_group: Size, end_group: Size, is_mirrored: Bool) -> (Runs, Runs) {
  (near, far) = (@legs[start_group], @legs[end_group])
  if is_mirrored { (near.from_hubs, far.to_hubs) } else { (near.to_hubs, far.from_hubs) }
}

inline fn File.leg(self, runs: Runs, hub: Int, member: Member) -> Int {
  proved require runs.are_readable(@bytes, @layout.hub_count, @unit), 0 <= hub <= @layout.hub_count

  runs.leg(@bytes, hub, member, @unit, proof_only(@layout.hub_count))
}

// Returns the record for a tile, and whether its rows and columns are swapped.
inline fn File.record(self, row_group: Size, column_group: Size) -> (Record, Bool) {
  proved require row_group < @legs.size, column_group < @legs.size
  claim result.0.is_readable(@layout.hub_count)
  claim never panics

  number = row_group * @legs.size + column_group
  prove @index.is_sound(@bytes, number, @layout)
  entry = bits.read(@bytes, @index.at + number * @index.entry_width, @index.entry_width)
  (Record.at(@bytes, @index.records_at + (entry >> 1), @layout), entry & 1 == 1)
}
