// What a file says of each journey, and what `open` makes sure of. These are only for proofs, which
// show that a single lookup and a whole row both give `File.answer`.

part of file

// The seconds that a journey takes, or `unreachable`.
pub spec fn File.answer(self, start: Size, end: Size) -> u32 {
  opaque

  require start < @place_count(), end < @place_count()
  claim if start == end { result == 0 }

  if start == end { return 0 }
  if @entry_for(start, end).kind() == tile.mirrored {
    @own_answer(end, start)
  } else {
    @own_answer(start, end)
  }
}

// What a journey's own tile says of it.
spec fn File.own_answer(self, start: Size, end: Size) -> u32 {
  require start < @place_count(), end < @place_count()

  (from, to, entry) = (@starts[start], @ends[end], @entry_for(start, end))
  (record_at, cell) = (@record_at(entry, from), from.cell + to.cell)
  if entry.kind() < tile.mirrored {
    @routed_answer(entry, record_at, @route_units(entry, from.legs_at, to.legs_at), cell)
  } else if entry.kind() == tile.exact and record_at + tile.exact_size <= @bytes.size {
    @bytes.load_le32(record_at + cell * 4)
  } else {
    promise.unreachable
  }
}

spec fn File.routed_answer(self, entry: Entry, record_at: Int, units: Units, cell: Cell) -> u32 {
  opaque

  require entry.kind() < tile.mirrored

  if entry.kind() < tile.first_corrected {
    return if entry.lists_gap(u8(cell)) { promise.unreachable } else { u32(max(units * @unit, 0)) }
  }

  digit = digits.digit_at(@bytes, record_at, entry.kind() / 8, cell)
  tile.with_digit(units * @unit, digit, entry.kind(), @tolerance)
}

// A base and two legs.
type Units = Int where -(1 << 15) <= it < 5 << 15

// The quicker route between the places whose legs are at those bytes.
spec fn File.route_units(self, entry: Entry, one_at: Int, other_at: Int) -> Units {
  opaque

  first = @leg(one_at, entry.first_hub()) + @leg(other_at, entry.first_hub())
  second = @leg(one_at, entry.second_hub()) + @leg(other_at, entry.second_hub())
  min(first, second + entry.lag(@is_wide)) + entry.base()
}

// The same, if the other place's legs took no time.
spec fn File.least_units(self, entry: Entry, legs_at: Int) -> Int {
  opaque

  claim result >= entry.base()

  min(@leg(legs_at, entry.first_hub()), @leg(legs_at, entry.second_hub()) + entry.lag(@is_wide))
    + entry.base()
}

spec fn File.leg(self, legs_at: Int, hub: Int) -> Int {
  legs.leg_for(@bytes, legs_at, hub, @is_wide)
}

spec fn File.has_legs(self, legs_at: Int) -> Bool { legs_at + legs_span <= @bytes.size }

spec fn File.has_strip(self, from: Start) -> Bool {
  @has_legs(from.legs_at) and from.entry_at + @row_size + legs_span <= @bytes.size
}

// Whether an entry has routes, and a record at `record_at` that's safe to read.
spec fn File.has_routes(self, entry: Entry, record_at: Int) -> Bool {
  entry.kind() < tile.mirrored
    and @meanings[entry.kind()].is_known
    and (entry.kind() < tile.first_corrected
      or digits.has_record(@bytes, record_at, entry.kind() / 8))
}

// Whether the entry at `entry_at` has a known kind, and any record of its is inside the file.
spec fn is_sound(
  bytes: [u8],
  entry_at: Int,
  records_at: Int,
  block_size: Int,
  meanings: [Meaning; 256],
) -> Bool {
  opaque

  0 <= entry_at
    and entry_at + entry_span <= bytes.size
    and fits_in(
      Entry.at(bytes, entry_at),
      bytes.size - envelope.checksum_size - records_at,
      block_size,
      meanings,
    )
}

spec fn fits_in(entry: Entry, room: Int, block_size: Int, meanings: [Meaning; 256]) -> Bool {
  meaning = meanings[entry.kind()]
  meaning.is_known
    and (meaning.record_size == 0 or entry.block() * block_size + meaning.record_size <= room)
}

// Whether a group's places share their tiles with its first, the leader, and have the legs and the
// cells that follow the leader's.
spec fn is_group(
  order: [u32],
  group: Int,
  starts: [Start],
  ends: [End],
  from_hubs_at: Int,
  is_wide: Bool,
) -> Bool {
  opaque

  require 0 <= group < order.size / side, starts.size == ends.size

  leader = order[group * side]
  leader < starts.size
    and ends[leader].entry_at == group * entry_size(is_wide)
    and ends[leader].legs_at == from_hubs_at
    and every member in 0..side {
      follows(starts, ends, order[group * side + member], leader, member, is_wide)
    }
}

spec fn follows(
  starts: [Start],
  ends: [End],
  place: u32,
  leader: u32,
  member: Member,
  is_wide: Bool,
) -> Bool {
  opaque

  require leader < starts.size, starts.size == ends.size

  place >= starts.size
    or (starts[place].entry_at == starts[leader].entry_at
      and starts[place].records_at == starts[leader].records_at
      and starts[place].legs_at == starts[leader].legs_at + member * leg_size(is_wide)
      and starts[place].cell == member * side
      and ends[place].entry_at == ends[leader].entry_at
      and ends[place].legs_at == ends[leader].legs_at + member * leg_size(is_wide)
      and ends[place].cell == member)
}
