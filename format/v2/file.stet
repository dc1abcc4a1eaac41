// A shrunken table of version 2, which ordinary files use. It's quicker to read than version 1, and
// usually larger.
//
// The places are put in an order, and each 16 in a row are a group. There's a tile for the journeys
// from each group to each group, and a group's row of tiles is a strip. Inside the envelope
// (../envelope.stet), these are packed by bits:
//
//   header    the number of places (32 bits), the tolerance (32), the unit (16), the number of hubs
//             (8), whether legs are wide (1) and shared (1), and the power of 2 that's a block (6)
//   order     the number of the place at each position
//   hubs      the number of the place that each hub is
//   strips    the blocks that each strip's records take (16), and then zeros up to a 16th byte
//
// and these by bytes:
//
//   legs      see legs.stet
//   index     an entry for each tile, strip by strip. See tile.stet
//   records   strip by strip, each in whole blocks. See digits.stet
//
// One journey costs a miss in the cache for its entry, and another for its digit. A processor
// overlaps those of as many journeys as fit in its window of instructions, so each instruction that
// `time` saves makes it about 1% faster.

must not panic

part answers, opening, times_from, proofs/layout, proofs/lookups

import masks
import parallel
import ../envelope { Unreadable, has_every_place }
import ../promise
import ./digits { Cell, Member, side }
import ./legs { Unit, leg_size }
import ./tile { Entry, Meaning, entry_overhang, entry_size, entry_span }

pub const version = 2

// Any table has at most 2^24 groups, and a record at most 2^10 bytes.
pub const max_block_power = 20

type BlockSize = Int where 1 <= it <= 1 << max_block_power

pub fn group_count(place_count: Int) -> Int { place_count.ceil_div(side) }

// No file that fits in memory is this large, and sums of a few of these can't overflow.
type Offset = Size

// Where a journey finds what it needs of the place that it starts at, and of the one it ends at.
// The two `entry_at`s add up to where its entry is, and the two `cell`s to its cell.
data Start { entry_at: Offset, legs_at: Offset, records_at: Offset, cell: u8 }
  where cell % side == 0

data End { entry_at: Offset, legs_at: Offset, cell: u8 } where cell < side

// Any byte for a hub leads to a leg within this many bytes of a place's first, so lookups need no
// guard on it. A small file is padded to make that so.
const legs_span = 256 * side * 2

// The tiles stay packed in `bytes`. Only what's small is unpacked beside them.
pub type File {
  bytes: List<u8>,
  pub readonly tolerance: u32,
  pub readonly hubs: List<Size>,
  unit: Unit,
  is_wide: Bool,
  block_size: BlockSize,
  meanings: [Meaning; 256],
  from_hubs_at: Offset,
  group_legs_size: u16,
  // The last group is filled out with the number after the last place's.
  order: List<u32>,
  row_size: Size,
  starts: List<Start>,
  ends: List<End>,
}
  where starts.size == ends.size,
    order.all(place => place <= starts.size),
    starts.all(
      from => from.legs_at + legs_span <= bytes.size
        and from.entry_at + row_size + entry_span <= bytes.size
    ),
    ends.all(to => to.legs_at + legs_span <= bytes.size and to.entry_at <= row_size)
  claim every kind in 0..256 { @meanings[kind].suits(kind, @tolerance) }
  claim @order.size == @starts.size.ceil_div(side) * side and @starts.size < 1 << 32
  claim @row_size == @order.size / side * entry_size(@is_wide)
  claim every from in @starts { from.entry_at + @row_size + legs_span <= @bytes.size }
  claim has_every_place(@order, @starts.size)
  claim every group in 0..@order.size / side {
    is_group(@order, group, @starts, @ends, @from_hubs_at + group * @group_legs_size, @is_wide)
  }
  claim every from in @starts {
    every to in @ends {
      is_sound(@bytes, from.entry_at + to.entry_at, from.records_at, @block_size, @meanings)
    }
  }

pub fn File.place_count(self) -> Size { @starts.size }

pub fn File.places_in_order(self) -> [u32] { @order[..@place_count()] }

pub inline fn File.time(self, start: Size, end: Size) -> u32? {
  require start < @place_count(), end < @place_count()
  claim result == promise.as_optional(@answer(start, end))
  claim never panics

  if start == end { return 0 }
  (from, to) = (@starts[start], @ends[end])
  entry = Entry.at(@bytes, from.entry_at + to.entry_at)

  // `open` has checked this entry and its record, so a lookup needn't.
  proof journey_is_sound(self, start, end)
  units = if @is_wide {
    @quickest(entry, from, to, true)
  } else {
    @quickest(entry, from, to, false)
  }

  if entry.kind() >= tile.mirrored { return @time_without_routes(start, end) }
  @corrected(entry, from, to, units)
}

inline fn File.corrected(self, entry: Entry, from: Start, to: End, units: Int) -> u32? {
  proved require @has_routes(entry, @record_at(entry, from))
  proved require units == @route_units(entry, from.legs_at, to.legs_at)
  claim result == promise.as_optional(
    @routed_answer(entry, @record_at(entry, from), units, from.cell + to.cell)
  )
  claim never panics

  var estimate = units * @unit
  (kind, cell) = (entry.kind(), from.cell | to.cell)
  prove cell == from.cell + to.cell
  if kind < tile.first_corrected {
    if entry.lists_gap(cell) { return none }
  } else {
    meaning = @meanings[Int(kind)]
    digit = digits.read(@bytes, @record_at(entry, from), meaning.reading, Int(cell))
    if digit == meaning.gap { return none }
    estimate += digit * meaning.step
  }

  promise.to_seconds(estimate)
}

// Returns the units that a journey's quicker route takes.
inline fn File.quickest(self, entry: Entry, from: Start, to: End, is_wide: Bool) -> Int {
  proved require is_wide == @is_wide, @has_legs(from.legs_at), @has_legs(to.legs_at)
  claim result == @route_units(entry, from.legs_at, to.legs_at)
  claim never panics

  (to_hubs, from_hubs) = (@bytes[from.legs_at..][..legs_span], @bytes[to.legs_at..][..legs_span])
  first_run = entry.first_hub() * side * leg_size(is_wide)
  second_run = entry.second_hub() * side * leg_size(is_wide)
  first = Int(legs.read(to_hubs, first_run, is_wide)) + legs.read(from_hubs, first_run, is_wide)
  second = Int(legs.read(to_hubs, second_run, is_wide)) + legs.read(from_hubs, second_run, is_wide)
  min(first, second + entry.lag(is_wide)) + entry.base()
}

inline fn File.record_at(self, entry: Entry, from: Start) -> Int {
  from.records_at + Int(entry.block()) * @block_size
}

fn File.time_without_routes(self, start: Size, end: Size) -> u32? {
  require start < @place_count(), end < @place_count()
  proved require start != end
  claim result == promise.as_optional(@answer(start, end))
  claim never panics

  is_mirrored = @entry_for(start, end).kind() == tile.mirrored
  (row, column) = if is_mirrored { (end, start) } else { (start, end) }
  (from, to, entry) = (@starts[row], @ends[column], @entry_for(row, column))
  proof journey_is_sound(self, row, column)
  if entry.kind() < tile.mirrored {
    return @corrected(entry, from, to, @quickest(entry, from, to, @is_wide))
  }

  if entry.kind() != tile.exact { return none }
  prove from.cell | to.cell == from.cell + to.cell
  seconds = @bytes.load_le32(@record_at(entry, from) + Int(from.cell | to.cell) * 4)
  if seconds == promise.unreachable { none } else { seconds }
}

inline fn File.entry_for(self, start: Size, end: Size) -> Entry {
  require start < @place_count(), end < @place_count()

  Entry.at(@bytes, @starts[start].entry_at + @ends[end].entry_at)
}
