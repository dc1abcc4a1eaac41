// A tile holds the journeys from one group of places, its rows, to another, its columns.
//
// A journey's time is that of the quicker of the tile's two routes, plus its digit in steps. Each
// tile has an entry in the index, whose fields are whole bytes, so that each is one instruction to
// read:
//
//   1 byte    the kind
//   2 bytes   the number of each route's hub
//   2 bytes   where the record is in its strip, in blocks
//   2 bytes   the base, in units, with a sign
//   1 byte    the lag of the second route, in units. If legs are wide, so is this
//
// A kind has a shape (5 bits, at the top), whether the tile has gaps (1 bit), and a pace (2 bits),
// which says how long a step is. A gap is a journey that can't be made, and has the highest digit.
// Shape 0 has no record, so it can list two cells that are gaps in place of where that would be.

import ../promise
import ./digits { Reading, Shape }

// These kinds have no routes. A mirrored tile is answered by the tile for the way back. An exact
// one's record has each time as it is, in 32 bits. In an impossible one, no journey can be made.
pub const mirrored: u8 = 248
pub const exact: u8 = 249
pub const impossible: u8 = 250

pub const exact_size = digits.cells * 4

// The kinds below this have shape 0.
pub const first_corrected: u8 = 8

const gaps_bit: u8 = 4

// With these limits, and a unit's, every time that has a route fits in an i32.
pub const max_correction = 1 << 30
const max_step = 1 << 20

pub type Step = Int where 1 <= it <= max_step
pub type Pace = Int where 0 <= it < 4

// At pace 0 a step is as long as the range of answers that keep the promise, so that none can jump
// over it. Two journeys that share an answer have a narrower range, and need a shorter step.
pub fn step_for(tolerance: u32, pace: Pace) -> Step {
  max(min(2 * Int(tolerance) + 1, max_step) * [8, 7, 5, 3][pace] / 8, 1)
}

pub fn kind_for(shape: Shape, has_gaps: Bool, pace: Pace) -> u8 {
  claim result / 8 == shape and result % 4 == pace and (result & gaps_bit != 0) == has_gaps

  u8(shape * 8 + pace) + if has_gaps { gaps_bit } else { 0 }
}

pub inline fn has_gaps(kind: u8) -> Bool { kind & gaps_bit != 0 }

// What a kind means in one file. No digit is a `gap` if the kind has none.
pub data Meaning {
  is_known: Bool = false,
  record_size: u16 = 0,
  reading: Reading = digits.reading_of(0),
  gap: u32 = 0,
  step: Step = 1,
}

pub spec fn Meaning.suits(self, kind: Int, tolerance: u32) -> Bool {
  if kind >= mirrored {
    return @record_size == if kind == exact { exact_size } else { 0 }
  }

  @reading.shape() == kind / 8
    and @record_size == digits.bytes_in(kind / 8)
    and @is_known == (digits.levels_in(kind / 8) * @step <= max_correction)
    and @step == step_for(tolerance, kind % 4)
    and @gap == gap_for(u8(kind))
}

pub spec fn gap_for(kind: u8) -> Int {
  require kind < mirrored

  digits.levels_in(kind / 8) - Int(has_gaps(kind))
}

// What a digit makes of a route's estimate. Both the reader and the fitting are proved against
// this.
pub spec fn with_digit(estimate: Int, digit: Int, kind: u8, tolerance: u32) -> u32 {
  require kind < mirrored

  if digit == gap_for(kind) { return promise.unreachable }
  u32(min(max(estimate + digit * step_for(tolerance, kind % 4), 0), promise.max_seconds))
}

pub fn meaning_of(kind: u8, tolerance: u32) -> Meaning {
  claim result.suits(kind, tolerance)
  claim never panics

  record_size = u16(Tile { kind }.record_size())
  shape = Shape.of(Int(kind >> 3)) else return Meaning { is_known: kind <= impossible, record_size }
  (levels, step) = (digits.levels(shape), step_for(tolerance, Int(kind & 3)))
  Meaning {
    is_known: Int(levels) * step <= max_correction,
    record_size,
    reading: digits.reading_of(shape),
    gap: if has_gaps(kind) { levels - 1 } else { levels },
    step,
  }
}

// The first route takes `base` units, plus the journey's legs to and from its hub. The second takes
// `lag` more than `base`, plus its own legs.
pub data Routes { first_hub: u8 = 0, second_hub: u8 = 0, base: i16 = 0, lag: u16 = 0 }

// A tile that's yet to be written. `gaps` is for shape 0, and `record_at` for kinds with a record.
pub data Tile { kind: u8, routes: Routes = Routes {}, gaps: [u8; 2] = [0, 0], record_at: Int = 0 }

pub fn Tile.record_size(self) -> Int {
  shape = Shape.of(Int(@kind >> 3)) else return if @kind == exact { exact_size } else { 0 }
  digits.record_size(shape)
}

pub inline fn entry_size(is_wide: Bool) -> Int { 8 + Int(is_wide) }

// An entry is always read as if it were wide, so that an `Entry` has just one size. A narrow one
// then takes in the byte that follows it, which is never used but has to be there.
pub const entry_span = entry_size(is_wide: true)
pub const entry_overhang = entry_span - entry_size(is_wide: false)

pub fn Tile.write_entry(self, edit entry: [u8], block: u16, is_wide: Bool) {
  require entry.size == entry_size(is_wide), is_wide or @routes.lag < 256

  entry[0] = @kind
  (entry[1], entry[2]) = (@routes.first_hub, @routes.second_hub)
  if @kind < first_corrected { entry[3..5].copy_from(@gaps) } else { entry.store_le16(3, block) }
  entry.store_le16(5, u16.wrap(@routes.base))
  if is_wide { entry.store_le16(7, @routes.lag) } else { entry[7] = u8(@routes.lag) }
}

// An entry that's read where it lies.
pub type Entry { bytes: [u8] } where bytes.size == entry_span

pub inline fn Entry.at(bytes: [u8], at: Int) -> Entry {
  from bytes
  proved require 0 <= at, at + entry_span <= bytes.size

  Entry { bytes: bytes[at..at + entry_span] }
}

pub inline fn Entry.kind(self) -> u8 { @bytes[0] }

pub inline fn Entry.first_hub(self) -> Int { @bytes[1] }
pub inline fn Entry.second_hub(self) -> Int { @bytes[2] }

pub inline fn Entry.block(self) -> u16 { @bytes.load_le16(3) }

pub inline fn Entry.base(self) -> i16 { i16.wrap(@bytes.load_le16(5)) }

pub inline fn Entry.lag(self, is_wide: Bool) -> u16 {
  if is_wide { @bytes.load_le16(7) } else { @bytes[7] }
}

// This is for shape 0. It tests the cell first, since that's rarely true, and so is easy to
// predict.
pub inline fn Entry.lists_gap(self, cell: u8) -> Bool {
  (@bytes[3] == cell or @bytes[4] == cell) and has_gaps(@kind())
}

// Whether the entry at `at` has no routes or a base that's at most that. This takes just one load.
pub inline fn may_start_by(bytes: [u8], at: Int, highest_base: i16) -> Bool {
  proved require 0 <= at, at + entry_span <= bytes.size
  claim result
    == (Entry.at(bytes, at).kind() >= mirrored or Entry.at(bytes, at).base() <= highest_base)

  entry = bytes.load_le64(at)
  (Int(i16.wrap(entry >> 40)) <= Int(highest_base)) | ((entry & 0xFF) >= u64(mirrored))
}
