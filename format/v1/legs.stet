// A leg is the rounded time from a place to a hub, or from a hub to a place.
//
// A group's 16 legs for one hub are a run. They count from the quickest of them, and the rest of
// the way is in the base of each route that uses them, so a leg takes only a few bits. A group's
// legs are written as:
//
//   6 bits   the width of a leg
//   1 bit    whether the legs to the hubs also serve as the legs from them
//   runs     the legs to each hub, starting with hub 0
//   runs     the legs from each hub, unless they're shared

import ../bits { Width }
import ./tile { HubCount, Member, side }

// A leg is in units of this many seconds. Rounding both legs of a journey then uses up at most half
// of its window.
pub type Unit = Int where 1 <= it < 1 << 31

pub fn unit_for(tolerance: u32) -> Unit { max(Int(tolerance) / 2, 1) }

// No leg comes to 2 to this power in seconds.
const max_leg_width = 36

// Where a group's legs are in a file, in bits.
pub data Stored { to_hubs: Runs, from_hubs: Runs, end: Int }

pub type Runs { at: Int, width: Width }

pub spec fn Stored.is_readable(self, bytes: [u8], hub_count: HubCount, unit: Unit) -> Bool {
  @to_hubs.are_readable(bytes, hub_count, unit) and @from_hubs.are_readable(bytes, hub_count, unit)
}

pub spec fn Runs.are_readable(self, bytes: [u8], hub_count: HubCount, unit: Unit) -> Bool {
  opaque

  0 <= @at
    and bits.reaches(bytes, @at + (hub_count + 1) * side * @width)
    and (1 << @width) * unit <= 1 << max_leg_width
}

// This is what `leg` gives, and is cut short only where the runs aren't readable.
pub spec fn Runs.seconds(self, bytes: [u8], hub: Int, member: Member, unit: Unit) -> Int {
  opaque

  claim 0 <= result <= 1 << max_leg_width

  min(bits.field_at(bytes, @at + (hub * side + member) * @width, @width) * unit, 1 << max_leg_width)
}

// Returns none unless the bits from `at` to `end` start with legs that are safe to read.
pub fn Stored.at(bytes: [u8], at: Size, end: Int, hub_count: HubCount, unit: Unit) -> Stored? {
  require end <= (bytes.size - bits.padding) * 8
  claim if result is some(stored) {
    at <= stored.end <= end and stored.is_readable(bytes, hub_count, unit)
  }

  to_hubs_at = at + 7
  if to_hubs_at > end { return none }
  width = bits.read(bytes, at, 6)
  if width + bits.width_for(unit) > max_leg_width { return none }

  proof bits.product_fits(width, unit, max_leg_width)
  size = (hub_count + 1) * side * width
  is_shared = bits.read(bytes, at + 6, 1) == 1
  from_hubs_at = if is_shared { to_hubs_at } else { to_hubs_at + size }
  if from_hubs_at + size > end { return none }
  Stored {
    to_hubs: Runs { at: to_hubs_at, width },
    from_hubs: Runs { at: from_hubs_at, width },
    end: from_hubs_at + size,
  }
}

// Returns a leg in seconds.
pub inline fn Runs.leg(
  self,
  bytes: [u8],
  hub: Int,
  member: Member,
  unit: Unit,
  hub_count: ProofOnly<HubCount>,
) -> Int {
  proved require @are_readable(bytes, hub_count, unit), 0 <= hub <= hub_count
  claim result == @seconds(bytes, hub, member, unit)
  claim never panics

  bits.read(bytes, @at + (hub * side + member) * @width, @width) * unit
}
