// A leg is the rounded time from a place to a hub, or from a hub to a place.
//
// A group's 16 legs for one hub are a run. They count from the quickest of them, and the rest of
// the way is in the base of each route that uses them, so a leg takes only a few bits. A group's
// legs are written as:
//
//   6 bits   the width of a leg
//   1 bit    whether the legs to the hubs also serve as the legs from them
//   runs     the legs to each hub, starting with hub 0
//   runs     the legs from each hub, unless they're shared

import ../bits { Width }
import ./tile { side }

// A leg is in units of this many seconds. Rounding both legs of a journey then uses up at most half
// of its window.
pub fn unit_for(tolerance: u32) -> Int { max(Int(tolerance) / 2, 1) }

// No leg comes to 2 to this power in seconds.
const max_leg_width = 36

// Where a group's legs are in a file, in bits.
pub data Stored { to_hubs: Runs, from_hubs: Runs, end: Int }

pub type Runs { at: Int, width: Width }

// Returns none unless the bits from `at` to `end` start with legs that are safe to read.
pub fn Stored.at(bytes: [u8], at: Int, end: Int, hub_count: Int, unit: Int) -> Stored? {
  require 0 <= at, end <= (bytes.size - bits.padding) * 8

  to_hubs_at = at + 7
  if to_hubs_at > end { return none }
  width = bits.read(bytes, at, 6)
  if width + bits.width_for(unit) > max_leg_width { return none }

  size = (hub_count + 1) * side * width
  is_shared = bits.read(bytes, at + 6, 1) == 1
  from_hubs_at = if is_shared { to_hubs_at } else { to_hubs_at + size }
  if from_hubs_at + size > end { return none }
  Stored {
    to_hubs: Runs { at: to_hubs_at, width },
    from_hubs: Runs { at: from_hubs_at, width },
    end: from_hubs_at + size,
  }
}

pub inline fn Runs.leg(self, bytes: [u8], hub: Int, member: Int) -> Int {
  bits.read(bytes, @at + (hub * side + member) * @width, @width)
}

// Calls `visit` with each member of the group and its leg.
pub inline fn Runs.each_leg(self, bytes: [u8], hub: Int, visit: fn(Int, Int)) {
  for member in 0..side { visit(member, @leg(bytes, hub, member)) }
}
