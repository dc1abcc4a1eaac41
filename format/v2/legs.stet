// A leg is the rounded time from a place to a hub, or from a hub to a place.
//
// A group's 16 legs for one hub are a run. They count from the quickest of them, and the rest of
// the way is in the base of each route that uses them, so a leg usually fits in a byte. If it
// doesn't, the file's legs are wide, and take two.
//
// Each group's runs to the hubs come first, and then each group's runs from them, unless those are
// the same. A file without hubs has just one run of zeros, which every route uses.

import ./digits { side }

pub const max_hubs = 64

// The most units that a leg can have if it isn't wide.
pub const max_narrow_leg = 255

// The seconds that legs and bases are counted in.
pub const max_unit = 4096

pub type Unit = Int where 1 <= it <= max_unit

pub type Run = [u16; side]

// Each list has `hub_count` runs for each group.
pub data Legs {
  unit: Unit,
  is_wide: Bool,
  hub_count: Int,
  to_hubs: List<Run>,
  from_hubs: List<Run>,
}

pub inline fn leg_size(is_wide: Bool) -> Int { 1 + Int(is_wide) }

pub fn Legs.is_shared(self) -> Bool { @to_hubs == @from_hubs }

pub inline fn read(bytes: [u8], at: Int, is_wide: Bool) -> u16 {
  proved require 0 <= at, at + leg_size(is_wide) <= bytes.size

  if is_wide { bytes.load_le16(at) } else { bytes[at] }
}

// The leg for a hub, of the place whose leg for hub 0 is at byte `first_at`.
pub spec fn leg_for(bytes: [u8], first_at: Int, hub: Int, is_wide: Bool) -> u16 {
  opaque

  at = first_at + hub * if is_wide { 2 * side } else { side }
  if not (0 <= at and at + 2 <= bytes.size) { return 0 }
  if is_wide { bytes.load_le16(at) } else { bytes[at] }
}
