// Chooses the two hubs that a tile's routes go through.
//
// This is the hot loop of shrinking. It has a hub in each 16-bit lane, and looks at just
// a quarter of the journeys. It only proposes: a poor choice makes a larger file, and never a wrong
// answer.

import ../../format/promise { unreachable }
import ../../format/v2/digits { Member, Sheet, side }
import ../../format/v2/legs { Run, Unit, max_hubs }
import ../lanes { fold }
import ./fitting { max_leg }

// A number of units for each hub.
pub type Lanes = [u16; max_hubs]

type Leg = u16 where it <= max_leg

// For each place in a group, its leg for each hub.
pub type LegsByMember = [[Leg; max_hubs]; side]

pub fn legs_by_member(runs: [Run]) -> LegsByMember {
  require runs.size <= max_hubs

  var by_member: LegsByMember = [[0; max_hubs]; side]
  for hub, run in runs {
    for member, leg in run { by_member[member][hub] = leg }
  }

  by_member
}

// Four journeys from each row and each column are looked at.
const per_column = 4
pub const probe_count = side * per_column

inline fn row_of(column: Member, turn: Int) -> Member { (column + turn * per_column) % side }

// A journey that's this many units slower than a tile's quickest, or more, is hopeless to explain.
const max_span = 1 << 14

// A number of units for each journey that's looked at.
pub type PerProbe = [u16; probe_count]

// Each time is raised by enough that any two legs can be taken off it. A journey that can't be made
// is so much quicker than the rest that it sets no base, and has a ceiling of 0 on its excess.
pub data Probes { times: [ProbeTime; probe_count], ceilings: PerProbe }

type ProbeTime = u16 where it >= 2 * max_leg

pub inline fn probes_of(times: Sheet, unit: Unit) -> Probes {
  var picked = [u32(0); probe_count]
  for column in 0..side {
    for turn in 0..per_column {
      picked[turn * side + column] = times[column][row_of(column, turn)]
    }
  }

  var least = [unreachable; side]
  for turn in 0..per_column {
    for k in 0..side { least[k] = min(least[k], picked[turn * side + k]) }
  }

  quickest = fold(least, (a, b) => min(a, b))
  (most_seconds, inverse) = (u32((max_span - 1) * unit), u32((1 << 18) / unit))
  var probes = Probes { times: [2 * max_leg; probe_count], ceilings: [0; probe_count] }
  for k in 0..probe_count {
    units = u16((min(picked[k].saturating_sub(quickest), most_seconds) * inverse) >> 18)
    probes.times[k] = if picked[k] == unreachable { 2 * max_leg } else { units + 4 * max_leg }
    probes.ceilings[k] = if picked[k] == unreachable { 0 } else { 0xFFFF }
  }

  probes
}

// For each probe and hub, by how much the hub's route overshoots, when its base is the least at
// which it's too quick for none.
pub type Excess { needs: [Lanes; probe_count], bases: Lanes }

pub fn Excess.new() -> Excess {
  Excess { needs: [[0; max_hubs]; probe_count], bases: [0; max_hubs] }
}

pub inline fn Excess.find(edit self, probes: Probes, starts: LegsByMember, ends: LegsByMember) {
  var bases = [u16(0); max_hubs]
  for turn in 0..per_column {
    for column in 0..side {
      probe = turn * side + column
      for hub in 0..max_hubs {
        need = probes.times[probe] - starts[row_of(column, turn)][hub] - ends[column][hub]
        @needs[probe][hub] = need
        bases[hub] = max(bases[hub], need)
      }
    }
  }

  @bases = bases
}

// Returns the excess of one hub's route.
pub inline fn Excess.of(self, hub: Int, probes: Probes) -> PerProbe {
  var found = [u16(0); probe_count]
  for probe in 0..probe_count { found[probe] = @needs[probe][hub] }
  for probe in 0..probe_count {
    found[probe] = min(@bases[hub].saturating_sub(found[probe]), probes.ceilings[probe])
  }

  found
}

// For each hub, the sum and the worst of what's left of an excess once its route is added.
pub data Scores { sums: Lanes, worst: Lanes }

pub inline fn Excess.scores_with(self, so_far: PerProbe) -> Scores {
  var sums = [u16(0); max_hubs], worst = [u16(0); max_hubs]
  for probe in 0..probe_count {
    for hub in 0..max_hubs {
      left = min(@bases[hub].saturating_sub(@needs[probe][hub]), so_far[probe])
      sums[hub] = sums[hub].saturating_add(left)
      worst[hub] = max(worst[hub], left)
    }
  }

  Scores { sums, worst }
}

// The worst journey sets a tile's levels, but the mean says more about those that weren't probed.
pub inline fn Scores.of(self, hub: Int) -> u32 { u32(@sums[hub]) + u32(@worst[hub]) * probe_count }

pub inline fn Scores.best(self, hub_count: u32) -> Int {
  var keys = [u32(0); max_hubs], least = [u32.max_value(); side]
  for hub in 0..max_hubs {
    keys[hub] = if u32(hub) < hub_count { @of(hub) * max_hubs + u32(hub) } else { u32.max_value() }
  }

  for part in 0..max_hubs / side {
    for k in 0..side { least[k] = min(least[k], keys[part * side + k]) }
  }

  Int(fold(least, (a, b) => min(a, b)) % max_hubs)
}

// Returns the best two hubs, given the best one. That's often a compromise, so it's chosen again.
pub inline fn Excess.best_pair(
  self,
  probes: Probes,
  best_alone: Int,
  hub_count: u32,
) -> (Int, Int) {
  var first = best_alone, second = best_alone
  for _ in 0..2 {
    (first, second) = (@scores_with(@of(first, probes)).best(hub_count), first)
  }

  (first, second)
}
