// Chooses the two hubs that a tile's routes go through.
//
// This is the hot loop of shrinking. It works in floats, with a hub in each lane, and looks at just
// a quarter of the journeys. It only proposes: a poor choice makes a larger file, and never a wrong
// answer.

import masks
import ../format/digits { Member, Sheet, side }
import ../format/legs { Run, max_hubs }
import ../format/promise { unreachable }

// A number of units for each hub.
pub type Lanes = [F32; max_hubs]

// For each place in a group, its leg for each hub.
pub type Reach = [[u16; max_hubs]; side]

pub fn reach_of(runs: [Run]) -> Reach {
  require runs.size <= max_hubs

  var reach = [[u16(0); max_hubs]; side]
  for hub, run in runs {
    for member, leg in run { reach[member][hub] = leg }
  }

  reach
}

// Four journeys from each row and each column are looked at.
const per_column = 4
pub const probe_count = side * per_column

// A number of units for each journey that's looked at.
pub type Probes = [F32; probe_count]

inline fn row_of(column: Member, turn: Int) -> Member { (column + turn * per_column) % side }

// A journey that can't be made gets minus infinity, so that no route is too quick for it.
pub inline fn probes_of(times: Sheet, unit: Int) -> Probes {
  var picked = [u32(0); probe_count], probes = [F32(0); probe_count]
  for column in 0..side {
    for turn in 0..per_column {
      picked[column * per_column + turn] = times[column][row_of(column, turn)]
    }
  }

  per_second = 1.0 / F32(unit)
  for k in 0..probe_count {
    probes[k] = if picked[k] == unreachable { -F32.infinity() } else { F32(picked[k]) * per_second }
  }

  probes
}

// For each probe and hub, by how much the hub's route overshoots, when its base is the least at
// which it's too quick for none. That's 0 for a journey that can't be made.
pub type Excess = [Lanes; probe_count]

pub fn no_excess() -> Excess { [[0.0; max_hubs]; probe_count] }

pub inline fn find_excess(edit excess: Excess, probes: Probes, starts: Reach, ends: Reach) {
  var bases = [-F32.infinity(); max_hubs]
  for column in 0..side {
    for turn in 0..per_column {
      probe = column * per_column + turn
      for hub in 0..max_hubs {
        both_legs = i32(starts[row_of(column, turn)][hub]) + i32(ends[column][hub])
        excess[probe][hub] = probes[probe] - F32(both_legs)
        bases[hub] = larger(bases[hub], excess[probe][hub])
      }
    }
  }

  for probe in 0..probe_count {
    is_possible = probes[probe] >= 0.0
    for hub in 0..max_hubs {
      excess[probe][hub] = if is_possible { bases[hub] - excess[probe][hub] } else { 0.0 }
    }
  }
}

// Returns the best hub to go with `other`, or to go alone, and the most that they overshoot by.
pub inline fn best_with(excess: Excess, other: Int?, hub_count: Int) -> (Int, F32) {
  var sums = [F32(0); max_hubs], worst = [F32(0); max_hubs]
  for probe in 0..probe_count {
    so_far = if other is some(hub) { excess[probe][hub] } else { F32.infinity() }
    for hub in 0..max_hubs {
      left = smaller(excess[probe][hub], so_far)
      sums[hub] += left
      worst[hub] = larger(worst[hub], left)
    }
  }

  // The worst journey sets a tile's levels, but the mean says more about those that weren't probed.
  var scores = [F32(0); max_hubs]
  for hub in 0..max_hubs {
    score = sums[hub] + worst[hub] * F32(probe_count)
    scores[hub] = if hub < hub_count { score } else { F32.infinity() }
  }

  least = least_of(scores)
  best = masks.bitmask_x32(hub => scores[hub] == least).trailing_zeros()
  (best, worst[best])
}

// Returns the best two hubs, given the best one. That's often a compromise, so it's chosen again.
pub inline fn best_pair(excess: Excess, best_alone: Int, hub_count: Int) -> (Int, Int) {
  (second, _) = best_with(excess, best_alone, hub_count)
  (first, _) = best_with(excess, second, hub_count)
  (first, second)
}

inline fn least_of(lanes: Lanes) -> F32 {
  var sixteen = [F32(0); 16], eight = [F32(0); 8], four = [F32(0); 4]
  for k in 0..16 { sixteen[k] = smaller(lanes[k], lanes[k + 16]) }
  for k in 0..8 { eight[k] = smaller(sixteen[k], sixteen[k + 8]) }
  for k in 0..4 { four[k] = smaller(eight[k], eight[k + 4]) }
  smaller(smaller(four[0], four[2]), smaller(four[1], four[3]))
}

// These two are one instruction each, since they needn't handle NaN as max and min do.
pub inline fn larger(a: F32, b: F32) -> F32 {
  if a > b { a } else { b }
}

pub inline fn smaller(a: F32, b: F32) -> F32 {
  if a < b { a } else { b }
}
