// Some hubs, with every group's legs to and from them.

import masks
import parallel
import ../../format/promise { unreachable }
import ../../format/v2/digits { Member, side }
import ../../format/v2/legs { Legs, Run, Unit, max_narrow_leg }
import ../../format/v2/tile { Tile }
import ../lanes { fold, larger, smaller }
import ./fitting { Precision, Targets, Way, is_short }
import ./grid { Grid }
import ./routing { Excess, LegsByMember }

// A hub may stand for the whole group that it's in. Its times are then the mean of that group's,
// which evens out the waits that a timetable adds to each single one.
pub data Hub { place: Int, whole_group: Int? }

// Each member's time to or from a hub, counted from the quickest of them.
pub type Spread = [F32; side]

pub inline fn Hub.spread_to(self, grid: Grid, group: Int) -> Spread {
  @spread(grid, group, place => grid.times_to(group, place))
}

pub inline fn Hub.spread_from(self, grid: Grid, group: Int) -> Spread {
  @spread(grid, group, place => grid.times_from(place, group))
}

// A place that has no way to the hub gets 0. That's safe, since digits are worked out against
// whatever the legs say.
inline fn Hub.spread(self, grid: Grid, group: Int, times_for: fn(Int) -> [u32; side]) -> Spread {
  var totals = [F32(0); side], count = 0
  if @whole_group is some(own) and own != group {
    for place in grid.places(own) {
      times = times_for(place)
      if masks.bitmask_x16(k => times[k] == unreachable) != 0 { continue }
      for k in 0..side { totals[k] += F32(times[k]) }
      count += 1
    }
  }

  if count == 0 {
    times = times_for(@place)
    for k in 0..side {
      totals[k] = if times[k] == unreachable { F32.infinity() } else { F32(times[k]) }
    }
  }

  quickest = fold(totals, smaller)
  for k in 0..side {
    totals[k] = if totals[k] < F32.infinity() {
      (totals[k] - quickest) / F32(max(count, 1))
    } else {
      0.0
    }
  }

  totals
}

pub inline fn rounded(spread: Spread, unit: Unit, max_leg: u16) -> Run {
  claim every k in 0..side { result[k] <= max_leg }

  var run = [u16(0); side]
  for k in 0..side {
    run[k] = u16((spread[k] / F32(unit) + 0.5).to_int_clamped(0, max_leg))
  }

  run
}

pub type Network {
  tolerance: u32,
  pub readonly legs: Legs,
  // In a shorter unit than this, many legs are cut short even if they're wide.
  pub readonly unit_to_fit: Unit,
  starts: List<LegsByMember>,
  ends: List<LegsByMember>,
}
  claim every run in @legs.to_hubs { is_short(run) }
  claim every run in @legs.from_hubs { is_short(run) }

// The unit is no less than `finest_unit`.
pub fn Network.new(grid: Grid, hubs: [Hub], tolerance: u32, finest_unit: Unit) -> Network {
  outward = parallel.filled_by(grid.group_count(), group => spreads_to(grid, group, hubs)).flatten()
  back = parallel.filled_by(grid.group_count(), group => spreads_from(grid, group, hubs)).flatten()

  // Legs take a byte, if nearly all of them fit when rounding uses up at most half of a step.
  longest = max(usual_longest(outward), usual_longest(back))
  narrow_unit = max((longest / F32(max_narrow_leg)).ceil().to_int_clamped(), finest_unit)
  is_wide = narrow_unit > max(min(Int(tolerance) / 2, legs.max_unit), finest_unit)
  unit = if is_wide { finest_unit } else { Unit(narrow_unit) }
  max_leg: u16 = if is_wide { fitting.max_leg } else { max_narrow_leg }

  // Legs that are nearly the same both ways are stored once. Digits make up any difference.
  to_hubs = parallel.map(outward, spread => rounded(spread, unit, max_leg))
  from_hubs = if are_worth_sharing(outward, back, grid.group_count(), hubs.size, tolerance) {
    to_hubs
  } else {
    parallel.map(back, spread => rounded(spread, unit, max_leg))
  }

  Network {
    tolerance,
    unit_to_fit: (longest / F32(fitting.max_leg)).ceil().to_int_clamped(1, legs.max_unit),
    starts: parallel.filled_by(
      grid.group_count(),
      group => routing.legs_by_member(to_hubs.chunk(group, hubs.size)),
    ),
    ends: parallel.filled_by(
      grid.group_count(),
      group => routing.legs_by_member(from_hubs.chunk(group, hubs.size)),
    ),
    legs: Legs { unit, is_wide, hub_count: hubs.size, to_hubs, from_hubs },
  }
}

pub simd fn spreads_to(grid: Grid, group: Int, hubs: [Hub]) -> List<Spread> {
  hubs.map(hub => hub.spread_to(grid, group))
}

pub simd fn spreads_from(grid: Grid, group: Int, hubs: [Hub]) -> List<Spread> {
  hubs.map(hub => hub.spread_from(grid, group))
}

// Returns a time that only one spread in 50 goes over.
fn usual_longest(spreads: [Spread]) -> F32 {
  var longest = spreads.map(spread => fold(spread, larger).to_int_clamped())
  longest.sort_by_int(seconds => seconds)
  if longest.is_empty() { 0.0 } else { F32(longest[longest.size * 49 / 50]) }
}

// Whether the legs to the hubs should serve as the legs from them too. Nine in ten spreads have to
// be close to the way back, for every member, and sharing has to save more room than it costs.
simd fn are_worth_sharing(
  outward: [Spread],
  back: [Spread],
  group_count: Int,
  hub_count: Int,
  tolerance: u32,
) -> Bool {
  step = F32(tile.step_for(tolerance, 0))
  var unlike_count = 0, extra_bits = 0
  for i, spread in outward {
    var differences = [F32(0); side]
    for k in 0..side { differences[k] = (spread[k] - back[i][k]).abs() }
    widest = fold(differences, larger)
    unlike_count += Int(widest > F32(tolerance) / 2.0)

    // To make up the difference, each digit of a tile that uses this spread needs more bits.
    extra_bits += u64((widest / step).to_int_clamped()).bit_width()
  }

  // A spread is for one group and one hub. The group has `group_count` tiles, which are taken to be
  // divided evenly among the hubs, and each extra bit costs a tile one bit for each of its cells.
  bytes_added = extra_bits * (digits.cells / 8) * group_count / max(hub_count, 1)

  // Sharing saves a byte for each member of each spread, but only about half of the hubs are kept.
  bytes_saved = outward.size * side / 2
  unlike_count * 10 <= outward.size and bytes_added <= bytes_saved
}

// Drops all but the first `count` hubs.
pub fn Network.keep_hubs(edit self, count: Int) {
  old_count = @legs.hub_count
  if count == old_count { return }
  @legs.hub_count = count
  @legs.to_hubs = @legs.to_hubs.chunks(old_count).list().flat_map(runs => copy runs[..count])
  @legs.from_hubs = @legs.from_hubs.chunks(old_count).list().flat_map(runs => copy runs[..count])
  if count == 0 { @legs.is_wide = false }
}

// A tile, as the groups of its rows and its columns.
pub data Between { rows: Int, columns: Int }

// Makes tiles, one after another, with the first `hub_count` hubs of a network.
pub type Tiler { network: read Network, hub_count: Int, excess: Excess, pub records: List<u8> }

pub fn Tiler.new(network: Network, hub_count: Int) -> Tiler {
  Tiler { network, hub_count, excess: Excess.new(), records: [] }
}

// Returns none if the targets are for both ways, and can't be met.
pub simd fn Tiler.tile(edit self, targets: Targets, between: Between) -> Tile? {
  proved require targets.is_valid()
  claim if result is some(found) { @meets(targets, found, between) }
  claim if targets.quicker == targets.slower { result is not none }
  claim (old @records).is_prefix_of(@records) and identical(@network, old @network)

  if @hub_count == 0 { return @fit(targets, between, 0, 0) }

  unit = @network.legs.unit
  probes = routing.probes_of(targets.slower, unit)
  @excess.find(probes, @network.starts[between.rows], @network.ends[between.columns])
  scores = @excess.scores_with(probes.ceilings)
  best = scores.best(u32(@hub_count))
  if Int(scores.worst[best]) * unit <= 2 * Int(@network.tolerance) {
    size = @records.size
    alone = @fit(targets, between, best, best)
    if @records.size == size { return alone }
    @records.truncate(size)
  }

  (first, second) = @excess.best_pair(probes, best, u32(@hub_count))
  @fit(targets, between, first, second)
}

inline fn Tiler.fit(
  edit self,
  targets: Targets,
  between: Between,
  first: Int,
  second: Int,
) -> Tile? {
  proved require targets.is_valid()
  claim if result is some(found) { @meets(targets, found, between) }
  claim if targets.quicker == targets.slower { result is not none }
  claim (old @records).is_prefix_of(@records)

  fitting.fit(targets, @way(between, first), @way(between, second), @precision(), edit @records)
}

pub inline fn Tiler.precision(self) -> Precision {
  max_lag: u16 = if @network.legs.is_wide { 0xFFFF } else { 0xFF }
  Precision { tolerance: @network.tolerance, unit: @network.legs.unit, max_lag }
}

inline fn Tiler.way(self, between: Between, hub: Int) -> Way {
  claim result == @way_by(between, result.hub)
    and is_short(result.to_hub)
    and is_short(result.from_hub)

  if @hub_count == 0 {
    return Way { hub: 0, to_hub: [0; side], from_hub: [0; side] }
  }

  all_legs = @network.legs
  Way {
    hub: u8(hub),
    to_hub: all_legs.to_hubs[between.rows * all_legs.hub_count + hub],
    from_hub: all_legs.from_hubs[between.columns * all_legs.hub_count + hub],
  }
}

// The legs that the network has for a hub.
spec fn Tiler.way_by(self, between: Between, hub: u8) -> Way {
  (all_legs, no_legs) = (@network.legs, [u16(0); side])
  if @hub_count == 0 { return Way { hub, to_hub: no_legs, from_hub: no_legs } }

  (to_at, from_at) =
    (between.rows * all_legs.hub_count + hub, between.columns * all_legs.hub_count + hub)
  Way {
    hub,
    to_hub: if 0 <= to_at < all_legs.to_hubs.size { all_legs.to_hubs[to_at] } else { no_legs },
    from_hub: if 0 <= from_at < all_legs.from_hubs.size {
      all_legs.from_hubs[from_at]
    } else {
      no_legs
    },
  }
}

// What a tile says of a journey, with the legs of the hubs that it names.
pub spec fn Tiler.answer(self, found: Tile, between: Between, column: Member, row: Member) -> u32? {
  (first, second) =
    (@way_by(between, found.routes.first_hub), @way_by(between, found.routes.second_hub))
  promise.as_optional(fitting.answer_of(found, @records, first, second, @precision(), column, row))
}

// Whether each of its answers keeps the promise for both of the cell's times.
pub spec fn Tiler.meets(self, targets: Targets, found: Tile, between: Between) -> Bool {
  every column in 0..side {
    every row in 0..side {
      targets.allows(@answer(found, between, column, row), column, row, @network.tolerance)
    }
  }
}
