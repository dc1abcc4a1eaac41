// Some hubs, with every group's legs to and from them.

import parallel
import ../../format/bits { Width, Writer }
import ../../format/promise { unreachable }
import ../../format/v1/file
import ../../format/v1/legs
import ../../format/v1/tile { Layout, side }
import ../../format/v1/writer { GroupLegs, Records, Run }
import ./fitting { Way }
import ./grid { Grid, Targets, shared_targets }
import ./routing { LegSeconds, Sketch }

pub data Network { layout: Layout, unit: Int, legs: List<GroupLegs>, leg_seconds: List<LegSeconds> }

// `hubs` has the places that become hubs 1 and up.
pub fn Network.new(grid: Grid, hubs: [Int], base_width: Width) -> Network {
  unit = legs.unit_for(grid.tolerance)
  all_legs = parallel.filled_by(grid.group_count(), group => group_legs(grid, group, hubs, unit))
  Network {
    layout: Layout { hub_count: hubs.size, base_width, step: file.full_step(grid.tolerance) },
    unit,
    leg_seconds: parallel.map(all_legs, group => LegSeconds.of(group, unit)),
    legs: all_legs,
  }
}

pub fn group_legs(grid: Grid, group: Int, hubs: [Int], unit: Int) -> GroupLegs {
  places = grid.places(group)
  var found = GroupLegs { to_hubs: [[0; side]], from_hubs: [[0; side]] }
  var outward = [u32(0); side], back = [u32(0); side]
  for hub in hubs {
    for i, place in places {
      (outward[i], back[i]) = (grid.time(place, hub), grid.time(hub, place))
    }

    found.to_hubs.push(rounded_run(outward[..places.size], unit))
    found.from_hubs.push(rounded_run(back[..places.size], unit))
  }

  // Legs that are nearly the same both ways are stored once. Corrections make up any difference.
  if widest_difference(found) * unit <= grid.tolerance / 2 { found.from_hubs = found.to_hubs }
  found
}

// A place that has no way to the hub gets a leg of 0. That's safe, since corrections are worked out
// against whatever the legs say.
fn rounded_run(times: [u32], unit: Int) -> Run {
  var run = [u32(0); side]
  quickest = times.min() else return run
  for i, time in times {
    if time != unreachable { run[i] = u32((Int(time - quickest) + unit / 2) / unit) }
  }

  run
}

// Returns the most units by which a leg to a hub differs from the leg back.
fn widest_difference(group: GroupLegs) -> Int {
  var widest = 0
  for hub, run in group.to_hubs {
    for member, leg in run {
      widest = max(widest, (Int(leg) - group.from_hubs[hub][member]).abs())
    }
  }

  widest
}

// Returns the records for the journeys between two groups. One serves both ways if that keeps the
// promise and saves room.
pub fn Network.records(self, grid: Grid, first: Int, second: Int) -> Records {
  require first <= second

  outward = grid.targets(first, second)
  there = @record(outward, first, second)
  if first == second { return :one(there) }

  inward = grid.targets(second, first)
  both = shared_targets(outward, inward) else return :two(there, @record(inward, second, first))
  if both == outward { return :one(there) }

  shared = @record(both, first, second)
  back = @record(inward, second, first)
  if shared.size() <= there.size() + back.size() { :one(shared) } else { :two(there, back) }
}

// Returns a record that meets the targets, for the journeys from one group to another.
fn Network.record(self, targets: Targets, row_group: Int, column_group: Int) -> Writer {
  var ways = List<Way>()
  if targets.any(target => target is :inside(_)) {
    (starts, ends) = (@leg_seconds[row_group], @leg_seconds[column_group])
    for hub in routing.choose_hubs(Sketch.of(targets), starts, ends, @layout) {
      to_hub = @legs[row_group].to_hubs[hub]
      ways.push(Way { hub, to_hub, from_hub: @legs[column_group].from_hubs[hub] })
    }
  }

  fitting.fit(targets, ways, @unit, @layout.step).record(@layout)
}
