// Chooses the hubs that a tile's routes go through.
//
// This is the hot loop of shrinking, and works in floats, 16 rows at a time. It only proposes: a
// poor choice makes a larger file, and never a wrong answer.

import ../../format/bits
import ../../format/v1/tile { Layout, max_routes, side }
import ../../format/v1/writer { GroupLegs, Run }
import ../lanes { fold, larger, smaller }
import ./grid { Targets }

// A number of seconds for each place in a group.
pub type Lanes = [F32; side]

// A number of seconds for each journey in a tile, column by column.
pub type Sheet = [Lanes; side]

// A group's legs in seconds, for each hub.
pub data LegSeconds { to_hubs: List<Lanes>, from_hubs: List<Lanes> }

pub fn LegSeconds.of(legs: GroupLegs, unit: Int) -> LegSeconds {
  LegSeconds {
    to_hubs: legs.to_hubs.map(run => in_seconds(run, unit)),
    from_hubs: legs.from_hubs.map(run => in_seconds(run, unit)),
  }
}

fn in_seconds(run: Run, unit: Int) -> Lanes {
  var lanes = [F32(0); side]
  for member, leg in run { lanes[member] = F32(Int(leg) * unit) }
  lanes
}

// A tile's windows. Where there's none, any time will do.
pub data Sketch { lows: Sheet, highs: Sheet }

pub fn Sketch.of(targets: Targets) -> Sketch {
  var sketch = Sketch { lows: sheet_of(-F32.infinity()), highs: sheet_of(F32.infinity()) }
  for cell, target in targets {
    :inside(window) = target else continue
    sketch.lows[cell % side][cell / side] = F32(window.low)
    sketch.highs[cell % side][cell / side] = F32(window.high)
  }

  sketch
}

pub fn sheet_of(seconds: F32) -> Sheet { [[seconds; side]; side] }

// Returns the least base at which a route isn't too quick for any journey.
pub inline fn Sketch.base(self, to_hub: Lanes, from_hub: Lanes) -> F32 {
  var needed = [-F32.infinity(); side]
  for column in 0..side {
    for row in 0..side {
      needed[row] = larger(needed[row], @lows[column][row] - from_hub[column])
    }
  }

  for row in 0..side { needed[row] -= to_hub[row] }
  larger(fold(needed, larger), 0.0)
}

// `excess` says by how much the routes so far overshoot each window. This returns a measure of what
// would be left of that with one more route.
pub inline fn Sketch.score(self, excess: Sheet, base: F32, to_hub: Lanes, from_hub: Lanes) -> F32 {
  var sums = [F32(0); side]
  for column in 0..side {
    rest = base + from_hub[column]
    for row in 0..side {
      over = larger(to_hub[row] + rest - @highs[column][row], 0.0)
      left = smaller(excess[column][row], over)
      sums[row] += left
    }
  }

  fold(sums, (a, b) => a + b)
}

pub inline fn Sketch.add_route(
  self,
  edit excess: Sheet,
  base: F32,
  to_hub: Lanes,
  from_hub: Lanes,
) {
  for column in 0..side {
    rest = base + from_hub[column]
    for row in 0..side {
      over = larger(to_hub[row] + rest - @highs[column][row], 0.0)
      excess[column][row] = smaller(excess[column][row], over)
    }
  }
}

// Returns at least one hub. It adds the one that helps most, again and again, and keeps as many as
// make the smallest record.
pub simd fn choose_hubs(
  sketch: Sketch,
  starts: LegSeconds,
  ends: LegSeconds,
  layout: Layout,
) -> List<Int> {
  var bases = List.filled(layout.hub_count + 1, F32(0))
  for hub, edit base in bases { base = sketch.base(starts.to_hubs[hub], ends.from_hubs[hub]) }

  var chosen = List<Int>(), excess = sheet_of(F32.infinity()), least_score = F32.infinity()
  var best_count = 0, best_size = Int.max_value()
  while chosen.size < max_routes and (chosen.size + 1) * layout.route_width() < best_size {
    var next: Int? = none
    for hub, base in bases {
      score = sketch.score(excess, base, starts.to_hubs[hub], ends.from_hubs[hub])
      if score < least_score { (next, least_score) = (hub, score) }
    }

    hub = next else break
    sketch.add_route(edit excess, bases[hub], starts.to_hubs[hub], ends.from_hubs[hub])
    chosen.push(hub)
    size = chosen.size * layout.route_width() + corrections_size(excess, layout.step)
    if size < best_size { (best_count, best_size) = (chosen.size, size) }
  }

  chosen.truncate(best_count)

  // An early choice is often a compromise between later ones, and is no longer worth its room.
  for index in reverse 0..chosen.size - 1 {
    excess = sheet_of(F32.infinity())
    for other, hub in chosen {
      if other == index { continue }
      sketch.add_route(edit excess, bases[hub], starts.to_hubs[hub], ends.from_hubs[hub])
    }

    size = (chosen.size - 1) * layout.route_width() + corrections_size(excess, layout.step)
    if size < best_size {
      best_size = size
      _ = chosen.remove(index)
    }
  }

  chosen
}

// Returns about how many bits it would take to correct what's left.
inline fn corrections_size(excess: Sheet, step: Int) -> Int {
  var worst = [F32(0); side]
  for column in 0..side {
    for row in 0..side { worst[row] = larger(worst[row], excess[column][row]) }
  }

  var total = 0, widest = 0
  for seconds in worst {
    width = bits.width_for((seconds / F32(step)).ceil().to_int() else panic("times are finite"))
    total += width
    widest = max(widest, width)
  }

  (total + bits.width_for(widest)) * side
}
