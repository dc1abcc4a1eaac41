// Works out the base and the digits that bring every journey of a tile within the tolerance. Unlike
// the choice of hubs, this is exact.

import masks
import ../format/digits { Sheet, side }
import ../format/legs { Run, Unit }
import ../format/promise { unreachable }
import ../format/tile { Pace, Routes, Tile }
import ./lanes { fold }

// A longer leg is cut short, so that the lowest base that a tile can need fits in its entry.
pub const max_leg = 8191

// A tile with a time as long as this, which is 17 years, is stored exactly.
const too_long = 1 << 29

// A larger tolerance is treated as this one, since steps don't get any longer.
const max_tolerance = 1 << 19

// These ranges let the arithmetic run in vectors of i32.
type LegTime = i32 where 0 <= it <= 1 << 28
type Bound = i32 where -(1 << 30) <= it <= 1 << 30

// What a tile has to say. If it also serves the way back, each cell has the quicker and the slower
// of a pair's two times, and otherwise the same time twice. Bit r of `own_cells[c]` is set if row r
// and column c are the same place. Those are never looked up, and have to be `unreachable`.
pub data Targets { quicker: read Sheet, slower: read Sheet, own_cells: [u16; side] }

// The legs of a tile's rows to a hub, and those of its columns from it.
pub data Way { hub: u8, to_hub: Run, from_hub: Run }

pub data Precision { tolerance: u32, unit: Unit, max_lag: u16 }

// Returns the tile, and adds its record to `records`. Returns none if the two times of a pair are
// too far apart to share an answer, or too long to.
pub simd fn fit(
  targets: Targets,
  first: Way,
  second: Way,
  precision: Precision,
  edit records: List<u8>,
) -> Tile? {
  survey = Survey.of(targets)
  if survey.missing_count == digits.cells { return Tile { kind: tile.impossible } }
  if survey.longest >= too_long { return exact_tile(targets, survey, edit records) }

  tolerance = min(Int(precision.tolerance), max_tolerance)
  pace = try pace_for(precision.tolerance, 2 * tolerance + 1 - survey.widest_difference)
  step = tile.step_for(precision.tolerance, pace)
  (lows, highs) = (bounds(targets.slower, -(1 << 30)), bounds(targets.quicker, 1 << 30))

  unit = precision.unit
  (near, far, ordered) = routes_for(lows, first, second, precision)
  var routes = ordered

  // Digits only add time, so the base mustn't make any journey too slow.
  (left, least, most) = left_over(lows, highs, near, far, LegTime(i32(Int(routes.lag) * unit)))
  base = min((least + tolerance).floor_div(unit), Int(i16.max_value()))
  shortfall = most - tolerance - base * unit
  gap_count = survey.missing_count - targets.own_cells.sum(column => column.count_ones())
  if shortfall <= 0 and gap_count <= 2 {
    // So far the answers lean late. This centers them, and costs nothing.
    routes.base = i16(max(base - -shortfall / 2 / unit, Int(i16.min_value())))
    if gap_count == 0 { return Tile { kind: 0, routes } }
    return Tile { kind: tile.kind_for(0, true, 0), routes, gaps: outer_gaps(targets) }
  }

  levels = max(shortfall, 0).ceil_div(step) + 1 + Int(gap_count > 0)
  if levels > digits.max_levels
      or Int(digits.levels(digits.shape_for(levels))) * step > tile.max_correction {
    return exact_tile(targets, survey, edit records)
  }

  shape = digits.shape_for(levels)
  var steps = steps_for(left, Bound(i32(base * unit + tolerance - step + 1)), most, step)
  if gap_count > 0 {
    mark_gaps(edit steps, targets.slower, digits.levels(shape) - 1)
  }

  routes.base = i16(base)
  record_at = records.size
  digits.write(edit records, shape, steps)
  Tile { kind: tile.kind_for(shape, gap_count > 0, pace), routes, record_at }
}

// Sets each route just high enough to be too quick for no journey, so that it only counts where it
// explains the time better than the other. Returns the legs of the lower one, then of the higher,
// and the routes but for their base.
inline fn routes_for(
  lows: Bounds,
  first: Way,
  second: Way,
  precision: Precision,
) -> (Seconds, Seconds, Routes) {
  unit = precision.unit
  (one, other) = (Seconds.of(first, unit), Seconds.of(second, unit))
  difference = if first.hub == second.hub { 0 } else { other.most_left(lows) - one.most_left(lows) }
  lag = u16(min((difference.abs() + unit / 2) / unit, min(Int(precision.max_lag), 2 * max_leg)))
  if difference < 0 {
    (other, one, Routes { first_hub: second.hub, second_hub: first.hub, lag })
  } else {
    (one, other, Routes { first_hub: first.hub, second_hub: second.hub, lag })
  }
}

inline fn mark_gaps(edit steps: Sheet, times: Sheet, gap: u32) {
  for column in 0..side {
    for row in 0..side {
      steps[column][row] = if times[column][row] == unreachable { gap } else { steps[column][row] }
    }
  }
}

// A cell is missing if it's `unreachable`. One that's missing only one way has the widest
// difference that there can be.
data Survey { missing_count: Int, longest: u32, widest_difference: u32 }

inline fn Survey.of(targets: Targets) -> Survey {
  var missing = [u32(0); side], longest = [u32(0); side], widest = [u32(0); side]
  for column in 0..side {
    for row in 0..side {
      (quicker, slower) = (targets.quicker[column][row], targets.slower[column][row])
      missing[row] += u32(quicker == unreachable)
      longest[row] = max(longest[row], if quicker == unreachable { 0 } else { slower })
      widest[row] = max(widest[row], slower.saturating_sub(quicker))
    }
  }

  Survey {
    missing_count: Int(fold(missing, (a, b) => a + b)),
    longest: fold(longest, (a, b) => max(a, b)),
    widest_difference: fold(widest, (a, b) => max(a, b)),
  }
}

fn exact_tile(targets: Targets, survey: Survey, edit records: List<u8>) -> Tile? {
  if survey.widest_difference > 0 { return none }

  record_at = records.size
  for cell in 0..digits.cells { records.put_le32(targets.slower[cell % side][cell / side]) }
  Tile { kind: tile.exact, record_at }
}

// Returns the quickest pace whose step can't jump over a range of that many answers.
fn pace_for(tolerance: u32, answer_count: Int) -> Pace? {
  for pace in 0..4 {
    if tile.step_for(tolerance, pace) <= answer_count { return pace }
  }

  none
}

type Bounds = [[Bound; side]; side]

// A missing time becomes `beyond`, which is too far out to be the least or the most of anything.
inline fn bounds(times: Sheet, beyond: Bound) -> Bounds {
  var found: Bounds = [[0; side]; side]
  for column in 0..side {
    for row in 0..side {
      time = times[column][row]
      found[column][row] = if time < too_long { i32(time) } else { beyond }
    }
  }

  found
}

// A way's legs in seconds.
data Seconds { rows: [LegTime; side], columns: [LegTime; side] }

inline fn Seconds.of(way: Way, unit: Unit) -> Seconds {
  var seconds = Seconds { rows: [0; side], columns: [0; side] }
  for k in 0..side {
    seconds.rows[k] = i32(way.to_hub[k]) * i32(unit)
    seconds.columns[k] = i32(way.from_hub[k]) * i32(unit)
  }

  seconds
}

// Returns the most that any time is over its legs.
inline fn Seconds.most_left(self, lows: Bounds) -> Int {
  var most = [i32.min_value(); side]
  for column in 0..side {
    for row in 0..side {
      most[row] = max(most[row], lows[column][row] - @columns[column] - @rows[row])
    }
  }

  Int(fold(most, (a, b) => max(a, b)))
}

type Left = i32 where -(3 << 29) <= it <= 1 << 30

// Returns what's left of each slower time after its quicker route, the least that's left of any
// quicker time, and the most that's left of any slower one.
inline fn left_over(
  lows: Bounds,
  highs: Bounds,
  near: Seconds,
  far: Seconds,
  lag: LegTime,
) -> ([[Left; side]; side], Int, Int) {
  var left: [[Left; side]; side] = [[0; side]; side]
  var least = [i32.max_value(); side], most = [i32.min_value(); side]
  for column in 0..side {
    for row in 0..side {
      route = min(near.rows[row] + near.columns[column], far.rows[row] + far.columns[column] + lag)
      left[column][row] = lows[column][row] - route
      most[row] = max(most[row], lows[column][row] - route)
      least[row] = min(least[row], highs[column][row] - route)
    }
  }

  (left, Int(fold(least, (a, b) => min(a, b))), Int(fold(most, (a, b) => max(a, b))))
}

// Returns how many whole steps each cell is over `floor`. No cell is over `most`.
inline fn steps_for(left: [[Left; side]; side], floor: Bound, most: Int, step: Int) -> Sheet {
  var steps = [[u32(0); side]; side]
  for column in 0..side {
    for row in 0..side {
      steps[column][row] = u32(Int(max(left[column][row], floor)) - floor)
    }
  }

  // Multiplying by a rounded inverse is exact up to here, and vectors can't divide.
  if (most - floor) * step < 1 << 31 {
    inverse = u32((1 << 31).ceil_div(step))
    for column in 0..side {
      for row in 0..side {
        steps[column][row] = u32((u64(steps[column][row]) * inverse) >> 31)
      }
    }
  } else {
    for cell in 0..digits.cells { steps[cell / side][cell % side] /= u32(step) }
  }

  steps
}

// Returns the first and the last of the gaps, which is all of them if there are one or two.
inline fn outer_gaps(targets: Targets) -> [u8; 2] {
  var found = [u8(255), 0]
  for column in 0..side {
    rows = masks.bitmask_x16(row => targets.slower[column][row] == unreachable)
      & ~targets.own_cells[column]
    if rows == 0 { continue }
    found[0] = min(found[0], u8(rows.trailing_zeros() * side + column))
    found[1] = max(found[1], u8((rows.bit_width() - 1) * side + column))
  }

  found
}
