// Works out the base and the digits that bring every journey of a tile within the tolerance. Unlike
// the choice of hubs, this is exact. A tile gets the first of these kinds that will do:
//
//   impossible   no journey can be made
//   bare         the routes are close enough, and there are at most two gaps, so there's no record
//   corrected    each journey has a digit, which adds steps to its route or marks a gap
//   exact        each time is stored as it is, since some are too long for routes and digits

part proofs/tiles

import masks
import ../../format/promise { unreachable }
import ../../format/v2/digits { Member, Sheet, side }
import ../../format/v2/legs { Run, Unit }
import ../../format/v2/tile { Pace, Routes, Tile }
import ../lanes { fold }

// A longer leg is cut short, so that the lowest base that a tile can need fits in its entry.
pub const max_leg = 8191

// A tile with a time as long as this, which is 17 years, is stored exactly.
const too_long = 1 << 29

// A larger tolerance is treated as this one, since steps don't get any longer.
const max_tolerance = 1 << 19

// These ranges let the arithmetic run in vectors of i32.
type LegTime = i32 where 0 <= it <= 1 << 28
type Bound = i32 where -(1 << 30) <= it <= 1 << 30

// What a tile has to say. If it also serves the way back, each cell has the quicker and the slower
// of a pair's two times, and otherwise the same time twice. Bit r of `own_cells[c]` is set if row r
// and column c are the same place. Those are never looked up, and have to be `unreachable`.
pub data Targets { quicker: read Sheet, slower: read Sheet, own_cells: [u16; side] }

// The legs of a tile's rows to a hub, and those of its columns from it.
pub data Way { hub: u8, to_hub: Run, from_hub: Run }

pub data Precision { tolerance: u32, unit: Unit, max_lag: u16 }

inline fn Precision.usable_tolerance(self) -> Int { min(Int(@tolerance), max_tolerance) }

// Returns the tile, and adds its record to `records`. Returns none if the two times of a pair are
// too far apart to share an answer, or too long to.
pub simd fn fit(
  targets: Targets,
  first: Way,
  second: Way,
  precision: Precision,
  edit records: List<u8>,
) -> Tile? {
  proved require targets.is_valid(), are_usable(first, second)
  claim if result is some(found) { targets.are_met(found, records, first, second, precision) }
  claim if result is some(found) {
    found.kind >= tile.mirrored or goes_by(found.routes, first.hub, second.hub)
  }

  claim if targets.quicker == targets.slower { result is not none }
  claim (old records).is_prefix_of(records)

  survey = Survey.of(targets)
  proof gaps_are_counted(targets)
  if survey.missing_count == digits.cells { return Tile { kind: tile.impossible } }
  if survey.longest >= too_long { return exact_tile(targets, survey, edit records) }

  answer_count = 2 * precision.usable_tolerance() + 1 - survey.widest_difference
  pace = try pace_for(precision.tolerance, answer_count)
  gap_count = survey.missing_count - targets.own_cells.sum(column => column.count_ones())
  routed = Routed.new(targets, first, second, precision)
  if routed.shortfall <= 0 and gap_count <= 2 { return routed.bare_tile(has_gaps: gap_count > 0) }

  routed.corrected_tile(pace, has_gaps: gap_count > 0, edit records)
    else exact_tile(targets, survey, edit records)
}

// A tile's targets, with routes whose base is the highest at which no journey is too slow. Digits
// only add time, so it can't be any higher.
type Routed {
  targets: read Targets,
  first: ProofOnly<Way>,
  second: ProofOnly<Way>,
  precision: Precision,
  routes: Routes,
  rest: Rest,
  // The most seconds by which a journey is still too quick for the promise.
  shortfall: Int,
}
  claim goes_by(@routes, @first.hub, @second.hub)
  claim @routes.base >= -2 * max_leg
  claim @routes.base * @precision.unit <= @rest.least + @precision.usable_tolerance()
  claim @shortfall == @rest.most - @precision.usable_tolerance() - @routes.base * @precision.unit
  claim every c in 0..side {
    every r in 0..side {
      @rest.covers(@targets, units_of(@routes, @first, @second, c, r) * @precision.unit, c, r)
        and @rest.left[c][r] <= @rest.most
    }
  }

inline fn Routed.new(targets: Targets, first: Way, second: Way, precision: Precision) -> Routed {
  proved require targets.is_valid(), targets.are_short(), are_usable(first, second)

  (tolerance, unit) = (precision.usable_tolerance(), precision.unit)
  (lows, highs) = (bounds(targets.slower, -(1 << 30)), bounds(targets.quicker, 1 << 30))
  (near, far, ordered) = routes_for(lows, first, second, precision)
  rest = left_over(lows, highs, near, far, LegTime(i32(Int(ordered.lag) * unit)))
  base = min((rest.least + tolerance).floor_div(unit), Int(i16.max_value()))
  proof routes_are_in_seconds(near, far, ordered, first, second, unit)

  routes = Routes { ..ordered, base: i16(base) }
  proof base_is_left_out(ordered, routes, first, second)
  Routed {
    targets,
    first: proof_only(first),
    second: proof_only(second),
    precision,
    routes,
    shortfall: rest.most - tolerance - base * unit,
    rest,
  }
}

inline fn Routed.bare_tile(self, has_gaps: Bool) -> Tile {
  proved require @shortfall <= 0, @targets.gaps_before(digits.cells) <= 2
  proved require @targets.differ_by_at_most(2 * @precision.usable_tolerance())
  proved require @targets.is_valid(), has_gaps == (@targets.gaps_before(digits.cells) > 0)
  claim result.kind < tile.first_corrected and goes_by(result.routes, @first.hub, @second.hub)
  claim @targets.are_met(result, [], @first, @second, @precision)

  // So far the answers lean late. This centers them, and costs nothing.
  unit = @precision.unit
  base = max(Int(@routes.base) - -@shortfall / 2 / unit, Int(i16.min_value()))
  routes = Routes { ..@routes, base: i16(base) }
  proof base_is_left_out(@routes, routes, @first, @second)
  proof gaps_are_counted(@targets)
  prove @routes.base * unit + @shortfall <= base * unit <= @routes.base * unit

  if not has_gaps { return Tile { kind: 0, routes } }
  Tile { kind: tile.kind_for(0, true, 0), routes, gaps: outer_gaps(@targets) }
}

// Adds the record to `records`. Returns none if no shape has digits that can add enough time.
inline fn Routed.corrected_tile(self, pace: Pace, has_gaps: Bool, edit records: List<u8>) -> Tile? {
  proved require @shortfall > 0 or has_gaps, @targets.is_valid()
  proved require has_gaps == (@targets.gaps_before(digits.cells) > 0)
  proved require @targets.differ_by_at_most(
    2 * @precision.usable_tolerance() + 1 - tile.step_for(@precision.tolerance, pace)
  )
  claim if result is some(found) {
    goes_by(found.routes, @first.hub, @second.hub)
      and @targets.are_met(found, records, @first, @second, @precision)
  }

  claim (old records).is_prefix_of(records)

  step = tile.step_for(@precision.tolerance, pace)
  levels = max(@shortfall, 0).ceil_div(step) + 1 + Int(has_gaps)
  if levels > digits.max_levels { return none }
  shape = digits.shape_for(levels)
  if Int(digits.levels(shape)) * step > tile.max_correction { return none }

  // Counting whole steps from here gives each journey the fewest that make it slow enough.
  floor = Int(@routes.base) * @precision.unit + @precision.usable_tolerance() - step + 1
  var steps = steps_for(@rest.left, Bound(i32(floor)), @rest.most, step)
  spec plain_steps = steps
  prove every c in 0..side {
    every r in 0..side { steps[c][r] < levels - Int(has_gaps) }
  } by {
    steps_reach(@rest.left[c][r] - floor, @shortfall, step, steps[c][r])
  }

  if has_gaps {
    mark_gaps(edit steps, @targets.slower, digits.levels(shape) - 1)
  }

  record_at = records.size
  digits.write(edit records, shape, steps)
  corrected = Tile { kind: tile.kind_for(shape, has_gaps, pace), routes: @routes, record_at }
  proof gaps_are_counted(@targets)
  prove every c in 0..side {
    every r in 0..side {
      @targets.is_met(corrected, records, @first, @second, @precision, c, r)
    }
  } by {
    steps_reach(@rest.left[c][r] - floor, @shortfall, step, plain_steps[c][r])
  }

  corrected
}

pub spec fn Targets.is_valid(self) -> Bool {
  every c in 0..side {
    every r in 0..side {
      @quicker[c][r] <= @slower[c][r]
        and (not has_bit(@own_cells[c], r) or @quicker[c][r] == unreachable)
    }
  }
}

pub spec fn are_usable(first: Way, second: Way) -> Bool {
  (first.hub != second.hub or first == second)
    and is_short(first.to_hub)
    and is_short(first.from_hub)
    and is_short(second.to_hub)
    and is_short(second.from_hub)
}

pub spec fn is_short(run: Run) -> Bool {
  every k in 0..side { run[k] <= max_leg }
}

pub spec fn goes_by(routes: Routes, one: u8, other: u8) -> Bool {
  (routes.first_hub == one and routes.second_hub == other)
    or (routes.first_hub == other and routes.second_hub == one)
}

pub spec fn Targets.are_met(
  self,
  found: Tile,
  records: [u8],
  first: Way,
  second: Way,
  precision: Precision,
) -> Bool {
  every column in 0..side {
    every row in 0..side {
      @is_met(found, records, first, second, precision, column, row)
    }
  }
}

spec fn Targets.is_met(
  self,
  found: Tile,
  records: [u8],
  first: Way,
  second: Way,
  precision: Precision,
  column: Member,
  row: Member,
) -> Bool {
  answer = answer_of(found, records, first, second, precision, column, row)
  @allows(promise.as_optional(answer), column, row, precision.tolerance)
}

// Whether an answer keeps the promise for both of a cell's times.
pub spec fn Targets.allows(
  self,
  answer: u32?,
  column: Member,
  row: Member,
  tolerance: u32,
) -> Bool {
  has_bit(@own_cells[column], row)
    or (promise.is_kept(@quicker[column][row], answer, tolerance)
      and promise.is_kept(@slower[column][row], answer, tolerance))
}

// What a tile says of a journey.
pub spec fn answer_of(
  found: Tile,
  records: [u8],
  first: Way,
  second: Way,
  precision: Precision,
  column: Member,
  row: Member,
) -> u32 {
  (kind, cell) = (found.kind, row * side + column)
  if kind == tile.exact { return exact_time(records, found.record_at, cell) }
  if kind >= tile.mirrored { return unreachable }

  estimate = units_of(found.routes, first, second, column, row) * precision.unit
    + found.routes.base * precision.unit
  if kind >= tile.first_corrected {
    return tile.with_digit(
      estimate,
      digits.digit_at(records, found.record_at, kind / 8, cell),
      kind,
      precision.tolerance,
    )
  }

  if tile.has_gaps(kind) and (found.gaps[0] == cell or found.gaps[1] == cell) { return unreachable }
  u32(min(max(estimate, 0), promise.max_seconds))
}

// Sets each route just high enough to be too quick for no journey, so that it only counts where it
// explains the time better than the other. Returns the legs of the lower one, then of the higher,
// and the routes but for their base.
inline fn routes_for(
  lows: Bounds,
  first: Way,
  second: Way,
  precision: Precision,
) -> (Seconds, Seconds, Routes) {
  proved require are_usable(first, second)
  claim result.0.is_for(way_for(result.2.first_hub, first, second), precision.unit)
  claim result.1.is_for(way_for(result.2.second_hub, first, second), precision.unit)
  claim goes_by(result.2, first.hub, second.hub)

  unit = precision.unit
  (one, other) = (Seconds.of(first, unit), Seconds.of(second, unit))
  difference = if first.hub == second.hub { 0 } else { other.most_left(lows) - one.most_left(lows) }
  lag = u16(min((difference.abs() + unit / 2) / unit, min(Int(precision.max_lag), 2 * max_leg)))
  if difference < 0 {
    (other, one, Routes { first_hub: second.hub, second_hub: first.hub, lag })
  } else {
    (one, other, Routes { first_hub: first.hub, second_hub: second.hub, lag })
  }
}

inline fn mark_gaps(edit steps: Sheet, times: Sheet, gap: u32) {
  claim every c in 0..side {
    every r in 0..side {
      steps[c][r] == if times[c][r] == unreachable { gap } else { (old steps)[c][r] }
    }
  }

  for column in 0..side {
    for row in 0..side {
      steps[column][row] = if times[column][row] == unreachable { gap } else { steps[column][row] }
    }
  }
}

// A cell is missing if it's `unreachable`. One that's missing only one way has the widest
// difference that there can be.
data Survey { missing_count: Int, longest: u32, widest_difference: u32 }

inline fn Survey.of(targets: Targets) -> Survey {
  claim result.missing_count == targets.missing_before(digits.cells)
  claim every c in 0..side {
    every r in 0..side {
      targets.is_within(result.longest, result.widest_difference, c, r)
    }
  }

  claim if targets.quicker == targets.slower { result.widest_difference == 0 }

  var missing = [u32(0); side], longest = [u32(0); side], widest = [u32(0); side]
  for column in 0..side {
    invariant every c in 0..side {
      every r in 0..side {
        if c < column { targets.is_within(longest[r], widest[r], c, r) }
      }
    }

    invariant missing.sum() == targets.missing_before(column * side)
      and (targets.quicker != targets.slower or every lane in widest { lane == 0 })

    for row in 0..side {
      invariant missing.sum() == targets.missing_before(column * side + row)
        and (targets.quicker != targets.slower or every lane in widest { lane == 0 })

      (quicker, slower) = (targets.quicker[column][row], targets.slower[column][row])
      missing[row] += u32(quicker == unreachable)
      longest[row] = max(longest[row], if quicker == unreachable { 0 } else { slower })
      widest[row] = max(widest[row], slower.saturating_sub(quicker))
    }
  }

  proof sum_of_lanes(missing)
  Survey {
    missing_count: Int(fold(missing, (a, b) => a + b)),
    longest: fold(longest, (a, b) => max(a, b)),
    widest_difference: fold(widest, (a, b) => max(a, b)),
  }
}

fn exact_tile(targets: Targets, survey: Survey, edit records: List<u8>) -> Tile? {
  claim (result is none) == (survey.widest_difference > 0) and (old records).is_prefix_of(records)
  claim if result is some(found) {
    found.kind == tile.exact and every c in 0..side {
      every r in 0..side {
        exact_time(records, found.record_at, r * side + c) == targets.slower[c][r]
      }
    }
  }

  if survey.widest_difference > 0 { return none }

  record_at = records.size
  for cell in 0..digits.cells {
    invariant records.size == record_at + 4 * cell and (old records).is_prefix_of(records)
    invariant every done in 0..cell {
      exact_time(records, record_at, done) == targets.slower[done % side][done / side]
    }

    records.put_le32(targets.slower[cell % side][cell / side])
  }

  Tile { kind: tile.exact, record_at }
}

// Returns the quickest pace whose step can't jump over a range of that many answers.
fn pace_for(tolerance: u32, answer_count: Int) -> Pace? {
  claim if result is some(pace) {
    tile.step_for(tolerance, pace) <= answer_count
  } else {
    tile.step_for(tolerance, 0) > answer_count
  }

  for pace in 0..4 {
    if tile.step_for(tolerance, pace) <= answer_count { return pace }
  }

  none
}

type Bounds = [[Bound; side]; side]

// A missing time becomes `beyond`, which is too far out to be the least or the most of anything.
inline fn bounds(times: Sheet, beyond: Bound) -> Bounds {
  claim every c in 0..side {
    every r in 0..side {
      result[c][r] == if times[c][r] < too_long { Int(times[c][r]) } else { beyond }
    }
  }

  var found: Bounds = [[0; side]; side]
  for column in 0..side {
    for row in 0..side {
      time = times[column][row]
      found[column][row] = if time < too_long { i32(time) } else { beyond }
    }
  }

  found
}

// A way's legs in seconds.
data Seconds { rows: [LegTime; side], columns: [LegTime; side] }

inline fn Seconds.of(way: Way, unit: Unit) -> Seconds {
  claim result.is_for(way, unit)

  var seconds = Seconds { rows: [0; side], columns: [0; side] }
  for k in 0..side {
    seconds.rows[k] = i32(way.to_hub[k]) * i32(unit)
    seconds.columns[k] = i32(way.from_hub[k]) * i32(unit)
  }

  seconds
}

// Returns the most that any time is over its legs.
inline fn Seconds.most_left(self, lows: Bounds) -> Int {
  var most = [i32.min_value(); side]
  for column in 0..side {
    for row in 0..side {
      most[row] = max(most[row], lows[column][row] - @columns[column] - @rows[row])
    }
  }

  Int(fold(most, (a, b) => max(a, b)))
}

type Left = i32 where -(3 << 29) <= it <= 1 << 30

// What's left of a tile's times after their quicker routes. `left` has that for each slower time,
// and `most` is the most of those. `least` is the least that's left of any quicker time.
data Rest { left: [[Left; side]; side], least: Int, most: Int }

inline fn left_over(
  lows: Bounds,
  highs: Bounds,
  near: Seconds,
  far: Seconds,
  lag: LegTime,
) -> Rest {
  claim every c in 0..side {
    every r in 0..side {
      result.left[c][r] == lows[c][r] - route_of(near, far, lag, c, r)
        and result.left[c][r] <= result.most
        and result.least <= highs[c][r] - route_of(near, far, lag, c, r)
    }
  }

  claim any c in 0..side {
    any r in 0..side { result.least >= highs[c][r] - route_of(near, far, lag, c, r) }
  }

  var left: [[Left; side]; side] = [[0; side]; side]
  var least = [i32.max_value(); side], most = [i32.min_value(); side]
  for column in 0..side {
    invariant every c in 0..side {
      every r in 0..side {
        if c < column {
          left[c][r] == lows[c][r] - route_of(near, far, lag, c, r)
            and left[c][r] <= most[r]
            and least[r] <= highs[c][r] - route_of(near, far, lag, c, r)
        }
      }
    }

    invariant every r in 0..side {
      least[r] >= highs[0][r] - route_of(near, far, lag, 0, r)
        or any c in 0..side { least[r] >= highs[c][r] - route_of(near, far, lag, c, r) }
    }

    for row in 0..side {
      invariant every c in 0..side {
        every r in 0..side {
          if is_before(c, r, column, row) {
            left[c][r] == lows[c][r] - route_of(near, far, lag, c, r)
              and left[c][r] <= most[r]
              and least[r] <= highs[c][r] - route_of(near, far, lag, c, r)
          }
        }
      }

      route = min(near.rows[row] + near.columns[column], far.rows[row] + far.columns[column] + lag)
      left[column][row] = lows[column][row] - route
      most[row] = max(most[row], lows[column][row] - route)
      least[row] = min(least[row], highs[column][row] - route)
    }
  }

  Rest {
    left,
    least: Int(fold(least, (a, b) => min(a, b))),
    most: Int(fold(most, (a, b) => max(a, b))),
  }
}

// Returns how many whole steps each cell is over `floor`. No cell is over `most`.
inline fn steps_for(left: [[Left; side]; side], floor: Bound, most: Int, step: Int) -> Sheet {
  proved require step > 0,
    every c in 0..side {
      every r in 0..side { left[c][r] <= most }
    }

  claim every c in 0..side {
    every r in 0..side { result[c][r] == steps_in(left[c][r] - floor, step) }
  }

  var steps = [[u32(0); side]; side]
  for column in 0..side {
    for row in 0..side {
      invariant every c in 0..side {
        every r in 0..side {
          if is_before(c, r, column, row) { steps[c][r] == max(left[c][r] - floor, 0) }
        }
      }

      steps[column][row] = u32(Int(max(left[column][row], floor)) - floor)
    }
  }

  // Multiplying by a rounded inverse is exact up to here, and vectors can't divide.
  if (most - floor) * step < 1 << 31 {
    inverse = u32((1 << 31).ceil_div(step))
    for column in 0..side {
      for row in 0..side {
        invariant every c in 0..side {
          every r in 0..side {
            if is_before(c, r, column, row) {
              steps[c][r] == steps_in(left[c][r] - floor, step)
            } else {
              steps[c][r] == max(left[c][r] - floor, 0)
            }
          }
        }

        proof inverse_is_exact(steps[column][row], most - floor, step)
        steps[column][row] = u32((u64(steps[column][row]) * inverse) >> 31)
      }
    }
  } else {
    for cell in 0..digits.cells {
      invariant every c in 0..side {
        every r in 0..side {
          if c * side + r < cell {
            steps[c][r] == steps_in(left[c][r] - floor, step)
          } else {
            steps[c][r] == max(left[c][r] - floor, 0)
          }
        }
      }

      steps[cell / side][cell % side] /= u32(step)
    }
  }

  steps
}

// Returns the first and the last of the gaps, which is all of them if there are one or two.
inline fn outer_gaps(targets: Targets) -> [u8; 2] {
  claim if 1 <= targets.gaps_before(digits.cells) <= 2 {
    every c in 0..side {
      every r in 0..side {
        targets.is_gap(c, r) == (result[0] == r * side + c or result[1] == r * side + c)
      }
    }
  }

  var found = [u8(255), 0]
  for column in 0..side {
    // Each gap so far is between the two.
    invariant every c in 0..column {
      every r in 0..side {
        if targets.is_gap(c, r) { found[0] <= r * side + c <= found[1] }
      }
    }

    rows = masks.bitmask_x16(row => targets.slower[column][row] == unreachable)
      & ~targets.own_cells[column]
    if rows == 0 { continue }
    proof outer_bits(rows)
    found[0] = min(found[0], u8(rows.trailing_zeros() * side + column))
    found[1] = max(found[1], u8((rows.bit_width() - 1) * side + column))
  }

  proof two_gaps_are_all(targets, found[0], found[1])
  found
}
