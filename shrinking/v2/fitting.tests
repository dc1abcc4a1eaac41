import random
import ../../format/promise
import ../../format/v2/file
import ../../format/v2/legs { Legs }
import ../../format/v2/writer { Contents, Strip }

// The journeys from places 0 to 15 to places 16 to 31, and back, and two hubs' legs for them.
data Case { there: Sheet, back: Sheet, ways: [Way; 2], precision: Precision }

fn sheet_by(time: fn(Int, Int) -> u32) -> Sheet {
  var sheet = [[u32(0); side]; side]
  for cell in 0..digits.cells {
    sheet[cell % side][cell / side] = time(cell / side, cell % side)
  }

  sheet
}

// Works out one journey from a tile's routes, with the plain arithmetic that's proved.
fn Case.plain_answer(self, found: Tile, row: Int, column: Int) -> u32? {
  tolerance = @precision.tolerance
  there = promise.target_for(@there[column][row], tolerance)
  both = promise.shared_target(there, promise.target_for(@back[column][row], tolerance))
  :inside(window) = (both else panic("this pair can't be shared")) else return none

  (first, second) = (@ways[Int(found.routes.first_hub)], @ways[Int(found.routes.second_hub)])
  by_first = Int(first.to_hub[row]) + first.from_hub[column]
  by_second = Int(second.to_hub[row]) + second.from_hub[column] + found.routes.lag
  estimate = (min(by_first, by_second) + found.routes.base) * @precision.unit
  step = tile.step_for(tolerance, Int(found.kind & 3))
  promise.to_seconds(estimate + window.steps_up(estimate, step) * step)
}

// Fits the tile, writes it in a file, and compares each answer with the plain statement of what a
// journey needs. Returns none if the tile can't serve both ways.
fn Case.fitted(self) -> Tile? {
  quicker = sheet_by((row, column) => min(@there[column][row], @back[column][row]))
  slower = sheet_by((row, column) => max(@there[column][row], @back[column][row]))
  var records = List<u8>()
  targets = Targets { quicker, slower, own_cells: [0; side] }
  found = try fit(targets, @ways[0], @ways[1], @precision, edit records)

  (to_hubs, from_hubs) = (@ways.map(way => way.to_hub), @ways.map(way => way.from_hub))
  all_legs = Legs {
    unit: @precision.unit,
    is_wide: true,
    hub_count: 2,
    to_hubs: to_hubs.repeat(2),
    from_hubs: from_hubs.repeat(2),
  }

  strips = [Strip { tiles: [found, found], records }].repeat(2)
  (tolerance, order) = (@precision.tolerance, List.filled_by(2 * side, place => place))
  opened =
    file.open(writer.write(Contents { tolerance, order, hubs: [0, 1], legs: all_legs, strips }))
  for cell in 0..digits.cells {
    (row, column) = (cell / side, cell % side)
    answer = opened.time(row, side + column)
    expect promise.is_kept(@there[column][row], answer, tolerance)
    expect promise.is_kept(@back[column][row], answer, tolerance)

    // A tolerance over the limit is treated as the limit, and so gets other digits.
    if found.kind < tile.mirrored and tolerance <= max_tolerance {
      expect answer == @plain_answer(found, row, column)
    }
  }

  found
}

// Returns a number whose width is as likely to be small as large.
fn any_size(edit rng: random.Rng, most: Int) -> Int {
  rng.below((most >> rng.below(most.bit_width())) + 1)
}

fn any_case(seed: Int, is_shared: Bool) -> Case {
  var rng = random.new(seed)
  tolerance = u32(any_size(edit rng, 0xFFFF_FFFF))
  unit = 1 + any_size(edit rng, legs.max_unit - 1)
  longest_leg = any_size(edit rng, max_leg)
  var ways = [Way { hub: 0, to_hub: [0; side], from_hub: [0; side] }; 2]
  for hub, edit way in ways {
    way.hub = u8(hub)
    for k in 0..side {
      (way.to_hub[k], way.from_hub[k]) =
        (u16(rng.below(longest_leg + 1)), u16(rng.below(longest_leg + 1)))
    }
  }

  (base, noise) = (any_size(edit rng, 1 << 30), any_size(edit rng, 1 << 30))
  (gaps, follows_legs) = (any_size(edit rng, digits.cells), rng.below(4) > 0)
  there = sheet_by((row, column) => {
    if rng.below(digits.cells) < gaps { return unreachable }
    route = if follows_legs { Int(ways[1].to_hub[row]) + ways[1].from_hub[column] } else { 0 }
    u32(base + route * unit + rng.below(noise + 1))
  })

  spread = if is_shared { any_size(edit rng, min(2 * Int(tolerance), 1 << 30) + 2) } else { 0 }
  back = sheet_by((row, column) => there[column][row].saturating_add(u32(rng.below(spread + 1))))
  Case { there, back, ways, precision: Precision { tolerance, unit, max_lag: 0xFFFF } }
}

test "any tile can be fitted, whatever its legs" (seed: u32) {
  expect any_case(seed, false).fitted() is not none
}

test "a tile that's shared keeps the promise both ways" (seed: u32) {
  _ = any_case(seed, true).fitted()
}

// The journeys take the quicker of two hubs, one by the first row and column and one by the last.
fn two_hubs(extra: fn(Int, Int) -> u32) -> Case {
  var rising = [u16(0); side], falling = [u16(0); side]
  for k in 0..side { (rising[k], falling[k]) = (u16(k * 10), u16(150 - k * 10)) }
  times = sheet_by((row, column) => {
    u32(min(1400 + (row + column) * 40, 2200 - (row + column) * 40))
      .saturating_add(extra(row, column))
  })

  ways = [
    Way { hub: 0, to_hub: rising, from_hub: rising },
    Way { hub: 1, to_hub: falling, from_hub: falling },
  ]
  Case {
    there: times,
    back: times,
    ways,
    precision: Precision { tolerance: 10, unit: 4, max_lag: 255 },
  }
}

test "a tile that its routes explain has no record, and its answers are centered" {
  routes = Routes { first_hub: 1, second_hub: 0, base: 250, lag: 100 }
  expect two_hubs((_, _) => 0).fitted() == Tile { kind: 0, routes }
}

test "up to two gaps take no room" {
  count = each(1, 2, 3)
  found = try two_hubs((row, column) => if row == column + 1 and column < count {
    unreachable
  } else {
    0
  }).fitted()

  expect found.record_size() == if count <= 2 { 0 } else { 32 }
}

test "a tile has as few levels as its times need" {
  (noise, levels) = each((17, 1), (21, 2), (38, 2), (42, 3), (100, 5))
  found = try two_hubs((row, column) => u32((row + column) % 2 * noise)).fitted()
  expect digits.levels(Int(found.kind >> 3)) == u32(levels)
}

test "a pair that's impossible one way, or too much slower, can't be shared" {
  var case = two_hubs((_, _) => 0)
  case.back[3][5] = each(unreachable, case.there[3][5] + 21)
  expect case.fitted() is none
}
