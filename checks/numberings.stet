// A city can't choose how its places are numbered, so that mustn't decide the size of its file.

import hubtimes { Table }
import parallel
import random
import ../test/support/checking { check, check_size }
import ../test/support/street_grid { Corner, StreetGrid, seconds_between }

type Numbering = by_rows | by_columns | back_and_forth | by_districts | by_last_digit | shuffled

fn main() {
  check_drawn_grids()
  check_large_grids()
}

// In either kind of file, each numbering costs about what a shuffled one does.
fn check_drawn_grids() {
  var rng = random.new(1), larger_count = 0
  for _ in 0..8 {
    // Round numbers are the likeliest to fall in step with something in the package.
    long = if rng.below(3) == 0 { 40 + rng.below(100) } else { 32 << rng.below(4) }
    short = (1000 + rng.below(1500)) / long
    grid = if rng.below(2) == 0 {
      StreetGrid { width: short, height: long }
    } else {
      StreetGrid { width: long, height: short }
    }

    tolerance = [u32(0), 30, 120][rng.below(3)]
    usual = file_sizes(grid, :shuffled, tolerance)
    for numbering in Numbering.all.filter(one => one != :shuffled) {
      sizes = file_sizes(grid, numbering, tolerance)
      if sizes.0 * 2 > usual.0 * 3 or sizes.1 * 2 > usual.1 * 3 {
        Log.line("{name_of(grid, numbering, tolerance)} takes {sizes} bytes, and shuffled {usual}")
        larger_count += 1
      }
    }
  }

  check(larger_count == 0, "the size of {larger_count} drawn grids")
}

// Returns the ordinary file's size and the small one's.
fn file_sizes(grid: StreetGrid, numbering: Numbering, tolerance: u32) -> (Int, Int) {
  times = times_of(grid, numbering)
  (
    hubtimes.shrink(times, grid.size(), tolerance).size,
    hubtimes.shrink_small(times, grid.size(), tolerance).size,
  )
}

fn check_large_grids() {
  tall = StreetGrid { width: 80, height: 128 }
  for numbering in [Numbering.by_rows, :by_columns, :shuffled] {
    table = limited(tall, numbering, tolerance: 30, most_bytes: 7_700_000)
    check(not table.hubs().is_empty(), "having no hubs")
  }

  exact = limited(tall, :by_rows, tolerance: 0, most_bytes: 19_500_000)
  check(exact.time(0, 10_239) == 10_455, "the time across the grid")

  for (grid, numbering, most_bytes) in [
    (StreetGrid { width: 32, height: 128 }, Numbering.by_rows, 1_550_000),
    (StreetGrid { width: 128, height: 32 }, Numbering.by_columns, 1_550_000),
    (StreetGrid { width: 32, height: 256 }, Numbering.by_rows, 5_100_000),
  ] {
    _ = limited(grid, numbering, tolerance: 30, most_bytes)
  }
}

fn limited(grid: StreetGrid, numbering: Numbering, tolerance: u32, most_bytes: Int) -> Table {
  bytes = hubtimes.shrink(times_of(grid, numbering), grid.size(), tolerance)
  check_size(name_of(grid, numbering, tolerance), bytes.size, most_bytes)
  Table.open(bytes)
}

fn name_of(grid: StreetGrid, numbering: Numbering, tolerance: u32) -> Text {
  "{grid.width} by {grid.height}, {numbering.name}, at {tolerance} s"
}

fn corners_in_order(grid: StreetGrid, numbering: Numbering) -> List<Corner> {
  var corners = List.filled_by(grid.size(), place => grid.corner(place)), rng = random.new(1)
  match numbering {
    :by_rows => {}
    :by_columns => corners.sort()
    :back_and_forth => corners.sort_by(((x, y)) => (y, if y % 2 == 0 { x } else { -x }))
    :by_districts => corners.sort_by(((x, y)) => (y / 4, x / 4))
    :by_last_digit => corners.sort_by(((x, y)) => (y * grid.width + x) % 10)
    :shuffled => rng.shuffle(edit corners)
  }

  corners
}

fn times_of(grid: StreetGrid, numbering: Numbering) -> List<u32> {
  corners = corners_in_order(grid, numbering)
  parallel.filled_by(corners.size * corners.size, i => {
    seconds_between(corners[i / corners.size], corners[i % corners.size])
  })
}
