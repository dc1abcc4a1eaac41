// A city can't choose how its places are numbered, so that mustn't decide the size of its file.

import hubtimes { Table }
import parallel
import random

data Grid { width: Size, height: Size }

type Numbering = by_rows | by_columns | back_and_forth | by_districts | by_last_digit | shuffled

fn main() {
  check_drawn_grids()
  check_large_grids()
}

// In either kind of file, each numbering costs about what a shuffled one does.
fn check_drawn_grids() {
  var rng = random.new(1), larger_count = 0
  for _ in 0..8 {
    // Round numbers are the likeliest to fall in step with something in the package.
    long = if rng.below(3) == 0 { 40 + rng.below(100) } else { 32 << rng.below(4) }
    short = (1000 + rng.below(1500)) / long
    grid = if rng.below(2) == 0 {
      Grid { width: short, height: long }
    } else {
      Grid { width: long, height: short }
    }

    tolerance = [u32(0), 30, 120][rng.below(3)]
    usual = grid.file_sizes(:shuffled, tolerance)
    for numbering in Numbering.all.filter(one => one != :shuffled) {
      sizes = grid.file_sizes(numbering, tolerance)
      if sizes.0 * 2 > usual.0 * 3 or sizes.1 * 2 > usual.1 * 3 {
        Log.line("{grid.name(numbering, tolerance)} takes {sizes} bytes, and shuffled {usual}")
        larger_count += 1
      }
    }
  }

  if larger_count > 0 {
    fail Wrong { what: "the size of {larger_count} drawn grids" }
  }
}

// Returns the ordinary file's size and the small one's.
fn Grid.file_sizes(self, numbering: Numbering, tolerance: u32) -> (Int, Int) {
  times = @times(numbering)
  (
    hubtimes.shrink(times, @size(), tolerance).size,
    hubtimes.shrink_small(times, @size(), tolerance).size,
  )
}

fn check_large_grids() {
  tall = Grid { width: 80, height: 128 }
  for numbering in [Numbering.by_rows, :by_columns, :shuffled] {
    table = limited(tall, numbering, tolerance: 30, most_bytes: 7_700_000)
    if table.hubs().is_empty() { fail Wrong { what: "having no hubs" } }
  }

  exact = limited(tall, :by_rows, tolerance: 0, most_bytes: 19_500_000)
  if exact.time(0, 10_239) != 10_455 { fail Wrong { what: "the time across the grid" } }

  _ = limited(Grid { width: 32, height: 128 }, :by_rows, tolerance: 30, most_bytes: 1_550_000)
  _ = limited(Grid { width: 128, height: 32 }, :by_columns, tolerance: 30, most_bytes: 1_550_000)
  _ = limited(Grid { width: 32, height: 256 }, :by_rows, tolerance: 30, most_bytes: 5_100_000)
}

fn limited(grid: Grid, numbering: Numbering, tolerance: u32, most_bytes: Int) -> Table {
  bytes = hubtimes.shrink(grid.times(numbering), grid.size(), tolerance)
  name = grid.name(numbering, tolerance)
  Console.print("{name}: {bytes.size.with_commas()} bytes, of at most {most_bytes.with_commas()}")
  if bytes.size > most_bytes { fail Wrong { what: "the size of {name}" } }
  Table.open(bytes)
}

fn Grid.size(self) -> Size { @width * @height }

fn Grid.name(self, numbering: Numbering, tolerance: u32) -> Text {
  "{@width} by {@height}, {numbering.name}, at {tolerance} s"
}

// Returns each place's blocks to the east and to the south.
fn Grid.corners(self, numbering: Numbering) -> List<(Int, Int)> {
  var corners = List.filled_by(@size(), i => (i % @width, i / @width)), rng = random.new(1)
  match numbering {
    :by_rows => {}
    :by_columns => corners.sort()
    :back_and_forth => corners.sort_by(((x, y)) => (y, if y % 2 == 0 { x } else { -x }))
    :by_districts => corners.sort_by(((x, y)) => (y / 4, x / 4))
    :by_last_digit => corners.sort_by(((x, y)) => (y * @width + x) % 10)
    :shuffled => rng.shuffle(edit corners)
  }

  corners
}

fn Grid.times(self, numbering: Numbering) -> List<u32> {
  corners = @corners(numbering)
  parallel.filled_by(corners.size * corners.size, i => {
    (start, end) = (corners[i / corners.size], corners[i % corners.size])
    u32(60 * (start.0 - end.0).abs() + 45 * (start.1 - end.1).abs())
  })
}

type Wrong { what: Text }

Wrong is Shown {
  fn text(self) -> Text { "{@what} is wrong" }
}
