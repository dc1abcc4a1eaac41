// A city can't choose how its places are numbered, so that mustn't decide the size of its file.

import hubtimes { Table }
import parallel
import random

data Grid { width: Size, height: Size }

type Numbering = by_rows | by_columns | shuffled

fn main() {
  tall = Grid { width: 80, height: 128 }
  for numbering in [Numbering.by_rows, :by_columns, :shuffled] {
    table = limited(tall, numbering, tolerance: 30, most_bytes: 7_700_000)
    if table.hubs().is_empty() { fail Wrong { what: "having no hubs" } }
  }

  exact = limited(tall, :by_rows, tolerance: 0, most_bytes: 19_500_000)
  if exact.time(0, 10_239) != 10_455 { fail Wrong { what: "the time across the grid" } }

  _ = limited(Grid { width: 32, height: 128 }, :by_rows, tolerance: 30, most_bytes: 1_550_000)
  _ = limited(Grid { width: 128, height: 32 }, :by_columns, tolerance: 30, most_bytes: 1_550_000)
  _ = limited(Grid { width: 32, height: 256 }, :by_rows, tolerance: 30, most_bytes: 5_100_000)
}

fn limited(grid: Grid, numbering: Numbering, tolerance: u32, most_bytes: Int) -> Table {
  bytes = hubtimes.shrink(grid.times(numbering), grid.size(), tolerance)
  name = "{grid.width} by {grid.height}, {numbering.name}, at {tolerance} s"
  Console.print("{name}: {bytes.size.with_commas()} bytes, of at most {most_bytes.with_commas()}")
  if bytes.size > most_bytes { fail Wrong { what: "the size of {name}" } }
  Table.open(bytes)
}

fn Grid.size(self) -> Size { @width * @height }

// Returns each place's blocks to the east and to the south.
fn Grid.corners(self, numbering: Numbering) -> List<(Int, Int)> {
  var corners = List.filled_by(@size(), i => (i % @width, i / @width)), rng = random.new(1)
  match numbering {
    :by_rows => {}
    :by_columns => corners.sort()
    :shuffled => rng.shuffle(edit corners)
  }

  corners
}

fn Grid.times(self, numbering: Numbering) -> List<u32> {
  corners = @corners(numbering)
  parallel.filled_by(corners.size * corners.size, i => {
    (start, end) = (corners[i / corners.size], corners[i % corners.size])
    u32(60 * (start.0 - end.0).abs() + 45 * (start.1 - end.1).abs())
  })
}

type Wrong { what: Text }

Wrong is Shown {
  fn text(self) -> Text { "{@what} is wrong" }
}
