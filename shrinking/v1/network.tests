test "legs count from the quickest, to the nearest unit" {
  run = rounded_run([1000, 1007, 1008, unreachable, 1300], 15)
  expect run[..6] == [0, 0, 1, 0, 20, 0]
}

// Returns the records between the two groups of a table in which each return takes `delay` longer.
fn records_with(delay: u32) -> Records {
  times = List.filled_by(32 * 32, i => if i / 32 > i % 32 { 600 + delay } else { 600 })
  order = List.filled_by(32, place => place)
  grid = Grid { times, order, tolerance: 30 }
  Network.new(grid, [], 12).records(grid, 0, 1)
}

test "one record serves both ways, until they're twice the tolerance apart" {
  expect records_with(each(0, 60)) is :one(_)
  expect records_with(61) is :two(_, _)
}
