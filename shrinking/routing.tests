// Hub 1 is nearest the first row and column, and hub 2 the last. Hub 3 is off to one side.
fn leg(hub: Int, member: Int) -> Int { [0, member * 40, (15 - member) * 40, member % 4 * 90][hub] }

fn excess_for(time: fn(Int, Int) -> u32) -> Excess {
  var times = [[u32(0); side]; side], runs = List.filled(4, [u16(0); side])
  for cell in 0..digits.cells {
    times[cell % side][cell / side] = time(cell / side, cell % side)
  }

  for hub in 0..4 {
    for member in 0..side { runs[hub][member] = u16(leg(hub, member)) }
  }

  var excess = no_excess()
  find_excess(edit excess, probes_of(times, 1), reach_of(runs), reach_of(runs))
  excess
}

fn through(hub: Int, row: Int, column: Int) -> u32 { u32(500 + leg(hub, row) + leg(hub, column)) }

test "journeys that all pass one hub get just that route, even with gaps" {
  (hub, gap_row) = (each(0..4), each(-1, 4))
  excess = excess_for((row, column) => if row == gap_row {
    unreachable
  } else {
    through(hub, row, column)
  })

  expect best_with(excess, none, 4) == (hub, 0.0)
}

test "journeys that take the quicker of two hubs get both" {
  excess = excess_for((row, column) => min(through(1, row, column), through(2, row, column)))
  (first, second) = best_pair(excess, best_with(excess, none, 4).0, 4)
  expect [first, second].sorted() == [1, 2]
}

test "a hub past the count is never chosen" {
  expect best_with(excess_for((row, column) => through(3, row, column)), none, 3).0 < 3
  expect best_with(excess_for((_, _) => unreachable), none, 1).0 == 0
}
