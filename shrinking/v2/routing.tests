// Hub 1 is nearest the first row and column, and hub 2 the last. Hub 3 is off to one side.
fn leg(hub: Int, member: Int) -> Int { [0, member * 40, (15 - member) * 40, member % 4 * 90][hub] }

// Returns the best hub alone, the most that it overshoots by, and the best two.
fn chosen_for(hub_count: u32, time: fn(Int, Int) -> u32) -> (Int, u16, List<Int>) {
  var times = [[u32(0); side]; side], runs = List.filled(4, [u16(0); side])
  for cell in 0..digits.cells {
    times[cell % side][cell / side] = time(cell / side, cell % side)
  }

  for hub in 0..4 {
    for member in 0..side { runs[hub][member] = u16(leg(hub, member)) }
  }

  probes = probes_of(times, 1)
  var excess = Excess.new()
  excess.find(probes, legs_by_member(runs), legs_by_member(runs))
  scores = excess.scores_with(probes.ceilings)
  best = scores.best(hub_count)
  (first, second) = excess.best_pair(probes, best, hub_count)
  (best, scores.worst[best], [first, second].sorted())
}

fn through(hub: Int, row: Int, column: Int) -> u32 { u32(500 + leg(hub, row) + leg(hub, column)) }

test "journeys that all pass one hub get just that route, even with gaps" {
  (hub, gap_row) = (each(0..4), each(-1, 4))
  (best, worst, _) = chosen_for(4, (row, column) => if row == gap_row {
    unreachable
  } else {
    through(hub, row, column)
  })

  expect best == hub and worst == 0
}

test "journeys that take the quicker of two hubs get both" {
  expect chosen_for(4, (row, column) => min(through(1, row, column), through(2, row, column))).2
    == [1, 2]
}

test "a hub past the count is never chosen" {
  (best, _, pair) = chosen_for(3, (row, column) => through(3, row, column))
  expect best < 3 and pair[1] < 3
  expect chosen_for(1, (_, _) => unreachable).2 == [0, 0]
}
