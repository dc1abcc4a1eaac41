import ../../format/promise
import ../../format/v1/tile { cells }

const layout = Layout { hub_count: 3, base_width: 12, step: 21 }

// Hub 1 is nearest the first row and column, and hub 2 the last. Hub 3 is off to one side.
fn leg(hub: Int, member: Int) -> Int { [0, member * 40, (15 - member) * 40, member % 4 * 90][hub] }

fn chosen_for(time: fn(Int, Int) -> Int) -> List<Int> {
  var targets = [promise.Target.anything; cells]
  for cell in 0..cells {
    targets[cell] = promise.target_for(u32(time(cell / side, cell % side)), 10)
  }

  var runs = List.filled(4, [F32(0); side])
  for hub in 0..4 {
    for member in 0..side { runs[hub][member] = F32(leg(hub, member)) }
  }

  leg_seconds = LegSeconds { to_hubs: runs, from_hubs: runs }
  choose_hubs(Sketch.of(targets), leg_seconds, leg_seconds, layout).sorted()
}

fn through(hub: Int, row: Int, column: Int) -> Int { 500 + leg(hub, row) + leg(hub, column) }

test "journeys that all pass one hub get just that route" {
  hub = each(0..4)
  expect chosen_for((row, column) => through(hub, row, column)) == [hub]
}

test "journeys that take the quicker of two hubs get both" {
  chosen = chosen_for((row, column) => min(through(1, row, column), through(2, row, column)))
  expect chosen == [1, 2]
}
