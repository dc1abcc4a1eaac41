import ../../format/promise { Target, target_for, unreachable }

const full_step = 21

// The journeys take the quicker of two hubs, one by the first row and column and one by the last.
fn two_ways() -> List<Way> {
  var rising = [u32(0); side], falling = [u32(0); side]
  for k in 0..side { (rising[k], falling[k]) = (u32(k * 8), u32(120 - k * 8)) }
  [
    Way { hub: 1, to_hub: rising, from_hub: rising },
    Way { hub: 2, to_hub: falling, from_hub: falling },
  ]
}

fn time_at(cell: Int) -> u32 {
  along = (cell / side + cell % side) * 40
  u32(min(1400 + along, 2200 - along))
}

fn two_hubs() -> Targets {
  var targets = [Target.anything; cells]
  for cell, edit target in targets { target = target_for(time_at(cell), 10) }
  targets
}

test "a tile that its routes explain has no corrections, and its answers are centered" {
  fitted = fit(two_hubs(), two_ways(), 5, full_step)
  expect fitted.routes == [Route { hub: 1, base: 1400 }, Route { hub: 2, base: 1000 }]
  expect fitted.corrections.all(steps => steps == 0)
}

test "a shortcut is corrected, and an impossible journey is a gap" {
  var targets = two_hubs()
  targets[3] = target_for(time_at(3) - 100, 10)
  targets[4] = target_for(unreachable, 10)
  fitted = fit(targets, two_ways(), 5, full_step)
  expect fitted.step == full_step and fitted.corrections[2..6] == [0, 4, none, 0]
}

test "a step is no longer than a shared window that needs one" {
  var targets = two_hubs()
  targets[3] =
    try promise.shared_target(target_for(time_at(3) - 100, 10), target_for(time_at(3) - 84, 10))
  expect fit(targets, two_ways(), 5, full_step).step == 5
}
