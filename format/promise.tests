test is_kept {
  100, 130, 30                 => true
  100, 70, 30                  => true
  100, 131, 30                 => false
  100, 69, 30                  => false
  100, none, 30                => false
  unreachable, none, 0         => true
  unreachable, max_seconds, 30 => false
}

test "a correction is the fewest steps that reach the window" {
  window = Window { low: 70, high: 130 }
  expect [130, 70, 69, 9, 8].map(estimate => window.steps_up(estimate, 61)) == [0, 0, 1, 1, 2]
  expect [70, 130, 131, 191, 192].map(estimate => window.steps_down(estimate, 61))
    == [0, 0, 1, 1, 2]
}

test to_seconds {
  -5      => 0
  77      => 77
  1 << 40 => max_seconds
}

test "two journeys can share an answer until they're twice the tolerance apart" {
  there = target_for(100, 30)
  expect shared_target(there, target_for(160, 30)) == :inside(Window { low: 130, high: 130 })
  expect shared_target(there, target_for(161, 30)) is none
  expect shared_target(there, target_for(unreachable, 30)) is none
}
