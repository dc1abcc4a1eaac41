test is_kept {
  100, 130, 30                 => true
  100, 70, 30                  => true
  100, 131, 30                 => false
  100, 69, 30                  => false
  100, none, 30                => false
  unreachable, none, 0         => true
  unreachable, max_seconds, 30 => false
}

test "a correction is the fewest steps that reach the window" {
  window = Window { low: 70, high: 130 }
  expect [70, 130, 131, 191, 192].map(estimate => window.steps_down(estimate, 61))
    == [0, 0, 1, 1, 2]
}

test to_seconds {
  -5      => 0
  77      => 77
  1 << 40 => max_seconds
}
