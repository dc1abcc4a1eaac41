// Compares small files with what the first package made, for tables of many sorts.

import hubtimes { unreachable }
import random
import ../demo/city

// The first package (commit 7505a94) took these bytes for the table of each seed. If a file is
// larger, mend the package, and never raise the number.
const first_sizes: List<Int> = [
  10706, 3022, 188626, 10476, 60988, 39536, 1480, 900, 1405, 26171,
  931, 4233, 5162, 9111, 2558, 2257, 27, 1293, 8960, 2334,
  456, 18222, 356, 10261, 2824, 776, 39905, 41162, 93814, 468,
  14530, 8067, 4286, 49197, 4252, 26331, 6579, 23856, 6447, 73312,
  1266, 189, 22164, 4208, 1477, 112, 11307, 36561, 1691, 3236,
  45002, 16114, 7760, 30, 929, 1640, 7644, 157462, 27953, 5268,
]

fn main() -> u8 {
  var larger_count = 0
  for seed, first_size in first_sizes {
    (times, size, tolerance) = drawn_table(seed)
    bytes = hubtimes.shrink_small(times, size, tolerance)
    if bytes.size > first_size {
      Log.line("table {seed} takes {bytes.size} bytes, and the first package took {first_size}")
      larger_count += 1
    }
  }

  u8(larger_count > 0)
}

// Returns a table, its number of places and a tolerance.
fn drawn_table(seed: Int) -> (List<u32>, Size, u32) {
  var rng = random.new(seed)
  size = rng.below(600 >> rng.below(4))
  tolerance = [u32(0), 1, 7, 30, 30, 300][rng.below(6)]
  kind = city.Kind.all[rng.below(2)]
  (is_noisy, is_two_way) = (rng.below(3) == 0, rng.below(3) == 0)
  plain = if is_noisy {
    city.published_times(kind, size, seed)
  } else {
    city.travel_times(kind, size, seed)
  }

  oddity = rng.below(6)
  times = List.filled_by(size * size, i => {
    (start, end) = (i / size, i % size)
    time = plain[if is_two_way { min(start, end) * size + max(start, end) } else { i }]
    if start == end or time == unreachable { return time }
    match oddity {
      0 if end % 10 == 3 => 999_999
      1 if end % 10 == 3 => unreachable
      2 if start % 10 == 3 => time + 28_800
      3 => time * 100
      else => time
    }
  })

  (times, size, tolerance)
}
