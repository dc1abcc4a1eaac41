// A few places that are slow to leave or to reach should cost little room.

import hubtimes { unreachable }
import parallel
import random
import ../demo/city
import ../test/support/checking { check, check_bytes, check_size }

type Direction = to_leave | to_reach | both

// The slow places are those whose number leaves 3 when divided by `one_in`. If the delay is uneven,
// each of them has its own share of it.
data Delay { one_in: Int, seconds: u32, direction: Direction, is_uneven: Bool = false }

fn main() {
  check_drawn_delays()
  driving = city.travel_times(:driving, 5000)
  check_driving_sizes(driving)
  check_driving_bytes(driving)
}

// However long they take, a few slow places add at most half to a file.
fn check_drawn_delays() {
  var rng = random.new(1), larger_count = 0
  for seed in 0..6 {
    (kind, place_count) = (city.Kind.all[seed % 2], 3000 + rng.below(2000))
    times = if seed < 4 {
      city.travel_times(kind, place_count, seed)
    } else {
      city.published_times(kind, place_count, seed)
    }

    for _ in 0..15 {
      tolerance = [u32(0), 5, 30, 60, 120, 300][rng.below(6)]
      delay = Delay {
        one_in: 150 + rng.below(4000 >> rng.below(8)),
        seconds: u32((300 + rng.below(300)) << rng.below(12)),
        direction: Direction.all[rng.below(3)],
        is_uneven: rng.below(3) == 0,
      }

      (plain, slow) = (file_size(times, tolerance), file_size(delay.added_to(times), tolerance))
      if slow * 2 > plain * 3 {
        Log.line("city {seed} at {tolerance} s grows from {plain} to {slow} bytes with {delay}")
        larger_count += 1
      }
    }
  }

  check(larger_count == 0, "the size of {larger_count} drawn cities")
}

fn check_driving_sizes(driving: [u32]) {
  for (delay, tolerance, most_bytes) in [
    (Delay { one_in: 199, seconds: 28_800, direction: :to_leave }, 120, 1_400_000),
    (Delay { one_in: 199, seconds: 28_800, direction: :to_reach }, 120, 1_400_000),
    (Delay { one_in: 199, seconds: 3600, direction: :to_leave }, 120, 1_400_000),
    (Delay { one_in: 997, seconds: 28_800, direction: :to_leave }, 60, 1_750_000),
    (Delay { one_in: 997, seconds: 28_800, direction: :to_leave }, 120, 1_400_000),
  ] {
    size = file_size(delay.added_to(driving), u32(tolerance))
    check_size("{delay} at {tolerance} s", size, most_bytes)
  }
}

fn check_driving_bytes(driving: [u32]) {
  times = Delay { one_in: 199, seconds: 28_800, direction: :to_leave }.added_to(driving)
  check_bytes("the ordinary file", hubtimes.shrink(times, 5000, 120), 1_176_220, 0x7ef06970)
  check_bytes("the small file", hubtimes.shrink_small(times, 5000, 120), 633_137, 0x79cadc2b)
}

fn file_size(times: [u32], tolerance: u32) -> Int {
  hubtimes.shrink(times, times.size.isqrt(), tolerance).size
}

fn Delay.added_to(self, times: [u32]) -> List<u32> {
  place_count = times.size.isqrt()
  parallel.filled_by(times.size, i => {
    (start, end) = (i / place_count, i % place_count)
    if start == end or times[i] == unreachable { return times[i] }
    times[i] + match @direction {
      :to_leave => @seconds_at(start)
      :to_reach => @seconds_at(end)
      :both => @seconds_at(start) + @seconds_at(end)
    }
  })
}

fn Delay.seconds_at(self, place: Int) -> u32 {
  if place % @one_in != 3 { return 0 }
  if @is_uneven { u32(@seconds * (place * 7919 % 101) / 100) } else { @seconds }
}
