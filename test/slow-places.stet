// A few places that are slow to leave or to reach should cost little room.

import hubtimes { unreachable }
import parallel
import ../demo/city

type Direction = to_leave | to_reach

// The slow places are those whose number leaves 3 when divided by `one_in`.
data Delay { one_in: Int, seconds: u32, direction: Direction }

fn main() {
  driving = city.travel_times(:driving, 5000)
  for (delay, tolerance, most_bytes) in [
    (Delay { one_in: 199, seconds: 28_800, direction: :to_leave }, 120, 1_400_000),
    (Delay { one_in: 199, seconds: 28_800, direction: :to_reach }, 120, 1_400_000),
    (Delay { one_in: 199, seconds: 3600, direction: :to_leave }, 120, 1_400_000),
    (Delay { one_in: 997, seconds: 28_800, direction: :to_leave }, 60, 1_750_000),
    (Delay { one_in: 997, seconds: 28_800, direction: :to_leave }, 120, 1_400_000),
  ] {
    size = file_size(delay.added_to(driving), u32(tolerance))
    Console.print("{delay} at {tolerance} s: {size.with_commas()} bytes")
    if size > most_bytes { fail TooLarge {} }
  }
}

fn file_size(times: [u32], tolerance: u32) -> Int {
  hubtimes.shrink(times, times.size.isqrt(), tolerance).size
}

fn Delay.added_to(self, times: [u32]) -> List<u32> {
  place_count = times.size.isqrt()
  parallel.filled_by(times.size, i => {
    (start, end) = (i / place_count, i % place_count)
    if start == end or times[i] == unreachable { return times[i] }
    times[i] + match @direction {
      :to_leave => @seconds_at(start)
      :to_reach => @seconds_at(end)
    }
  })
}

fn Delay.seconds_at(self, place: Int) -> u32 {
  if place % @one_in == 3 { @seconds } else { 0 }
}

type TooLarge {}

TooLarge is Shown {
  fn text(self) -> Text { "slow places take too much room" }
}
