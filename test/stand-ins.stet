// A city may write a huge time where there's no way. That makes a large file, but the rows of
// 10,000 places still have to shrink within 1.5 GB. Each row is worked out as it's handed over, so
// that the run's peak memory is the package's own.

import hubtimes { Rows, Table }
import random
import unix { Process }

// In a street grid, one row in `one_in` has these seconds in place of its own.
data StandIn { seconds: u32, one_in: Int }

fn main() {
  for (stand_in, tolerance) in [
    (StandIn { seconds: 2_147_483_647, one_in: 100 }, u32(30)),
    (StandIn { seconds: 2_147_483_647, one_in: 50 }, u32(30)),
    (StandIn { seconds: 999_999, one_in: 50 }, u32(0)),
  ] {
    check_city(stand_in, tolerance)
  }
}

fn check_city(stand_in: StandIn, tolerance: u32) {
  size = 10_000
  codes = List.filled_by(size, place => "N{place.zero_pad(4)}")
  var rows = Rows.new(tolerance), rng = random.new(1), marked = List<(Int, Int)>()
  for start in 0..size {
    for end in 0..size {
      if start == end { continue }
      var seconds = u32(60 * (start % 100 - end % 100).abs() + 45 * (start / 100 - end / 100).abs())
      if rng.below(stand_in.one_in) == 0 {
        seconds = stand_in.seconds
        if marked.size < 10_000 { marked.push((start, end)) }
      }

      rows.add(codes[start], codes[end], seconds)
    }
  }

  bytes = rows.shrink_small()
  peak = peak_memory()
  Console.print("{stand_in}: {bytes.size.with_commas()} bytes, and a peak of {peak.with_commas()}")
  if peak >= 1_500_000_000 { fail Wrong { what: "the peak memory" } }

  table = Table.open(bytes)
  for (start, end) in marked {
    answer = table.time_by_code(codes[start], codes[end])
      else fail Wrong { what: "a stand-in's way" }
    if (Int(answer) - stand_in.seconds).abs() > tolerance {
      fail Wrong { what: "a stand-in's time" }
    }
  }
}

// This is the most that the run has held so far.
fn peak_memory() -> Int {
  :ok(_, _, peak) = Process.resource_usage() else panic("the system reports memory")
  peak
}

type Wrong { what: Text }

Wrong is Shown {
  fn text(self) -> Text { "{@what} is wrong" }
}
