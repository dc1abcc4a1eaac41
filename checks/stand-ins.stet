// A city may write a huge time where there's no way. That makes a large file, but the rows of
// 10,000 places still have to shrink within 1.5 GB. Each row is worked out as it's handed over, so
// that the run's peak memory is the package's own.

import hubtimes { Rows, Table, unreachable }
import random
import unix { Process }
import ../test/support/checking { Wrong, check }
import ../test/support/street_grid { StreetGrid }

const grid = StreetGrid { width: 100, height: 100 }

// The grid's first `size` places, where one row in `one_in` has a stand-in in place of its own
// time. If `stand_in` is none, each of those has a random time.
data City { size: Int, tolerance: u32, stand_in: u32?, one_in: Int, is_both_ways: Bool = false }

const stand_ins: List<u32?> = [999_999, 2_147_483_647, unreachable - 1, none]

// A run's peak never falls, so the smaller cities come first.
fn main() {
  var rng = random.new(1)
  for _ in 0..16 {
    city = City {
      size: 4000,
      tolerance: [u32(0), 30][rng.below(2)],
      stand_in: stand_ins[rng.below(stand_ins.size)],
      one_in: 1 + rng.below(1000 >> rng.below(10)),
      is_both_ways: rng.below(2) == 0,
    }

    city.check(is_small: rng.below(3) > 0)
  }

  City { size: 10_000, tolerance: 30, stand_in: 2_147_483_647, one_in: 100 }.check(is_small: true)
  City { size: 10_000, tolerance: 30, stand_in: 2_147_483_647, one_in: 50 }.check(is_small: true)
  City { size: 10_000, tolerance: 0, stand_in: 999_999, one_in: 50 }.check(is_small: true)
}

// This is README.md's limit, whatever the times. For 10,000 places it comes to 1.4 GB. The fixed
// part covers the free memory that the allocator keeps from one city to the next.
fn City.most_memory(self) -> Int { 13 * @size * @size + 100_000_000 }

fn City.check(self, is_small: Bool) {
  codes = List.filled_by(@size, place => "N{place.zero_pad(4)}")
  var rows = Rows.new(@tolerance)
  for start in 0..@size {
    for end in 0..@size {
      if start != end { rows.add(codes[start], codes[end], @seconds(start, end)) }
    }
  }

  bytes = if is_small { rows.shrink_small() } else { rows.shrink() }
  :ok(_, _, peak) = Process.resource_usage() else panic("the system reports memory")
  Console.print("{self}: {bytes.size.with_commas()} bytes, and a peak of {peak.with_commas()}")
  check(peak <= @most_memory(), "the peak memory")

  table = Table.open(bytes)
  for end in 1..@size {
    answer = table.time_by_code(codes[0], codes[end]) else fail Wrong { what: "having no way" }
    check((Int(answer) - @seconds(0, end)).abs() <= @tolerance, "a time")
  }
}

fn City.seconds(self, start: Int, end: Int) -> u32 {
  (from, to) = if @is_both_ways { (min(start, end), max(start, end)) } else { (start, end) }
  var rng = random.new(from * @size + to)
  if rng.below(@one_in) == 0 { return @stand_in else u32(rng.below(unreachable)) }
  grid.seconds(start, end)
}
