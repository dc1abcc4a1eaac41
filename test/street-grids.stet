// Asks for both kinds of file of a street grid of 2,000 places, in 40 rows of 50.

import hubtimes { Table, unreachable }
import ./support/checking { check, check_bytes, check_size }
import ./support/street_grid { StreetGrid }

const grid = StreetGrid { width: 50, height: 40 }

data Files { ordinary: List<u8>, small: List<u8> }

fn main() {
  plain = Files.of(grid.times(), tolerance: 30)
  plain.check_sizes(most_ordinary: 376_000, most_small: 215_000)
  for bytes in [plain.ordinary, plain.small] { check_edge_of_reach(Table.open(bytes)) }

  exact = Files.of(grid.times(), tolerance: 0)
  exact.check_sizes(most_ordinary: 1_046_000, most_small: 500_000)
  check(Table.open(exact.small).time(0, 1999) == 4695, "the time across the grid")

  check_closed_places()
  check_overnight_waits()
  check_cut_off_places()
}

// Adding the tolerance to a limit of 600 misses no place, and adds none that's far beyond it.
fn check_edge_of_reach(table: Table) {
  listed = table.reachable_within(0, 630).map(arrival => arrival.place)
  near = List.filled_by(grid.size(), place => place).filter(place => grid.seconds(0, place) <= 600)
  check(near.size == 81 and near.all(place => listed.has(place)), "leaving out a place in reach")
  check(listed.all(place => grid.seconds(0, place) <= 660), "listing a place out of reach")
}

fn check_closed_places() {
  times = grid.changed_times((_, end, time) => if end % 10 == 3 { 999_999 } else { time })
  files = Files.of(times, tolerance: 30)
  files.check_sizes(most_ordinary: 828_000, most_small: 315_000)
  table = Table.open(files.small)
  check(table.time(0, 3) is some(there) and 999_969 <= there <= 1_000_029, "the way in")
  check(table.time(3, 0) is some(back) and 150 <= back <= 210, "the way out")
}

fn check_overnight_waits() {
  times = grid.changed_times((start, _, time) => if start % 10 == 3 { time + 28_800 } else { time })
  files = Files.of(times, tolerance: 0)
  files.check_sizes(most_ordinary: 1_772_000, most_small: 975_000)
  table = Table.open(files.small)
  check(table.time(3, 4) == 28_860 and table.time(4, 3) == 60, "the wait")
}

fn check_cut_off_places() {
  times = grid.changed_times((start, end, time) => {
    if start % 199 == 3 or end % 199 == 3 { unreachable } else { time }
  })

  files = Files.of(times, tolerance: 30)
  check_bytes("the ordinary file with no way to 11 places", files.ordinary, 363_104, 0xd7352087)
  check_bytes("the small file with no way to 11 places", files.small, 213_671, 0xec253934)
}

fn Files.of(times: [u32], tolerance: u32) -> Files {
  Files {
    ordinary: hubtimes.shrink(times, grid.size(), tolerance),
    small: hubtimes.shrink_small(times, grid.size(), tolerance),
  }
}

fn Files.check_sizes(self, most_ordinary: Int, most_small: Int) {
  check_size("the ordinary file", @ordinary.size, most_ordinary)
  check_size("the small file", @small.size, most_small)
}
