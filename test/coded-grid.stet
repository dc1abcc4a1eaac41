// Hands over the 4 million rows of a street grid of 2,000 places, last first, and compares each
// kind of file with the one from the square table. It also asks by forgiven codes.

import hubtimes { Rows, Table }
import ./support/checking { Wrong, check, check_bytes, check_size }
import ./support/street_grid { StreetGrid }

const grid = StreetGrid { width: 50, height: 40 }
const size = grid.size()

fn main() {
  times = grid.times()
  codes = List.filled_by(size, place => "N{place.zero_pad(4)}")
  rows = rows_of(times, codes, tolerance: 30)

  // A file from a square table has no codes.
  (ordinary, small) = (hubtimes.shrink(times, size, 30), hubtimes.shrink_small(times, size, 30))
  check_bytes("the ordinary file", ordinary, 359_416, 0xeef5c8bc)
  check_bytes("the small file", small, 210_150, 0x4508705a)
  compare((copy rows).shrink(), Table.open(ordinary), codes, most_bytes: 376_860)
  compare(rows.shrink_small(), Table.open(small), codes, most_bytes: 228_250)

  exact = rows_of(times, codes, tolerance: 0)
  check_exact((copy exact).shrink(), file_size: 1_029_103)
  check_exact(exact.shrink_small(), file_size: 500_142)
}

fn check_exact(bytes: List<u8>, file_size: Int) {
  check(bytes.size == file_size, "the exact file's size")
  check(Table.open(bytes).time_by_code("N0000", "N1999") == 4695, "the time across the grid")
  forgiving = Table.open_forgiving(bytes)
  check(forgiving.time_by_code("n0000", " n1999") == 4695, "the time by forgiven codes")
  for code in ["N0", "1999"] {
    _ = forgiving.place_of(code) catch _ { continue }
    fail Wrong { what: "finding {code}" }
  }
}

fn rows_of(times: [u32], codes: [Text], tolerance: u32) -> Rows {
  var rows = Rows.new(tolerance)
  for i, seconds in reverse times { rows.add(codes[i / size], codes[i % size], seconds) }
  rows
}

fn compare(take bytes: List<u8>, by_number: Table, codes: [Text], most_bytes: Int) {
  check_size("the file with codes", bytes.size, most_bytes)
  table = Table.open(bytes)
  for from, start in codes {
    for to, end in codes {
      answer = by_number.time(from, to)
      check(table.time_by_code(start, end) == answer and table.time(from, to) == answer, "a time")
    }
  }
}
