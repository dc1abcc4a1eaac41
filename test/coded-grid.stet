// Hands over the 4 million rows of a street grid of 2,000 places, last first, and compares each
// kind of file with the one from the square table. It also asks by forgiven codes.

import crc
import hubtimes { Rows, Table }

const size = 2000

fn main() {
  times = List.filled_by(size * size, i => {
    (start, end) = (i / size, i % size)
    u32(60 * (start % 50 - end % 50).abs() + 45 * (start / 50 - end / 50).abs())
  })

  codes = List.filled_by(size, place => "N{place.zero_pad(4)}")
  rows = rows_of(times, codes, tolerance: 30)

  // A file from a square table has no codes, and its bytes only change on purpose.
  (ordinary, small) = (hubtimes.shrink(times, size, 30), hubtimes.shrink_small(times, size, 30))
  check(ordinary.size == 359_416 and crc.crc32(0, ordinary) == 0xeef5c8bc, "the ordinary file")
  check(small.size == 210_150 and crc.crc32(0, small) == 0x4508705a, "the small file")
  compare((copy rows).shrink(), Table.open(ordinary), codes, most_bytes: 376_860)
  compare(rows.shrink_small(), Table.open(small), codes, most_bytes: 228_250)

  exact = rows_of(times, codes, tolerance: 0)
  check_exact((copy exact).shrink(), file_size: 1_029_103)
  check_exact(exact.shrink_small(), file_size: 500_142)
}

fn check_exact(bytes: List<u8>, file_size: Int) {
  check(bytes.size == file_size, "the exact file's size")
  check(Table.open(bytes).time_by_code("N0000", "N1999") == 4695, "the time across the grid")
  forgiving = Table.open_forgiving(bytes)
  check(forgiving.time_by_code("n0000", " n1999") == 4695, "the time by forgiven codes")
  for code in ["N0", "1999"] {
    _ = forgiving.place_of(code) catch _ { continue }
    fail Wrong { what: "finding {code}" }
  }
}

fn rows_of(times: [u32], codes: [Text], tolerance: u32) -> Rows {
  var rows = Rows.new(tolerance)
  for i, seconds in reverse times { rows.add(codes[i / size], codes[i % size], seconds) }
  rows
}

fn compare(take bytes: List<u8>, by_number: Table, codes: [Text], most_bytes: Int) {
  Console.print("{bytes.size.with_commas()} bytes, of at most {most_bytes.with_commas()}")
  check(bytes.size <= most_bytes, "the file's size")
  table = Table.open(bytes)
  for from, start in codes {
    for to, end in codes {
      answer = by_number.time(from, to)
      check(table.time_by_code(start, end) == answer and table.time(from, to) == answer, "a time")
    }
  }
}

type Wrong { what: Text }

Wrong is Shown {
  fn text(self) -> Text { "{@what} is wrong" }
}

fn check(is_right: Bool, what: Str) {
  if not is_right { fail Wrong { what } }
}
