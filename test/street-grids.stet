// Asks for both kinds of file of a street grid of 2,000 places, in 40 rows of 50.

import hubtimes { Table }

const size = 2000

fn main() {
  _ = small_table(
    grid((_, _, time) => time),
    tolerance: 30,
    most_small: 215_000,
    most_ordinary: 376_000,
  )
  exact = small_table(
    grid((_, _, time) => time),
    tolerance: 0,
    most_small: 500_000,
    most_ordinary: 1_046_000,
  )
  check(exact.time(0, 1999) == 4695, "the time across the grid")

  closed = grid((_, end, time) => if end % 10 == 3 { 999_999 } else { time })
  no_entry = small_table(closed, tolerance: 30, most_small: 315_000, most_ordinary: 828_000)
  check(no_entry.time(0, 3) is some(there) and 999_969 <= there <= 1_000_029, "the way in")
  check(no_entry.time(3, 0) is some(back) and 150 <= back <= 210, "the way out")

  delayed = grid((start, _, time) => if start % 10 == 3 { time + 28_800 } else { time })
  overnight = small_table(delayed, tolerance: 0, most_small: 975_000, most_ordinary: 1_772_000)
  check(overnight.time(3, 4) == 28_860 and overnight.time(4, 3) == 60, "the wait")
}

// `changed` is given each journey's start, its end and its time along the streets.
fn grid(changed: fn(Int, Int, Int) -> Int) -> List<u32> {
  List.filled_by(size * size, i => {
    (start, end) = (i / size, i % size)
    time = 60 * (start % 50 - end % 50).abs() + 45 * (start / 50 - end / 50).abs()
    if start == end { 0 } else { u32(changed(start, end, time)) }
  })
}

fn small_table(times: [u32], tolerance: u32, most_small: Int, most_ordinary: Int) -> Table {
  check_size(hubtimes.shrink(times, size, tolerance), most_ordinary)
  bytes = hubtimes.shrink_small(times, size, tolerance)
  check_size(bytes, most_small)
  Table.open(bytes)
}

fn check_size(bytes: [u8], most_bytes: Int) {
  Console.print("{bytes.size.with_commas()} bytes, of at most {most_bytes.with_commas()}")
  check(bytes.size <= most_bytes, "the file's size")
}

type Wrong { what: Text }

Wrong is Shown {
  fn text(self) -> Text { "{@what} is wrong" }
}

fn check(is_right: Bool, what: Str) {
  if not is_right { fail Wrong { what } }
}
