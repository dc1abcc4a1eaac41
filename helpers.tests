// What the tests of the package's calls share.

import ./hubtimes { Rows, unreachable }

pub type Row = (Text, Text, u32)

pub fn file_of(rows: [Row], tolerance: u32, is_small: Bool) -> List<u8> {
  var all = Rows.new(tolerance)
  for (start, end, seconds) in rows { all.add(start, end, seconds) }
  if is_small { all.shrink_small() } else { all.shrink() }
}

// A test that calls this is run with each kind of file.
pub fn each_file_of(rows: [Row], tolerance: u32) -> List<u8> {
  file_of(rows, tolerance, is_small: each(false, true))
}

pub const town_rows: List<Row> = [
  ("Mill", "Dock", 660),
  ("Dock", "Mill", 600),
  ("Dock", "Zoo", 4000),
  ("Mill", "Zoo", 3500),
]

// The same town as a square table, in the order Dock, Mill, Zoo.
pub const town_square: List<u32> = [0, 600, 4000, 660, 0, 3500, unreachable, unreachable, 0]
