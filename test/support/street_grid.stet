// A made-up city whose times can be worked out by hand. Each place is a corner of a street grid.

// Places are numbered row by row.
pub data StreetGrid { width: Size, height: Size }

// A corner's blocks to the east and to the south.
pub type Corner = (Int, Int)

pub inline fn seconds_between(start: Corner, end: Corner) -> u32 {
  u32(60 * (start.0 - end.0).abs() + 45 * (start.1 - end.1).abs())
}

pub fn StreetGrid.size(self) -> Size { @width * @height }

pub inline fn StreetGrid.corner(self, place: Int) -> Corner { (place % @width, place / @width) }

pub inline fn StreetGrid.seconds(self, start: Int, end: Int) -> u32 {
  seconds_between(@corner(start), @corner(end))
}

// Returns the square table.
pub fn StreetGrid.times(self) -> List<u32> { @changed_times((_, _, seconds) => seconds) }

// `changed` is given each journey to another place: its start, its end and its time by the streets.
pub fn StreetGrid.changed_times(self, changed: fn(Int, Int, u32) -> u32) -> List<u32> {
  size = @size()
  List.filled_by(size * size, i => {
    (start, end) = (i / size, i % size)
    if start == end { 0 } else { changed(start, end, @seconds(start, end)) }
  })
}
