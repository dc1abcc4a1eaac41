// Shrinks a table of travel times between every pair of places, and answers questions from the
// shrunken file without expanding it. Places are numbered from 0, and times are in seconds.

pub module

import ./format/file { File }
import ./format/promise
import ./shrinking/shrinker

// In a table, this stands for a journey that can't be made.
pub const unreachable: u32 = promise.unreachable

// Why `shrink` refused a table. `far_from_itself` has the first place whose time to itself is over
// the tolerance, so that an answer of zero would break the promise.
pub type BadTable = not_square | far_from_itself(Size)

BadTable is Shown {
  fn text(self) -> Text {
    match self {
      :not_square => "the table doesn't have one time for each pair of places"
      :far_from_itself(place) => "the time from place {place} to itself is over the tolerance"
    }
  }
}

// Why `Table.open` refused a file: `wrong_format`, `unknown_version(u8)` or `damaged`.
pub type Unreadable = file.Unreadable

// Returns a file whose every answer is within `tolerance` seconds of the table's. The time from
// place a to place b is `times[a * place_count + b]`.
pub fn shrink(times: [u32], place_count: Size, tolerance: u32) -> List<u8> fails BadTable {
  if place_count.checked_mul(place_count) != times.size { fail :not_square }
  for place in 0..place_count {
    own_time = times[place * place_count + place]
    if not promise.is_kept(own_time, 0, tolerance) { fail :far_from_itself(place) }
  }

  shrinker.shrink(times, place_count, tolerance)
}

// A shrunken table that's ready for questions.
pub type Table { file: File }

// Takes the bytes that `shrink` returned.
pub fn Table.open(take bytes: List<u8>) -> Table fails Unreadable {
  Table { file: file.open(bytes) }
}

pub fn Table.place_count(self) -> Size { @file.place_count() }

// The most seconds by which an answer can differ from the original.
pub fn Table.tolerance(self) -> u32 { @file.tolerance }

// The places that journeys are routed through.
pub fn Table.hubs(self) -> [Size] { @file.hubs }

// Returns the seconds that a journey takes, or none if it can't be made.
pub fn Table.time(self, start: Size, end: Size) -> u32? {
  require start < @place_count(), end < @place_count()
  claim if start == end { result == 0 }

  @file.time(start, end)
}

pub data Arrival { place: Size, seconds: u32 }

// Returns each place whose `time` from `start` is at most `limit` seconds, in order of their
// numbers. That includes `start`. To miss no place that the original table had in reach, add the
// tolerance.
pub fn Table.reachable_within(self, start: Size, limit: u32) -> List<Arrival> {
  require start < @place_count()
  claim every arrival in result { arrival.place < @place_count() and arrival.seconds <= limit }

  var arrivals = List<Arrival>()
  for place, seconds in @file.times_from(start, limit) {
    if seconds != unreachable and seconds <= limit { arrivals.push(Arrival { place, seconds }) }
  }

  arrivals
}
