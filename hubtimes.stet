// Shrinks a table of travel times between every pair of places, and answers questions from the
// shrunken file without expanding it. Places are numbered from 0, and times are in seconds.

pub module

import parallel
import ./format/envelope
import ./format/v1/file { File }
import ./format/promise
import ./shrinking/shrinker

// In a table, this stands for a journey that can't be made.
pub const unreachable: u32 = promise.unreachable

// Why `shrink` refused a table. `far_from_itself` has the first place whose time to itself is over
// the tolerance, so that an answer of zero would break the promise.
pub type BadTable = not_square | far_from_itself(Size)

BadTable is Shown {
  fn text(self) -> Text {
    match self {
      :not_square => "the table doesn't have one time for each pair of places"
      :far_from_itself(place) => "the time from place {place} to itself is over the tolerance"
    }
  }
}

// Why `Table.open` refused a file: `wrong_format`, `unknown_version(u8)` or `damaged`.
pub type Unreadable = envelope.Unreadable

// Returns a file whose every answer is within `tolerance` seconds of the table's. The time from
// place a to place b is `times[a * place_count + b]`.
pub fn shrink(times: [u32], place_count: Size, tolerance: u32) -> List<u8> fails BadTable {
  claim fails
    == (times.size != place_count * place_count or any place in 0..place_count {
      times[place * place_count + place] > tolerance
        or times[place * place_count + place] == unreachable
    })

  claim if succeeds { keeps_promise(result, times, place_count, tolerance) }

  if place_count.checked_mul(place_count) != times.size { fail :not_square }
  for place in 0..place_count {
    own_time = times[place * place_count + place]
    if not promise.is_kept(own_time, 0, tolerance) { fail :far_from_itself(place) }
  }

  // A file is made once and trusted by many apps, so it's worth reading all of it back.
  bytes = shrinker.shrink(times, place_count, tolerance)
  if not keeps_promise(bytes, times, place_count, tolerance) {
    panic("a bug in hubtimes made a file that breaks its promise")
  }

  bytes
}

fn keeps_promise(bytes: [u8], times: [u32], place_count: Size, tolerance: u32) -> Bool {
  require times.size == place_count * place_count

  table = Table.open(copy bytes) catch _ { return false }
  table.place_count() == place_count and table.tolerance() == tolerance and table.is_true_to(times)
}

// A shrunken table that's ready for questions.
pub type Table { file: File }

// Takes the bytes that `shrink` returned.
pub fn Table.open(take bytes: List<u8>) -> Table fails Unreadable {
  Table { file: file.open(bytes) }
}

pub fn Table.place_count(self) -> Size { @file.place_count() }

// The most seconds by which an answer can differ from the original.
pub fn Table.tolerance(self) -> u32 { @file.tolerance }

// The places that journeys are routed through.
pub fn Table.hubs(self) -> [Size] { @file.hubs }

// Returns the seconds that a journey takes, or none if it can't be made.
pub fn Table.time(self, start: Size, end: Size) -> u32? {
  require start < @place_count(), end < @place_count()
  claim if start == end { result == 0 }

  @file.time(start, end)
}

pub data Arrival { place: Size, seconds: u32 }

// Returns each place whose `time` from `start` is at most `limit` seconds, in order of their
// numbers. That includes `start`. To miss no place that the original table had in reach, add the
// tolerance.
pub fn Table.reachable_within(self, start: Size, limit: u32) -> List<Arrival> {
  require start < @place_count()
  claim every arrival in result { arrival.place < @place_count() and arrival.seconds <= limit }

  var arrivals = List<Arrival>()
  for place, seconds in @file.times_from(start, limit) {
    if seconds != unreachable and seconds <= limit { arrivals.push(Arrival { place, seconds }) }
  }

  arrivals
}

fn Table.is_true_to(self, times: [u32]) -> Bool {
  spec size = @place_count()

  require times.size == @place_count() * @place_count()
  claim if result {
    every start in 0..size {
      every end in 0..size {
        is_fair_answer(@time(start, end), times[start * size + end], @tolerance())
      }
    }
  }

  rows = parallel.filled_by(@place_count(), start => @is_row_true_to(times, start))
  rows.all(is_true => is_true)
}

fn Table.is_row_true_to(self, times: [u32], start: Size) -> Bool {
  spec size = @place_count()

  require times.size == @place_count() * @place_count(), start < @place_count()
  claim result == every end in 0..size {
    is_fair_answer(@time(start, end), times[start * size + end], @tolerance())
  }

  for end in 0..@place_count() {
    original = times[start * @place_count() + end]
    if not promise.is_kept(original, @time(start, end), @tolerance()) { return false }
  }

  true
}

// This says what a traveler needs, apart from the code that checks it: a possible journey gets a
// time that's neither too early nor too late, and an impossible one gets none.
spec fn is_fair_answer(answer: u32?, original: u32, tolerance: u32) -> Bool {
  match answer {
    some(seconds) =>
      original != unreachable and original - tolerance <= seconds <= original + tolerance
    none => original == unreachable
  }
}
