// Shrinks a table of travel times between every pair of places, and answers questions from the
// shrunken file without expanding it. Places are numbered from 0, and times are in seconds.
//
// This file has the calls that go by number. Those that go by a city's own codes are in
// from_rows.stet and by_code.stet.

pub module

part arrivals, by_code, from_rows, read_back

import masks
import parallel
import ./format/coded
import ./format/envelope
import ./format/promise
import ./format/v1/file as v1
import ./format/v2/file as v2
import ./shrinking/journeys { Journeys, Square }
import ./shrinking/v1/shrinker as v1_shrinker
import ./shrinking/v2/shrinker as v2_shrinker
import ./spelling { Spellings }

// In a table, this stands for a journey that can't be made.
pub const unreachable: u32 = promise.unreachable

// Why a table was refused. `far_from_itself` has the first place whose time to itself is
// unreachable or over the tolerance, so that an answer of zero would break the promise.
pub type BadTable = not_square | far_from_itself(Size)

BadTable is Shown {
  fn text(self) -> Text {
    match self {
      :not_square => "the table doesn't have one time for each pair of places"
      :far_from_itself(place) =>
        "the table has a bad time from place {place} to itself: {own_time_rule}"
    }
  }
}

const own_time_rule =
  "a place's time to itself can't be impossible or over the tolerance, and 0 will do"

// Why `Table.open` refused a file: `wrong_format`, `unknown_version(u8)` or `damaged`.
pub type Unreadable = envelope.Unreadable

// Returns a file whose every answer is within `tolerance` seconds of the table's. The time from
// place a to place b is `times[a * place_count + b]`.
pub fn shrink(times: [u32], place_count: Size, tolerance: u32) -> List<u8> fails BadTable {
  claim (fails :not_square) == (times.size != place_count * place_count)
  claim fails
    == (times.size != place_count * place_count
      or any place in 0..place_count { is_far(times[place * place_count + place], tolerance) })

  claim if fails :far_from_itself(first) {
    first < place_count and every place in 0..=first {
      is_far(times[place * place_count + place], tolerance) == (place == first)
    }
  }

  // This holds because the file is checked below, and not because the shrinker is proved.
  claim if succeeds { is_fair_file(result, times, place_count, tolerance) }

  if place_count.checked_mul(place_count) != times.size { fail :not_square }
  for place in 0..place_count {
    invariant every done in 0..place { not is_far(times[done * place_count + done], tolerance) }

    own_time = times[place * place_count + place]
    if not promise.is_kept(own_time, 0, tolerance) { fail :far_from_itself(place) }
  }

  // A file is made once and trusted by many apps, so it's worth reading all of it back.
  bytes = v2_shrinker.shrink(times, place_count, tolerance)
  if not reads_back(bytes, times, place_count, tolerance) {
    panic("a bug in hubtimes made a file that breaks its promise")
  }

  bytes
}

// Like `shrink`, for a city that would wait longer for a smaller file. An app opens it in the same
// way, but it may be slower to open and to ask.
pub fn shrink_small(times: [u32], place_count: Size, tolerance: u32) -> List<u8> fails BadTable {
  // It refuses just the tables that `shrink` does, and for the same reason.
  claim if fails BadTable(reason) {
    shrink(times, place_count, tolerance) fails BadTable(same) and same == reason
  }

  claim if succeeds {
    shrink(times, place_count, tolerance) returns ordinary and result.size <= ordinary.size
  }

  // As in `shrink`, this holds because the file is checked.
  claim if succeeds { is_fair_file(result, times, place_count, tolerance) }

  // Version 1 is usually smaller, but version 2 does better with the waits of a timetable.
  var ordinary = shrink(times, place_count, tolerance)
  draft = v1_shrinker.draft_of(times, place_count, tolerance)
  if draft.file_size() >= ordinary.size { return ordinary }

  // Each of the three may be as large as the table, so one has to go before the last is made.
  ordinary = []
  bytes = draft.into_file()
  if not reads_back(bytes, times, place_count, tolerance) {
    panic("a bug in hubtimes made a small file that breaks its promise")
  }

  bytes
}

// Whether the bytes open as a table of that size and tolerance, whose every answer is fair.
pub spec fn is_fair_file(bytes: List<u8>, times: [u32], place_count: Size, tolerance: u32) -> Bool {
  times.size == place_count * place_count
    and Table.open(bytes) returns table
    and table.place_count() == place_count
    and table.tolerance() == tolerance
    and every start in 0..place_count {
      every end in 0..place_count {
        is_fair_answer(table.time(start, end), times[start * place_count + end], tolerance)
      }
    }
}

// This says what a traveler needs, apart from the code that checks it: a possible journey gets a
// time that's neither too early nor too late, and an impossible one gets none.
pub spec fn is_fair_answer(answer: u32?, original: u32, tolerance: u32) -> Bool {
  seconds = answer else return original == unreachable
  original != unreachable and original - tolerance <= seconds <= original + tolerance
}

spec fn is_far(own_time: u32, tolerance: u32) -> Bool {
  own_time > tolerance or own_time == unreachable
}

// A shrunken table that's ready for questions. A code's position among the `codes` is its place.
// It has `spellings` only if codes are forgiven.
pub type Table { file: AnyFile, codes: Set<Text>?, spellings: Spellings? = none }
  where if codes is some(all) { all.size == file.place_count() }
  claim if @spellings is some(spellings) { @codes is some(all) and spellings.is_for(all) }

// Takes the bytes of any file that this package made, or an earlier one.
pub fn Table.open(take bytes: List<u8>) -> Table fails Unreadable {
  claim if succeeds {
    envelope.is_sealed(old bytes, 1)
      or envelope.is_sealed(old bytes, 2)
      or envelope.is_sealed(old bytes, 3)
  }

  claim if succeeds { not result.forgives_codes() }
  claim never panics
  claim terminates

  if envelope.version_of(bytes) != coded.version {
    return Table { file: AnyFile.open(bytes), codes: none }
  }

  coded.Contents { codes, times } = coded.open(bytes)
  opened = AnyFile.open(times) catch _ { fail :damaged }
  if codes.size != opened.place_count() { fail :damaged }
  Table { file: opened, codes }
}

pub inline fn Table.place_count(self) -> Size { @file.place_count() }

// The most seconds by which an answer can differ from the original.
pub fn Table.tolerance(self) -> u32 {
  match @file {
    :version_1(opened) => opened.tolerance
    :version_2(opened) => opened.tolerance
  }
}

// The places that journeys are routed through.
pub fn Table.hubs(self) -> [Size] {
  match @file {
    :version_1(opened) => opened.hubs
    :version_2(opened) => opened.hubs
  }
}

// Returns the seconds that a journey takes, or none if it can't be made.
pub inline fn Table.time(self, start: Size, end: Size) -> u32? {
  require start < @place_count(), end < @place_count()
  claim if start == end { result == 0 }
  claim result == promise.as_optional(@answer(start, end))
  claim never panics
  claim terminates

  match @file {
    :version_1(opened) => opened.time(start, end)
    :version_2(opened) => opened.time(start, end)
  }
}

pub data Arrival { place: Size, seconds: u32 }

// Returns each place whose `time` from `start` is at most `limit` seconds, in order of their
// numbers. That includes `start`. To miss no place that the original table had in reach, add the
// tolerance.
pub fn Table.reachable_within(self, start: Size, limit: u32) -> List<Arrival> {
  require start < @place_count()
  claim every arrival in result { arrival.place < @place_count() and arrival.seconds <= limit }
  claim every arrival in result { @time(start, arrival.place) == arrival.seconds }
  claim every end in 0..@place_count() {
    if @time(start, end) is some(seconds) and seconds <= limit {
      any arrival in result { arrival.place == end }
    }
  }

  claim is_in_order(result)
  claim never panics
  claim terminates

  arrivals_within(@times_from(start, limit), min(limit, promise.max_seconds))
}

// This also rules out listing a place twice.
pub spec fn is_in_order(arrivals: [Arrival]) -> Bool {
  every i in 1..arrivals.size { arrivals[i - 1].place < arrivals[i].place }
}

// The times, in either version that stores them. Version 3 only puts codes beside one of these.
type AnyFile = version_1(v1.File) | version_2(v2.File)

fn AnyFile.open(take bytes: List<u8>) -> AnyFile fails Unreadable {
  is_version_1 = envelope.version_of(bytes) == v1.version
  if is_version_1 { :version_1(v1.open(bytes)) } else { :version_2(v2.open(bytes)) }
}

inline fn AnyFile.place_count(self) -> Size {
  match self {
    :version_1(opened) => opened.place_count()
    :version_2(opened) => opened.place_count()
  }
}

// What the file says of a journey, as each version's reader defines it.
spec fn Table.answer(self, start: Size, end: Size) -> u32 {
  require start < @place_count(), end < @place_count()

  match @file {
    :version_1(opened) => opened.answer(start, end)
    :version_2(opened) => opened.answer(start, end)
  }
}

// Returns the time to each place, or `unreachable`. That may also stand for a time over `limit`.
fn Table.times_from(self, start: Size, limit: u32) -> List<u32> {
  require start < @place_count()
  claim result.size == @place_count()
  claim every end, seconds in result { promise.stands_for(seconds, @answer(start, end), limit) }
  claim never panics
  claim terminates

  match @file {
    :version_1(opened) => opened.times_from(start, limit)
    :version_2(opened) => opened.times_from(start, limit)
  }
}
