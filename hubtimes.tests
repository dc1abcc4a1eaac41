import crc
import random
import sim
import tasks
import ./demo/city
import ./helpers { town_square }

const no = unreachable

// Shrinks a table to both kinds of file, checks them, and returns the ordinary one.
fn checked(times: [u32], size: Size, tolerance: u32) -> Table {
  (ordinary, small) = (shrink(times, size, tolerance), shrink_small(times, size, tolerance))
  expect small.size <= ordinary.size
  if small != ordinary { _ = checked_file(small, times, size, tolerance) }
  checked_file(ordinary, times, size, tolerance)
}

// Checks every answer against the spec's own words.
fn checked_file(take bytes: List<u8>, times: [u32], size: Size, tolerance: u32) -> Table {
  table = Table.open(bytes)
  expect table.place_count() == size and table.tolerance() == tolerance
  for start in 0..size {
    for end in 0..size {
      original = times[start * size + end]
      answer = table.time(start, end)
      expect (answer is none) == (original == unreachable)
      if answer is some(seconds) {
        expect (Int(seconds) - Int(original)).abs() <= Int(tolerance)
      }

      if start == end { expect answer == 0 }
    }
  }

  for start in 0..size by 7 { check_reach(table, start) }
  table
}

// Compares the places in reach with single lookups, at limits on both sides of some of the answers.
fn check_reach(table: Table, start: Size) {
  var all = List<Arrival>(), limits: List<u32> = [0, 3600, no]
  for place in 0..table.place_count() {
    seconds = table.time(start, place) else continue
    all.push(Arrival { place, seconds })
    if place % 16 == 1 and seconds > 0 { limits.extend([seconds - 1, seconds]) }
  }

  for limit in limits {
    expect table.reachable_within(start, limit) == all.filter(arrival => arrival.seconds <= limit)
  }
}

fn table_by(size: Size, time: fn(Int, Int) -> u32) -> List<u32> {
  List.filled_by(size * size, i => if i / size == i % size { 0 } else { time(i / size, i % size) })
}

test "with no tolerance, the answers are exact" {
  table = checked([0, 300, no, 420, 0, no, 900, 610, 0], 3, 0)
  expect table.time(0, 1) == 300 and table.time(1, 0) == 420
  expect table.time(0, 2) is none and table.time(2, 0) == 900
}

test "the places in reach include the start, and those just at the limit" {
  table = checked([0, 3601, 3600, no, 0, no, 10, 20, 0], 3, 0)
  expect table.reachable_within(0, 3600).map(arrival => arrival.place) == [0, 2]
  expect table.reachable_within(1, no) == [Arrival { place: 1, seconds: 0 }]
}

test "a table may have no places, or one" {
  _ = checked([], 0, 30)
  _ = checked([0], 1, 30)
}

test "a table has to be square" {
  expect shrink([0, 1, 1], 2, 30) fails :not_square
  expect shrink([], 1 << 32, 30) fails :not_square
}

test "a place's time to itself becomes zero, unless that would break the promise" {
  _ = checked([30, 100, 100, 7], 2, 30)
  expect shrink([0, 100, 100, 31], 2, 30) fails :far_from_itself(1)
  expect shrink([no], 1, no) fails :far_from_itself(0)
}

test "a small file is opened and asked with the same calls" {
  table = Table.open(shrink_small(town_square, 3, 30))
  expect table.time(0, 1) is some(seconds) and 570 <= seconds <= 630
  expect table.time(2, 0) is none and table.time(2, 2) == 0
  expect table.reachable_within(0, 3600).map(arrival => arrival.place) == [0, 1]
  expect table.reachable_within(1, 3600).map(arrival => arrival.place) == [0, 1, 2]
}

test "a small file is smaller, even for no places or one" {
  size = each(0, 1, 2)
  times = city.travel_times(:driving, size)
  expect shrink_small(times, size, 30).size < shrink(times, size, 30).size
}

test "a city's small file is well under its ordinary one" {
  (times, tolerance) = (city.travel_times(each(city.Kind.all), 200), each(u32(0), 30))
  expect shrink_small(times, 200, tolerance).size * 10 <= shrink(times, 200, tolerance).size * 9
}

test "a table is refused for the same reason when a small file is asked for" {
  expect shrink_small([0, 100, 100, 31], 2, 30) fails :far_from_itself(1)
  expect shrink_small([0, 100, 100, 0, 0], 2, 30) fails :not_square
}

test "a table's shape is judged first, and then the first place that's far from itself" {
  (uneven, far) = ([u32(31), 1, 1], [u32(0), 5, 5, 5, 31, 5, 5, 5, no])
  expect shrink(uneven, 2, 30) fails :not_square
  expect shrink_small(uneven, 2, 30) fails :not_square
  expect shrink(far, 3, 30) fails :far_from_itself(1)
  expect shrink_small(far, 3, 30) fails :far_from_itself(1)
}

// Returns why the bytes are refused, which mustn't depend on whether codes are forgiven.
fn refusal_of(bytes: [u8]) -> Unreadable? {
  _ = Table.open(copy bytes) catch reason {
    expect Table.open_forgiving(copy bytes) fails Unreadable(same) and same == reason
    return reason
  }

  none
}

test "bytes that stop at the start of a file are refused for the right reason" {
  expect refusal_of("") == :wrong_format and refusal_of("HUB") == :wrong_format
  expect refusal_of("HUBT") == :damaged
  for version in [u8(1), 2, 3] { expect refusal_of(concat(["HUBT", [version]])) == :damaged }
  for version in [u8(0), 4] {
    expect refusal_of(concat(["HUBT", [version]])) == :unknown_version(version)
  }
}

type Question = time_from | time_to | reach | code

fn ask(table: Table, question: Question, place: Size) {
  match question {
    :time_from => _ = table.time(place, 0)
    :time_to => _ = table.time(0, place)
    :reach => _ = table.reachable_within(place, 3600)
    :code => _ = table.code_of(place)
  }
}

test "asking about a place that the table doesn't have is a panic" {
  sim.allow_panics(1)
  (table, question) = (Table.open(shrink([0, 100, 100, 0], 2, 30)), each(Question.all))
  ask(table, question, 1)
  expect tasks.isolated(() => ask(table, question, 2)) fails tasks.StopReport { reason: :panic, .. }
}

test "a small file that's damaged is refused" {
  var bytes =
    each(shrink_small(town_square, 3, 30), shrink_small(city.travel_times(:driving, 60), 60, 30))

  expect Table.open(copy bytes[..bytes.size - 1]) fails :damaged
  bytes[bytes.size / 2] ^= u8(1) << each(0..8)
  expect Table.open(bytes) fails :damaged
}

type FewPlaces = Int where 0 <= it <= 40

test "any times at all keep the promise" (
  size: FewPlaces,
  pool: List<u32>,
  tolerance: u32,
  seed: u16,
) {
  var rng = random.new(seed)
  _ = checked(table_by(size, (_, _) => rng.choice(pool) else no), size, tolerance)
}

test "the extremes of time and tolerance keep the promise, at the edges of a group" {
  size = each(15, 16, 17, 33)
  tolerance: u32 = each(0, 1, 30, 1 << 31, no)
  pool: [u32; 6] = [0, 1, 1 << 31, no - 2, no - 1, no]
  var rng = random.new(size)
  _ = checked(table_by(size, (_, _) => pool[rng.below(pool.size)]), size, tolerance)
}

test "a table in which no journey can be made" { _ = checked(table_by(40, (_, _) => no), 40, 30) }

test "a made-up city keeps the promise" {
  _ = checked(city.travel_times(each(city.Kind.all), 100), 100, each(0, 30))
}

test "a city with waits and gaps keeps the promise" {
  _ = checked(city.published_times(each(city.Kind.all), 150), 150, each(3, 30))
}

type SomePlaces = Int where 17 <= it <= 70
type Power = Int where 0 <= it <= 20

// This reaches narrow and wide legs, every unit, and shared tiles of each kind.
test "a city keeps the promise at any scale" (
  size: SomePlaces,
  scale: Power,
  precision: Power,
  is_two_way: Bool,
  seed: u16,
) {
  var rng = random.new(seed)
  times = city.published_times(if seed % 2 == 0 { :driving } else { :transit }, size, seed)
  scaled = table_by(size, (start, end) => {
    at = if is_two_way { min(start, end) * size + max(start, end) } else { start * size + end }
    times[at].saturating_mul(u32(1) << scale)
  })

  _ = checked(scaled, size, u32(rng.below(((256 << scale) >> (precision / 2)) + 1)))
}

test "if every journey passes one place, that alone becomes a hub" {
  var rng = random.new(1)
  (outward, back) = (rng.bytes(96), rng.bytes(96))
  times = table_by(96, (start, end) => {
    to_center = if start == 40 { 0 } else { u32(outward[start]) * 10 }
    to_center + if end == 40 { 0 } else { u32(back[end]) * 10 }
  })

  expect checked(times, 96, 5).hubs() == [40]
  expect Table.open(shrink_small(times, 96, 5)).hubs() == [40]

  // Rounding each time to the tolerance would take 9 bits a pair.
  expect shrink(times, 96, 5).size * 8 < times.size
}

type Halvings = Int where 0 <= it <= 10

// How long the ways in are has nothing to do with how long the ways out are.
test "journeys that all pass one place need no corrections, however long its ways in and out" (
  tolerance: u8,
  halvings: [Halvings; 2],
  seed: u16,
) {
  var rng = random.new(seed)

  // Any longer, and legs couldn't be counted in units that the tolerance hides.
  longest = 8000 * max(Int(tolerance) / 2, 1)
  outward = List.filled_by(64, _ => u32(rng.below(longest >> halvings[0])))
  back = List.filled_by(64, _ => u32(rng.below(longest >> halvings[1])))
  times = table_by(64, (start, end) => {
    (if start == 40 { 0 } else { outward[start] }) + if end == 40 { 0 } else { back[end] }
  })

  // That's room for two hubs' wide legs, the 16 tiles' entries and the header.
  expect shrink(times, 64, tolerance).size <= 2 * 64 * 4 + 16 * 9 + 128
}

// Returns the size of a city's file, if each journey takes `delay(start, end)` longer.
fn delayed_size(tolerance: u32, delay: fn(Int, Int) -> u32) -> Int {
  times = city.travel_times(:driving, 320)
  delayed = table_by(320, (start, end) => times[start * 320 + end] + delay(start, end))
  shrink(delayed, 320, tolerance).size
}

test "places that are slow to reach take no more room than those that are slow to leave" {
  to_reach = delayed_size(30, (_, end) => if end % 10 == 1 { 1800 } else { 0 })
  to_leave = delayed_size(30, (start, _) => if start % 10 == 1 { 1800 } else { 0 })
  expect to_reach * 10 <= to_leave * 11
}

test "places whose first bus is in the morning take little more room than with a short wait" {
  overnight = delayed_size(30, (start, _) => if start % 10 == 1 { 10 * 3600 } else { 0 })
  short = delayed_size(30, (start, _) => if start % 10 == 1 { 1800 } else { 0 })
  expect overnight * 2 <= short * 3
}

test "one place that takes days to leave doesn't cost the others their precision" {
  one_slow = delayed_size(2, (start, _) => if start == 1 { 1_000_000 } else { 0 })
  expect one_slow * 2 <= delayed_size(2, (_, _) => 0) * 3
}

test "times that follow no pattern get no hubs, and hardly grow" {
  var rng = random.new(1)
  times = table_by(96, (_, _) => u32(rng.below(256)))
  expect checked(times, 96, 0).hubs().is_empty()

  // That's a byte for each time, 13 for each of the 36 tiles, one for each place, and the header.
  expect shrink(times, 96, 0).size <= times.size + 13 * 36 + 96 + 32
}

// Returns a city's table in which each return takes `delay(start, end)` longer than the way there.
fn two_way_city(size: Size, delay: fn(Int, Int) -> u32) -> List<u32> {
  times = city.travel_times(:transit, size)
  table_by(size, (start, end) => {
    times[min(start, end) * size + max(start, end)]
      + if start > end { delay(start, end) } else { 0 }
  })
}

test "times that are nearly the same both ways are stored once" {
  spread = each(0, 6)
  close = two_way_city(96, (start, end) => u32((start + end) % (spread + 1)))
  _ = checked(close, 96, 30)
  expect shrink(close, 96, 30).size * 4 < shrink(city.travel_times(:transit, 96), 96, 30).size * 3
}

test "one slow or impossible return keeps its own time" {
  var times = two_way_city(48, (_, _) => 0)
  start = each(1, 20, 47)
  times[start * 48] = each(times[start] + 60, times[start] + 61, no)
  _ = checked(times, 48, 30)
}

type SmallTolerance = u32 where it <= 20

// Shared windows come in every width here, down to a single second.
test "returns that are just within sharing keep the promise" (
  tolerance: SmallTolerance,
  seed: u16,
) {
  var rng = random.new(seed)
  times = two_way_city(40, (_, _) => u32(rng.below(2 * Int(tolerance) + 1)))
  _ = checked(times, 40, tolerance)
}

fn checksum_of_answers(table: Table) -> u32 {
  var answers = List<u8>()
  for start in 0..table.place_count() {
    for end in 0..table.place_count() { answers.put_le32(table.time(start, end) else no) }
    if start % 7 == 0 { check_reach(table, start) }
  }

  crc.crc32(0, answers)
}

const v1_samples = embed "format/v1/samples/"
const v2_samples = embed "format/v2/samples/"

fn check_sample(version: Int, name: Str, tolerance: u32, hubs: [Size], checksum: u32) {
  samples: [(Str, [u8])] = if version == 1 { v1_samples } else { v2_samples }
  (_, bytes) = samples.first_where(sample => sample.0 == name) else panic("there's no such sample")
  table = Table.open(copy bytes)
  expect checksum_of_answers(table) == checksum
  expect table.hubs() == hubs and table.tolerance() == tolerance
}

// The package that wrote each of these files gave its checksum. If one fails, mend the reader, and
// never write the files again.
test "files of version 1 give the answers that they always did" {
  check_sample(1, "driving.hubt", 12, [18, 19, 7], 0x657e08f9)
  check_sample(1, "transit.hubt", 30, [22, 68, 70], 0x52df2fd5)
  check_sample(1, "lossless.hubt", 0, [40, 4, 32], 0x7ac6e3e8)
  check_sample(1, "extreme.hubt", 1_000_001, [], 0xf4d9b20e)
  check_sample(1, "odd_tolerance.hubt", 7, [62, 9, 46], 0xd37e2810)
  check_sample(1, "two_way.hubt", 16, [19], 0xcb99c92f)
  check_sample(1, "no_journeys.hubt", 0, [], 0x7b4d97ac)
  check_sample(1, "no_places.hubt", 30, [], 0)
  check_sample(1, "one_place.hubt", 30, [], 0x2144df1c)
  check_sample(1, "two_places.hubt", 1, [], 0xa94414a0)
}

test "files of version 2 give the answers that they always did" {
  check_sample(2, "driving.hubt", 30, [87, 26, 80, 29], 0x2bc03e78)
  check_sample(2, "two_way.hubt", 30, [22, 19, 93, 84, 68, 51], 0x72f1a978)
  check_sample(2, "lossless.hubt", 0, [45], 0x794ad537)
  check_sample(2, "extreme.hubt", 1_000_000, [], 0xe2ce9aaa)
  check_sample(2, "odd_tolerance.hubt", 7, [23, 11], 0xe153558a)
  check_sample(2, "no_places.hubt", 30, [], 0)
  check_sample(2, "one_place.hubt", 30, [], 0x2144df1c)
  check_sample(2, "two_places.hubt", 1, [0], 0xa94414a0)
}

test "failures explain themselves" {
  expect "{BadTable.not_square}" == "the table doesn't have one time for each pair of places"
  expect "{Unreadable.wrong_format}" == "this isn't a shrunken table of travel times"
  expect "{Unreadable.damaged}" == "the table is damaged or incomplete"
  expect "{BadTable.far_from_itself(4)}"
    == "the table has a bad time from place 4 to itself: a place's time to itself can't be "
      + "impossible or over the tolerance, and 0 will do"
  expect "{Unreadable.unknown_version(9)}" == "the table has format 9, and only 1 to 3 can be read"
}
