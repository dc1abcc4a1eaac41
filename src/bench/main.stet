// Shrinks a made-up city, checks every answer against the original, and prints sizes and times.

import crc
import hubtimes { Arrival, Table }
import random
import ../../demo/city { Kind, PlaceCount }

const usage =
  "usage: bench [small] [published_]driving|transit PLACES TOLERANCE [MOST_BITS_PER_PAIR]"

fn main() -> u8 {
  var args = Env.args()
  is_small = args.first() is some(first) and first == "small"
  if is_small { _ = args.remove(0) }
  if args.size < 3 or args.size > 4 { return refuse(usage) }
  name = args[0].utf8_lossy()
  kind = Kind.from_name(name.trim_prefix("published_")) else return refuse(usage)
  place_count = PlaceCount.of(args[1].to_int() else -1) else return refuse(usage)
  tolerance = u32.of(args[2].to_int() else -1) else return refuse(usage)
  most_bits =
    (if args.size == 4 { args[3].to_float() } else { F64.infinity() }) else return refuse(usage)
  if place_count < 1 { return refuse(usage) }

  times = if name.starts_with("published_") {
    city.published_times(kind, place_count)
  } else {
    city.travel_times(kind, place_count)
  }

  started = Clock.monotonic()
  bytes = if is_small {
    hubtimes.shrink_small(times, place_count, tolerance)
  } else {
    hubtimes.shrink(times, place_count, tolerance)
  }

  bits_per_pair = F64(bytes.size * 8) / F64(times.size)
  Console.print("shrink: {Clock.monotonic() - started}")
  Console.print("size: {bytes.size.with_commas()} bytes, {bits_per_pair.to_fixed(3)} bits a pair")
  Console.print("checksum: {crc.crc32(0, bytes).hex(8)}")

  opened = Clock.monotonic()
  table = Table.open(bytes)
  Console.print("open: {Clock.monotonic() - opened}, with {table.hubs().size} hubs")

  time_lookups(table)
  for limit in [u32(900), 3600] { time_reach(table, limit) }
  if not keeps_promise(table, times) { return refuse("an answer breaks the promise") }
  if not lists_agree(table) {
    return refuse("the places in reach differ from single journeys")
  }

  if bits_per_pair > most_bits { return refuse("the file is too large") }
  0
}

fn refuse(reason: Str) -> u8 {
  Log.line("{reason}")
  1
}

fn time_lookups(table: Table) {
  var rng = random.new(1), total = 0
  size = table.place_count()
  journeys = List.filled_by(1_000_000, _ => (rng.below(size), rng.below(size)))
  started = Clock.monotonic()
  for (start, end) in journeys { total += table.time(start, end) else 0 }
  nanos = (Clock.monotonic() - started).micros() * 1000 / journeys.size
  Console.print("one journey: {nanos} ns, for a mean of {total / journeys.size} s")
}

fn time_reach(table: Table, limit: u32) {
  size = table.place_count()
  var total = 0
  started = Clock.monotonic()
  for start in 0..size { total += table.reachable_within(start, limit).size }
  micros = (Clock.monotonic() - started).micros() / size
  Console.print("all within {limit} s: {micros} us, for a mean of {total / size} places")
}

fn keeps_promise(table: Table, times: [u32]) -> Bool {
  size = table.place_count()
  var total_error = 0
  for start in 0..size {
    for end in 0..size {
      original = times[start * size + end]
      answer = table.time(start, end)
      if (answer is none) != (original == hubtimes.unreachable) { return false }
      seconds = answer else continue
      error = Int(seconds) - Int(original)
      if error.abs() > table.tolerance() { return false }
      total_error += error
    }
  }

  Console.print("mean error: {(F64(total_error) / F64(times.size)).to_fixed(1)} s")
  true
}

fn lists_agree(table: Table) -> Bool {
  for start in 0..table.place_count() by 13 {
    var all = List<Arrival>()
    for place in 0..table.place_count() {
      if table.time(start, place) is some(seconds) { all.push(Arrival { place, seconds }) }
    }

    for limit in [u32(900), 1800, 3600] {
      wanted = all.filter(arrival => arrival.seconds <= limit)
      if table.reachable_within(start, limit) != wanted { return false }
    }
  }

  true
}
