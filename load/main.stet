// Times the load that the package is tuned for. Each stage is a run of its own, so that its memory
// can be measured apart from the others'.

import hubtimes { BadTable, Table }
import io
import random
import ../demo/city { Kind, PlaceCount }

const usage =
  "usage: load make driving|transit PLACES TIMES | shrink|shrink_small TIMES FILE | ask FILE"

const tolerance = 30
const open_count = 100
const journey_count = 20_000_000

fn main() -> u8 {
  match Env.args() {
    [stage, kind, places, to] if stage == "make" => {
      place_count = PlaceCount.of(places.to_int() else -1) else return refuse()
      make(Kind.from_name(kind.utf8_lossy()) else return refuse(), place_count, "{to}")
    }
    [stage, from, to] if stage == "shrink" => shrink("{from}", "{to}", is_small: false)
    [stage, from, to] if stage == "shrink_small" => shrink("{from}", "{to}", is_small: true)
    [stage, file] if stage == "ask" => ask("{file}")
    else => return refuse()
  }

  0
}

fn refuse() -> u8 {
  Log.line("{usage}")
  1
}

fn make(kind: Kind, place_count: Size, to: Path) {
  var bytes = List<u8>()
  bytes.put_le32s(city.published_times(kind, place_count), time => time)
  io.save(to, bytes)
}

fn read_times(from: Path) -> List<u32> {
  bytes = io.read(from)
  if bytes.size % 4 != 0 { fail BadTable.not_square }
  bytes.load_le32s(time => time)
}

fn shrink(from: Path, to: Path, is_small: Bool) {
  times = read_times(from)
  started = Clock.monotonic()
  bytes = if is_small {
    hubtimes.shrink_small(times, times.size.isqrt(), tolerance)
  } else {
    hubtimes.shrink(times, times.size.isqrt(), tolerance)
  }

  report("shrink", started, "{bytes.size.with_commas()} bytes")
  io.save(to, bytes)
}

fn ask(file: Path) {
  var started = Clock.monotonic(), total = 0
  for _ in 1..open_count { total += Table.open(io.read(file)).place_count() }
  table = Table.open(io.read(file))
  report("read and open", started, "{table.hubs().size} hubs")

  size = table.place_count()
  if size == 0 { return }

  var rng = random.new(1)
  (started, total) = (Clock.monotonic(), 0)
  for _ in 0..journey_count { total += table.time(rng.below(size), rng.below(size)) else 0 }
  report("journeys", started, "a mean of {total / journey_count} s")

  for minutes in [u32(15), 30, 60] {
    (started, total) = (Clock.monotonic(), 0)
    for start in 0..size { total += table.reachable_within(start, minutes * 60).size }
    report("within {minutes} minutes", started, "a mean of {total / size} places")
  }
}

fn report(stage: Str, started: MonotonicTime, outcome: Str) {
  Console.print("{stage}: {(Clock.monotonic() - started).ms()} ms, {outcome}")
}
