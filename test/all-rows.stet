// Shrinks the 100 million rows of 10,000 places, checks every answer, and prints the times. Each
// row is worked out as it's handed over, so that the run's peak memory is the package's own.

import hubtimes { Rows, Table, unreachable }
import random
import ./support/street_grid { StreetGrid }

const usage = "usage: all-rows [scattered|by_start|by_end|last_first [small]]"
const grid = StreetGrid { width: 100, height: 100 }
const size = grid.size()
const tolerance = 30

type Order = scattered | by_start | by_end | last_first

fn main() -> u8 {
  args = Env.args().map(arg => arg.utf8_lossy())
  order = Order.from_name(args.first() else "scattered") else return refuse(usage)
  is_small = args.size == 2 and args[1] == "small"
  if args.size > 1 and not is_small { return refuse(usage) }

  // The codes' order has nothing to do with where their places are.
  codes = List.filled_by(size, place => "N{place * 7919 % size}")
  started = Clock.monotonic()
  var rows = Rows.new(tolerance)
  for step in 0..size * size {
    (start, end) = journey_at(step, order)
    rows.add(codes[start], codes[end], seconds_between(start, end))
  }

  Console.print("rows: {Clock.monotonic() - started}")
  bytes = if is_small { rows.shrink_small() } else { rows.shrink() }
  Console.print(
    "rows and shrinking: {Clock.monotonic() - started}, {bytes.size.with_commas()} bytes"
  )

  table = Table.open(bytes)
  time_journeys(table, codes, "code")
  if not keeps_promise(table, codes) { return refuse("an answer breaks the promise") }

  opening = Clock.monotonic()
  forgiving = Table.open_forgiving(bytes)
  Console.print("opening with codes forgiven: {Clock.monotonic() - opening}")
  typed = codes.map(code => " {code.lower_ascii()}\t")
  time_journeys(forgiving, typed, "forgiven code")
  if not keeps_promise(forgiving, typed) { return refuse("a forgiven answer breaks the promise") }
  0
}

fn refuse(reason: Str) -> u8 {
  Log.line("{reason}")
  1
}

fn journey_at(step: Int, order: Order) -> (Int, Int) {
  pair = match order {
    // The factor is prime to 100 million, so each pair comes once.
    :scattered => step * 61_803_399 % (size * size)
    :by_start => step
    :by_end => step % size * size + step / size
    :last_first => size * size - 1 - step
  }

  (pair / size, pair % size)
}

// This is a street grid with waits of up to two minutes, and a few journeys that can't be made.
fn seconds_between(start: Int, end: Int) -> u32 {
  if start == end { return 0 }
  noise = Int((u64(start * size + end) *% 0x9E37_79B9_7F4A_7C15) >> 40)
  if noise % 10_000 == 0 { return unreachable }
  grid.seconds(start, end) + u32(noise % 121)
}

fn time_journeys(table: Table, codes: [Text], kind: Str) {
  var rng = random.new(1), total = 0
  count = 1_000_000
  started = Clock.monotonic()
  for _ in 0..count {
    total += table.time_by_code(codes[rng.below(size)], codes[rng.below(size)]) else 0
  }

  nanos = (Clock.monotonic() - started).micros() * 1000 / count
  Console.print("one journey by {kind}: {nanos} ns, for a mean of {total / count} s")
}

fn keeps_promise(table: Table, codes: [Text]) -> Bool {
  places = codes.map(code => table.place_of(code))
  for start, code in codes {
    arrivals = table.reachable_by_code(code, unreachable)
    var answers = List.filled(size, unreachable)
    for arrival in arrivals { answers[table.place_of(arrival.code)] = arrival.seconds }
    for end, place in places {
      (answer, original) = (answers[place], seconds_between(start, end))
      if (Int(answer) - original).abs() > tolerance { return false }
    }
  }

  true
}
