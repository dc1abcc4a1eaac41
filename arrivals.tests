import random

test "arrivals are the times within the limit, in order" (pool: List<u32>, size: u8, limit: u32) {
  var rng = random.new(size)
  times = List.filled_by(Int(size), _ => rng.choice(pool) else limit)
  all = List.filled_by(times.size, place => Arrival { place, seconds: times[place] })
  expect arrivals_within(times, limit) == all.filter(arrival => arrival.seconds <= limit)
}
