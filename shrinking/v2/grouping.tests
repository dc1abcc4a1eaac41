import random
import ../../format/promise { unreachable }

type FewPlaces = Int where 0 <= it <= 40

test "each place is in the order once, whatever the times" (size: FewPlaces, pool: List<u32>) {
  var rng = random.new(size)
  times = List.filled_by(size * size, _ => rng.choice(pool) else unreachable)
  expect order_places(times, size, unit: 1).sorted() == List.filled_by(size, place => place)
}

test "stops along one road are grouped with their neighbors" {
  var stops = List.filled_by(64, stop => stop), rng = random.new(1)
  rng.shuffle(edit stops)
  times = List.filled_by(64 * 64, i => u32(60 * (stops[i / 64] - stops[i % 64]).abs()))
  for group in order_places(times, 64, unit: 1).chunks(side) {
    expect group.all(place => stops[place] / side == stops[group[0]] / side)
  }
}

test "islands get groups of their own" {
  var islands = List.filled_by(32, place => place % 2), rng = random.new(1)
  rng.shuffle(edit islands)
  times = List.filled_by(32 * 32, i => {
    (start, end) = (i / 32, i % 32)
    if islands[start] == islands[end] { u32(60 * (start - end).abs()) } else { unreachable }
  })

  for group in order_places(times, 32, unit: 1).chunks(side) {
    expect group.all(place => islands[place] == islands[group[0]])
  }
}

test "stops that are slow to leave or to reach come last, and the rest stay with their neighbors" {
  (slow_count, is_slow_to_leave) = (each(1, 16, 21), each(true, false))
  size = 160 + slow_count
  stops = List.filled_by(size, place => if place < 160 { place } else { (place - 160) * 7 })
  times = List.filled_by(size * size, i => {
    (start, end) = (i / size, i % size)
    is_delayed = start != end and (if is_slow_to_leave { start } else { end }) >= 160
    u32(60 * (stops[start] - stops[end]).abs() + if is_delayed { 3570 } else { 0 })
  })

  order = order_places(times, size, unit: 1)
  expect order[160..].all(place => place >= 160)
  for group in order[..160].chunks(side) {
    expect group.all(place => place / side == group[0] / side)
  }

  // Here legs can just explain the delay, which is 255 units.
  expect order_places(times, size, unit: 14)[..160].any(place => place >= 160)
}
