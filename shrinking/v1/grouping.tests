import random
import ../../format/promise { unreachable }

type FewPlaces = Int where 0 <= it <= 40

test "each place is in the order once, whatever the times" (size: FewPlaces, pool: List<u32>) {
  var rng = random.new(size)
  times = List.filled_by(size * size, _ => rng.choice(pool) else unreachable)
  expect order_places(times, size).sorted() == List.filled_by(size, place => place)
}

test "stops along one road are grouped with their neighbors" {
  var stops = List.filled_by(64, stop => stop), rng = random.new(1)
  rng.shuffle(edit stops)
  times = List.filled_by(64 * 64, i => u32(60 * (stops[i / 64] - stops[i % 64]).abs()))
  for group in order_places(times, 64).chunks(side) {
    expect group.all(place => stops[place] / side == stops[group[0]] / side)
  }
}

test "islands get groups of their own" {
  var islands = List.filled_by(32, place => place % 2), rng = random.new(1)
  rng.shuffle(edit islands)
  times = List.filled_by(32 * 32, i => {
    (start, end) = (i / 32, i % 32)
    if islands[start] == islands[end] { u32(60 * (start - end).abs()) } else { unreachable }
  })

  for group in order_places(times, 32).chunks(side) {
    expect group.all(place => islands[place] == islands[group[0]])
  }
}
