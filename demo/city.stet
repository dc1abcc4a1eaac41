// Makes up a city, and works out its table of travel times, so that there's something to shrink.

import hubtimes
import parallel
import random

// A city for driving has highways, main roads and a river with few bridges. One for transit has
// slow streets to walk along, and straight metro lines.
pub type Kind = driving | transit

// A table of more places than this would have more bytes than a Size can count.
pub type PlaceCount = Int where 0 <= it <= 1 << 27

data Link { to: Int, seconds: Int }

// The street corners are a square, `side` by `side`. Metro platforms are numbered after them.
type Streets { side: Int, links: List<List<Link>>, rng: random.Rng }

// The places are scattered at random, in no order. Each is a short way from its nearest corner.
pub fn travel_times(kind: Kind, place_count: Size, seed: Int = 1) -> List<u32> {
  side = (place_count * 5).isqrt() + 2
  var streets = Streets { side, links: List.filled(side * side, []), rng: random.new(seed) }
  streets.add_streets(kind)
  if kind is :transit { streets.add_metro() }

  corners = streets.rng.sample(List.filled_by(side * side, corner => corner), place_count)
  walks = List.filled_by(place_count, _ => 20 + streets.rng.below(70))
  var times = List.filled(place_count * place_count, u32(0))
  parallel.each_index(place_count, start => {
    reached = streets.times_from(corners[start])
    for end, edit time in times.chunk(start, place_count) {
      if end == start { continue }
      time = match reached[corners[end]] {
        some(seconds) => u32(walks[start] + seconds + walks[end])
        none => hubtimes.unreachable
      }
    }
  })

  times
}

// A rougher table, as a city might publish it. Traffic doubles the time of a drive, and a ride
// waits up to two minutes for the timetable. One place in 2,000 can't be reached, and neither can
// one other pair in 10,000.
pub fn published_times(kind: Kind, place_count: Size, seed: Int = 1) -> List<u32> {
  var times = travel_times(kind, place_count, seed)
  parallel.each_index(place_count, start => {
    var rng = random.stream(seed, start)
    for end, edit time in times.chunk(start, place_count) {
      if end == start or time == hubtimes.unreachable { continue }
      time += if kind is :driving { time } else { u32(rng.below(121)) }
      if end % 2000 == 19 or rng.below(10_000) == 0 { time = hubtimes.unreachable }
    }
  })

  times
}

fn Streets.add_streets(edit self, kind: Kind) {
  for y in 0..@side {
    for x in 0..@side {
      corner = y * @side + x
      if x + 1 < @side { @join(corner, corner + 1, @block_time(kind, y)) }

      is_river = y == @side * 2 / 5 and x % 16 != 4
      is_dead_end = x % 4 != 0 and @rng.below(6) == 0
      if y + 1 < @side and not is_river and not is_dead_end {
        @join(corner, corner + @side, @block_time(kind, x))
      }
    }
  }
}

fn Streets.block_time(edit self, kind: Kind, street: Int) -> Int {
  if kind is :transit { return 90 + @rng.below(40) }
  if street % 40 == 20 {
    8
  } else if street % 8 == 4 {
    18 + @rng.below(8)
  } else {
    30 + @rng.below(30)
  }
}

fn Streets.add_metro(edit self) {
  for _ in 0..@side / 7 {
    middle_x = @side / 4 + @rng.below(@side / 2)
    middle_y = @side / 4 + @rng.below(@side / 2)
    (step_x, step_y) = (@rng.below(15) - 7, 3 + @rng.below(5))
    is_turned = @rng.below(2) == 0
    var previous: Int? = none
    for stop in -@side..@side {
      (x, y) = (middle_x + stop * step_x, middle_y + stop * step_y)
      if not (0 <= x < @side and 0 <= y < @side) { continue }
      corner = if is_turned { x * @side + y } else { y * @side + x }
      platform = @links.size

      // Getting on includes the wait for a train.
      @links[corner].push(Link { to: platform, seconds: 240 })
      @links.push([Link { to: corner, seconds: 30 }])
      if previous is some(other) { @join(other, platform, 100) }
      previous = platform
    }
  }
}

// Each direction takes up to a quarter longer than `seconds`.
fn Streets.join(edit self, a: Int, b: Int, seconds: Int) {
  @links[a].push(Link { to: b, seconds: seconds + @rng.below(seconds / 4 + 1) })
  @links[b].push(Link { to: a, seconds: seconds + @rng.below(seconds / 4 + 1) })
}

// This is Dijkstra's algorithm, with a queue for each second.
fn Streets.times_from(self, start: Int) -> List<Int?> {
  horizon = 256  // No link takes this long.
  var reached = List<Int?>.filled(@links.size, none), due = List.filled(horizon, List<Int>())
  var waiting = 1, now = 0
  due[0].push(start)
  while waiting > 0 {
    while due[now % horizon].pop() is some(corner) {
      waiting -= 1
      if reached[corner] is not none { continue }
      reached[corner] = now
      for link in @links[corner] {
        if reached[link.to] is not none { continue }
        due[(now + link.seconds) % horizon].push(link.to)
        waiting += 1
      }
    }

    now += 1
  }

  reached
}
