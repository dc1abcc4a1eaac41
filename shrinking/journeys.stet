// Collects journeys between codes that aren't known in advance, and turns them into a square table.

import bitset { BitSet }
import parallel
import ../format/promise { unreachable }

// Until the table is made, places are numbered as they first appear, and each new one adds its
// cells to the end of `times`. It's one list so that it gets huge pages, which matters for journeys
// that come in no order.
//
// `given` has the cells that have been told their time. It's small enough to stay in the cache, so
// a new journey is stored without waiting to read its cell.
pub type Journeys { codes: Set<Text>, times: List<u32>, given: BitSet }
  claim @times.size == @codes.size * @codes.size
  claim every cell: Int { not @given.has(cell) or cell < @times.size }
  claim every from in 0..@codes.size {
    every to in 0..@codes.size {
      cell = cell_at(from, to)
      0 <= cell < @times.size
        and (@given.has(cell) or @times[cell] == if from == to { 0 } else { unreachable })
    }
  }

// Whether the code is at either end of a journey.
pub spec fn Journeys.knows(self, code: Str) -> Bool { @codes.has(code) }

// The time that was given for a journey, if one was.
pub spec fn Journeys.given_time(self, start: Str, end: Str) -> u32? {
  cell = cell_at(try @codes.position(start), try @codes.position(end))
  if @given.has(cell) { @times.get(cell) } else { none }
}

// The time that a journey has in the table.
pub spec fn Journeys.time(self, start: Str, end: Str) -> u32 {
  @given_time(start, end) else if start == end { 0 } else { unreachable }
}

pub fn Journeys.new() -> Journeys {
  claim every code: Text { not result.knows(code) }

  Journeys { codes: Set(), times: [], given: BitSet.new() }
}

// Returns false if the journey already has a different time, and keeps that one.
pub fn Journeys.add(edit self, start: Str, end: Str, seconds: u32) -> Bool {
  claim result == (((old self).given_time(start, end) else seconds) == seconds)
  claim @given_time(start, end) == ((old self).given_time(start, end) else seconds)
  claim every from: Text {
    every to: Text {
      (from == start and to == end) or @given_time(from, to) == (old self).given_time(from, to)
    }
  }

  claim every code: Text {
    @knows(code) == (code == start or code == end or (old self).knows(code))
  }

  (start_number, end_number) = (@number_for(start), @number_for(end))
  cell = cell_of(start_number, end_number)
  if not @given.add(cell) { return @times[cell] == seconds }

  prove every from in 0..@codes.size {
    every to in 0..@codes.size {
      cell_at(from, to) != cell or (from == start_number and to == end_number)
    }
  } by {
    cells_are_apart(from, to, start_number, end_number)
  }

  @times[cell] = seconds
  true
}

fn Journeys.number_for(edit self, code: Str) -> Size {
  claim @codes.position(code) == result
  claim every other: Text {
    other == code or @codes.position(other) == (old @codes).position(other)
  }

  claim if (old @codes).position(code) is some(number) { result == number }
  claim every from: Text {
    every to: Text { @given_time(from, to) == (old self).given_time(from, to) }
  }

  if @codes.position(code) is some(number) { return number }

  number = @codes.size
  @codes.add(code)
  @times.grow_to(@codes.size * @codes.size, unreachable)
  @times[cell_of(number, number)] = 0
  number
}

// A place's cells are for its journeys to each earlier place and itself, and then from each earlier
// one. So the first n places fill the first n * n cells, and no cell depends on how many follow.
fn cell_of(from: Size, to: Size) -> Size {
  claim result == cell_at(from, to)

  if from >= to { from * from + to } else { to * to + to + 1 + from }
}

spec fn cell_at(from: Int, to: Int) -> Int {
  opaque

  claim if from >= 0 and to >= 0 {
    later = max(from, to)
    0 <= later * later <= result < (later + 1) * (later + 1)
  }

  if from >= to { from * from + to } else { to * to + to + 1 + from }
}

proof fn cells_are_apart(from: Int, to: Int, other_from: Int, other_to: Int) {
  require from >= 0, to >= 0, other_from >= 0, other_to >= 0
  claim (cell_at(from, to) == cell_at(other_from, other_to))
    == (from == other_from and to == other_to)
}

// The places are in the order of their codes' bytes.
pub data Square { codes: List<Text>, times: List<u32> }

// This takes the journeys so that their memory is free again before the table is shrunk.
pub fn Journeys.into_square(take self) -> Square {
  claim result.times.size == result.codes.size * result.codes.size
  claim every code: Text { result.codes.has(code) == (old self).knows(code) }
  claim every i in 1..result.codes.size { result.codes[i - 1] < result.codes[i] }
  claim every from, start in result.codes {
    every to, end in result.codes {
      result.times[from * result.codes.size + to] == (old self).time(start, end)
    }
  }

  codes = @codes.keys().sorted()
  numbers = codes.map(code => Size(@codes.position(code) else panic("each code has a number")))
  times = parallel.filled_by(codes.size * codes.size, i => {
    @times[cell_of(numbers[i / codes.size], numbers[i % codes.size])]
  })

  Square { codes, times }
}
