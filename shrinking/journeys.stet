// Collects journeys between codes that aren't known in advance, and turns them into a square table.

import bitset { BitSet }
import parallel
import ../format/promise { unreachable }

// Until the table is made, places are numbered as they first appear, and each new one adds its
// cells to the end of `times`. It's one list so that it gets huge pages, which matters for journeys
// that come in no order.
//
// `given` has the cells that have been told their time. It's small enough to stay in the cache, so
// a new journey is stored without waiting to read its cell.
pub type Journeys { codes: Set<Text>, times: List<u32>, given: BitSet }

pub fn Journeys.new() -> Journeys { Journeys { codes: Set(), times: [], given: BitSet.new() } }

// Returns false if the journey already has a different time, and keeps that one.
pub fn Journeys.add(edit self, start: Str, end: Str, seconds: u32) -> Bool {
  cell = cell_of(@number_for(start), @number_for(end))
  if not @given.add(cell) { return @times[cell] == seconds }

  @times[cell] = seconds
  true
}

fn Journeys.number_for(edit self, code: Str) -> Size {
  if @codes.position(code) is some(number) { return number }

  number = @codes.size
  @codes.add(code)
  @times.grow_to(@codes.size * @codes.size, unreachable)
  @times[cell_of(number, number)] = 0
  number
}

// A place's cells are for its journeys to each earlier place and itself, and then from each earlier
// one. So the first n places fill the first n * n cells, and no cell depends on how many follow.
fn cell_of(from: Size, to: Size) -> Size {
  if from >= to { from * from + to } else { to * to + to + 1 + from }
}

// The places are in the order of their codes' bytes.
pub data Square { codes: List<Text>, times: List<u32> }

// This takes the journeys so that their memory is free again before the table is shrunk.
pub fn Journeys.into_square(take self) -> Square {
  codes = @codes.keys().sorted()
  numbers = codes.map(code => Size(@codes.position(code) else panic("each code has a number")))
  times = parallel.filled_by(codes.size * codes.size, i => {
    @times[cell_of(numbers[i / codes.size], numbers[i % codes.size])]
  })

  Square { codes, times }
}
