// Collects journeys between codes that aren't known in advance, and turns them into a square table.

import bitset { BitSet }
import parallel
import ../format/promise { unreachable }

// Until the table is made, places are numbered as they first appear. Each new one adds a border to
// two sides of the square. So nothing is ever moved, and the order of the journeys doesn't change
// how much memory they take.
pub type Journeys { codes: Set<Text> = Set(), borders: List<Border> = [] }

// The journeys from a place to each earlier one and to itself, and then from each earlier one.
// Every u32 is a time or `unreachable`, so `closed` has the cells that were said to be unreachable,
// to tell them from those that nothing was said of.
type Border { times: List<u32>, closed: BitSet }

pub fn Journeys.new() -> Journeys { Journeys {} }

// Returns false if the journey already has a different time, and keeps that one.
pub fn Journeys.add(edit self, start: Str, end: Str, seconds: u32) -> Bool {
  (from, to) = (@number_for(start), @number_for(end))
  @borders[max(from, to)].add(cell_of(from, to), seconds)
}

fn Journeys.number_for(edit self, code: Str) -> Size {
  if @codes.position(code) is some(number) { return number }

  number = @codes.size
  @codes.add(code)
  @borders.push(Border { times: List.filled(2 * number + 1, unreachable), closed: BitSet.new() })
  number
}

// Where a journey is in the border of its later place.
fn cell_of(from: Size, to: Size) -> Size {
  if from >= to { to } else { to + 1 + from }
}

fn Border.get(self, cell: Size) -> u32? {
  if @times[cell] != unreachable or @closed.has(cell) { @times[cell] } else { none }
}

fn Border.add(edit self, cell: Size, seconds: u32) -> Bool {
  if @get(cell) is some(earlier) { return earlier == seconds }

  @times[cell] = seconds
  if seconds == unreachable { @closed.add(cell) }
  true
}

// The places are in the order of their codes' bytes.
pub data Square { codes: List<Text>, times: List<u32> }

// This takes the journeys so that their memory is free again before the table is shrunk.
pub fn Journeys.into_square(take self) -> Square {
  codes = @codes.keys().sorted()
  numbers = codes.map(code => Size(@codes.position(code) else panic("each code has a number")))
  times = parallel.filled_by(codes.size * codes.size, i => {
    @time(numbers[i / codes.size], numbers[i % codes.size])
  })

  Square { codes, times }
}

fn Journeys.time(self, from: Size, to: Size) -> u32 {
  @borders[max(from, to)].get(cell_of(from, to)) else if from == to { 0 } else { unreachable }
}
