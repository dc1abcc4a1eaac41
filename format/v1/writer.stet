// Lays out a file as file.stet, legs.stet and tile.stet describe it. Apps never run this, so unlike
// the reader it may keep guards that only a bug in the shrinker could fail.

import ../bits { Width, Writer }
import ../envelope { place_width }
import ../promise { Step }
import ./file
import ./tile { Layout, Route, all_ones, cells, head_width, side }

// The records for the journeys from one group to another, and back.
pub type Records = one(Writer) | two(Writer, Writer)

pub fn Records.size(self) -> Int {
  match self {
    :one(both) => both.size()
    :two(there, back) => there.size() + back.size()
  }
}

// The records for a group with itself and then with each later group, end to end.
pub type Strip { records: Writer, starts: List<Starts> }

// Where a strip has the record for the way there, and for the way back unless that's the same.
data Starts { there: Int, back: Int? }

pub fn Strip.of(row: [Records]) -> Strip {
  var joined = Writer.new(), starts = List<Starts>()
  joined.reserve_exact(row.sum(records => records.size()))
  for records in row {
    at = joined.size()
    match records {
      :one(both) => {
        starts.push(Starts { there: at, back: none })
        joined.append(both)
      }
      :two(there, back) => {
        starts.push(Starts { there: at, back: at + there.size() })
        joined.append(there)
        joined.append(back)
      }
    }
  }

  Strip { records: joined, starts }
}

fn records_size(strips: [Strip]) -> Int { strips.sum(strip => strip.records.size()) }

pub data Contents { tolerance: u32, layout: Layout, order: [Int], hubs: [Int], legs: [GroupLegs] }

// A file whose records are yet to be copied into it. That doubles their memory, so a caller can ask
// for the size first. The `head` is all that comes before them.
pub type Draft { head: Writer, strips: List<Strip> }

pub fn Draft.new(contents: Contents, take strips: List<Strip>) -> Draft {
  entry_width = bits.width_for(records_size(strips) * 2)
  place_count = contents.order.size

  var out = envelope.start(file.version)
  out.put(place_count, 32)
  out.put(Int(contents.tolerance), 32)
  out.put(contents.hubs.size, 8)
  out.put(contents.layout.base_width, 6)
  out.put(entry_width, 6)
  for place in contents.order { out.put(place, place_width(place_count)) }
  for place in contents.hubs { out.put(place, place_width(place_count)) }
  for group in contents.legs { group.write(edit out) }
  for entry in index_of(strips) { out.put(entry, entry_width) }
  Draft { head: out, strips }
}

// Returns the number of bytes that the file will have.
pub fn Draft.file_size(self) -> Int {
  (@head.size() + records_size(@strips)).ceil_div(8) + envelope.checksum_size
}

pub fn Draft.into_file(take self) -> List<u8> {
  claim result.size == (old self).file_size()

  file_size = @file_size()
  Draft { head, strips } = take self
  var out = head
  out.reserve_exact(file_size * 8 - out.size())
  for i, strip in strips {
    invariant out.size() == (old @head).size() + strips[..i].sum(done => done.records.size())

    out.append(strip.records)
  }

  envelope.with_checksum(out.finish())
}

// Returns each tile's entry.
fn index_of(strips: [Strip]) -> List<Int> {
  groups = strips.size
  var index = List.filled(groups * groups, 0), strip_at = 0
  for first, strip in strips {
    for i, starts in strip.starts {
      second = first + i
      entry = (strip_at + starts.there) * 2
      index[second * groups + first] = match starts.back {
        some(back) => (strip_at + back) * 2
        none => entry + 1
      }

      // This comes last, so that a group's journeys within itself aren't mirrored.
      index[first * groups + second] = entry
    }

    strip_at += strip.records.size()
  }

  index
}

pub type Run = [u32; side]

// Each list has a run for each hub.
pub data GroupLegs { to_hubs: List<Run>, from_hubs: List<Run> }

pub fn GroupLegs.write(self, edit out: Writer) {
  is_shared = @to_hubs == @from_hubs
  runs = if is_shared { @to_hubs } else { @to_hubs + @from_hubs }
  var longest = u32(0)
  for run in runs {
    for leg in run { longest = max(longest, leg) }
  }

  width = bits.width_for(longest)
  out.put(width, 6)
  out.put(Int(is_shared), 1)
  for run in runs {
    for leg in run { out.put(Int(leg), width) }
  }
}

// The corrections go row by row, and have none for a journey that can't be made.
pub data Tile { routes: List<Route>, step: Step, corrections: [Int?; cells] }

pub fn Tile.record(self, layout: Layout) -> Writer {
  var out = Writer.new()
  if @routes.is_empty() {
    out.put(0, head_width)
    return out
  }

  has_gaps = @corrections.any(correction => correction is none)
  var widths = [0; side]
  for row in 0..side {
    widths[row] = row_width(@corrections[row * side..][..side], has_gaps)
  }

  plane_count = bits.width_for(widths.max() else 0)
  has_own_step = @step != layout.step

  out.put(@routes.size, 3)
  out.put(plane_count, 3)
  out.put(Int(has_gaps), 1)
  out.put(Int(has_own_step), 1)
  if has_own_step { out.put(@step - 1, layout.step_width()) }
  for route in @routes {
    out.put(route.hub, layout.hub_width())
    out.put(route.base, layout.base_width)
  }

  for plane in 0..plane_count {
    for width in widths { out.put((width >> plane) & 1, 1) }
  }

  for row, width in widths {
    if width == 0 { continue }
    for correction in @corrections[row * side..][..side] {
      out.put(correction else all_ones(width), width)
    }
  }

  out
}

fn row_width(corrections: [Int?], has_gaps: Bool) -> Width {
  var largest = 0, is_needed = false
  for correction in corrections {
    largest = max(largest, correction else 0)
    is_needed |= correction != 0
  }

  if is_needed { bits.width_for(largest + Int(has_gaps)) } else { 0 }
}
