// Lays out a file as file.stet, legs.stet and tile.stet describe it. Apps never run this, so unlike
// the reader it may keep guards that only a bug in the shrinker could fail.

import ../bits { Width, Writer }
import ../envelope { place_width }
import ../promise { Step }
import ./file
import ./tile { Layout, Route, all_ones, cells, head_width, side }

// The records for the journeys from one group to another, and back.
pub type Records = one(Writer) | two(Writer, Writer)

pub fn Records.size(self) -> Int {
  match self {
    :one(both) => both.size()
    :two(there, back) => there.size() + back.size()
  }
}

pub data Contents {
  tolerance: u32,
  layout: Layout,
  order: [Int],
  hubs: [Int],
  legs: [GroupLegs],
  // Each group has a list, for itself and then each later group.
  records: [List<Records>],
}

pub fn write(contents: Contents) -> List<u8> {
  (index, records) = indexed(contents.records)
  entry_width = bits.width_for(records.size() * 2)
  place_count = contents.order.size

  var out = envelope.start(file.version)
  out.put(place_count, 32)
  out.put(Int(contents.tolerance), 32)
  out.put(contents.hubs.size, 8)
  out.put(contents.layout.base_width, 6)
  out.put(entry_width, 6)
  for place in contents.order { out.put(place, place_width(place_count)) }
  for place in contents.hubs { out.put(place, place_width(place_count)) }
  for group in contents.legs { group.write(edit out) }
  for entry in index { out.put(entry, entry_width) }
  out.append(records)
  envelope.with_checksum(out.finish())
}

// Joins the records, and returns each tile's index entry too.
fn indexed(all_records: [List<Records>]) -> (List<Int>, Writer) {
  groups = all_records.size
  var index = List.filled(groups * groups, 0), joined = Writer.new()
  for first, row in all_records {
    for i, records in row {
      second = first + i
      entry = joined.size() * 2
      match records {
        :one(both) => {
          index[second * groups + first] = entry + 1
          joined.append(both)
        }
        :two(there, back) => {
          index[second * groups + first] = entry + there.size() * 2
          joined.append(there)
          joined.append(back)
        }
      }

      // This comes last, so that a group's journeys within itself aren't mirrored.
      index[first * groups + second] = entry
    }
  }

  (index, joined)
}

pub type Run = [u32; side]

// Each list has a run for each hub.
pub data GroupLegs { to_hubs: List<Run>, from_hubs: List<Run> }

pub fn GroupLegs.write(self, edit out: Writer) {
  is_shared = @to_hubs == @from_hubs
  runs = if is_shared { @to_hubs } else { @to_hubs + @from_hubs }
  var longest = u32(0)
  for run in runs {
    for leg in run { longest = max(longest, leg) }
  }

  width = bits.width_for(longest)
  out.put(width, 6)
  out.put(Int(is_shared), 1)
  for run in runs {
    for leg in run { out.put(Int(leg), width) }
  }
}

// The corrections go row by row, and have none for a journey that can't be made.
pub data Tile { routes: List<Route>, step: Step, corrections: [Int?; cells] }

pub fn Tile.record(self, layout: Layout) -> Writer {
  var out = Writer.new()
  if @routes.is_empty() {
    out.put(0, head_width)
    return out
  }

  has_gaps = @corrections.any(correction => correction is none)
  var widths = [0; side]
  for row in 0..side {
    widths[row] = row_width(@corrections[row * side..][..side], has_gaps)
  }

  plane_count = bits.width_for(widths.max() else 0)
  has_own_step = @step != layout.step

  out.put(@routes.size, 3)
  out.put(plane_count, 3)
  out.put(Int(has_gaps), 1)
  out.put(Int(has_own_step), 1)
  if has_own_step { out.put(@step - 1, layout.step_width()) }
  for route in @routes {
    out.put(route.hub, layout.hub_width())
    out.put(route.base, layout.base_width)
  }

  for plane in 0..plane_count {
    for width in widths { out.put((width >> plane) & 1, 1) }
  }

  for row, width in widths {
    if width == 0 { continue }
    for correction in @corrections[row * side..][..side] {
      out.put(correction else all_ones(width), width)
    }
  }

  out
}

fn row_width(corrections: [Int?], has_gaps: Bool) -> Width {
  var largest = 0, is_needed = false
  for correction in corrections {
    largest = max(largest, correction else 0)
    is_needed |= correction != 0
  }

  if is_needed { bits.width_for(largest + Int(has_gaps)) } else { 0 }
}
