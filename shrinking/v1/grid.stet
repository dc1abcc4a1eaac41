// The original table, seen with its places in a new order and cut into tiles.

import ../../format/v1/file
import ../../format/promise { Target, unreachable }
import ../../format/v1/tile { cells, side }

pub data Grid { times: [u32], order: [Int], tolerance: u32 }

// What's needed of each journey in a tile, row by row.
pub type Targets = [Target; cells]

pub fn Grid.group_count(self) -> Int { file.group_count(@order.size) }

// Only the last group can be short.
pub fn Grid.places(self, group: Int) -> [Int] { @order[group * side..].first_items(side) }

pub fn Grid.time(self, start: Int, end: Int) -> u32 { @times[start * @order.size + end] }

pub fn Grid.targets(self, row_group: Int, column_group: Int) -> Targets {
  var targets = [Target.anything; cells]
  for row, start in @places(row_group) {
    for column, end in @places(column_group) {
      // A reader never looks up the time from a place to itself.
      if start == end { continue }
      targets[row * side + column] = promise.target_for(@time(start, end), @tolerance)
    }
  }

  targets
}

// Returns the targets for a tile that also serves its mirror image, or none if a pair's two times
// are too different for that.
pub fn shared_targets(there: Targets, back: Targets) -> Targets? {
  var both = there
  for cell, edit target in both {
    target = try promise.shared_target(target, back[cell % side * side + cell / side])
  }

  both
}

// Returns 0 if no journey can be made.
pub simd fn longest_time(times: [u32]) -> Int {
  var longest = u32(0)
  for time in times {
    longest = max(longest, if time == unreachable { 0 } else { time })
  }

  Int(longest)
}
