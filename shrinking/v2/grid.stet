// The original table, seen with its places in a new order and cut into tiles.

import ../../format/promise { unreachable }
import ../../format/v2/digits { Member, Sheet, side }
import ../../format/v2/file

pub type Grid {
  times: [u32],
  pub readonly order: [Int],
  // The order, with its last place repeated to fill the last group.
  groups: List<[Int; side]>,
}

pub fn Grid.new(times: [u32], order: [Int]) -> Grid {
  var groups = List.filled(file.group_count(order.size), [0; side])
  for position in 0..groups.size * side {
    groups[position / side][position % side] = order[min(position, order.size - 1)]
  }

  Grid { times, order, groups }
}

pub fn Grid.group_count(self) -> Int { @groups.size }

// Only the last group can be short.
pub fn Grid.places(self, group: Int) -> [Int] { @order[group * side..].first_items(side) }

pub fn Grid.place(self, group: Int, member: Int) -> Int { @groups[group][member] }

pub inline fn Grid.time(self, start: Int, end: Int) -> u32 { @times[start * @order.size + end] }

pub inline fn Grid.times_to(self, group: Int, end: Int) -> [u32; side] {
  var found = [u32(0); side]
  for member, start in @groups[group] { found[member] = @time(start, end) }
  found
}

pub inline fn Grid.times_from(self, start: Int, group: Int) -> [u32; side] {
  var found = [u32(0); side]
  for member, end in @groups[group] { found[member] = @time(start, end) }
  found
}

// The time from a place to itself is left out, as if it were unreachable.
pub fn Grid.sheet(self, row_group: Int, column_group: Int) -> Sheet {
  claim row_group != column_group or @leaves_out_own(result, row_group)

  var sheet = [[u32(0); side]; side]
  for column, end in @groups[column_group] { sheet[column] = @times_to(row_group, end) }
  if row_group == column_group { @leave_out_own(edit sheet, row_group) }
  sheet
}

// Returns the times of the ways back, in the cells of the ways there.
pub fn Grid.sheet_back(self, row_group: Int, column_group: Int) -> Sheet {
  var sheet = [[u32(0); side]; side]
  for column, start in @groups[column_group] { sheet[column] = @times_from(start, row_group) }
  sheet
}

// Fills in the `sheet` of each tile in a strip. It reads the group's rows from start to end, which
// is several times as fast as picking each tile's times out of them.
pub simd fn Grid.read_strip(self, row_group: Int, positions: [u32], edit sheets: [Sheet]) {
  require sheets.size == @group_count(), positions.size == @order.size
  claim @leaves_out_own(sheets[row_group], row_group)

  size = @order.size
  starts = @groups[row_group]
  for end in 0..size {
    position = Int(positions[end])
    edit column = sheets[position / side][position % side]
    for row in 0..side { column[row] = @times[starts[row] * size + end] }
  }

  last = sheets.size - 1
  for column in @places(last).size..side { sheets[last][column] = sheets[last][column - 1] }
  @leave_out_own(edit sheets[row_group], row_group)
}

// Bit r of item c is set if the tile's row r and column c are the same place.
pub fn Grid.own_cells(self, row_group: Int, column_group: Int) -> [u16; side] {
  claim every column in 0..side {
    every row in 0..side {
      has_bit(result[column], row)
        == (row_group == column_group and @is_own(row_group, column, row))
    }
  }

  var cells = [u16(0); side]
  if row_group != column_group { return cells }
  for column, end in @groups[column_group] {
    for row, start in @groups[row_group] { cells[column] |= u16(start == end) << row }
  }

  cells
}

// Whether two members of a group are the same place.
pub spec fn Grid.is_own(self, group: Int, column: Member, row: Member) -> Bool {
  0 <= group < @groups.size and @groups[group][row] == @groups[group][column]
}

pub spec fn Grid.leaves_out_own(self, sheet: Sheet, group: Int) -> Bool {
  every column in 0..side {
    every row in 0..side {
      not @is_own(group, column, row) or sheet[column][row] == unreachable
    }
  }
}

fn Grid.leave_out_own(self, edit sheet: Sheet, group: Int) {
  claim @leaves_out_own(sheet, group)

  for column, rows in @own_cells(group, group) {
    for row in 0..side {
      if (rows >> row) & 1 == 1 { sheet[column][row] = unreachable }
    }
  }
}
