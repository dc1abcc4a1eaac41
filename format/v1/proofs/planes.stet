// What a record's planes say of its rows, and why each row is inside the record.

part of tile

spec fn Record.plane_at(self, index: Int) -> u64 {
  opaque

  claim result <= 0xFFFF

  u64(bits.field_at(@bytes, @planes_at + index * side, side))
}

// A row's width, as far as the first `count` planes spell it.
spec fn Record.row_width(self, row: Int, count: PlaneCount) -> Int {
  decreases count
  claim 0 <= result < 1 << count

  if count == 0 { return 0 }
  @row_width(row, count - 1) + if has_bit(@plane_at(count - 1), row) { 1 << (count - 1) } else { 0 }
}

spec fn Record.widths_above(self, row: Int, count: PlaneCount) -> Int {
  require 0 <= row <= side
  decreases count
  claim 0 <= result <= 64 << count and (row > 0 or result == 0)

  if count == 0 { return 0 }
  @widths_above(row, count - 1)
    + ((@plane_at(count - 1) & u64(all_ones(row))).count_ones() << (count - 1))
}

spec fn Record.row_start(self, row: Int) -> Int {
  require 0 <= row <= side

  @planes_at + (@plane_count + @widths_above(row, @plane_count)) * side
}

// By the planes from `index` on, a row is as wide as the widest, or too narrow to catch up.
spec fn Record.is_ranked(
  self,
  row: Member,
  index: PlaneCount,
  is_widest: Bool,
  width: Int,
) -> Bool {
  so_far = @row_width(row, @plane_count) - @row_width(row, index)
  if is_widest { so_far == width } else { so_far + (1 << index) <= width }
}

proof fn count_takes_in_bit(plane: u64, row: Member) {
  claim (plane & u64(all_ones(row + 1))).count_ones()
    == (plane & u64(all_ones(row))).count_ones() + Int(has_bit(plane, row))
}

proof fn rows_follow_on(record: Record, row: Member, count: PlaneCount) {
  decreases count
  claim record.widths_above(row + 1, count)
    == record.widths_above(row, count) + record.row_width(row, count)

  if count > 0 {
    rows_follow_on(record, row, count - 1)
    count_takes_in_bit(record.plane_at(count - 1), row)
  }
}

proof fn row_is_inside(record: Record, row: Member) {
  decreases side - row
  claim record.row_start(row + 1)
    == record.row_start(row) + side * record.row_width(row, record.plane_count)
  claim record.row_start(row + 1) <= record.row_start(side)

  rows_follow_on(record, row, record.plane_count)
  if row + 1 < side { row_is_inside(record, row + 1) }
}
