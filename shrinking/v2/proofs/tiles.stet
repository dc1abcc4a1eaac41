// Terms and lemmas for the proof that a fitted tile keeps the promise.

part of fitting

spec fn is_before(c: Int, r: Int, column: Int, row: Int) -> Bool {
  c < column or (c == column and r < row)
}

spec fn way_for(hub: u8, first: Way, second: Way) -> Way {
  if hub == first.hub { first } else { second }
}

// A journey's quicker route, but for the base.
spec fn units_of(routes: Routes, first: Way, second: Way, column: Member, row: Member) -> Int {
  opaque

  (near, far) =
    (way_for(routes.first_hub, first, second), way_for(routes.second_hub, first, second))
  min(near.to_hub[row] + near.from_hub[column], far.to_hub[row] + far.from_hub[column] + routes.lag)
}

proof fn base_is_left_out(one: Routes, other: Routes, first: Way, second: Way) {
  require other == Routes { ..one, base: other.base }
  claim every c in 0..side {
    every r in 0..side {
      units_of(one, first, second, c, r) == units_of(other, first, second, c, r)
    }
  }
}

spec fn route_of(near: Seconds, far: Seconds, lag: Int, column: Member, row: Member) -> Int {
  min(near.rows[row] + near.columns[column], far.rows[row] + far.columns[column] + lag)
}

spec fn Seconds.is_for(self, way: Way, unit: Unit) -> Bool {
  every k in 0..side {
    @rows[k] == way.to_hub[k] * unit and @columns[k] == way.from_hub[k] * unit
  }
}

proof fn routes_are_in_seconds(
  near: Seconds,
  far: Seconds,
  routes: Routes,
  first: Way,
  second: Way,
  unit: Unit,
) {
  require are_usable(first, second)
  require near.is_for(way_for(routes.first_hub, first, second), unit)
  require far.is_for(way_for(routes.second_hub, first, second), unit)
  claim every c in 0..side {
    every r in 0..side {
      route_of(near, far, routes.lag * unit, c, r) == units_of(routes, first, second, c, r) * unit
    }
  }

  claim every c in 0..side {
    every r in 0..side {
      route_of(near, far, routes.lag * unit, c, r) <= 2 * max_leg * unit
    }
  }
}

spec fn exact_time(records: [u8], record_at: Int, cell: Int) -> u32 {
  at = record_at + 4 * cell
  if 0 <= at and at + 4 <= records.size { records.load_le32(at) } else { unreachable }
}

spec fn Targets.is_within(self, longest: u32, widest: u32, column: Member, row: Member) -> Bool {
  (quicker, slower) = (@quicker[column][row], @slower[column][row])
  (quicker == unreachable or slower <= longest) and slower - quicker <= widest
}

spec fn Targets.differ_by_at_most(self, widest: Int) -> Bool {
  every c in 0..side {
    every r in 0..side { @slower[c][r] - @quicker[c][r] <= widest }
  }
}

// Whether each cell is missing both ways, or has times that routes can explain.
spec fn Targets.are_short(self) -> Bool {
  every c in 0..side {
    every r in 0..side { @quicker[c][r] == unreachable or @slower[c][r] < too_long }
  }
}

// Whether the rest is right for a cell whose quicker route takes that long.
spec fn Rest.covers(self, targets: Targets, route: Int, column: Member, row: Member) -> Bool {
  (quicker, slower) = (targets.quicker[column][row], targets.slower[column][row])
  if quicker == unreachable { return slower == unreachable }
  route + @least <= quicker <= slower < too_long and slower == route + @left[column][row]
}

spec fn steps_in(seconds: Int, step: Int) -> Int {
  opaque

  require step > 0

  max(seconds, 0) / step
}

proof fn steps_reach(seconds: Int, shortfall: Int, step: Int, count: Int) {
  require step > 0, count == steps_in(seconds, step), seconds < shortfall + step
  claim count <= (max(shortfall, 0) + step - 1) / step
  claim 0 <= count * step <= max(seconds, 0) < count * step + step
}

proof fn inverse_is_exact(seconds: Int, most: Int, step: Int) {
  require step > 0, 0 <= seconds <= max(most, 0), most * step < 1 << 31

  spec inverse = ((1 << 31) + step - 1) / step
  claim (seconds * inverse) >> 31 == seconds / step

  // The inverse is rounded up by so little that the product is off by less than a second.
  prove seconds << 31 <= seconds * inverse * step < (seconds + 1) << 31
}

proof fn sum_of_lanes(lanes: [u32; side]) {
  claim lanes.sum()
    == lanes[0]
      + lanes[1]
      + lanes[2]
      + lanes[3]
      + lanes[4]
      + lanes[5]
      + lanes[6]
      + lanes[7]
      + lanes[8]
      + lanes[9]
      + lanes[10]
      + lanes[11]
      + lanes[12]
      + lanes[13]
      + lanes[14]
      + lanes[15]
}

spec fn Targets.is_gap(self, column: Member, row: Member) -> Bool {
  opaque

  @slower[column][row] == unreachable and not has_bit(@own_cells[column], row)
}

type CellCount = Int where 0 <= it <= digits.cells

// These two count cells column by column.
spec fn Targets.missing_before(self, end: CellCount) -> Int {
  decreases end
  claim 0 <= result <= end
  claim if result == end {
    every i in 0..end { @quicker[i / side][i % side] == unreachable }
  }

  if end == 0 { return 0 }
  @missing_before(end - 1) + Int(@quicker[(end - 1) / side][(end - 1) % side] == unreachable)
}

spec fn Targets.gaps_before(self, end: CellCount) -> Int {
  decreases end
  claim result >= 0

  if end == 0 { return 0 }
  @gaps_before(end - 1) + Int(@is_gap((end - 1) / side, (end - 1) % side))
}

proof fn count_takes_in_bit(mask: u16, row: Member) {
  claim u16(mask % (2 << row)).count_ones()
    == u16(mask % (1 << row)).count_ones() + Int(has_bit(mask, row))
}

proof fn own_cells_are_missing(targets: Targets, column: Member, rows: Int) {
  require targets.is_valid(), 0 <= rows <= side, targets.misses_alike()
  decreases column * 17 + rows
  claim targets.missing_before(column * side + rows) - targets.gaps_before(column * side + rows)
    == targets.own_cells[..column].sum(mask => mask.count_ones())
      + u16(targets.own_cells[column] % (1 << rows)).count_ones()

  if rows > 0 {
    own_cells_are_missing(targets, column, rows - 1)
    count_takes_in_bit(targets.own_cells[column], rows - 1)
  } else if column > 0 {
    own_cells_are_missing(targets, column - 1, side)
  }
}

spec fn Targets.misses_alike(self) -> Bool {
  every c in 0..side {
    every r in 0..side {
      @slower[c][r] != unreachable or @quicker[c][r] == unreachable
    }
  }
}

proof fn gaps_are_counted(targets: Targets) {
  spec missing = targets.missing_before(digits.cells)
  claim every c in 0..side {
    every r in 0..side {
      if missing == digits.cells { targets.quicker[c][r] == unreachable }
    }
  } by {
    prove targets.quicker[(c * side + r) / side][(c * side + r) % side] == unreachable
  }

  claim if targets.is_valid() and targets.misses_alike() {
    targets.gaps_before(digits.cells) == missing - targets.own_cells.sum(mask => mask.count_ones())
  } by {
    own_cells_are_missing(targets, side - 1, side)
  }

  claim every c in 0..side {
    every r in 0..side {
      not targets.is_gap(c, r) or targets.gaps_before(digits.cells) > 0
    }
  } by {
    gaps_add_up(targets, digits.cells, c * side + r, -1, -2)
  }
}

spec fn Targets.counts(self, i: Int, end: CellCount) -> Int {
  Int(0 <= i < end and @is_gap(i / side, i % side))
}

proof fn gaps_add_up(targets: Targets, end: CellCount, a: Int, b: Int, c: Int) {
  require a != b, b != c, a != c
  decreases end
  claim targets.gaps_before(end)
    >= targets.counts(a, end) + targets.counts(b, end) + targets.counts(c, end)

  if end > 0 { gaps_add_up(targets, end - 1, a, b, c) }
}

proof fn counted_gap_exists(targets: Targets, end: CellCount) {
  decreases end
  claim targets.gaps_before(end) == 0 or any c in 0..side {
    any r in 0..side { targets.is_gap(c, r) }
  }

  if end > 0 { counted_gap_exists(targets, end - 1) }
}

proof fn two_gaps_are_all(targets: Targets, first: u8, last: u8) {
  require every c in 0..side {
    every r in 0..side {
      if targets.is_gap(c, r) { first <= r * side + c <= last }
    }
  }

  require (first == 255 and last == 0)
    or (targets.is_gap(first % side, first / side) and targets.is_gap(last % side, last / side))
  claim every c in 0..side {
    every r in 0..side {
      if 1 <= targets.gaps_before(digits.cells) <= 2 {
        targets.is_gap(c, r) == (first == r * side + c or last == r * side + c)
      }
    }
  } by {
    counted_gap_exists(targets, digits.cells)
    if first < r * side + c < last {
      gaps_add_up(
        targets,
        digits.cells,
        c * side + r,
        first % side * side + first / side,
        last % side * side + last / side,
      )
    }
  }
}

proof fn outer_bits(mask: u16) {
  require mask != 0
  claim has_bit(mask, mask.trailing_zeros()) and has_bit(mask, mask.bit_width() - 1)
  claim every k in 0..side {
    if has_bit(mask, k) { mask.trailing_zeros() <= k < mask.bit_width() }
  }
}
