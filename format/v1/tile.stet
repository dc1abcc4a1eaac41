// A tile holds the journeys from one group of places, its rows, to another, its columns.
//
// A journey's time is that of the quickest of the tile's routes, less its correction in steps. The
// tile is written as a record:
//
//   3 bits    the number of routes. With none, no journey in the tile can be made
//   3 bits    the number of planes
//   1 bit     whether it has gaps. If so, a correction of all ones marks an impossible journey
//   1 bit     whether it has a step of its own. If so, that follows, less 1
//   routes    each a hub's number and a base
//   planes    16 bits each. Bit r of plane p is bit p of the width of row r
//   rows      16 corrections each, at the row's width
//
// A row that the routes explain has a width of 0, and so takes no room. Keeping the widths in
// planes lets a reader add up those above a row by counting bits.

part proofs/planes

import ../bits { Width }
import ../promise { Step }

pub const side = 16
pub const cells = side * side
pub const max_routes = 7

pub type Member = Int where 0 <= it < side
pub type HubCount = Int where 0 <= it < 256

// A time with its tolerance fits in this many bits, and so does a route's base.
pub const max_base_width = 33

pub const head_width = 8

// No correction comes to 2 to this power in seconds, so sums of them can't overflow.
const max_correction_width = 44

// A route's time is its base, plus the journey's legs to and from the hub.
pub data Route { hub: Int, base: Int }

// What all the records of a file have in common. Hubs are numbered from 1 to `hub_count`, and hub 0
// has legs of no length.
pub data Layout { hub_count: HubCount, base_width: Int where 0 <= it <= max_base_width, step: Step }

pub fn Layout.hub_width(self) -> Width {
  claim result <= 8
  claim never panics

  bits.width_for(@hub_count)
}

pub fn Layout.route_width(self) -> Int { @hub_width() + @base_width }

pub fn Layout.step_width(self) -> Width {
  claim result <= 33
  claim never panics

  bits.width_for(@step - 1)
}

pub fn all_ones(width: Width) -> Int { (1 << width) - 1 }

// A record that's read where it lies. Positions are in bits.
pub type Record {
  bytes: [u8],
  layout: Layout,
  pub readonly route_count: Int where 0 <= it <= max_routes,
  plane_count: PlaneCount,
  has_gaps: Bool,
  step: Step,
  routes_at: Int,
  planes_at: Int,
}
  claim 0 <= @routes_at <= @planes_at <= 1 << 60
  claim @planes_at == @routes_at + @route_count * @layout.route_width()

type PlaneCount = Int where 0 <= it < 8

// What `is_sound` makes sure of.
pub spec fn Record.is_readable(self, hub_count: HubCount) -> Bool {
  opaque

  claim if result { @has_rows() }

  @has_rows() and every index in 0..@route_count { @route_at(index).hub <= hub_count }
}

spec fn Record.has_planes(self) -> Bool { bits.reaches(@bytes, @planes_at + @plane_count * side) }

spec fn Record.has_rows(self) -> Bool {
  opaque

  claim if result { @has_planes() }

  @has_planes() and bits.reaches(@bytes, @row_start(side)) and every row in 0..side {
    @row_width(row, @plane_count) + bits.width_for(@step) <= max_correction_width
  }
}

pub spec fn Record.route_at(self, index: Int) -> Route {
  opaque

  claim result.hub >= 0 and 0 <= result.base < 1 << 41

  both = bits.field_at(@bytes, @routes_at + index * @layout.route_width(), @layout.route_width())
  Route { hub: both & all_ones(@layout.hub_width()), base: both >> @layout.hub_width() }
}

// This is what `correction` gives, and is cut short only where the record isn't readable.
pub spec fn Record.correction_for(self, row: Member, column: Member) -> Correction? {
  opaque

  claim if @route_count == 0 { result is none }

  width = @row_width(row, @plane_count)
  if @route_count == 0 or width > max_correction_width { return none }
  steps = bits.field_at(@bytes, @row_start(row) + column * width, width)
  if @has_gaps and width > 0 and steps == all_ones(width) { return none }
  min(steps * @step, 1 << max_correction_width)
}

pub type Correction = Int where 0 <= it <= 1 << max_correction_width

pub spec fn has_head(bytes: [u8], at: Int) -> Bool {
  0 <= at and bits.reaches(bytes, at + head_width)
}

pub inline fn Record.at(bytes: [u8], at: Int, layout: Layout) -> Record {
  from bytes
  require 0 <= at, at + head_width <= (bytes.size - bits.padding) * 8
  claim result.bytes == bytes and result.layout == layout
  claim never panics

  head = bits.read(bytes, at, head_width)
  var step: Int = layout.step, routes_at = at + head_width
  if head >> 7 == 1 {
    step = bits.read(bytes, routes_at, layout.step_width()) + 1
    routes_at += layout.step_width()
  }

  route_count = head & 7
  Record {
    bytes,
    layout,
    route_count,
    plane_count: (head >> 3) & 7,
    has_gaps: (head >> 6) & 1 == 1,
    step,
    routes_at,
    planes_at: routes_at + route_count * layout.route_width(),
  }
}

pub inline fn Record.route(self, index: Int) -> Route {
  proved require @has_planes(), 0 <= index < @route_count
  claim result == @route_at(index)
  claim every hub_count: HubCount { not @is_readable(hub_count) or result.hub <= hub_count }
  claim never panics

  hub_width = @layout.hub_width()
  both = bits.read(@bytes, @routes_at + index * @layout.route_width(), @layout.route_width())
  Route { hub: both & all_ones(hub_width), base: both >> hub_width }
}

// Returns the seconds to take off a journey's quickest route, or none if it can't be made.
pub inline fn Record.correction(self, row: Member, column: Member) -> Correction? {
  proved require @has_rows()
  claim result == @correction_for(row, column)
  claim never panics

  if @route_count == 0 { return none }
  (at, width) = @row(row)
  @correction_at(at, width, column, proof_only(row))
}

inline fn Record.correction_at(
  self,
  at: Int,
  width: Int,
  column: Member,
  row: ProofOnly<Member>,
) -> Correction? {
  proved require @has_rows(), @route_count > 0
  proved require at == @row_start(row), width == @row_width(row, @plane_count)
  claim result == @correction_for(row, column)
  claim never panics

  proof row_is_inside(self, row)
  proof bits.product_fits(width, @step, max_correction_width)
  steps = bits.read(@bytes, at + column * width, width)
  if @has_gaps and width > 0 and steps == all_ones(width) { none } else { steps * @step }
}

// Returns a number of seconds that no correction in the record is over.
pub inline fn Record.correction_limit(self) -> Correction {
  proved require @has_rows()
  claim every row in 0..side {
    every column in 0..side { (@correction_for(row, column) else 0) <= result }
  }

  claim never panics

  width = @widest()
  proof bits.product_fits(width, @step, max_correction_width)

  all_ones(width) * @step
}

inline fn Record.widest(self) -> Int {
  proved require @has_planes()
  claim every row in 0..side { @row_width(row, @plane_count) <= result }
  claim any row in 0..side { @row_width(row, @plane_count) == result }
  claim never panics

  // Once the planes are narrowed to the widest rows, the next one gives the next bit of their
  // width.
  var widest_rows = u64(0xFFFF), width = 0
  for index in reverse 0..@plane_count {
    invariant 0 < widest_rows <= 0xFFFF and 0 <= width <= 128 - (1 << index)
    invariant every row in 0..side { @is_ranked(row, index, has_bit(widest_rows, row), width) }

    wider_rows = widest_rows & @plane(index)

    if wider_rows != 0 { (widest_rows, width) = (wider_rows, width + (1 << index)) }
  }

  width
}

pub inline fn Record.corrections_in_row(self, row: Member) -> [Correction?; side] {
  proved require @has_rows(), @route_count > 0
  claim every column in 0..side { result[column] == @correction_for(row, column) }
  claim never panics

  (at, width) = @row(row)
  var found: [Correction?; side] = [none; side]
  for column in 0..side {
    found[column] = @correction_at(at, width, column, proof_only(row))
  }

  found
}

pub inline fn Record.corrections_in_column(self, column: Member) -> [Correction?; side] {
  proved require @has_rows(), @route_count > 0
  claim every row in 0..side { result[row] == @correction_for(row, column) }
  claim never panics

  var widths = [0; side]
  for index in 0..@plane_count {
    invariant every row in 0..side { widths[row] == @row_width(row, index) }

    plane = @plane(index)
    for row in 0..side { widths[row] += Int((plane >> row) & 1) << index }
  }

  var at = @planes_at + @plane_count * side, found: [Correction?; side] = [none; side]
  for row, width in widths {
    // Adding up the widths finds the same start that `row` finds by counting bits.
    invariant at == @row_start(row)

    proof row_is_inside(self, row)
    found[row] = @correction_at(at, width, column, proof_only(row))
    at += side * width
  }

  found
}

inline fn Record.plane(self, index: Int) -> u64 {
  proved require @has_planes(), 0 <= index < @plane_count
  claim result == @plane_at(index)
  claim never panics

  u64(bits.read(@bytes, @planes_at + index * side, side))
}

// Returns where a row starts, and its width. Row 16 starts where the record ends.
inline fn Record.row(self, row: Int) -> (Int, Int) {
  proved require @has_planes(), 0 <= row <= side
  claim result.0 == @row_start(row) and result.1 == @row_width(row, @plane_count)
  claim never panics

  var above = 0, width = 0
  for index in 0..@plane_count {
    invariant above == @widths_above(row, index) and width == @row_width(row, index)

    plane = @plane(index)
    above += (plane & u64(all_ones(row))).count_ones() << index
    width += Int((plane >> row) & 1) << index
  }

  (@planes_at + (@plane_count + above) * side, width)
}

// Whether the bits from `at` to `end` start with a record that's safe to read.
pub fn is_sound(bytes: [u8], at: Int, end: Int, layout: Layout) -> Bool {
  require 0 <= at, end <= (bytes.size - bits.padding) * 8
  proved require at <= 1 << 60
  claim if result {
    has_head(bytes, at) and Record.at(bytes, at, layout).is_readable(layout.hub_count)
  }

  claim never panics

  if at + head_width > end { return false }
  record = Record.at(bytes, at, layout)
  if record.planes_at + record.plane_count * side > end or record.row(side).0 > end { return false }
  for index in 0..record.route_count {
    invariant every done in 0..index { record.route_at(done).hub <= layout.hub_count }

    if record.route(index).hub > layout.hub_count { return false }
  }

  // Most records have too few planes to spell a width that's too large.
  widest = max_correction_width - bits.width_for(record.step)
  if all_ones(record.plane_count) > widest {
    for row in 0..side {
      if record.row(row).1 > widest { return false }
    }
  }

  true
}
