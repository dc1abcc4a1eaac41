// A tile holds the journeys from one group of places, its rows, to another, its columns.
//
// A journey's time is that of the quickest of the tile's routes, less its correction in steps. The
// tile is written as a record:
//
//   3 bits    the number of routes. With none, no journey in the tile can be made
//   3 bits    the number of planes
//   1 bit     whether it has gaps. If so, a correction of all ones marks an impossible journey
//   1 bit     whether it has a step of its own. If so, that follows, less 1
//   routes    each a hub's number and a base
//   planes    16 bits each. Bit r of plane p is bit p of the width of row r
//   rows      16 corrections each, at the row's width
//
// A row that the routes explain has a width of 0, and so takes no room. Keeping the widths in
// planes lets a reader add up those above a row by counting bits.

import ../bits { Width }
import ../promise { Step }

pub const side = 16
pub const max_routes = 7

const head_width = 8

// No correction comes to 2 to this power in seconds, so sums of them can't overflow.
const max_correction_width = 44

// A route's time is its base, plus the journey's legs to and from the hub.
pub data Route { hub: Int, base: Int }

// What all the records of a file have in common. Hubs are numbered from 1 to `hub_count`, and hub 0
// has legs of no length.
pub data Layout { hub_count: Int, base_width: Width, step: Step }

fn Layout.hub_width(self) -> Width { bits.width_for(@hub_count) }

pub fn Layout.route_width(self) -> Int { @hub_width() + @base_width }

fn Layout.step_width(self) -> Width { bits.width_for(@step - 1) }

fn all_ones(width: Width) -> Int { (1 << width) - 1 }

// A record that's read where it lies. Positions are in bits.
pub type Record {
  bytes: [u8],
  layout: Layout,
  pub readonly route_count: Int,
  plane_count: Int,
  has_gaps: Bool,
  step: Int,
  routes_at: Int,
  planes_at: Int,
}

// The record has to have passed `is_sound`.
pub inline fn Record.at(bytes: [u8], at: Int, layout: Layout) -> Record {
  from bytes

  head = bits.read(bytes, at, head_width)
  var step: Int = layout.step, routes_at = at + head_width
  if head >> 7 == 1 {
    step = bits.read(bytes, routes_at, layout.step_width()) + 1
    routes_at += layout.step_width()
  }

  route_count = head & 7
  Record {
    bytes,
    layout,
    route_count,
    plane_count: (head >> 3) & 7,
    has_gaps: (head >> 6) & 1 == 1,
    step,
    routes_at,
    planes_at: routes_at + route_count * layout.route_width(),
  }
}

pub inline fn Record.route(self, index: Int) -> Route {
  hub_width = @layout.hub_width()
  both = bits.read(@bytes, @routes_at + index * @layout.route_width(), @layout.route_width())
  Route { hub: both & all_ones(hub_width), base: both >> hub_width }
}

// Returns the seconds to take off a journey's quickest route, or none if it can't be made.
pub inline fn Record.correction(self, row: Int, column: Int) -> Int? {
  if @route_count == 0 { return none }
  (at, width) = @row(row)
  @correction_at(at + column * width, width)
}

inline fn Record.correction_at(self, at: Int, width: Width) -> Int? {
  steps = bits.read(@bytes, at, width)
  if @has_gaps and width > 0 and steps == all_ones(width) { none } else { steps * @step }
}

// Returns a number of seconds that no correction in the record is over.
pub inline fn Record.correction_limit(self) -> Int {
  // Once the planes are narrowed to the widest rows, the next one gives the next bit of their
  // width.
  var widest_rows = all_ones(side), width = 0
  for index in reverse 0..@plane_count {
    wider_rows = widest_rows & bits.read(@bytes, @planes_at + index * side, side)
    if wider_rows != 0 { (widest_rows, width) = (wider_rows, width | (1 << index)) }
  }

  all_ones(width) * @step
}

// Calls `visit` with the column and correction of each journey in a row that can be made.
pub inline fn Record.each_in_row(self, row: Int, visit: fn(Int, Int)) {
  (at, width) = @row(row)
  for column in 0..side {
    if @correction_at(at + column * width, width) is some(seconds) { visit(column, seconds) }
  }
}

// Calls `visit` with the row and correction of each journey in a column that can be made.
pub inline fn Record.each_in_column(self, column: Int, visit: fn(Int, Int)) {
  var widths = [0; side]
  for index in 0..@plane_count {
    plane = bits.read(@bytes, @planes_at + index * side, side)
    for row, edit width in widths { width |= ((plane >> row) & 1) << index }
  }

  var at = @planes_at + @plane_count * side
  for row, width in widths {
    if @correction_at(at + column * width, width) is some(seconds) { visit(row, seconds) }
    at += side * width
  }
}

// Returns where a row starts, and its width. Row 16 starts where the record ends.
inline fn Record.row(self, row: Int) -> (Int, Int) {
  var above = 0, width = 0
  for index in 0..@plane_count {
    plane = bits.read(@bytes, @planes_at + index * side, side)
    above += u64(plane & all_ones(row)).count_ones() << index
    width |= ((plane >> row) & 1) << index
  }

  (@planes_at + (@plane_count + above) * side, width)
}

// Whether the bits from `at` to `end` start with a record that's safe to read.
pub fn is_sound(bytes: [u8], at: Int, end: Int, layout: Layout) -> Bool {
  require 0 <= at, end <= (bytes.size - bits.padding) * 8

  if at + head_width > end { return false }
  record = Record.at(bytes, at, layout)
  if record.planes_at + record.plane_count * side > end or record.row(side).0 > end { return false }
  for index in 0..record.route_count {
    if record.route(index).hub > layout.hub_count { return false }
  }

  // Most records have too few planes to spell a width that's too large.
  widest = max_correction_width - bits.width_for(record.step)
  if all_ones(record.plane_count) > widest {
    for row in 0..side {
      if record.row(row).1 > widest { return false }
    }
  }

  true
}
