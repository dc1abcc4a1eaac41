import ../bits { Writer }
import ./writer { Tile }

const layout = Layout { hub_count: 5, base_width: 12, step: 61 }

fn padded(take record: Writer) -> List<u8> { record.finish() + List.filled(bits.padding, u8(0)) }

fn plain_tile() -> Tile {
  Tile { routes: [Route { hub: 5, base: 4095 }], step: 61, corrections: [some(0); cells] }
}

test "a tile that its route explains has no corrections" {
  expect plain_tile().record(layout).size() == 8 + 3 + 12
}

test "only the rows that need corrections have them" {
  var tile = plain_tile()
  tile.corrections[2 * side + 9] = 1
  tile.corrections[7 * side] = 5
  expect tile.record(layout).size() == 8 + 3 + 12 + 2 * 16 + 16 * 1 + 16 * 3
}

test "a tile without routes has no journeys" {
  record = Tile { ..plain_tile(), routes: [] }.record(layout)
  expect record.size() == 8
  expect Record.at(padded(record), 0, layout).correction(3, 4) is none
}

type OwnStep = Int where 1 <= it <= 61
type RouteCount = Int where 1 <= it <= 7

test "a record reads back as it was written" (
  changes: List<(u8, u32?)>,
  step: OwnStep,
  route_count: RouteCount,
) {
  routes = List.filled_by(route_count, i => Route { hub: i % 6, base: 4095 - i * 600 })
  var tile = Tile { ..plain_tile(), routes, step }
  for (cell, steps) in changes { tile.corrections[Int(cell)] = steps.map(n => Int(n)) }

  size = tile.record(layout).size()
  bytes = padded(tile.record(layout))
  expect is_sound(bytes, 0, size, layout) and not is_sound(bytes, 0, size - 1, layout)

  record = Record.at(bytes, 0, layout)
  expect List.filled_by(record.route_count, i => record.route(i)) == routes
  for cell, steps in tile.corrections {
    expect record.correction(cell / side, cell % side) == steps.map(n => n * step)
    expect (steps else 0) * step <= record.correction_limit()
  }

  var by_rows: [Int?; cells] = [none; cells], by_columns: [Int?; cells] = [none; cells]
  for line in 0..side {
    (row, column) = (record.corrections_in_row(line), record.corrections_in_column(line))
    for k in 0..side {
      by_rows[line * side + k] = row[k].map(less => less / step)
      by_columns[k * side + line] = column[k].map(less => less / step)
    }
  }

  expect by_rows == tile.corrections and by_columns == tile.corrections
}

test "a record is unsound if it names a missing hub, or could overflow" (is_hub: Bool) {
  var tile = plain_tile()
  if is_hub { tile.routes[0].hub = 6 } else { tile.corrections[255] = 1 << 50 }
  record = tile.record(layout)
  expect not is_sound(padded(record), 0, record.size(), layout)
}
