// Turns a table into a file of version 2.

import parallel
import random
import ../../format/promise { unreachable }
import ../../format/v2/digits { Sheet, side }
import ../../format/v2/legs { Unit }
import ../../format/v2/tile { Tile }
import ../../format/v2/writer { Contents, Strip }
import ./fitting { Targets }
import ./grid { Grid }
import ./grouping
import ./hub_choice
import ./network { Between, Network, Tiler }

pub fn shrink(times: [u32], place_count: Size, tolerance: u32) -> List<u8> {
  unit = finest_unit(times, tolerance)
  order = grouping.order_places(times, place_count, unit)
  grid = Grid.new(times, order)
  choice = hub_choice.choose(grid, tolerance, unit)
  network = choice.network

  var positions = List.filled(place_count, u32(0))
  for position, place in order { positions[place] = u32(position) }
  offered = parallel.filled_by(
    grid.group_count(),
    group => strip_with_offers(grid, network, positions, group, tolerance),
  )
  hubs = choice.hubs.map(hub => hub.place)
  writer.write(Contents {
    tolerance,
    order,
    hubs,
    legs: network.legs,
    strips: with_sharing(offered),
  })
}

// Returns the shortest unit that's worth having, and in which a base can count nearly any time.
fn finest_unit(times: [u32], tolerance: u32) -> Unit {
  var rng = random.new(1)
  picked = List.filled_by(min(times.size, 1000), _ => times[rng.below(times.size)])
  possible = picked.filter(time => time != unreachable).sorted()
  long_time = possible.get(possible.size * 49 / 50) else 0
  max(Int(tolerance) / 8, Int(long_time).ceil_div(Int(i16.max_value()) * 2 / 3))
    .clamp(1, legs.max_unit)
}

// A strip, and some tiles that could each replace one of its own and the tile for the way back.
data StripWithOffers { strip: Strip, offers: List<Offer> }

data Offer { column: Int, both_ways: Tile }

fn strip_with_offers(
  grid: Grid,
  network: Network,
  positions: [u32],
  group: Int,
  tolerance: u32,
) -> StripWithOffers {
  var sheets = List.filled(grid.group_count(), [[u32(0); side]; side])
  grid.read_strip(group, positions, edit sheets)

  var tiler = Tiler.new(network, network.legs.hub_count)
  tiles = List.filled_by(sheets.size, column => {
    targets = Targets {
      quicker: sheets[column],
      slower: sheets[column],
      own_cells: grid.own_cells(group, column),
    }

    tiler.tile(targets, Between { rows: group, columns: column }) else panic("one way always fits")
  })

  var offers = List<Offer>()
  for column in hopeful_columns(grid, sheets, tiles, group, tolerance) {
    (back, between) = (grid.sheet_back(group, column), Between { rows: group, columns: column })
    both_ways = shared_tile(edit tiler, sheets[column], back, between) else continue
    offers.push(Offer { column, both_ways })
  }

  // Every strip is held until the file is written, and spare room in huge pages takes real memory.
  tiler.records.shrink_to_fit()
  StripWithOffers { strip: Strip { tiles, records: take tiler.records }, offers }
}

// Returns the columns past the diagonal whose tiles have a record, and might serve both ways. The
// times of the way back are all over the table, so this looks at as few of them as it can.
fn hopeful_columns(
  grid: Grid,
  sheets: [Sheet],
  tiles: [Tile],
  group: Int,
  tolerance: u32,
) -> List<Int> {
  var columns = List.filled_by(tiles.size - group - 1, i => group + 1 + i)
  columns.retain(column => tiles[column].record_size() > 0)
  for row, start in grid.places(group) {
    for member in [row, side - 1 - row] {
      backs = columns.map(column => grid.time(grid.place(column, member), start))
      var count = 0
      for i, back in backs {
        column = columns[i]
        columns[count] = column
        count += Int((Int(back) - sheets[column][member][row]).abs() <= 2 * Int(tolerance))
      }

      columns.truncate(count)
    }
  }

  columns
}

// Returns a tile that can serve both ways, if there is one.
fn shared_tile(edit tiler: Tiler, there: Sheet, back: Sheet, between: Between) -> Tile? {
  claim if result is some(found) {
    every column in 0..side {
      every row in 0..side {
        promise.is_kept(
          there[column][row],
          tiler.answer(found, between, column, row),
          tiler.precision().tolerance,
        )
          and promise.is_kept(
            back[column][row],
            tiler.answer(found, between, column, row),
            tiler.precision().tolerance,
          )
      }
    }
  }

  claim if there == back { result is not none }

  (quicker, slower) = quicker_and_slower(there, back)
  tiler.tile(Targets { quicker, slower, own_cells: [0; side] }, between)
}

simd fn quicker_and_slower(there: Sheet, back: Sheet) -> (Sheet, Sheet) {
  claim every column in 0..side {
    every row in 0..side {
      result.0[column][row] == min(there[column][row], back[column][row])
        and result.1[column][row] == max(there[column][row], back[column][row])
    }
  }

  var quicker = there, slower = there
  for column in 0..side {
    for row in 0..side {
      quicker[column][row] = min(there[column][row], back[column][row])
      slower[column][row] = max(there[column][row], back[column][row])
    }
  }

  (quicker, slower)
}

// Takes each offer that saves room.
fn with_sharing(take offered: List<StripWithOffers>) -> List<Strip> {
  for group in 0..offered.size {
    for offer in offered[group].offers.take() {
      apart = offered[group].strip.tiles[offer.column].record_size()
        + offered[offer.column].strip.tiles[group].record_size()
      if offer.both_ways.record_size() >= apart { continue }
      offered[group].strip.tiles[offer.column] = offer.both_ways
      offered[offer.column].strip.tiles[group] = Tile { kind: tile.mirrored }
    }
  }

  var strips = List<Strip>()
  for one in take offered { strips.push(take one.strip) }
  strips
}
