// Turns a table into a file.

import parallel
import ../format/bits
import ../format/file { Contents }
import ./grid { Grid, longest_time }
import ./grouping
import ./network { Network }

pub fn shrink(times: [u32], place_count: Size, tolerance: u32) -> List<u8> {
  order = grouping.order_places(times, place_count)
  grid = Grid { times, order, tolerance }
  hub_count = min(place_count / 8, 63)
  hubs = List.filled_by(hub_count, i => order[i * place_count / hub_count])
  network = Network.new(grid, hubs, bits.width_for(longest_time(times) + tolerance))

  groups = grid.group_count()
  records = parallel.filled_by(groups * groups, number => {
    (row_group, column_group) = (number / groups, number % groups)
    network.record(grid.targets(row_group, column_group), row_group, column_group)
  })

  file.write(Contents {
    tolerance,
    layout: network.layout,
    order,
    hubs,
    legs: network.legs,
    records,
  })
}
