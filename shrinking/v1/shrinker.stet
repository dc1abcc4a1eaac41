// Turns a table into the draft of a file of version 1.

import parallel
import ../../format/bits
import ../../format/v1/writer { Contents, Draft, Strip }
import ./grid { Grid, longest_time }
import ./grouping
import ./hub_choice
import ./network { Network }

pub fn draft_of(times: [u32], place_count: Size, tolerance: u32) -> Draft {
  order = grouping.order_places(times, place_count)
  grid = Grid { times, order, tolerance }
  base_width = bits.width_for(longest_time(times) + tolerance)
  hubs = hub_choice.choose(grid, base_width)
  network = Network.new(grid, hubs, base_width)

  groups = grid.group_count()
  strips = parallel.filled_by(groups, first => {
    Strip.of(List.filled_by(groups - first, i => network.records(grid, first, first + i)))
  })

  Draft.new(Contents { tolerance, layout: network.layout, order, hubs, legs: network.legs }, strips)
}
