// Turns a table into a file.

import parallel
import ../format/bits
import ../format/file { Contents }
import ../format/tile { Layout }
import ./fitting
import ./grid { Grid, longest_time }
import ./grouping

pub fn shrink(times: [u32], place_count: Size, tolerance: u32) -> List<u8> {
  order = grouping.order_places(times, place_count)
  grid = Grid { times, order, tolerance }
  layout = Layout {
    hub_count: 0,
    base_width: bits.width_for(longest_time(times) + tolerance),
    step: file.full_step(tolerance),
  }

  groups = grid.group_count()
  records = parallel.filled_by(groups * groups, number => {
    fitting.fit(grid.targets(number / groups, number % groups), layout.step).record(layout)
  })

  file.write(Contents { tolerance, layout, order, records })
}
