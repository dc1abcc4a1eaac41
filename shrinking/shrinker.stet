// Turns a table into a file.

import parallel
import ../format/bits
import ../format/file { Contents }
import ../format/promise { unreachable }
import ../format/tile { Layout }
import ./fitting
import ./grid { Grid }

pub fn shrink(times: [u32], place_count: Size, tolerance: u32) -> List<u8> {
  order = List.filled_by(place_count, place => place)
  grid = Grid { times, order, tolerance }
  layout = Layout {
    hub_count: 0,
    base_width: bits.width_for(longest_time(times) + tolerance),
    step: file.full_step(tolerance),
  }

  groups = grid.group_count()
  records = parallel.filled_by(groups * groups, number => {
    fitting.fit(grid.targets(number / groups, number % groups), layout.step).record(layout)
  })

  file.write(Contents { tolerance, layout, order, records })
}

simd fn longest_time(times: [u32]) -> Int {
  var longest = u32(0)
  for time in times {
    longest = max(longest, if time == unreachable { 0 } else { time })
  }

  Int(longest)
}
