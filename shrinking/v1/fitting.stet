// Works out the bases and corrections that bring every journey of a tile into its window. Unlike
// the choice of routes, this is exact.

import ../../format/promise { Step, Target }
import ../../format/v1/tile { Route, cells, side }
import ../../format/v1/writer { Run, Tile }
import ./grid { Targets }

// The legs of a tile's rows to a hub, and those of its columns from it.
pub data Way { hub: Int, to_hub: Run, from_hub: Run }

fn Way.seconds(self, cell: Int, unit: Int) -> Int {
  (Int(@to_hub[cell / side]) + Int(@from_hub[cell % side])) * unit
}

// There has to be a way, unless no journey can be made.
pub fn fit(targets: Targets, ways: [Way], unit: Int, full_step: Step) -> Tile {
  claim result.routes.size == ways.size
  claim every index, route in result.routes { route.hub == ways[index].hub }
  claim every cell, target in targets {
    is_met(target, result.corrections[cell], result.step, result.routes, ways, unit, cell)
  }

  var routes = List<Route>(), estimates = [Int.max_value(); cells]
  for index, way in ways {
    invariant routes.size == index and every i, route in routes { route.hub == ways[i].hub }
    invariant index > 0 or every cell in 0..cells { estimates[cell] == Int.max_value() }
    invariant index == 0
      or every cell in 0..cells { is_quickest(estimates[cell], routes, ways, unit, cell) }

    // Corrections only take time off, so a route mustn't be too quick for any journey.
    var base = 0
    for cell, target in targets {
      if target is :inside(window) { base = max(base, window.low - way.seconds(cell, unit)) }
    }

    routes.push(Route { hub: way.hub, base })
    for cell, edit estimate in estimates {
      estimate = min(estimate, base + way.seconds(cell, unit))
    }
  }

  // A window that two journeys share is narrower, and a step mustn't jump over it.
  var step = full_step
  for cell, target in targets {
    if target is :inside(window) and not window.has(estimates[cell]) {
      step = min(step, window.size())
    }
  }

  var corrections: [Int?; cells] = [some(0); cells], room = full_step - 1
  for cell, target in targets {
    invariant room >= 0 and every done in 0..cell {
      match targets[done] {
        :anything => true
        :no_journey => corrections[done] is none
        :inside(window) => corrections[done] is some(steps)
          and window.low <= estimates[done] - steps * step <= window.high - room
      }
    }

    match target {
      :anything => {}
      :no_journey => corrections[cell] = none
      :inside(window) => {
        steps = window.steps_down(estimates[cell], step)
        corrections[cell] = steps
        room = min(room, window.high - (estimates[cell] - steps * step))
      }
    }
  }

  // So far the answers lean early. This centers them, and costs nothing.
  for edit route in routes { route.base += room / 2 }
  Tile { routes, step, corrections }
}

// Whether the quickest route, less the correction, is what the journey needs.
spec fn is_met(
  target: Target,
  correction: Int?,
  step: Step,
  routes: [Route],
  ways: [Way],
  unit: Int,
  cell: Int,
) -> Bool {
  require routes.size <= ways.size, 0 <= cell < cells

  match target {
    :anything => true
    :no_journey => correction is none
    :inside(window) => correction is some(steps)
      and (every i, route in routes {
        time_by(route, ways[i], unit, cell) - steps * step >= window.low
      })
      and any i, route in routes {
        time_by(route, ways[i], unit, cell) - steps * step <= window.high
      }
  }
}

spec fn is_quickest(seconds: Int, routes: [Route], ways: [Way], unit: Int, cell: Int) -> Bool {
  require routes.size <= ways.size, 0 <= cell < cells

  (every i, route in routes { seconds <= time_by(route, ways[i], unit, cell) })
    and any i, route in routes { seconds == time_by(route, ways[i], unit, cell) }
}

spec fn time_by(route: Route, way: Way, unit: Int, cell: Int) -> Int {
  require 0 <= cell < cells

  route.base + (way.to_hub[cell / side] + way.from_hub[cell % side]) * unit
}
