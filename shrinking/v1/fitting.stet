// Works out the bases and corrections that bring every journey of a tile into its window. Unlike
// the choice of routes, this is exact.

import ../../format/promise { Step }
import ../../format/v1/tile { Route, cells, side }
import ../../format/v1/writer { Run, Tile }
import ./grid { Targets }

// The legs of a tile's rows to a hub, and those of its columns from it.
pub data Way { hub: Int, to_hub: Run, from_hub: Run }

fn Way.seconds(self, cell: Int, unit: Int) -> Int {
  (Int(@to_hub[cell / side]) + Int(@from_hub[cell % side])) * unit
}

// There has to be a way, unless no journey can be made.
pub fn fit(targets: Targets, ways: [Way], unit: Int, full_step: Step) -> Tile {
  var routes = List<Route>(), estimates = [Int.max_value(); cells]
  for way in ways {
    // Corrections only take time off, so a route mustn't be too quick for any journey.
    var base = 0
    for cell, target in targets {
      if target is :inside(window) { base = max(base, window.low - way.seconds(cell, unit)) }
    }

    routes.push(Route { hub: way.hub, base })
    for cell, edit estimate in estimates {
      estimate = min(estimate, base + way.seconds(cell, unit))
    }
  }

  // A window that two journeys share is narrower, and a step mustn't jump over it.
  var step = full_step
  for cell, target in targets {
    if target is :inside(window) and not window.has(estimates[cell]) {
      step = min(step, window.size())
    }
  }

  var corrections: [Int?; cells] = [some(0); cells], room = full_step - 1
  for cell, target in targets {
    match target {
      :anything => {}
      :no_journey => corrections[cell] = none
      :inside(window) => {
        steps = window.steps_down(estimates[cell], step)
        corrections[cell] = steps
        room = min(room, window.high - (estimates[cell] - steps * step))
      }
    }
  }

  // So far the answers lean early. This centers them, and costs nothing.
  for edit route in routes { route.base += room / 2 }
  Tile { routes, step, corrections }
}
