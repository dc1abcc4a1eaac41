// Works out the bases and corrections that bring every journey of a tile into its window.

import ../format/promise { Step }
import ../format/tile { Route, Tile, cells }
import ./grid { Targets }

pub fn fit(targets: Targets, step: Step) -> Tile {
  var routes = List<Route>(), corrections: [Int?; cells] = [some(0); cells]
  if not targets.any(target => target is :inside(_)) { return Tile { routes, step, corrections } }

  // Corrections only take time off, so a route mustn't be too quick for any journey.
  var base = 0
  for target in targets {
    if target is :inside(window) { base = max(base, window.low) }
  }

  for cell, target in targets {
    corrections[cell] = match target {
      :anything => 0
      :no_journey => none
      :inside(window) => window.steps_down(base, step)
    }
  }

  routes.push(Route { hub: 0, base })
  Tile { routes, step, corrections }
}
