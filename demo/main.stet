// A city shrinks its table of travel times, and an app asks questions of the result.

import hubtimes { Table }
import ./city

const place_count = 400
const tolerance = 30

fn main() {
  // The city does this once, and publishes the bytes.
  times = city.travel_times(:transit, place_count)
  bytes = hubtimes.shrink(times, place_count, tolerance)
  Console.print("{(times.size * 4).with_commas()} bytes shrank to {bytes.size.with_commas()}.")

  // An app needs only those bytes.
  table = Table.open(bytes)
  Console.print("Journeys go through {table.hubs().size} hubs.")
  for (start, end) in [(7, 300), (300, 7), (7, 7)] {
    original = times[start * place_count + end]
    match table.time(start, end) {
      some(seconds) =>
        Console.print("{start} to {end} takes {seconds} s. The city said {original} s.")
      none => Console.print("There's no way from {start} to {end}.")
    }
  }

  nearby = table.reachable_within(7, 3600)
  Console.print("{nearby.size} of {place_count} places are within an hour of 7.")
}
