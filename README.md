# hubtimes
A Stet package that shrinks a table of travel times between every pair of places. An app can ask the
shrunken file for one journey, or for everything in reach, without expanding it. Each answer is
within a tolerance that you choose. For 5,000 places and 30 seconds, 100 MB becomes 1 to 3.5 MB.

## Using it
Add the package with `stet add DIR local/hubtimes`, where DIR is this folder.

```stet
import local/hubtimes { Table, unreachable }

fn main() {
  // Row a, column b has the seconds from place a to place b.
  times: List<u32> = [
    0, 600, 4000,
    660, 0, 3500,
    unreachable, unreachable, 0,
  ]

  // The city does this once, and publishes the bytes.
  bytes = hubtimes.shrink(times, place_count: 3, tolerance: 30)

  // An app needs only those bytes.
  table = Table.open(bytes)
  match table.time(0, 1) {
    some(seconds) => Console.print("0 to 1 takes about {seconds} s")
    none => Console.print("there's no way from 0 to 1")
  }

  for arrival in table.reachable_within(0, 3600) {
    Console.print("place {arrival.place} is {arrival.seconds} s away")
  }
}
```

| Call | What it does |
|-|-|
| `shrink(times, place_count, tolerance)` | Returns the file's bytes. It fails if the table isn't square, or a place's time to itself is unreachable or over the tolerance. A tolerance of 0 loses nothing. |
| `Table.open(bytes)` | Checks a file and keeps it packed, with about 11 more bytes for each place. It fails if the file is damaged, or of another format. |
| `table.time(start, end)` | Returns the seconds, or none if the journey can't be made. |
| `table.reachable_within(start, limit)` | Returns each place whose `time` is at most the limit, in order of their numbers. To miss none that the original had in reach, add the tolerance to the limit. |
| `table.place_count()`, `tolerance()`, `hubs()` | Describe the file. |

Asking about a place that the table doesn't have is a panic, so check a user's number against
`place_count()`. For a larger example, build demo/main.stet with
`stet build demo/main.stet -o tmp/demo`, and run `tmp/demo`.

## How it works
1. Places are put in groups of 16 neighbors, judging by their times alone. The journeys from one group
   to another are a *tile*.
2. Hubs are chosen one at a time, each the place that explains the most of what's left, for as long as
   the file gets smaller. Each group stores its rounded times to and from them.
3. Each tile names up to seven hubs, and a journey takes the quickest of those routes.
4. Where that misses by more than the tolerance, a row of the tile gets packed corrections.
5. One tile serves both directions if that keeps the promise and saves room.

format/ has the file's layout and its reader, starting at file.stet. shrinking/ has the writer,
starting at shrinker.stet.

## Sizes and times
These are for made-up cities (demo/city.stet), and no real one has been tried. Shrinking used four
cores of a recent Xeon, and questions one.

| City | Places | Tolerance | File | Bits a pair | Shrink | Open | One journey | All within an hour |
|-|-:|-:|-:|-:|-:|-:|-:|-:|
| Driving | 5,000 | 30 s | 1.1 MB | 0.37 | 1.2 s | 2 ms | 70 ns | 75 µs |
| Driving | 5,000 | 0 s | 3.5 MB | 1.12 | 1.2 s | 3 ms | 100 ns | 80 µs |
| Transit | 5,000 | 30 s | 3.4 MB | 1.08 | 1.8 s | 4 ms | 120 ns | 90 µs |
| Transit | 15,000 | 30 s | 22 MB | 0.80 | 14 s | 33 ms | 390 ns | 250 µs |

A table that's the same both ways takes about half the room. One that isn't made of quickest routes
keeps the promise too, but is larger: two minutes of noise, or one very slow pair in a thousand, took
a transit city from 1.3 bits a pair to between 3 and 4. To measure for yourself, build with
`stet build src/bench/main.stet -o tmp/bench`, and run `tmp/bench driving 5000 30`.

## What's proved, checked and tested
**Proved**
- `time` says that a place is zero seconds from itself, whatever the file holds.
- `shrink` refuses exactly the tables that the list of calls says it does.
- `reachable_within` lists only places that exist, with times that are within the limit.
- For one journey, a correction brings an estimate within the tolerance. For one pair, the range of
  answers that both directions may share is exactly those that suit each. Applying these to whole
  tiles, and packing the result, isn't proved.

**Checked on every call.** Before `shrink` returns a file, it opens it and asks `time` for every pair.
Each answer has to be within the tolerance, and none exactly where the table says unreachable. If one
weren't, `shrink` would panic. It's proved that the check can't be skipped, and that its comparison of
the answers accepts no bad one.

**Only tested**
- That `shrink` always passes that check, and how small its files are.
- That `reachable_within` lists all the right places, with the same times as `time`.
- That a damaged file is refused, and that one forged with a good checksum can't cause a panic. The
  checksum doesn't show who made a file, so a forged one can give wrong times.
