# hubtimes
A Stet package that shrinks a table of travel times between every pair of places. An app can ask the
shrunken file for one journey, or for everything in reach, without expanding it. Each answer is
within a tolerance that you choose. For 10,000 places and 30 seconds, 400 MB becomes 8 MB for
driving, or 33 MB for transit with a timetable's waits.

## Using it
Add the package with `stet add DIR local/hubtimes`, where DIR is this folder.

```stet
import local/hubtimes { Table, unreachable }

fn main() {
  // Row a, column b has the seconds from place a to place b.
  times: List<u32> = [
    0, 600, 4000,
    660, 0, 3500,
    unreachable, unreachable, 0,
  ]

  // The city does this once, and publishes the bytes.
  bytes = hubtimes.shrink(times, place_count: 3, tolerance: 30)

  // An app needs only those bytes.
  table = Table.open(bytes)
  match table.time(0, 1) {
    some(seconds) => Console.print("0 to 1 takes about {seconds} s")
    none => Console.print("there's no way from 0 to 1")
  }

  for arrival in table.reachable_within(0, 3600) {
    Console.print("place {arrival.place} is {arrival.seconds} s away")
  }
}
```

| Call | What it does |
|-|-|
| `shrink(times, place_count, tolerance)` | Returns the file's bytes. It fails if the table isn't square, or a place's time to itself is unreachable or over the tolerance. A tolerance of 0 loses nothing. |
| `Table.open(bytes)` | Checks a file and keeps it packed, with about 46 more bytes for each place. It fails if the file is damaged, or of another format. Files of version 1 still open, and give the same answers, but are slower to ask. |
| `table.time(start, end)` | Returns the seconds, or none if the journey can't be made. |
| `table.reachable_within(start, limit)` | Returns each place whose `time` is at most the limit, in order of their numbers. To miss none that the original had in reach, add the tolerance to the limit. |
| `table.place_count()`, `tolerance()`, `hubs()` | Describe the file. |

Asking about a place that the table doesn't have is a panic, so check a user's number against
`place_count()`. For a larger example, build demo/main.stet with
`stet build demo/main.stet -o tmp/demo`, and run `tmp/demo`.

## How it works
1. Places are put in groups of 16 neighbors, judging by their times alone. The journeys from one group
   to another are a *tile*.
2. Up to 64 hubs are chosen one at a time, each the place that explains the most of what's left, and
   as many are kept as make the file smallest. Each group stores its rounded times to and from them.
   Where times are noisy, those are means over the hub's whole group.
3. Each tile names two hubs, and a journey takes the quicker of those routes.
4. Where that misses by more than the tolerance, each journey of the tile gets a correction, packed as
   a digit in the smallest base that will do.
5. One tile serves both directions if that keeps the promise and saves room.

format/ has the file's layout and its reader, starting at file.stet, and format/v1/ the reader for
version 1. shrinking/ makes the tiles, starting at shrinker.stet, and format/writer.stet lays them out
in a file. The lemmas are in the proofs/ folder beside each.

## Sizes and times
These are for made-up cities (demo/city.stet), and no real one has been tried. The machine had four
cores of a shared Xeon, whose times vary by a quarter from run to run. Shrinking and opening use all
the cores, and questions one.

The package is tuned for time first, on two cities of 10,000 places at a tolerance of 30 seconds. Both
have a few impossible journeys, and each ride in the transit one waits up to two minutes. The figures
in brackets are for version 1, timed in turns with these.

| | Driving | Transit |
|-|-:|-:|
| Shrink | 0.44 s (4.4) | 0.59 s (10.1) |
| Read and open the file 100 times | 0.27 s (1.3) | 1.2 s (5.7) |
| 20 million random journeys | 1.4 s (4.1) | 3.3 s (9.4) |
| All within 15, 30 and 60 minutes of each place | 0.50 s (3.8) | 0.36 s (5.1) |
| File | 8.0 MB (5.9) | 33.5 MB (35.7) |
| The app's peak memory | 12 MB (8) | 36 MB (37) |

A journey's time is mostly spent waiting for memory, and an opening's in reading the file. To run this
load, build with `stet build load/main.stet -o tmp/load`, and then run
`tmp/load make transit 10000 tmp/times`, `tmp/load shrink tmp/times tmp/file` and
`tmp/load ask tmp/file`.

The speed costs room where a table has no noise. These cities have neither waits nor gaps:

| City | Places | Tolerance | File | Bits a pair | Shrink | Open | One journey | All within an hour |
|-|-:|-:|-:|-:|-:|-:|-:|-:|
| Driving | 5,000 | 30 s | 1.8 MB (1.1) | 0.59 | 0.18 s | 0.6 ms | 50 ns | 30 µs |
| Driving | 5,000 | 0 s | 6.2 MB (3.5) | 1.97 | 0.15 s | 0.6 ms | 50 ns | 15 µs |
| Transit | 5,000 | 30 s | 5.7 MB (3.4) | 1.84 | 0.2 s | 0.6 ms | 65 ns | 10 µs |
| Transit | 15,000 | 30 s | 38 MB (22) | 1.35 | 0.8 s | 4 ms | 115 ns | 25 µs |

A table that's the same both ways stores its corrections and its times to the hubs only once. To
measure other sizes, build with `stet build src/bench/main.stet -o tmp/bench`, and run
`tmp/bench driving 5000 30`.

## What's proved, checked and tested
**Proved, for any bytes at all and in both versions**
- `Table.open` never panics, and always ends. If it accepts the bytes, the same is true of `time` and
  `reachable_within`, for places that the table has. Running out of memory isn't covered.
- `Table.open` accepts a file only if it has a known version and ends with the checksum of the rest.
  That this is the CRC-64, and so catches damage, is only tested.
- `time` says that a place is zero seconds from itself.
- `reachable_within` lists exactly the places whose `time` is within the limit, each once, in order,
  and with that time. So ruling out a far tile never loses a place.

**Proved of shrinking**
- `shrink` refuses exactly the tables that the list of calls says it does, with the right reason. If
  that's a place's time to itself, it names the first such place.
- Each tile that it fits keeps the promise for the times that it was fitted to: every answer is within
  the tolerance, and a journey is a gap exactly if it can't be made. That's worked out from the hubs
  that the tile names and its digits as they're packed. A tile for one direction is never refused.
- A tile that's offered for both directions keeps the promise for each of them.

Those proofs stop at the tile. Picking its times out of the table, choosing which offers to take and
laying the tiles out in the file aren't proved, and are covered by this check:

**Checked on every call.** Before `shrink` returns a file, it opens it and compares every pair with the
table, and it would panic if one were wrong. It's proved that this check is enough: any file that
`shrink` returns opens, has your number of places and tolerance, and gives a `time` for each journey
that's within the tolerance, or none exactly where the table says unreachable. That holds for each
direction, whether or not they share a tile.

**Only tested**
- That `shrink` never panics, in its check or before it, how small its files are, and that it shares
  the tiles that it could.
- That old files still open, and give the answers that they always did. Sample files pin both
  versions, as do files at the limits of each header, and for version 2 one with every kind of tile.
- That a file with a flipped bit, or one that's cut short, is refused. The checksum doesn't show who
  made a file, so a forged one can give wrong times.

**What an app's compiler says.** `stet add` counts 97 unproved guards and 4 calls of `panic`. They're all
in code that only `shrink` runs, so an app that only asks questions reaches none. Such an app can put
`claim never panics` and `claim terminates` on its own function that opens a table and asks it, and both
are proved (slow/proved-in-an-app.sh). It can also say `must only panic explicitly`. The line
`must not panic` is refused in an app that calls `time` or `reachable_within`, at those calls and at
`Table.open`, since the compiler can't carry these proofs across packages for that line.
