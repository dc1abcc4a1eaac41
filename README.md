# hubtimes
A city's table of travel times between every pair of its places is too big for a small app. This Stet
package shrinks that table to a file that the city can publish. An app can then ask the file for one
journey, or for every place in reach, without expanding it.

Each answer is within a tolerance that the city chooses. A journey that can't be made stays impossible,
and a place is always zero seconds from itself. For 10,000 places and a tolerance of 30 seconds, a table
of 400 MB becomes about 8 MB for driving, or 34 MB for transit with a timetable's waits.

## From a city's rows to an app's question
Make an app and add the package to it. These commands assume that this package is in a folder called
hubtimes, and that you start in the folder above it.

```sh
stet new trips tool empty
cd trips
stet add ../hubtimes local/hubtimes
```

Put this program in src/main.stet. It plays both parts: the city shrinks its rows to the file town.hubt,
and an app opens that file and asks it questions. Each place goes by the city's own code, such as Dock.

```stet
import csv
import local/hubtimes { Rows, Table, unreachable }
import io

// A journey that can't be made has no row, or an empty time.
const city_rows = """
  from,to,seconds
  Mill,Dock,660
  Dock,Mill,600
  Dock,Zoo,4000
  Mill,Zoo,3500
  Zoo,Mill,
  """

data Row { from: Text, to: Text, seconds: u32? }
Row is csv.Csv

fn main() {
  publish("town.hubt")
  ask("town.hubt")
}

// The city does this once.
fn publish(file: Path) {
  var rows = Rows.new(tolerance: 30), reader = csv.named_reader(city_rows, ',')
  while reader.next() {
    // `rows.add` takes codes exactly, so the spaces and tabs around them are dropped here.
    row = reader.decode<Row>(csv.RecordOptions { trim_cells: true })
    rows.add(row.from, row.to, row.seconds else unreachable)
  }

  io.save(file, rows.shrink())
}

// An app needs only the file.
fn ask(file: Path) {
  table = Table.open(io.read(file))
  for (start, end) in [("Dock", "Mill"), ("Zoo", "Dock"), ("Dock", "Moon")] {
    Console.print(describe(table, start, end))
  }

  for arrival in table.reachable_by_code("Dock", 3600) {
    Console.print("{arrival.code} is {arrival.seconds} s away")
  }
}

// These codes may come from a user, so an unknown one is caught.
fn describe(table: Table, start: Str, end: Str) -> Text {
  answer = table.time_by_code(start, end) catch unknown { return "there's no {unknown.code} here" }
  match answer {
    some(seconds) => "{start} to {end} takes about {seconds} s"
    none => "there's no way from {start} to {end}"
  }
}
```

Allow the program to use its file, and run it:

```sh
stet needs --fix
stet run
```

The program prints these lines. The city said 600 seconds from Dock to Mill, and 579 is within 30 of that.

```text
Dock to Mill takes about 579 s
there's no way from Zoo to Dock
there's no Moon here
Dock is 0 s away
Mill is 579 s away
```

To try it without making an app, run `stet run demo/from_csv.stet` in the package's folder. Reading the
rows is your part, and `stet doc csv` shows how to read a large file a piece at a time.

### Before you use a real city's rows
**Mark a journey that can't be made as impossible,** by giving it `unreachable` or no row. A stand-in such
as 999,999 or 2,147,483,647 is stored and answered as a real time, since nothing tells it from one, and
it can swell either kind of file. For a street grid of 10,000 places with 2,147,483,647 in one row in
100, even the small file has 273 MB. With `unreachable` in those rows it has 12 MB.

**Trim the spaces around codes.** The example ignores spaces and tabs at either end of a code, so it reads
`Dock, Mill,600` as you'd expect. The package itself takes a row's codes exactly. To `rows.add`, " Mill"
and "Mill" are two places, so trim the codes if you read your rows in another way.

**Allow enough memory to shrink.** The need grows with the square of the places, however few rows there are,
and the package sets no limit on the number of places. Whatever the times, and for either kind of file,
allow 13 bytes a pair plus 0.1 GB, which is 1.4 GB for 10,000 places. An app needs little more than the
size of the file.

**Add the tolerance to a limit if you mustn't miss a place.** What's in reach goes by the file's times,
since it has no others. So a place that's within the tolerance of the limit may fall on either side of it.
At a tolerance of 30, a limit of 3,630 lists every place that the city has within an hour, and none that
it has at over 3,660 seconds.

## What's proved, checked and tested
It's proved that no file crashes the reader, and that the ways of asking a file agree with each other. That
a new file is within the tolerance isn't proved in advance, but is checked each time that one is made.
How small the files are is only tested, and speed is only measured. No proof covers running out of memory.
The calls that are named here are described in the next section.

**Proved of reading, for any bytes at all and in every version of the format**
- `Table.open` never panics, and always ends. If it accepts the bytes, the same is true of `time` and
  `reachable_within`, for places that the table has.
- `Table.open` accepts a file only if it has a known version and ends with the checksum of the rest.
  That this is the CRC-64, and so catches damage, is only tested.
- `time` says that a place is zero seconds from itself.
- `reachable_within` lists exactly the places whose `time` is within the limit, each once, in order,
  and with that time. That's the file's time and not the city's, so a place that's within the tolerance
  of the limit may fall on either side of it.
- `Table.open_forgiving` never panics, and always ends. It accepts just the files that `Table.open` does,
  with the same times and codes, and refuses the others for the same reason.
- In a file that opens with codes, each place has a code, and that code finds that place alone, whether
  or not codes are forgiven. After `Table.open`, nothing else finds a place.
- After `Table.open_forgiving`, another spelling finds a place exactly if it matches that place's code,
  and no other's, once case, spaces and zeros are forgiven. It then gets the same journeys and
  the same places in reach as the city's spelling gets after `Table.open`.
- With codes forgiven or not, no code makes a question panic or hang. A question fails exactly if one of
  its codes finds no place, and names that code as it was typed, or the start if both are unknown.
  Otherwise it gives the same answer as by number. So `reachable_by_code` has the places of
  `reachable_within`, in the same order, each with its own code and time, at every limit.

**Proved of shrinking, for any call that doesn't panic or hang**
- `shrink` and `shrink_small` refuse a table exactly if it isn't square, or a place's time to itself is
  unreachable or over the tolerance. They give the right reason, and name the first such place.
- The file from `shrink_small` is never larger than the one from `shrink`.
- `rows.add` refuses exactly the rows that a `BadRow`'s three faults describe, with the right number, fault
  and codes. Shrinking rows fails exactly if one was refused, and with that first refusal.
- The square table that's made from rows has just their codes, in order, and each row's time under its
  own two codes. A journey with no row is unreachable there, or 0 from a place to itself.
- In versions 1 and 2 of the format, the corrections that are worked out for a tile (the journeys between
  two groups of 16 places) bring each journey within the tolerance, and mark just the impossible ones as
  impossible. If the tile serves both directions, that holds for each. In version 2 the proof includes
  packing the corrections, and that a tile for one direction can always be made. In version 1 it stops
  before packing.

That last proof is of one tile at a time. Picking a tile's times out of the table, choosing which tiles
to share and laying the tiles out in the file aren't proved, and are covered by this check:

**Checked on every call.** Before `shrink` or `shrink_small` returns a file, it opens it and compares
every pair with the table, and it would panic if one were wrong. It's proved that this check is enough:
any file that either returns opens, has your number of places and tolerance, and gives a `time` for each
journey that's within the tolerance, or none exactly where the table says unreachable. That holds for
each direction, whether or not they share a tile.

A file from rows is read back again with its codes in it, and that too is proved to be enough. It opens,
has just the rows' codes, and answers any two of them within the tolerance of their own row, or with
none exactly where the row says unreachable or two different places have no row. With codes forgiven,
each row's own two codes still get that answer, even if the city has others like them.

**Only tested**
- Adding rows and every way of shrinking always end, and never panic, in the check or before it.
- The two directions share the tiles that they could, and the bytes are the same on any number of cores.
- Neither the order of rows nor repeats change a file's bytes, and its times are those of the same square
  table in the same kind of file. Its codes take little room, and the small file from some rows is never
  larger than the ordinary one.
- The files are small. Small files are held to the sizes that the first package made, for the benchmark's
  cities, the street grids and 60 drawn tables. In drawn cities, neither a regular numbering nor a few
  slow places may add more than half to an ordinary file.
- Shrinking rows stays within the memory given above, for drawn cities with stand-ins and noise.
- Old files still open, and give the answers that they always did. Sample files pin versions 1 and 2, as
  do files at the limits of each header, and for version 2 one with every kind of tile. A file that's put
  together by hand pins version 3.
- A file with a flipped bit, or one that's cut short, is refused. The checksum doesn't show who made a
  file, so a forged one can give wrong times.

**What an app's compiler says.** `stet add` counts 192 unproved guards and 11 calls of `panic`. Three guards
are in `time_by_code` and `reachable_by_code`, whose claims prove that they never fail. The rest are all
in code that only shrinking runs.

An app that only asks questions can put `claim never panics` and `claim terminates` on its own function
that opens a table and asks it, and both are proved (slow/proved-in-an-app.sh). It can also say
`must only panic explicitly`. The line `must not panic` is refused in an app that calls `time` or
`reachable_within`, at those calls and at `Table.open`, since the compiler can't carry these proofs
across packages for that line.

## The calls
### With a city's codes
| Call | What it does |
|-|-|
| `Rows.new(tolerance)` | Starts with no rows. The places needn't be listed or counted. |
| `rows.add(start, end, seconds)` | Takes one row, in any order. `seconds` may be `unreachable`. It fails with a `BadRow`, as below. |
| `rows.shrink()`, `rows.shrink_small()` | Return the bytes of an ordinary or a small file, with the codes in it. They use the rows up, or a copy if you go on using them. |
| `table.has_codes()` | Says whether the file was made from rows. |
| `table.code_of(place)` | Returns a place's code, or none if the file has no codes. |
| `table.place_of(code)` | Returns a code's place. |
| `table.time_by_code(start, end)` | Returns the seconds, or none if the journey can't be made. |
| `table.reachable_by_code(start, limit)` | Returns the `code` and `seconds` of each place that `reachable_within` lists, in the same order. |

The last three fail with an `UnknownCode`, whose `code` is the one that found no place, or the start if
both are unknown. Catch it wherever a code comes from a user. In a file without codes, every code is
unknown. The calls by number, below, work on a file with codes too.

A code is any text of 1 to 255 bytes, and is compared exactly, so case, spaces and leading zeros count.
That's always so in rows, and in questions unless the app has codes forgiven, as below.
The places are all the codes at either end of a row, numbered from 0 in the order of their bytes. A
journey with no row can't be made, except that a place is zero seconds from itself. A row says nothing
of the way back, and rows are never chained. A row may be repeated exactly.

A `BadRow` has the row's `number`, counted from 1 with repeats included, and the first `fault` of these
that applies:
1. `bad_code`: a code is empty or too long.
2. `far_from_itself(code)`: a place's time to itself is unreachable or over the tolerance. A time of 0
   will do, and so will leaving the row out.
3. `differs(start, end)`: an earlier row gave this journey anything different.

After that, `add` and both ways of shrinking fail with the same `BadRow`, so no file is made.

### Forgiving the way that a code is typed
If codes come from a search box or a spreadsheet, open the file with `Table.open_forgiving` in place of
`Table.open`. That works on any file, including those already published, and only affects the table
that it returns.

```stet
table = Table.open_forgiving(io.read(file))
Console.print(describe(table, "dock", " MILL "))  // This has the time from Dock to Mill.
```

Then these make no difference to `place_of`, `time_by_code` and `reachable_by_code`, whether in the
user's spelling or the city's:
- The case of the letters A to Z. Other letters, such as Ö and ö, still differ.
- Spaces and tabs at either end. Those inside still count, and so does a line break.
- Leading zeros, where the code is otherwise just the digits 0 to 9. So 1001 finds 01001, and 0 finds
  000, but A1 doesn't find 0A1.

Codes come back as the city spelled them, and an `UnknownCode` has the code just as it was typed.

**A city may have two codes that are alike,** such as Dock and dock, or 01 and 1. Each of those then
finds its own place when it's typed exactly. Any other spelling of them, such as DOCK, is unknown, since
a guess could give the wrong place's times. The failure doesn't say that several fit, and the city gets
no warning. Its other codes are forgiven as usual.

### With a square table
If your places are numbered from 0 and you have the whole table, you can shrink it without codes.

```stet
import local/hubtimes { Table, unreachable }

fn main() {
  // Row a, column b has the seconds from place a to place b.
  times: List<u32> = [
    0, 600, 4000,
    660, 0, 3500,
    unreachable, unreachable, 0,
  ]

  // The city does this once, and publishes the bytes.
  bytes = hubtimes.shrink(times, place_count: 3, tolerance: 30)

  // An app needs only those bytes.
  table = Table.open(bytes)
  match table.time(0, 1) {
    some(seconds) => Console.print("0 to 1 takes about {seconds} s")
    none => Console.print("there's no way from 0 to 1")
  }

  for arrival in table.reachable_within(0, 3600) {
    Console.print("place {arrival.place} is {arrival.seconds} s away")
  }
}
```

| Call | What it does |
|-|-|
| `shrink(times, place_count, tolerance)` | Returns the file's bytes. It fails if the table isn't square, or a place's time to itself is unreachable or over the tolerance. A tolerance of 0 loses nothing. |
| `shrink_small(times, place_count, tolerance)` | The same, but takes longer to make a small file. See below for how to choose. |
| `Table.open(bytes)` | Checks a file of either kind and keeps it packed, with up to about 46 more bytes for each place, and any codes in a hash table. It fails if the file is damaged, or of another format. Files from earlier packages still open, and give the same answers. |
| `Table.open_forgiving(bytes)` | The same, but codes are forgiven, as above. It keeps a second hash table of them. |
| `table.time(start, end)` | Returns the seconds, or none if the journey can't be made. |
| `table.reachable_within(start, limit)` | Returns each place whose `time` is at most the limit, in order of their numbers. To miss none that the original had in reach, add the tolerance to the limit. |
| `table.place_count()`, `tolerance()`, `hubs()` | Describe the file. |

If your table has the time to cross a neighborhood as its time to itself, set those times to zero
first. A place is always zero seconds from itself, so a time up to the tolerance is answered as 0, and a
table that says more is refused.

Asking about a place that the table doesn't have is a panic, so check a user's number against
`place_count()`. For a larger example, build demo/main.stet with
`stet build demo/main.stet -o tmp/demo`, and run `tmp/demo`.

## An ordinary file or a small one
Call `shrink_small` if the download matters most, and `shrink` if the app asks a great many questions
or the table is shrunk often. Both keep the same promise, and an app needn't know which it has.
Their answers for a table may differ, within the tolerance.

A small file is never larger than the ordinary one. It takes 8 to 16 times as long to make, and is
then several times as slow to open and to ask. It saves most where times have little noise, the
tolerance is 0, or a number such as 999,999 stands for a place that can't be entered. With a
timetable's waits it may save nothing, and then it's the ordinary file.

## Measurements
These figures are for made-up cities, and no real one has been tried. Each cell has **ordinary /
small**. The machine had four shared cores, whose times can vary twofold from run to run. Shrinking
uses all the cores, and questions one.

| City | Places | Tolerance | File, MB | Bits a pair | Shrink, s | Open, ms | One journey, ns | All within an hour, µs |
|-|-:|-:|-:|-:|-:|-:|-:|-:|
| Driving | 5,000 | 30 s | 1.8 / 1.1 | 0.58 / 0.37 | 0.07 / 0.55 | 0.2 / 1.1 | 16 / 40 | 8 / 30 |
| Driving | 5,000 | 0 s | 6.0 / 3.5 | 1.93 / 1.12 | 0.07 / 0.58 | 0.3 / 1.1 | 31 / 51 | 10 / 33 |
| Transit | 5,000 | 30 s | 5.6 / 3.4 | 1.78 / 1.08 | 0.07 / 0.84 | 0.3 / 1.8 | 36 / 77 | 6 / 32 |
| Transit | 15,000 | 30 s | 37 / 22 | 1.31 / 0.80 | 0.39 / 5.7 | 1.3 / 15 | 77 / 245 | 11 / 122 |

To measure other sizes of those cities (demo/city.stet), build with
`stet build src/bench/main.stet -o tmp/bench`, and run `tmp/bench driving 5000 30` or
`tmp/bench small driving 5000 30`. A table that's the same both ways stores its corrections and its
times to the hubs only once.

These are for a street grid of 2,000 places (test/street-grids.stet):

| Street grid | Tolerance | File, bytes |
|-|-:|-:|
| Plain | 30 s | 359,416 / 210,150 |
| Plain | 0 s | 1,017,097 / 488,136 |
| One place in ten takes 999,999 s to enter | 30 s | 788,752 / 308,462 |
| One place in ten takes 8 hours to leave | 0 s | 1,688,425 / 955,249 |

**A few slow places cost little room.** At a tolerance of 120 seconds, the driving city of 5,000 places
has an ordinary file of 1,017,528 bytes. If 26 of its places take 8 hours to leave, that's 1,176,220
bytes, or 16% more (checks/slow-places.stet). Many slow places cost more, as in the table above.

**A regular numbering costs no more than a shuffled one.** A street grid 80 wide and 128 high takes 6.5 to
6.7 MB at a tolerance of 30 seconds, whether it's numbered by rows, by columns or at random
(checks/numberings.stet).

Ordinary files are tuned for time, on two rougher cities of 10,000 places at a tolerance of 30 seconds.
Both have a few impossible journeys, and each ride in the transit one waits up to two minutes.

| | Driving | Transit |
|-|-:|-:|
| File, MB | 8.1 / 5.9 | 33.6 / the same file |
| Shrink, s | 0.17 / 1.7 | 0.23 / 3.7 |
| Read and open the file 100 times, s | 0.12 / 0.43 | 0.36 |
| 20 million random journeys, s | 0.57 / 1.3 | 2.0 |
| All within 15, 30 and 60 minutes of each place, s | 0.19 / 0.98 | 0.15 |
| The app's peak memory, MB | 12 / 10 | 37 |

To run this load, build with `stet build load/main.stet -o tmp/load`, and then run
`tmp/load make transit 10000 tmp/times`, `tmp/load shrink tmp/times tmp/file` (or `shrink_small`) and
`tmp/load ask tmp/file`.

### What rows and codes cost
The codes add their own bytes to the file, plus 1 a place, plus 6. A journey by short codes takes 0.2
to 0.5 µs among 10,000 places, or 0.4 to 0.6 µs if both have to be forgiven. Opening that file with
codes forgiven takes a few milliseconds.

Memory grows with the square of the places, whatever the order of the rows.
`Rows` holds a little over 4 bytes for each pair of places, and twice that while it puts them in order
to shrink them. These are for a street grid with waits, with a row for every pair:

| Places | Rows | Peak memory | Ordinary file, rows sorted | Rows scattered | Small file, rows scattered |
|-:|-:|-:|-:|-:|-:|
| 5,000 | 25 million | 0.2 GB | 1.4 s | | |
| 10,000 | 100 million | 0.8 GB | 5 s | 16 s | 18 s |
| 20,000 | 400 million | 3.2 GB | 21 s | | |

Scattered rows with codes of 255 bytes took 32 s for 10,000 places. Times that hardly shrink take more
memory. The most that was measured for 10,000 places is 1.28 GB, with stand-ins or with wholly random
times (checks/stand-ins.stet).

To measure this, build with `stet build test/all-rows.stet -o tmp/all-rows`, and run
`tmp/all-rows scattered` or `tmp/all-rows by_start small`.

## How it works
The format has three versions, and this package reads and writes all of them. "Version" always means one
of these, and "the first package" means this package as it was first written, with only version 1.

| Version | What it holds | When it's written |
|-|-|-|
| 1 | It has times that are packed tightly, and are slower to read. | A small file uses it, unless that would save no room. |
| 2 | It has times that are laid out for speed. | An ordinary file always uses it. |
| 3 | It has a city's codes, and a file of version 1 or 2, under one checksum. | Every file from rows uses it. |

An app that was built before a version existed refuses such a file as an unknown version.

An ordinary file is made like this:
1. Places are put in groups of 16 neighbors, judging by their times alone. They're shuffled first, so a
   regular numbering costs no more than any other. Places that are far from all the others, such as
   those that are slow to leave, are grouped together. The journeys from one group to another are a
   *tile*.
2. Up to 64 hubs are chosen one at a time, each the place that explains the most of what's left, and
   as many are kept as make the file smallest. Each group stores its rounded times to and from them.
   Where times are noisy, those are means over the hub's whole group.
3. Each tile names two hubs, and a journey takes the quicker of those routes.
4. Where that misses by more than the tolerance, each journey of the tile gets a correction, packed as
   a digit in the smallest base that will do.
5. One tile serves both directions if that keeps the promise and saves room.

`shrink_small` makes that file and one in version 1, and returns the smaller. Version 1 has up to 255
hubs and seven routes in a tile, only corrects the rows that need it, and packs everything by bits.

## Working on the package
| Where | What's there |
|-|-|
| hubtimes.stet, from_rows.stet and by_code.stet | These have the calls that a city and an app make. |
| read_back.stet, arrivals.stet and spelling.stet | These check a new file, list the places in reach and find a forgiven code. |
| format/v2/ | This has version 2's layout and its reader, starting at file.stet, and writer.stet lays out a file. |
| shrinking/v2/ | This makes version 2's tiles, starting at shrinker.stet. |
| format/v1/ and shrinking/v1/ | These do the same for version 1. |
| format/ and shrinking/ | These have what the versions share. format/coded.stet is version 3, and shrinking/journeys.stet turns rows into a square table. |
| proved.stet, and the proofs/ folder beside a module | These have the laws that join modules, and each module's lemmas. |

NOTES.md has the rules that a change must keep, and a change has to pass `stet prove --thorough` and
`stet test --thorough --scripts`. `stet test` alone runs the unit tests, which are in the .tests file
beside each module, and share helpers.tests and format/forging.tests. The larger programs are in these
folders:

| Folder | What belongs there | How it's run |
|-|-|-|
| test/ | Tests that need thousands of places, a built program or an app of their own. | `stet test --scripts` runs each one in a development build. |
| checks/ | Tests that would take many minutes in a development build. | test/checks.sh builds each one optimized, and runs it. |
| test/support/ | What the larger tests share: a street grid, a way to fail and a sample app. | It isn't run by itself. |
| slow/ | Scripts that take too long to run for every change. | Run each by hand, from the top folder. more-cities.sh needs `PROGRAM=tmp/bench`. |
| src/bench/ | The benchmark, which shrinks one made-up city, checks it and times it. | It's the `$PROGRAM` that scripts get. |
| load/ | The load that ordinary files are tuned for, in stages whose memory can be measured apart. | Build it and run it by hand. |
| demo/ | Examples for users, and the made-up cities that most of the others use. | Run one with `stet run` and its path. |
