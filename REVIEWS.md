# Reviews

## 2027-01-09, of commit 2142990
I found no wrong answer, lost data or panic. I found one small bug, in the size of a file.

### Bug: a few slow places can nearly triple an ordinary file
- **Input.** Take `city.travel_times(:driving, 5000)` from demo/city.stet. Add 28,800 seconds to every
  journey to another place from the 26 places where `place % 199 == 3`. Call `shrink` at a tolerance
  of 120.
- **Right answer.** A file not much over the 1,052,072 bytes that the city takes without the delays.
  NOTES.md says that places that are slow to leave or to reach "cost little room, while the delay is
  under about an hour for each second of tolerance". This is 8 hours, where 120 are allowed.
- **What it did.** The file has 2,914,525 bytes. The extra 1.86 MB is over three times what those 26
  rows take in the original table. With the same delay in 455 places (`place % 11 == 3`), it has only
  1,369,909.
- **Also seen.** The same 26 places being slow to reach gives 2,914,525 bytes too, and a delay of just
  an hour gives 2,055,336. At a tolerance of 60, six places (`place % 997 == 3`) that take 8 hours to
  leave turn 1,287,776 bytes into 1,992,508. The small file is fine: 549,169 bytes become 633,137 for
  the first input.

### For the owner to decide
README.md or NOTES.md names each of these, so none is a bug, but each could hurt a user.
1. **Should "within an hour" leave out places that the city says are within an hour?** It goes by the
   stored times. For the driving city of 2,000 places with its times tripled, at a tolerance of 30,
   3,341 of the 2,113,552 pairs within 3,600 seconds are over it in the file, and 3,392 others come
   under it. README.md says to add the tolerance to the limit, but both of its examples pass 3600.
2. **Should there be a limit on the places in rows?** Memory grows with their square, however few rows
   there are. A chain of 33,000 places, with 32,999 rows, took 8.6 GB and 16 seconds. By that rule
   100,000 codes would need 80 GB, and no `BadRow` stops a city that hands over the wrong column.
3. **Should a city be warned of a stand-in for "no way"?** If one place in ten of the driving city of
   2,000 takes 2,147,483,647 seconds to enter, the ordinary file is 6,394,656 bytes at a tolerance of 30,
   against 446,644 with `unreachable`. The small one is 451,336.
4. **Should a city be warned of codes that are alike?** This goes with the open question in NOTES.md.
   With the codes 01 and 1, a user whose spreadsheet lost the zero of 01 gets place 1's times, with no
   warning. Typing "1 " fails with `no place has the code "1 "`, though two places fit.

### What I tried
All of it was from a separate app that had added the package.
- About 195,000 drawn tables of up to 1,500 places, as both kinds of file. They had grids, rings, known
  hubs, ties, islands, one-way and nearly two-way times, slow places, and times and tolerances up to the
  largest. I checked every pair against the original, and the places in reach of every start.
- 4,000 drawn sets of rows with odd codes, such as ones with tabs, line breaks, NUL, leading zeros and
  letters and digits outside ASCII. 240,000 typed pairs, forgiven and not, matched a model in Python.
  Shuffling and repeating the rows never changed the bytes.
- 80 of those files with a bit flipped in each byte, cut short at each byte, doubled and padded. All were
  refused.
- 100 million rows of 10,000 places, as a street grid and as all ties. They took 7 to 9 seconds and
  0.8 GB, and a journey by forgiven codes took at most 0.6 µs, or 0.8 µs among 33,000 places.
- Sizes as the tolerance, the number of slow places and the pattern of gaps change, which found the bug.

## 2027-01-09, of commit 2997d8f
This second review looked where the one above didn't. I found no wrong answer, lost data or panic. I
found two more bugs, one in the size of a file and one in memory. The code is the same as above, so
that review's bug is still there.

### Bug 1: numbering a grid row by row can leave a file with no hubs, and five times as large
- **Input.** Take the street grid of test/street-grids.stet, but 80 places wide and 128 high, and
  numbered row by row as it is there. The time from a to b is
  `60 * (a % 80 - b % 80).abs() + 45 * (a / 80 - b / 80).abs()`. Call `shrink` at a tolerance of 30.
- **Right answer.** A file of about 7 MB that goes through hubs. SPEC.md says that the package selects
  hubs "given only that table", and a place's number says nothing about its journeys. The same city
  numbered column by column takes 6,841,280 bytes, and shuffled 6,694,040, with 64 hubs each time.
- **What it did.** The file has 34,794,296 bytes, and `hubs()` is empty. That's 9 times the small file,
  which has 3,738,360. At a tolerance of 0 it has 74,177,336, against 16,642,060 by columns.
- **Also seen.** These are all at a tolerance of 30. The first is the quickest to try. It was renumbered
  by columns, and the rest were shuffled.

  | Wide by high | Row by row | Hubs | The same city, renumbered |
  |-|-:|-:|-:|
  | 32 by 128 | 5,265,976 | 0 | 1,348,832 |
  | 40 by 128 | 3,809,992 | 6 | 1,843,404 |
  | 32 by 256 | 19,982,376 | 1 | 4,330,788 |
  | 128 by 128 | 90,273,848 | 0 | 15,810,972 |
  | 128 by 128, with blocks of 30 to 89 s | 91,252,920 | 0 | 17,536,680 |
  | 128 by 128, with waits of up to 30 s | 144,407,080 | 24 | 24,902,256 |

  With 127 or 129 rows, the grid that's 80 wide takes 8,457,376 or 11,303,209 bytes. With straight-line
  times, numbering by rows cost at most two thirds more. Small files were fine wherever I tried them.

### Bug 2: a stand-in for "no way" takes 10,000 places over the limit of 1.5 GB
- **Input.** Add to `Rows.new(30)` a row for each two different places of a street grid of 100 by 100,
  with the codes N0000 to N9999, in order of start and then end. The time is
  `60 * (a % 100 - b % 100).abs() + 45 * (a / 100 - b / 100).abs()`, but it's 2,147,483,647 where
  `rng.below(100) == 0`, drawing once for each row from `random.new(1)`. Call `rows.shrink_small()`.
- **Right answer.** A peak under 1.5 GB. NOTES.md only lets "pure noise" off that limit, and README.md
  says that passing it "takes times that are random by more than a day at a tolerance of 0". Here 99
  times in 100 are a plain grid's, and the tolerance is 30.
- **What it did.** The peak was 1.71 GB by `/usr/bin/time`, in a caller that held no table, and the file
  has 273,323,723 bytes. With `unreachable` in those rows, they're 0.82 GB and 12,274,172 bytes.
- **Also seen.** With one row in 50 the peak was 1.91 GB, or 1.61 GB for 999,999 at a tolerance of 0. An
  ordinary file stayed under the limit, at 1.40 GB or less. But with the stand-in both ways for one pair
  in 50, it took 1.30 GB, where README.md's "4 bytes a pair plus 2.5 times an ordinary file" gives 0.91.

### For the owner to decide
These add to the list above, and README.md or NOTES.md allows each.
1. **A small file doesn't cure every stand-in** (see 3 above). It does for whole places, but for the
   scattered pairs of bug 2 it's 22 times as large as with `unreachable`, and nothing warns the city.
2. **Should a space after a comma make a new place?** README.md's first example takes the line
   `Dock, Mill,600` without complaint, and keeps the space in the code. If other rows
   have Mill, there are then two places, and it prints "there's no way from Dock to Mill".
3. **Should an empty time from a place to itself be refused as "over the tolerance"?** That's what the
   same example says of `Dock,Dock,`, which suggests a larger tolerance. None is large enough.

### What I tried
All of it was from separate apps, or scratch copies of the package.
- 3,401 drawn tables through four earlier commits, back to the first package (7505a94). Today's package
  gave the same answer for every pair of their files, and no small file was larger than the first
  package's. Ordinary files had the same bytes as before the last ticket, and the first package refused
  them as an unknown version.
- 216 files in builds for Wasm and JavaScript, with times up to the largest. The answers matched the
  native build's, and so did the bytes. JavaScript only shrank the tables of up to 150 places.
- Tables of 47,000 and 65,600 places, which have over 2^31 and 2^32 pairs. Both shrank within 16
  seconds, and 5 million journeys of each were within the tolerance.
- A file of 12 MB, whose checksum matched a CRC-64 in Python. All 57 damaged copies were refused. They had
  bits flipped or were cut at each megabyte, or had megabytes zeroed, dropped or swapped, or CR LF for LF.
- README.md's first example on 25 odd CSV files, and released as an app. Another app was released with
  `must only panic explicitly`.
- 24 shrinks in parallel, and one table asked from all cores. They matched the same calls made alone.
- Peak memory for about 40 sets of 100 million rows, and sizes of about 20 grids as their numbering
  changes, which found the bugs.
