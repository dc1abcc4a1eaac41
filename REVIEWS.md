# Reviews

## 2027-01-09, of commit 2142990
I found no wrong answer, lost data or panic. I found one small bug, in the size of a file.

### Bug: a few slow places can nearly triple an ordinary file
- **Input.** Take `city.travel_times(:driving, 5000)` from demo/city.stet. Add 28,800 seconds to every
  journey to another place from the 26 places where `place % 199 == 3`. Call `shrink` at a tolerance
  of 120.
- **Right answer.** A file not much over the 1,052,072 bytes that the city takes without the delays.
  NOTES.md says that places that are slow to leave or to reach "cost little room, while the delay is
  under about an hour for each second of tolerance". This is 8 hours, where 120 are allowed.
- **What it did.** The file has 2,914,525 bytes. The extra 1.86 MB is over three times what those 26
  rows take in the original table. With the same delay in 455 places (`place % 11 == 3`), it has only
  1,369,909.
- **Also seen.** The same 26 places being slow to reach gives 2,914,525 bytes too, and a delay of just
  an hour gives 2,055,336. At a tolerance of 60, six places (`place % 997 == 3`) that take 8 hours to
  leave turn 1,287,776 bytes into 1,992,508. The small file is fine: 549,169 bytes become 633,137 for
  the first input.

### For the owner to decide
README.md or NOTES.md names each of these, so none is a bug, but each could hurt a user.
1. **Should "within an hour" leave out places that the city says are within an hour?** It goes by the
   stored times. For the driving city of 2,000 places with its times tripled, at a tolerance of 30,
   3,341 of the 2,113,552 pairs within 3,600 seconds are over it in the file, and 3,392 others come
   under it. README.md says to add the tolerance to the limit, but both of its examples pass 3600.
2. **Should there be a limit on the places in rows?** Memory grows with their square, however few rows
   there are. A chain of 33,000 places, with 32,999 rows, took 8.6 GB and 16 seconds. By that rule
   100,000 codes would need 80 GB, and no `BadRow` stops a city that hands over the wrong column.
3. **Should a city be warned of a stand-in for "no way"?** If one place in ten of the driving city of
   2,000 takes 2,147,483,647 seconds to enter, the ordinary file is 6,394,656 bytes at a tolerance of 30,
   against 446,644 with `unreachable`. The small one is 451,336.
4. **Should a city be warned of codes that are alike?** This goes with the open question in NOTES.md.
   With the codes 01 and 1, a user whose spreadsheet lost the zero of 01 gets place 1's times, with no
   warning. Typing "1 " fails with `no place has the code "1 "`, though two places fit.

### What I tried
All of it was from a separate app that had added the package.
- About 195,000 drawn tables of up to 1,500 places, as both kinds of file. They had grids, rings, known
  hubs, ties, islands, one-way and nearly two-way times, slow places, and times and tolerances up to the
  largest. I checked every pair against the original, and the places in reach of every start.
- 4,000 drawn sets of rows with odd codes, such as ones with tabs, line breaks, NUL, leading zeros and
  letters and digits outside ASCII. 240,000 typed pairs, forgiven and not, matched a model in Python.
  Shuffling and repeating the rows never changed the bytes.
- 80 of those files with a bit flipped in each byte, cut short at each byte, doubled and padded. All were
  refused.
- 100 million rows of 10,000 places, as a street grid and as all ties. They took 7 to 9 seconds and
  0.8 GB, and a journey by forgiven codes took at most 0.6 µs, or 0.8 µs among 33,000 places.
- Sizes as the tolerance, the number of slow places and the pattern of gaps change, which found the bug.
