# Notes

## Open questions
- **What if the table says that a place is far from itself?** Some published tables put the time to
  cross a neighborhood there. The spec wants both zero and an answer within the tolerance, so a table
  is refused if such a time is over the tolerance, or is marked unreachable.
- **Is "within an hour" judged by the original times or the stored ones?** The file only has the
  stored ones, so it's those. A caller who mustn't miss a place adds the tolerance to the limit.
- **How much room is speed worth?** The tuning ticket puts time first, so a city with no noise takes
  about twice the room that it did in version 1, and a noisy one about the same. It's more, 3 to 8
  times in trials, if the tolerance is 0 and neighbors' times differ by hours, or if a huge number
  such as 999,999 is used in place of `unreachable`. Longer legs would need a new format.

## Rules that always hold
1. Every time that I'm told is within the promised number of seconds of the city's own.
2. I'm never given a time for a journey that can't be made, or told that a possible one can't be.
3. A place is zero seconds from itself.
4. The way back never borrows the time of the way there, if that would break the promise.
5. The places listed as within reach are exactly those whose own answers are within my limit.
6. A damaged file is refused, and no file can crash my app.
7. A file that an earlier version wrote still opens, and gives me the same answers.

## Other rules
- A time is a whole number of seconds, up to 2^32 - 2. The next number means unreachable.
- A place's time to itself may be anything up to the tolerance in the table, and is then answered as 0.
- The tolerance applies both ways, so an answer can be early, and two near places can be 0 s apart.
- The two directions stay separate where sharing would keep the promise but save no room. Sharing is decided for a whole tile, so one pair that can't share, or whose times are more than about 1.25 times the tolerance apart, keeps its tile separate. So does having no corrections on the way from the earlier group.
- The same table and tolerance give the same bytes, on any number of cores.
- A file has at most 64 hubs (255 in version 1), and has none if a trial on some of its tiles shows no saving.
- Places that are slow to leave or to reach cost little room, while the delay is under about an hour for each second of tolerance.
- A table may have no places, or one.
- `shrink` writes version 2, which an app built with the earlier package refuses as an unknown version. Its answers for a table may differ from version 1's, within the tolerance.
- A tile with a time of 2^29 seconds (17 years) or more is stored exactly, at 32 bits a pair.
