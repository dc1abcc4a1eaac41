# Notes

## Rules that always hold
These hold for every file, whether it's ordinary or small, and with codes, forgiven or not, or without.

1. Every time that I'm told is within the promised number of seconds of the city's own. If I ask by two codes, that's the time of the city's row for those very codes.
2. I'm never given a time for a journey that can't be made, or told that a possible one can't be.
3. A place is zero seconds from itself.
4. The way back never borrows the time of the way there, if that would break the promise.
5. The places listed as within reach are exactly those whose own answers are within my limit.
6. A damaged file is refused, and no file can crash my app.
7. A file that an earlier package wrote still opens, and gives me the same answers.
8. Asking for a small file never gives me a larger one than not asking. Apart from any codes, it's never larger than the first package's file for the same table either.
9. In any file that opens with codes, each place has one code, and that code finds that place alone.
10. A forgiven code gets the same answers as the city's own spelling of it, and is never a guess between two places.
11. If my app doesn't choose to have codes forgiven, they're compared exactly, and it pays nothing for the choice.
12. A regular numbering of my city's places, such as row by row, costs about the room that a shuffled one does.
13. A few places that are slow to leave or to reach never make my city's file several times as large. In a city of thousands, up to about one in 150 cost little room, even if they take two weeks. More of them can double a file, and cost more still if the delay is over about an hour for each second of tolerance.
14. The 100 million rows of 10,000 places shrink in under a minute and 1.5 GB, in any order, with stand-ins for "no way" or without.

## Other rules
- A time is a whole number of seconds, up to 2^32 - 2. The next number means unreachable.
- A table may have no places, or one.
- The tolerance applies both ways, so an answer can be early, and two near places can be 0 s apart.
- The same table and tolerance give the same bytes on any number of cores, and so do the same rows in any order, with exact repeats or without. A later package may give an ordinary file other bytes, and so other answers within the tolerance.
- An ordinary file puts time first, and may take several times the room of a small one. A small file may take as long to make as the first package took, plus an ordinary shrink, and be as slow to open and to ask as any file of version 1.
- Sharing the two directions is decided for a whole tile, so one pair that can't share keeps its tile separate. In version 2, so does a pair whose times are more than about 1.25 times the tolerance apart, or having no corrections on the way from the earlier group.
- A file has no hubs if a trial on some of its tiles shows no saving.
- In version 2, a tile with a time of 2^29 seconds (17 years) or more is stored exactly, at 32 bits a pair.
- The times of a file with codes are those that the same square table gives in the same kind of file. That table has a place's time to itself as its row gave it, or 0 if there's no row.
- Codes may add at most their own bytes to a file, plus 4 a place, plus 100. With short ones, forgiven or not, a journey takes about a microsecond or less.
- A file whose codes are repeated, out of order, not UTF-8, or more or fewer than its places is refused as damaged.
- A typed code may be of any length. If a city has a code that's only spaces and tabs, the empty code is a forgiven spelling of it. The empty code is never a spelling of 0.
