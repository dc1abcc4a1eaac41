# Notes

## Open questions
None.

## Rules that always hold
1. Every time that I'm told is within the promised number of seconds of the city's own.
2. I'm never given a time for a journey that can't be made, or told that a possible one can't be.
3. A place is zero seconds from itself.
4. The way back never borrows the time of the way there, if that would break the promise.
5. The places listed as within reach are exactly those whose own answers are within my limit.
6. A damaged file is refused, and no file can crash my app.
7. A file that an earlier version wrote still opens, and gives me the same answers.
8. A small file keeps the same promise as an ordinary one, and the rules above hold for both.
9. Asking for a small file never gives me a larger one than not asking.
10. Asking by two codes gives me the time of the city's row for those very codes, within the tolerance.
11. In any file that opens with codes, each place has one code, and that code finds that place alone.
12. Every rule here holds for a file with codes, whether or not they're forgiven.
13. A forgiven code gets the same answers as the city's own spelling of it, and is never a guess between two places.
14. If my app doesn't choose to have codes forgiven, they're compared exactly, and it pays nothing for the choice.
15. A regular numbering of my city's places, such as row by row, costs about the room that a shuffled one does.
16. A few places that are slow to leave or to reach never make my city's file several times as large.
17. The 100 million rows of 10,000 places shrink in under a minute and 1.5 GB, in any order, with stand-ins for "no way" or without.

## Other rules
- A time is a whole number of seconds, up to 2^32 - 2. The next number means unreachable.
- A place's time to itself may be anything up to the tolerance in the table, and is then answered as 0. If it's over the tolerance, or is marked unreachable, the table is refused.
- "Within an hour" goes by the stored times, since the file has no others. A caller who mustn't miss a place adds the tolerance to the limit.
- The city chooses between room and speed. An ordinary file puts time first, and may take several times the room of a small one. Apart from any codes, a small file is never larger than version 1 of the package made it. It may take as long to make as that did, plus an ordinary shrink, and be as slow to open and to ask as a file of version 1.
- A small file has its times in version 1 of the format if that's smaller, and is otherwise the ordinary file. The two kinds' answers for a table may differ, within the tolerance.
- The tolerance applies both ways, so an answer can be early, and two near places can be 0 s apart.
- The two directions stay separate where sharing would keep the promise but save no room. Sharing is decided for a whole tile, so one pair that can't share keeps its tile separate. In version 2, so does a pair whose times are more than about 1.25 times the tolerance apart, or having no corrections on the way from the earlier group.
- The same table and tolerance give the same bytes, on any number of cores, for each kind of file. A later package may give an ordinary file other bytes, and so other answers within the tolerance.
- A file has at most 64 hubs (255 in version 1), and has none if a trial on some of its tiles shows no saving.
- In a city of thousands of places, up to about one in 150 can be slow to leave or to reach for little room, even if they take two weeks. More of them can double a file, and cost more still if the delay is over about an hour for each second of tolerance.
- A table may have no places, or one.
- An ordinary file has its times in version 2, and a small one may. The lines here on version 2 bind only times stored in that version. An app built with the first package refuses that as an unknown version.
- In version 2, a tile with a time of 2^29 seconds (17 years) or more is stored exactly, at 32 bits a pair.
- A file made from rows is in version 3, which holds the codes beside times in version 1 or 2. An app built with an earlier package refuses it as an unknown version. A file made from a square table has no codes.
- The times of a file with codes are those that the same square table gives in the same kind of file. That table has a place's time to itself as its row gave it, or 0 if there's no row. The codes add at most their own bytes, plus 4 a place, plus 100.
- Neither the order of the rows nor exact repeats change the file's bytes. A repeat counts when rows are numbered.
- Once a row is refused, no file is made. Each later row, and each try at shrinking, gets that first refusal again.
- A file whose codes are repeated, out of order, not UTF-8, or more or fewer than its places is refused as damaged.
- An app chooses to have codes forgiven as it opens a file, and no file's bytes change. Then these make no difference, in the user's spelling or the city's: the case of A to Z, spaces and tabs at either end, and leading zeros where the rest is just the digits 0 to 9. Codes come back as the city spelled them, and an unknown one as it was typed.
- A typed code may be of any length. If a city has a code that's only spaces and tabs, the empty code is a forgiven spelling of it. The empty code is never a spelling of 0.
- If a city has codes that are alike, such as Dock and dock, each exact spelling finds its own place, and any other is unknown. The failure doesn't say that several fit, and the city gets no warning.
- There's no limit on the number of places in rows.
- Rows are never forgiven, so Dock and dock in a city's rows are two places.
- With short codes, forgiven or not, a journey takes about a microsecond or less.
