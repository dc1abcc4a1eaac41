# Notes

## Open questions
- **What if the table says that a place is far from itself?** Some published tables put the time to
  cross a neighborhood there. The spec wants both zero and an answer within the tolerance, so a table
  is refused if such a time is over the tolerance, or is marked unreachable.
- **Is "within an hour" judged by the original times or the stored ones?** The file only has the
  stored ones, so it's those. A caller who mustn't miss a place adds the tolerance to the limit.

## Rules that always hold
1. Every time that I'm told is within the promised number of seconds of the city's own.
2. I'm never given a time for a journey that can't be made, or told that a possible one can't be.
3. A place is zero seconds from itself.
4. The way back never borrows the time of the way there, if that would break the promise.
5. The places listed as within reach are exactly those whose own answers are within my limit.
6. A damaged file is refused, and no file can crash my app.
