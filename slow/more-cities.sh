#!/bin/sh
# Like test/full-size.sh, for cities that take longer. Set PROGRAM to the built benchmark.
set -e

"$PROGRAM" driving 5000 0 2.03
"$PROGRAM" transit 5000 30 1.9
"$PROGRAM" transit 15000 30 1.39
"$PROGRAM" published_driving 10000 30 0.66

# These are the first package's limits, so speed is no reason to raise them.
"$PROGRAM" small driving 5000 0 1.2
"$PROGRAM" small transit 5000 30 1.15
"$PROGRAM" small transit 15000 30 0.85

# The first package took more room for this one, so its limit is the ordinary file's size.
report=$("$PROGRAM" small published_transit 10000 30)
echo "$report"
bytes=$(echo "$report" | sed -n 's/^size: \([0-9,]*\) bytes.*/\1/p' | tr -d ,)
[ "$bytes" -le 33551928 ]
