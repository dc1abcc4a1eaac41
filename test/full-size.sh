#!/bin/sh
# Shrinks cities of 5,000 and 10,000 places, checks every answer, and limits the bits for each pair.
set -e

report=$("$PROGRAM" driving 5000 30 0.61)
echo "$report" | grep "size: 1,845,580 bytes"
"$PROGRAM" published_transit 10000 30 2.72

# These are version 1's limits, so speed is no reason to raise them.
"$PROGRAM" small driving 5000 30 0.4

# Version 1 took more room for this one. The limit is the ordinary file's 33,491,760 bytes.
"$PROGRAM" small published_transit 10000 30 2.6793408
