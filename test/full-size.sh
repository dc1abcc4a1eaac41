#!/bin/sh
# Shrinks cities of 5,000 and 10,000 places, checks every answer, and limits the bits for each pair.
set -e

report=$("$PROGRAM" driving 5000 30 0.61)
echo "$report" | grep "size: 1,823,148 bytes"
"$PROGRAM" published_transit 10000 30 2.72

# This is the first package's limit, so speed is no reason to raise it.
"$PROGRAM" small driving 5000 30 0.4
