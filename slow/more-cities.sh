#!/bin/sh
# Like test/full-size.sh, for cities that take longer. Set PROGRAM to the built benchmark.
set -e

"$PROGRAM" driving 5000 0 2.03
"$PROGRAM" transit 5000 30 1.9
"$PROGRAM" transit 15000 30 1.39
"$PROGRAM" published_driving 10000 30 0.66

# These are version 1's limits, so speed is no reason to raise them.
"$PROGRAM" small driving 5000 0 1.2
"$PROGRAM" small transit 5000 30 1.15
"$PROGRAM" small transit 15000 30 0.85

# Version 1 took more room for this one. The limit is the ordinary file's 33,551,928 bytes.
"$PROGRAM" small published_transit 10000 30 2.68415424
