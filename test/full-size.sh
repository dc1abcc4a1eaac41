#!/bin/sh
# Shrinks cities of 5,000 and 10,000 places, checks every answer, and limits the bits for each pair.
set -e

"$PROGRAM" driving 5000 30 0.61
"$PROGRAM" published_transit 10000 30 2.72
