#!/bin/sh
# Like test/full-size.sh, for cities that take longer. Set PROGRAM to the built benchmark.
set -e

"$PROGRAM" driving 5000 0 2.03
"$PROGRAM" transit 5000 30 1.9
"$PROGRAM" transit 15000 30 1.39
"$PROGRAM" published_driving 10000 30 0.66
