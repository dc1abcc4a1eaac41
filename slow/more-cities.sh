#!/bin/sh
# Like test/full-size.sh, for cities that take longer. Set PROGRAM to the built benchmark.
set -e

"$PROGRAM" driving 5000 0 2.05
"$PROGRAM" transit 5000 30 2.05
"$PROGRAM" transit 15000 30 1.65
