#!/bin/sh
# Shrinks a city of 5,000 places, checks all 25 million answers, and limits the bits for each pair.
set -e

"$PROGRAM" driving 5000 30 0.63
