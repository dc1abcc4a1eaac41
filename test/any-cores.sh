#!/bin/sh
# Each kind of file has the same bytes on any number of cores.
set -e

for city in "transit 1000 30" "small transit 1000 30"; do
  alone=$(STET_CORES=1 "$PROGRAM" $city | grep checksum)
  together=$(STET_CORES=4 "$PROGRAM" $city | grep checksum)
  [ "$alone" = "$together" ]
done
