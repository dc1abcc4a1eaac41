#!/bin/sh
# Runs the programs in checks/ side by side. A development build would take many minutes over each,
# so this makes optimized ones.

mkdir -p tmp
jobs=
for source in checks/*.stet; do
  program=tmp/$(basename "$source" .stet)
  { stet build "$source" -o "$program" && "$program" || { echo "$source failed"; exit 1; }; } &
  jobs="$jobs $!"
done

status=0
for job in $jobs; do wait "$job" || status=1; done
exit $status
