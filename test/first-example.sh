#!/bin/sh
# Cities copy README.md's first example, so this runs it as it's printed there, with untidy rows.
set -e

mkdir -p tmp
example=tmp/first_example.stet
trap 'rm -f $example' EXIT

# Prints what the example does once the given sed command has changed it.
run() {
  awk '/^```/ { if (is_inside) exit; is_inside = 1; next } is_inside' README.md |
    sed -e 's,local/hubtimes,hubtimes,' -e "$1" > $example
  stet run $example
}

tidy=$(run '')
seconds=$(echo "$tidy" | sed -n 's/^Dock to Mill takes about \([0-9]*\) s$/\1/p')
[ "$seconds" -ge 570 ]
[ "$seconds" -le 630 ]

prints_the_same() {
  printed=$(run "$1")
  [ "$printed" = "$tidy" ] || { printf '%s\n' "After $1, it prints:" "$printed"; exit 1; }
}

rows='/^  [A-Z][a-z]*,[A-Z][a-z]*,[0-9]*$/'
tab=$(printf '\t')
prints_the_same 's/Dock,Mill,600/Dock, Mill,600/'
prints_the_same "$rows s/,\([^,]*\),\([0-9]\)/, \1, \2/"
prints_the_same "$rows s/^  \(.*\),\(.*\),/   \1 $tab,$tab \2$tab , /"
