#!/bin/sh
# Cities copy README.md's first example, so this follows it as it's printed there, and then gives it
# untidy rows.
set -e
. test/support/app.sh

# Prints the README's block with that number.
block() {
  awk -v wanted="$1" '/^```/ { fences++; next } fences == 2 * wanted - 1' "$package/README.md"
}

# The demo is the same program, below its heading.
[ "$(block 2 | sed 's,local/hubtimes,hubtimes,')" = "$(sed 1,2d demo/from_csv.stet)" ]

enter_empty_folder
ln -s "$package" hubtimes
eval "$(block 1)"
block 2 > src/main.stet
eval "$(block 3)"

# Prints what the example does once the given sed command has changed it.
run() {
  block 2 | sed "$1" > src/main.stet
  stet run
}

tidy=$(run '')
[ "$tidy" = "$(block 4)" ]
seconds=$(echo "$tidy" | sed -n 's/^Dock to Mill takes about \([0-9]*\) s$/\1/p')
[ "$seconds" -ge 570 ]
[ "$seconds" -le 630 ]

prints_the_same() {
  printed=$(run "$1")
  [ "$printed" = "$tidy" ] || { printf '%s\n' "After $1, it prints:" "$printed"; exit 1; }
}

rows='/^  [A-Z][a-z]*,[A-Z][a-z]*,[0-9]*$/'
tab=$(printf '\t')
prints_the_same 's/Dock,Mill,600/Dock, Mill,600/'
prints_the_same "$rows s/,\([^,]*\),\([0-9]\)/, \1, \2/"
prints_the_same "$rows s/^  \(.*\),\(.*\),/   \1 $tab,$tab \2$tab , /"
