#!/bin/sh
# Adds the package to a new app, as a user would, and looks at what the compiler tells that user.
set -e

package=$PWD
app=$(mktemp -d)
trap 'rm -rf "$app"' EXIT
cd "$app"
stet new . tool empty
report=$(stet add "$package" local/hubtimes 2>&1)
echo "$report"
case $report in *"may not terminate"*) exit 1 ;; esac

# The package's claims mustn't get in the way of an app that opens no table.
cat > src/main.stet <<'END'
import local/hubtimes

fn main() { Console.print("{hubtimes.unreachable}") }
END
stet prove

# An app that asks questions is told of no guard in the package.
cat > src/main.stet <<'END'
import local/hubtimes { Table }

fn ask(take bytes: List<u8>, start: Size, end: Size) -> (u32?, Int) {
  table = Table.open(bytes)
  if max(start, end) >= table.place_count() { return (none, 0) }
  (table.time(start, end), table.reachable_within(start, 3600).size)
}

fn ask_by_code(take bytes: List<u8>, start: Str, end: Str, forgives: Bool) -> (u32?, Int) {
  table = if forgives { Table.open_forgiving(bytes) } else { Table.open(bytes) }
  (table.time_by_code(start, end), table.reachable_by_code(start, 3600).size)
}

fn main() {
  (seconds, count) = ask(Random.bytes(100), 0, 1)
  Console.print("{seconds else 0} {count}")
  for forgives in [false, true] {
    (coded_seconds, coded_count) = ask_by_code(Random.bytes(100), "Dock", "Mill", forgives)
    Console.print("{coded_seconds else 0} {coded_count}")
  }
}
END

report=$(stet check 2>&1)
echo "$report"
case $report in *unproved*) exit 1 ;; esac
