# For scripts that use the package from a new app, as a user would. They start at the project's top.

package=$PWD

# Moves to an empty folder, which is removed when the script ends.
enter_empty_folder() {
  folder=$(mktemp -d)
  trap 'rm -rf "$folder"' EXIT
  cd "$folder"
}

# Makes an app in this folder, and prints what `stet add` says of the package.
make_app() {
  stet new . tool empty && stet add "$package" local/hubtimes 2>&1
}

# Prints an app that asks each kind of question, and claims that no bytes make it crash or hang.
asking_app() {
  cat <<'END'
import local/hubtimes { Table }

fn ask(take bytes: List<u8>, start: Size, end: Size) -> (u32?, Int) {
  claim never panics
  claim terminates

  table = Table.open(bytes)
  if max(start, end) >= table.place_count() { return (none, 0) }
  (table.time(start, end), table.reachable_within(start, 3600).size)
}

fn ask_by_code(take bytes: List<u8>, start: Str, end: Str, forgives: Bool) -> (u32?, Int) {
  claim never panics
  claim terminates

  table = if forgives { Table.open_forgiving(bytes) } else { Table.open(bytes) }
  (table.time_by_code(start, end), table.reachable_by_code(start, 3600).size)
}

fn main() {
  (seconds, count) = ask(Random.bytes(100), 0, 1)
  Console.print("{seconds else 0} {count}")
  for forgives in [false, true] {
    (coded_seconds, coded_count) = ask_by_code(Random.bytes(100), "Dock", "Mill", forgives)
    Console.print("{coded_seconds else 0} {coded_count}")
  }
}
END
}
