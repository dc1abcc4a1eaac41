// The whole job, from a city's rows to a published file and an app's questions, as in README.md.

import csv
import hubtimes { Rows, Table, unreachable }
import io

// A journey that can't be made has no row, or an empty time.
const city_rows = """
  from,to,seconds
  Mill,Dock,660
  Dock,Mill,600
  Dock,Zoo,4000
  Mill,Zoo,3500
  Zoo,Mill,
  """

data Row { from: Text, to: Text, seconds: u32? }
Row is csv.Csv

fn main() {
  publish("town.hubt")
  ask("town.hubt")
}

// The city does this once.
fn publish(file: Path) {
  var rows = Rows.new(tolerance: 30), reader = csv.named_reader(city_rows, ',')
  while reader.next() {
    // `rows.add` takes codes exactly, so the spaces and tabs around them are dropped here.
    row = reader.decode<Row>(csv.RecordOptions { trim_cells: true })
    rows.add(row.from, row.to, row.seconds else unreachable)
  }

  io.save(file, rows.shrink())
}

// An app needs only the file.
fn ask(file: Path) {
  table = Table.open(io.read(file))
  for (start, end) in [("Dock", "Mill"), ("Zoo", "Dock"), ("Dock", "Moon")] {
    Console.print(describe(table, start, end))
  }

  for arrival in table.reachable_by_code("Dock", 3600) {
    Console.print("{arrival.code} is {arrival.seconds} s away")
  }
}

// These codes may come from a user, so an unknown one is caught.
fn describe(table: Table, start: Str, end: Str) -> Text {
  answer = table.time_by_code(start, end) catch unknown { return "there's no {unknown.code} here" }
  match answer {
    some(seconds) => "{start} to {end} takes about {seconds} s"
    none => "there's no way from {start} to {end}"
  }
}
