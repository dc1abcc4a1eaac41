import random
import ./helpers { Row, each_file_of, file_of, town_rows, town_square }

fn table_of(rows: [Row], tolerance: u32 = 30) -> Table { Table.open(each_file_of(rows, tolerance)) }

fn codes_in(table: Table) -> List<Text> {
  List.filled_by(table.place_count(), place => copy (table.code_of(place) else panic("no code")))
}

// by_code.tests asks this file its questions, and damages it.
test "rows give the times of their square table, with their codes" {
  is_small = each(false, true)
  times = if is_small { shrink_small(town_square, 3, 30) } else { shrink(town_square, 3, 30) }
  expect file_of(town_rows, 30, is_small) == coded.write(["Dock", "Mill", "Zoo"], times)
}

test "neither order nor repeats change the file" {
  is_small = each(false, true)
  bytes = file_of(town_rows, 30, is_small)
  for order in 0..24 {
    var left = copy town_rows
    rows = [left.remove(order / 6), left.remove(order / 2 % 3), left.remove(order % 2), left[0]]
    expect file_of(rows, 30, is_small) == bytes
  }

  expect file_of(town_rows + town_rows, 30, is_small) == bytes
  expect file_of(town_rows.flat_map(row => [row, row]), 30, is_small) == bytes
}

test "places are numbered by their codes' bytes, and rows are never turned round or chained" {
  rows: List<Row> = [
    ("9", "10", 100),
    ("010", "9", 200),
    ("Öst", "a", 300),
    ("a", "Z", 400),
    ("1", "1", 0),
  ]

  table = table_of(rows, tolerance: 0)
  expect codes_in(table) == ["010", "1", "10", "9", "Z", "a", "Öst"]
  expect table.time_by_code("9", "10") == 100 and table.time_by_code("010", "9") == 200
  for (start, end) in [("10", "9"), ("9", "010"), ("Öst", "Z")] {
    expect table.time_by_code(start, end) is none
  }
}

test "a space or a tab at the end of a row's code makes another place" {
  other = each(" Mill", "Mill\t")
  table = table_of([("Mill", "Dock", 660), ("Dock", other, 600)], tolerance: 0)
  expect table.time_by_code("Dock", other) == 600 and table.time_by_code("Dock", "Mill") is none
}

fn check_refused(rows: [Row], number: Int, fault: RowFault) {
  for is_small in [false, true] {
    expect file_of(rows, 30, is_small) fails BadRow { number, fault }
  }
}

test "a row that differs from an earlier one is refused" {
  check_refused([("A", "B", 600), ("B", "A", 700), ("A", "B", 601)], 3, :differs("A", "B"))
  check_refused([("A", "B", unreachable), ("A", "B", 600)], 2, :differs("A", "B"))
  check_refused([("A", "B", 600), ("A", "B", unreachable)], 2, :differs("A", "B"))
  check_refused([("A", "A", 30), ("A", "A", 0)], 2, :differs("A", "A"))
  check_refused([("A", "A", 0), ("A", "A", 0), ("A", "A", 30)], 3, :differs("A", "A"))
}

test "a place that's far from itself is refused, at any tolerance if it's unreachable" {
  check_refused([("B", "B", 0), ("B", "B", 31), ("A", "A", unreachable)], 2, :far_from_itself("B"))
  expect file_of([("A", "A", unreachable)], u32.max_value(), false) fails BadRow {
    number: 1,
    fault: :far_from_itself("A"),
  }
}

test "a place with no way to itself is refused as one that's over the tolerance is" {
  seconds = each(unreachable, u32(31))
  check_refused([("Dock", "Mill", 600), ("Dock", "Dock", seconds)], 2, :far_from_itself("Dock"))
  expect shrink([0, 600, 660, seconds], 2, 30) fails :far_from_itself(1)
  expect table_of([("Dock", "Mill", 600), ("Dock", "Dock", 30)]).time_by_code("Dock", "Dock") == 0
  expect Table.open(shrink([0, 600, 660, 30], 2, 30)).time(1, 1) == 0
}

test "a code has 1 to 255 bytes" {
  for code in ["", "Ö".repeat(128)] {
    check_refused([("A", "B", 600), ("A", code, 600)], 2, :bad_code)
    check_refused([(code, "A", 600)], 1, :bad_code)
    check_refused([(code, code, 31)], 1, :bad_code)
  }

  longest = "x".repeat(255)
  expect codes_in(table_of([("A", "B", 600), ("A", longest, 600)])) == ["A", "B", longest]
}

test "a caller who carries on after a refusal gets it again, and no file" {
  var rows = Rows.new(30)
  rows.add("A", "B", 600)
  for (end, seconds) in [("B", u32(601)), ("B", 600), ("C", 5), ("", 5)] {
    expect rows.add("A", end, seconds) fails BadRow { number: 2, fault: :differs("A", "B") }
  }

  expect rows.shrink() fails BadRow { number: 2, fault: :differs("A", "B") }
  expect rows.shrink_small() fails BadRow { number: 2, fault: :differs("A", "B") }
}

test "a copy of the rows can be shrunk, and more added afterward" {
  is_small = each(false, true)
  var rows = Rows.new(0)
  rows.add("A", "B", 600)
  first = Table.open(if is_small { (copy rows).shrink_small() } else { (copy rows).shrink() })
  rows.add("B", "C", 300)
  second = Table.open(if is_small { (copy rows).shrink_small() } else { (copy rows).shrink() })

  expect first.place_count() == 2 and second.place_count() == 3
  expect first.place_of("C") fails UnknownCode { code: "C" }
  expect second.time_by_code("A", "B") == 600 and second.time_by_code("B", "C") == 300
  expect second.time_by_code("A", "C") is none
  expect rows.add("A", "B", 601) fails BadRow { number: 3, fault: :differs("A", "B") }
}

test "the longest time is in reach at the largest limits, and an impossible journey never is" {
  longest: u32 = 4_294_967_294
  table = table_of([("A", "B", 0), ("A", "C", longest), ("A", "D", unreachable)], tolerance: 0)
  near = [CodedArrival { code: "A", seconds: 0 }, CodedArrival { code: "B", seconds: 0 }]
  for limit in [0, longest - 1, longest, longest + 1] {
    found = table.reachable_by_code("A", limit)
    expect found[..2] == near and found.size == if limit < longest { 2 } else { 3 }
    if limit >= longest {
      expect found[2] == CodedArrival { code: "C", seconds: longest }
    }

    expect table.reachable_by_code("B", limit) == near[1..]
  }
}

test "no rows give a file with codes and no places" {
  table = table_of([])
  expect table.has_codes() and table.place_count() == 0
  expect table.reachable_by_code("A", 0) fails UnknownCode { code: "A" }
}

test "a row that's unreachable still names its places" {
  table = table_of([("A", "B", unreachable)])
  expect codes_in(table) == ["A", "B"]
  expect table.time_by_code("A", "B") is none and table.time_by_code("B", "A") is none
}

test "a place that's near itself is zero seconds away" {
  table = table_of([("A", "A", 30)])
  expect table.place_count() == 1 and table.time_by_code("A", "A") == 0
}

test "a refused row explains itself" {
  expect "{BadRow { number: 2, fault: :bad_code }}"
    == "row 2 has a code that's empty or over 255 bytes"
  expect "{BadRow { number: 2, fault: :far_from_itself("B") }}"
    == `row 2 has a bad time from "B" to itself: a place's time to itself can't be impossible or `
      + "over the tolerance, and 0 will do"
  expect "{BadRow { number: 3, fault: :differs("A", "B") }}"
    == `row 3 differs from an earlier one on the time from "A" to "B"`
}

// Returns what a city is told of a place's time to itself, in a row or in a square table.
fn complaint_about(own_time: u32, tolerance: u32, is_row: Bool) -> Text? {
  if is_row {
    _ = file_of([("A", "A", own_time)], tolerance, false) catch refusal { return "{refusal}" }
  } else {
    _ = shrink([own_time], 1, tolerance) catch refusal { return "{refusal}" }
  }

  none
}

test "a refusal of a time to itself names its true cause, and a cure that works" (
  seconds: u32?,
  tolerance: u32,
  is_row: Bool,
) {
  own_time = seconds else unreachable
  complaint = complaint_about(own_time, tolerance, is_row) else return
  is_cured_by_tolerance = complaint_about(own_time, u32.max_value(), is_row) is none
  expect complaint.contains(if is_cured_by_tolerance { "over the tolerance" } else { "impossible" })
  expect complaint.contains("0 will do") and complaint_about(0, tolerance, is_row) is none
}

// This and `model_time` are the rules put plainly, as a search through all the rows.
fn model_refusal(rows: [Row], tolerance: u32) -> BadRow? {
  for i, (start, end, seconds) in rows {
    number = i + 1
    if [start.size, end.size].any(size => size == 0 or size > 255) {
      return BadRow { number, fault: :bad_code }
    }

    if start == end and (seconds == unreachable or seconds > tolerance) {
      return BadRow { number, fault: :far_from_itself(start) }
    }

    if rows[..i].any(row => row.0 == start and row.1 == end and row.2 != seconds) {
      return BadRow { number, fault: :differs(start, end) }
    }
  }

  none
}

fn model_time(rows: [Row], start: Str, end: Str) -> u32 {
  row = rows.first_where(one => one.0 == start and one.1 == end)
  row?.2 else if start == end { 0 } else { unreachable }
}

const odd_codes: List<Text> = [
  "a",
  "A",
  "a ",
  "aa",
  "a\u{0}",
  "0",
  "00",
  "é",
  "e\u{301}",
  "😀",
  "\u{FFFD}",
]

// Returns up to 150 rows among the codes, some of them repeats and few of them at fault.
fn drawn_rows(edit rng: random.Rng, codes: [Text], times: [u32], tolerance: u32) -> List<Row> {
  var rows = List<Row>()
  for _ in 0..rng.below(150) {
    (start, end) = (codes[rng.below(codes.size)], codes[rng.below(codes.size)])
    seconds = times[rng.below(times.size)]
    rows.push((start, end, seconds))
    if model_refusal(rows, tolerance) is not none and rng.below(60) != 0 { rows.pop() }
  }

  rows
}

test "any rows are refused or answered as a search through them says" (
  more_codes: List<Text>,
  more_times: List<u32>,
  tolerance: u32,
  is_small: Bool,
  seed: u16,
) {
  var rng = random.new(seed)
  times = more_times + [0, tolerance, unreachable - 1, unreachable]
  var rows = drawn_rows(edit rng, odd_codes + more_codes, times, tolerance)
  if model_refusal(rows, tolerance) is some(refusal) {
    expect file_of(rows, tolerance, is_small) fails BadRow {
      number: refusal.number,
      fault: refusal.fault,
    }

    return
  }

  bytes = file_of(rows, tolerance, is_small)
  table = Table.open(bytes)
  codes = Set.of(rows.flat_map(row => [row.0, row.1])).keys().sorted_by(code => copy code.bytes)
  expect codes_in(table) == codes

  square = codes.flat_map(start => codes.map(end => model_time(rows, start, end)))
  plain = if is_small {
    shrink_small(square, codes.size, tolerance)
  } else {
    shrink(square, codes.size, tolerance)
  }

  expect bytes.size <= plain.size + codes.sum(code => code.size + 4) + 100
  expect bytes.size <= file_of(rows, tolerance, is_small: false).size
  by_number = Table.open(plain)
  for from, start in codes {
    for to, end in codes {
      (answer, original) = (table.time_by_code(start, end), model_time(rows, start, end))
      expect answer == by_number.time(from, to) and answer == table.time(from, to)
      expect (answer is none) == (original == unreachable)
      if answer is some(seconds) { expect (Int(seconds) - original).abs() <= tolerance }
    }

    limit = times[rng.below(times.size)]
    expect table.reachable_by_code(start, limit).map(one => (table.place_of(one.code), one.seconds))
      == by_number.reachable_within(from, limit).map(one => (one.place, one.seconds))
  }

  rng.shuffle(edit rows)
  expect file_of(rows + rows, tolerance, is_small) == bytes
}
