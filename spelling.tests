import random
import ./helpers { Row, each_file_of, town_rows }
import ./hubtimes { Table, UnknownCode, shrink, shrink_small, unreachable }

fn in_reach(table: Table, start: Str, limit: u32) -> List<(Text, u32)> {
  table.reachable_by_code(start, limit).map(one => (copy one.code, one.seconds))
}

fn check_unknown(table: Table, codes: [Text]) {
  for code in codes {
    expect table.place_of(code) fails UnknownCode { code }
    expect table.time_by_code(code, code) fails UnknownCode { code }
    expect table.reachable_by_code(code, 3600) fails UnknownCode { code }
  }
}

const numbered: List<Row> = [
  ("01001", "01002", 300),
  ("01002", "7", 450),
  ("7", "000", 90),
  ("0A1", "7", 20),
]

test "case, and spaces and tabs at either end, are forgiven" {
  table = Table.open_forgiving(each_file_of(town_rows, 30))
  for code in ["Dock", "dock", "  DOCK", "dOcK\t", "dOcK" + " ".repeat(300)] {
    expect table.place_of(code) == 0
  }

  expect table.time_by_code("dock", " MILL ") == table.time_by_code("Dock", "Mill")
  expect table.time_by_code("dock", " MILL ") is some(seconds) and 570 <= seconds <= 630
  expect table.time_by_code("zoo", "dock") is none and table.time_by_code("zoo", "ZOO ") == 0
  expect in_reach(table, "mill", 3600).map(one => one.0) == ["Dock", "Mill", "Zoo"]
}

test "nothing else is forgiven, and an unknown code is named as it was typed" {
  table = Table.open_forgiving(each_file_of(town_rows, 30))
  check_unknown(table, ["Doc", "Do ck", "0Dock", "", "   ", "Dock\n", "Dock\r", "Dock\u{A0}"])
  expect table.time_by_code("dock", " moon ") fails UnknownCode { code: " moon " }
  expect table.time_by_code("MOON", "mars") fails UnknownCode { code: "MOON" }
  expect table.reachable_by_code("MOON", 3600) fails UnknownCode { code: "MOON" }
}

test "leading zeros are forgiven in a code that's just digits" {
  table = Table.open_forgiving(each_file_of(numbered, 0))
  expect table.time_by_code("1001", " 0001002") == 300 and table.time_by_code("1002", "007") == 450
  expect table.time_by_code("7", "0") == 90 and table.time_by_code("0a1", "7") == 20
  expect table.time_by_code("0".repeat(300) + "7", "0".repeat(300)) == 90
  expect in_reach(table, "1001", 300) == [("01001", 0), ("01002", 300)]
  check_unknown(table, ["A1", "10010", "+7", "7.0", "", " ", "0 7", "00A1"])
}

test "the city's spelling is forgiven too, but not the case of other letters" {
  table = Table.open_forgiving(each_file_of([("Old Town ", "Öst", 500)], 0))
  expect table.time_by_code("old town", "ÖST") == 500
  expect in_reach(table, "OLD TOWN", 500) == [("Old Town ", 0), ("Öst", 500)]
  expect table.code_of(0) == "Old Town "
  check_unknown(table, ["öst", "oldtown", "old  town", "old\ttown"])
}

test "without the choice codes are exact, even while the same bytes are open with it" {
  code = each("dock", "Dock ", "1001")
  bytes = if code == "1001" { each_file_of(numbered, 0) } else { each_file_of(town_rows, 30) }
  (exact, forgiving) = (Table.open(bytes), Table.open_forgiving(bytes))
  expect forgiving.place_of(code) succeeds
  check_unknown(exact, [code])
}

test "a file from a square table opens with the choice, and has no codes" {
  times: List<u32> = [0, 100, unreachable, 0]
  bytes = each(shrink(times, 2, 30), shrink_small(times, 2, 30))
  (exact, forgiving) = (Table.open(bytes), Table.open_forgiving(bytes))
  expect not forgiving.has_codes() and forgiving.code_of(0) is none
  check_unknown(forgiving, ["0", ""])
  for start in 0..2 {
    for end in 0..2 { expect forgiving.time(start, end) == exact.time(start, end) }
    expect forgiving.reachable_within(start, 3600) == exact.reachable_within(start, 3600)
  }
}

test "a damaged file is refused with the choice too" {
  bytes = each_file_of(town_rows, 30)
  expect Table.open_forgiving(bytes.replace("Mill", "mill")) fails :damaged
  expect Table.open_forgiving(copy bytes[..bytes.size - 1]) fails :damaged
}

test "a city's codes that are alike keep their own places, and another spelling is no guess" {
  rows: List<Row> = [
    ("Dock", "Mill", 100),
    ("dock", "Mill", 200),
    ("Dock ", "Mill", 300),
    ("01", "Mill", 400),
    ("1", "Mill", 500),
  ]

  table = Table.open_forgiving(each_file_of(rows, 0))
  for (start, _, seconds) in rows {
    expect table.time_by_code(start, "MILL") == seconds
    expect in_reach(table, start, 0) == [(start, 0)]
  }

  check_unknown(table, ["DOCK", " Dock", "dock ", "001", "1 "])
}

test "a city's code that's all spaces is like the empty code, and not like 0" {
  table = Table.open_forgiving(each_file_of([("  ", "00", 60)], 0))
  expect table.time_by_code(each("", " ", "\t"), "0") == 60
}

// This is the rule put plainly: it pads numbers with zeros, where the code takes them off.
fn model_is_alike(one: Str, other: Str) -> Bool {
  (left, right) = (model_trimmed(one), model_trimmed(other))
  if [left, right].all(code => not code.is_empty() and code.bytes.all(byte => byte is '0'..='9')) {
    return left.pad_start(right.size, '0') == right.pad_start(left.size, '0')
  }

  left.equals_no_case_ascii(right)
}

fn model_trimmed(code: Str) -> Str {
  var rest = code
  while rest.starts_with(" ") or rest.starts_with("\t") { rest = rest[1..] }
  while rest.ends_with(" ") or rest.ends_with("\t") { rest = rest[..rest.size - 1] }
  rest
}

fn model_place(codes: [Text], typed: Str) -> Size? {
  if codes.find(typed) is some(place) { return place }
  if codes.count(code => model_is_alike(code, typed)) != 1 { return none }
  codes.find_where(code => model_is_alike(code, typed))
}

// The signs are the bytes on either side of the letters and the digits.
const pieces: List<Text> = [
  "0",
  "0",
  "0",
  "9",
  " ",
  " ",
  "\t",
  "a",
  "A",
  "z",
  "Z",
  "Ö",
  "ö",
  "\n",
  "@",
  "`",
  "[",
  "\{",
  "/",
  ":",
]

fn drawn_code(edit rng: random.Rng, size: Int) -> Text {
  List.filled_by(size, _ => pieces[rng.below(pieces.size)]).join("")
}

test "any typed code finds what a search through the city's codes finds" (
  more_codes: List<Text>,
  seed: u16,
) {
  var rng = random.new(seed)
  drawn = List.filled_by(1 + rng.below(60), _ => drawn_code(edit rng, 1 + rng.below(3)))
  codes = Set.of(drawn + more_codes.filter(code => 1 <= code.size <= 255)).keys().sorted()
  rows = List.filled_by(codes.size, place => (codes[place], codes[0], u32(place)))
  bytes = each_file_of(rows, 0)
  (exact, forgiving) = (Table.open(bytes), Table.open_forgiving(bytes))
  for typed in codes + List.filled_by(200, _ => drawn_code(edit rng, rng.below(5))) {
    if not codes.has(typed) { check_unknown(exact, [typed]) }
    place = model_place(codes, typed) else {
      check_unknown(forgiving, [typed])
      continue
    }

    expect forgiving.place_of(typed) == place
    expect forgiving.time_by_code(typed, codes[0]) == u32(place)
    expect forgiving.time_by_code(codes[0], typed) == exact.time_by_code(codes[0], codes[place])
    expect in_reach(forgiving, typed, 30) == in_reach(exact, codes[place], 30)
  }
}
