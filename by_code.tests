import ./format/forging { resealed }
import ./helpers { town_square }

fn town_times() -> List<u8> {
  each(shrink(town_square, 3, 30), shrink_small(town_square, 3, 30))
}

fn town_file() -> List<u8> { coded.write(["Dock", "Mill", "Zoo"], town_times()) }

test "each place has its code, and each code its place" {
  table = Table.open(town_file())
  expect table.has_codes() and table.place_count() == 3 and table.tolerance() == 30
  for place, code in ["Dock", "Mill", "Zoo"] {
    expect table.code_of(place) == code and table.place_of(code) == place
  }
}

test "journeys and the places in reach are asked for by code" {
  table = Table.open(town_file())
  expect table.time_by_code("Dock", "Mill") is some(seconds) and 570 <= seconds <= 630
  expect table.time_by_code("Zoo", "Dock") is none and table.time_by_code("Zoo", "Zoo") == 0
  expect table.reachable_by_code("Dock", 3600).map(one => one.code) == ["Dock", "Mill"]
  expect table.reachable_by_code("Mill", 3600).map(one => one.code) == ["Dock", "Mill", "Zoo"]
  for arrival in table.reachable_by_code("Mill", 3600) {
    expect table.time_by_code("Mill", arrival.code) == arrival.seconds
  }
}

test "an unknown code is named, and the start if both are" {
  table = Table.open(town_file())
  for code in ["Moon", "dock", "Dock ", "Doc", "", "Dock".repeat(100)] {
    expect table.place_of(code) fails UnknownCode { code }
  }

  expect table.time_by_code("Dock", "Moon") fails UnknownCode { code: "Moon" }
  expect table.time_by_code("Moon", each("Dock", "Moon", "Mars")) fails UnknownCode { code: "Moon" }
  expect table.reachable_by_code("Moon", 3600) fails UnknownCode { code: "Moon" }
  expect "{UnknownCode { code: "Dock " }}" == `no place has the code "Dock "`
}

const v1_two_places: [u8] = embed "format/v1/samples/two_places.hubt"
const v2_two_places: [u8] = embed "format/v2/samples/two_places.hubt"

test "a file from a square table has no codes, and nor do old files" {
  times: List<u32> = [0, 100, 100, 0]
  made = [shrink(times, 2, 30), shrink_small(times, 2, 30)]
  for bytes in [made[0], made[1], copy v1_two_places, copy v2_two_places] {
    table = Table.open(bytes)
    expect not table.has_codes() and table.code_of(0) is none
    expect table.place_of("0") fails UnknownCode { code: "0" }
    expect table.time_by_code("0", "1") fails UnknownCode { code: "0" }
    expect table.reachable_by_code("0", 3600) fails UnknownCode { code: "0" }
  }
}

test "a file with codes is refused with any bit flipped, or cut short anywhere" {
  bytes = town_file()
  for bit in 0..bytes.size * 8 {
    var changed = bytes
    changed[bit / 8] ^= u8(1) << (bit % 8)
    expect Table.open(changed) fails _
  }

  for size in 0..bytes.size { expect Table.open(copy bytes[..size]) fails _ }
  for size in 0..bytes.size - 8 {
    expect Table.open(envelope.with_checksum(copy bytes[..size])) fails _
  }
}

test "a file that's forged so that two places have one code is refused" {
  expect Table.open(resealed(town_file().replace("Mill", "Dock"))) fails :damaged
}

test "a file is refused unless it has one code for each place, and one table of times" {
  times = town_times()
  expect Table.open(coded.write([], times)) fails :damaged
  expect Table.open(coded.write(["Dock", "Mill"], times)) fails :damaged
  expect Table.open(coded.write(["Dock", "Mill", "Zoo", "Zulu"], times)) fails :damaged
  expect Table.open(
    coded.write(["a", "b", "c"], coded.write(["a", "b", "c"], times))
  ) fails :damaged
}

test "in a forged file that opens, each code still finds its own place" {
  bytes = town_file()
  for bit in 0..(bytes.size - 8) * 8 {
    var changed = copy bytes
    changed[bit / 8] ^= u8(1) << (bit % 8)
    table = Table.open(resealed(changed)) catch _ { continue }
    for place in 0..table.place_count() {
      code = table.code_of(place) else panic("a place has no code")
      expect table.place_of(code) == place and table.time_by_code(code, code) == 0
      expect table.reachable_by_code(code, 3600).size == table.reachable_within(place, 3600).size
    }
  }
}

// Earlier packages gave every file to one of these two readers.
test "the readers of earlier versions refuse a file with codes as an unknown version" {
  bytes = town_file()
  expect v2.open(bytes) fails :unknown_version(3)
  expect v1.open(bytes) fails :unknown_version(3)
}
