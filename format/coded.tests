import crc

const two_places: [u8] = embed "v2/samples/two_places.hubt"

// Apps keep old files, so this is put together by hand from the description of the format.
fn by_hand(codes: [u8]) -> List<u8> {
  var bytes = concat(["HUBT", [3], codes, two_places[..two_places.size - 8]])
  bytes.put_le64(crc.crc64(0, bytes))
  bytes
}

test "a file of version 3 is read and written as the format says" {
  bytes = by_hand([1, 'Z', 3, 0xC3, 0x96, 's', 0])
  contents = open(bytes)
  expect contents.codes.keys() == ["Z", "Ös"] and contents.times == two_places
  expect write(["Z", "Ös"], two_places) == bytes
}

test "any codes come back whole" (texts: List<Text>) {
  var codes = (texts + ["x".repeat(255), "\u{0}"]).filter(text => is_code(text)).sorted()
  codes.dedup()
  contents = open(write(codes, two_places))
  expect contents.codes.keys() == codes and contents.times == two_places
}

test "codes that are repeated or out of order are refused" {
  expect open(write(["a", "a"], two_places)) fails :damaged
  expect open(write(["a", "Z"], two_places)) fails :damaged
  expect open(write(["ab", "a"], two_places)) fails :damaged
  expect open(write(["a", "b", "a"], two_places)) fails :damaged
}

test "a code that isn't UTF-8, or runs past the end, is refused" {
  expect open(by_hand([1, 'Z', 1, 0xC3, 0])) fails :damaged
  expect open(by_hand([1, 0xC3, 1, 0x96, 0])) fails :damaged
  expect open(by_hand([1, 'Z', 255, 'a', 0])) fails :damaged
  expect open(envelope.with_checksum(concat(["HUBT", [3, 1, 'Z']]))) fails :damaged
}

test "the checksum ties the codes to their own times" {
  var other = copy two_places[..two_places.size - checksum_size]
  other[9] ^= 1
  ours = write(["a", "b"], two_places)
  theirs = write(["a", "b"], envelope.with_checksum(other))
  body_size = ours.size - checksum_size
  expect open(concat([theirs[..body_size], ours[body_size..]])) fails :damaged
}
