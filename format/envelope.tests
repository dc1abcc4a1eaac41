test "a checksum that's made in pieces is the CRC-64 of the whole" (body: List<u8>, size: u8) {
  expect checksum_of(body, Int(size) % 20 + 1) == crc.crc64(0, body)
}
