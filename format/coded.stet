// A file with codes, which is version 3. It holds a file of version 1 or 2, and a code for each of
// that file's places. Inside the envelope (envelope.stet), these are packed by bytes:
//
//   codes     for each place in turn, the size of its code (1 byte) and then its UTF-8. Each code
//             comes after the last in the order of their bytes, and a size of 0 ends them
//   times     the other file, without its checksum
//
// That checksum has to be left out. A CRC is the same for any two files of one size that end with
// their own, so with it, ours wouldn't notice the codes being joined to another table's times.

must not panic

import ./envelope { Unreadable, checksum_size }

pub const version = 3

pub fn is_code(text: Str) -> Bool { 1 <= text.size <= 255 }

// The codes are in the order of their places, and the times are a whole file.
pub data Contents { codes: Set<Text>, times: List<u8> }

pub fn write(codes: [Text], times: [u8]) -> List<u8> {
  require codes.all(code => is_code(code)), times.size >= checksum_size

  var bytes = envelope.start(version).finish()
  for code in codes {
    bytes.push(u8(code.size))
    bytes.extend(code)
  }

  bytes.push(0)
  bytes.reserve_exact(times.size)
  bytes.extend(times[..times.size - checksum_size])
  envelope.with_checksum(bytes)
}

// Checks the codes, and leaves the times to their own version's reader.
pub fn open(take bytes: List<u8>) -> Contents fails Unreadable {
  claim if succeeds { envelope.is_sealed(old bytes, version) }
  claim never panics
  claim terminates

  input = envelope.open(bytes, version)
  var at = input.at / 8, codes = Set<Text>()
  bytes.truncate(input.end / 8)
  loop {
    size = bytes.get(at) else fail :damaged
    at += 1
    if size == 0 { break }
    code = bytes.slice(at, at + size)?.utf8() else fail :damaged
    if not codes.is_empty() and code <= codes.key_at(codes.size - 1) { fail :damaged }
    codes.add(code)
    at += size
  }

  bytes.remove_range(0, at)
  Contents { codes, times: envelope.with_checksum(bytes) }
}
