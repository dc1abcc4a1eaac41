// What every version of the file has in common. It starts with "HUBT" and a byte for the version,
// and ends with the CRC-64 of all the bytes before that. Versions 1 and 2 have an order of places.

import crc
import parallel
import ./bits { Width, Writer }

const magic = "HUBT"
pub const checksum_size = 8

pub type Unreadable = wrong_format | unknown_version(u8) | damaged

Unreadable is Shown {
  fn text(self) -> Text {
    match self {
      :wrong_format => "this isn't a shrunken table of travel times"
      :unknown_version(number) => "the table has format {number}, and only 1 to 3 can be read"
      :damaged => "the table is damaged or incomplete"
    }
  }
}

pub fn start(version: u8) -> Writer {
  var out = Writer.new()
  for byte in magic.bytes { out.put(Int(byte), 8) }
  out.put(Int(version), 8)
  out
}

// The checksum also serves as the padding that a load at the end of the body needs.
pub fn with_checksum(take body: List<u8>) -> List<u8> {
  body.put_le64(checksum_of(body))
  body
}

const crc_64 = crc.Crc64.of(0xC96C_5795_D787_0F42)

// It takes several cores to read a large file as fast as memory can supply it.
fn checksum_of(body: [u8], piece_size: Int = 1 << 20) -> u64 {
  require piece_size > 0
  claim never panics
  claim terminates

  if body.size <= piece_size { return crc.crc64(0, body) }

  pieces = body.chunks(piece_size).list()
  var checksum = u64(0)
  for i, part in parallel.map(pieces, piece => crc.crc64(0, piece)) {
    checksum = crc_64.combine(checksum, part, pieces[i].size)
  }

  checksum
}

pub fn version_of(bytes: [u8]) -> u8 fails Unreadable {
  if not bytes.starts_with(magic) { fail :wrong_format }
  bytes.get(magic.size) else fail :damaged
}

// Checks the version and the checksum, and returns a reader for what lies between them.
pub fn open(bytes: [u8], version: u8) -> Input fails Unreadable {
  claim succeeds == is_sealed(bytes, version)
  claim if succeeds { result.end == (bytes.size - checksum_size) * 8 }
  claim never panics

  found_version = version_of(bytes)
  if found_version != version { fail :unknown_version(found_version) }

  body_size = bytes.size - checksum_size
  checksum = bytes.le64(body_size) else fail :damaged
  if checksum != checksum_of(bytes[..body_size]) { fail :damaged }
  Input { bytes, at: (magic.size + 1) * 8, end: body_size * 8 }
}

pub spec fn is_sealed(bytes: [u8], version: u8) -> Bool {
  body_size = bytes.size - checksum_size
  body_size >= 0
    and bytes.starts_with(magic)
    and bytes[magic.size] == version
    and bytes.load_le64(body_size) == checksum_of(bytes[..body_size])
}

pub fn place_width(place_count: Size) -> Width { bits.width_for(max(place_count - 1, 1)) }

// Reads fields in order, up to the bit `end`.
pub type Input { bytes: [u8], pub readonly at: Int, pub readonly end: Int }
  claim 0 <= @at and 0 <= @end and @end == (@bytes.size - checksum_size) * 8

// Passes over some fields, and returns where they start.
pub fn Input.skip(edit self, count: Int, width: Int) -> Int fails Unreadable {
  require count >= 0, width >= 0
  claim @end == old @end
  claim if succeeds {
    result == old @at and @at == result + count * width and @at <= @end
  }

  claim never panics

  if i128(count) * width > @end - @at { fail :damaged }
  replace(edit @at, @at + count * width)
}

pub fn Input.next(edit self, width: Width) -> Int fails Unreadable {
  claim @end == old @end
  claim if succeeds { 0 <= result < 1 << width and @at <= @end }
  claim never panics

  at = @skip(1, width)
  bits.read(@bytes, at, width)
}

pub fn Input.next_within(edit self, width: Width, least: Int, most: Int) -> Int fails Unreadable {
  number = @next(width)
  if number < least or number > most { fail :damaged }
  number
}

// Returns the place at each position, and the position of each place.
pub fn Input.next_order(edit self, place_count: Int) -> (List<u32>, List<u32>) fails Unreadable {
  require 0 <= place_count < 1 << 32
  claim @end == old @end
  claim if succeeds {
    @at <= @end
      and result.0.size == place_count
      and result.1.size == place_count
      and are_inverse(result.0, result.1)
  }

  claim never panics

  width = place_width(place_count)
  order_at = @skip(place_count, width)
  unseen = u32(place_count)
  var order = List.filled(place_count, u32(0)), positions = List.filled(place_count, unseen)
  for position in 0..place_count {
    invariant every done in 0..position {
      order[done] < place_count and positions[order[done]] == done
    }

    invariant every place, seen in positions {
      seen == unseen or (seen < position and order[seen] == place)
    }

    invariant positions.count(seen => seen == unseen) == place_count - position

    place = bits.read(@bytes, order_at + position * width, width)
    if positions.get(place) != unseen { fail :damaged }
    positions[place] = u32(position)
    order[position] = u32(place)
  }

  (order, positions)
}

pub spec fn are_inverse(order: [u32], positions: [u32]) -> Bool {
  opaque

  (every position, place in order { place < positions.size and positions[place] == position })
    and every place, position in positions { position < order.size and order[position] == place }
}

pub spec fn has_every_place(order: [u32], place_count: Int) -> Bool {
  opaque

  every place in 0..place_count {
    0 <= position_in(order, place) < order.size and order[position_in(order, place)] == place
  }
}

pub spec fn position_in(order: [u32], place: Int) -> Int {
  opaque

  claim if any other in order { other == place } {
    0 <= result < order.size and order[result] == place
  }

  order.find_where(other => other == place) else -1
}

pub fn Input.next_places(edit self, count: Int, place_count: Int) -> List<Size> fails Unreadable {
  require count >= 0, 0 <= place_count < 1 << 32, count < 256
  claim @end == old @end
  claim if succeeds and old @at <= @end { @at <= @end }
  claim never panics

  List.filled_by(count, _ => Size(@next_within(place_width(place_count), 0, place_count - 1)))
}
