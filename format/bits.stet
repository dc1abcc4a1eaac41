// Numbers that are packed end to end, lowest bit first.

// A field can start at any bit of a byte, and still has to fit in one 64-bit load.
pub const max_width = 56

// How many bytes have to follow the last field, for that load.
pub const padding = 8

pub type Width = Int where 0 <= it <= max_width

// Returns the fewest bits that can hold every number from 0 to `largest`.
pub fn width_for(largest: Int) -> Width {
  require 0 <= largest < 1 << max_width

  u64(largest).bit_width()
}

pub proof fn product_fits(width: Int, factor: Int, most: Width) {
  require 0 <= width, 0 <= factor < 1 << max_width, width + width_for(factor) <= most
  claim (1 << width) * factor <= 1 << most

  prove factor < 1 << width_for(factor)
}

pub inline fn read(bytes: [u8], at: Int, width: Width) -> Int {
  proved require reaches(bytes, at)
  claim result == field_at(bytes, at, width)

  word = bytes.load_le64(at >> 3) >> (at & 7)
  Int(word & ((u64(1) << width) - 1))
}

// Whether the fields up to the bit `end` have their padding, and so can be read.
pub spec fn reaches(bytes: [u8], end: Int) -> Bool { 0 <= end <= (bytes.size - padding) * 8 }

pub spec fn field_at(bytes: [u8], at: Int, width: Width) -> Int {
  opaque

  claim 0 <= result < 1 << width

  if at < 0 or (at >> 3) + padding > bytes.size { return 0 }
  (bytes.load_le64(at >> 3) >> (at & 7)) & ((u64(1) << width) - 1)
}

pub type Writer { bytes: List<u8> = [], pending: u64 = 0, pending_bits: Int = 0 }
  where 0 <= pending_bits < 8
  claim @pending >> @pending_bits == 0

pub fn Writer.new() -> Writer { Writer {} }

// Returns the number of bits written so far.
pub fn Writer.size(self) -> Int { @bytes.size * 8 + @pending_bits }

pub fn Writer.put(edit self, value: Int, width: Width) {
  require 0 <= value < 1 << width
  claim @size() == (old self).size() + width

  @pending |= u64(value) << @pending_bits
  @pending_bits += width
  while @pending_bits >= 8 {
    @bytes.push(u8.wrap(@pending))
    @pending >>= 8
    @pending_bits -= 8
  }
}

// Makes room for that many more bits, with none to spare.
pub fn Writer.reserve_exact(edit self, size: Size) {
  claim @size() == (old self).size()

  @bytes.reserve_exact((@pending_bits + size).ceil_div(8))
}

pub fn Writer.append(edit self, other: Writer) {
  claim @size() == (old self).size() + other.size()

  for byte in other.bytes { @put(Int(byte), 8) }

  @put(Int(other.pending), other.pending_bits)
}

// Returns what was written, with zeros to fill the last byte.
pub fn Writer.finish(take self) -> List<u8> {
  claim result.size == (old self).size().ceil_div(8)

  if @pending_bits > 0 { @put(0, 8 - @pending_bits) }
  take @bytes
}
