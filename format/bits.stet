// Numbers that are packed end to end, lowest bit first.

// A field can start at any bit of a byte, and still has to fit in one 64-bit load.
pub const max_width = 56

// How many bytes have to follow the last field, for that load.
pub const padding = 8

pub type Width = Int where 0 <= it <= max_width

// Returns the fewest bits that can hold every number from 0 to `largest`.
pub fn width_for(largest: Int) -> Width { u64(largest).bit_width() }

pub inline fn read(bytes: [u8], at: Int, width: Width) -> Int {
  claim 0 <= result < 1 << width

  word = bytes.load_le64(at >> 3) >> (at & 7)
  Int(word & ((u64(1) << width) - 1))
}

pub type Writer { bytes: List<u8> = [], pending: u64 = 0, pending_bits: Int = 0 }

pub fn Writer.new() -> Writer { Writer {} }

// Returns the number of bits written so far.
pub fn Writer.size(self) -> Int { @bytes.size * 8 + @pending_bits }

pub fn Writer.put(edit self, value: Int, width: Width) {
  require 0 <= value < 1 << width

  @pending |= u64(value) << @pending_bits
  @pending_bits += width
  while @pending_bits >= 8 {
    @bytes.push(u8.wrap(@pending))
    @pending >>= 8
    @pending_bits -= 8
  }
}

// Returns what was written, with zeros to fill the last byte.
pub fn Writer.finish(take self) -> List<u8> {
  if @pending_bits > 0 { @put(0, 8 - @pending_bits) }
  take @bytes
}
