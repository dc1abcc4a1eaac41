// Why the quick ways of reading a digit give `digit_at`.

part of digits

spec fn Slot.is_for(self, shape: Shape, cell: Cell) -> Bool {
  opaque

  (width, offset) = (field_width(shape), field_start(shape, cell) % 8)
  offset + width <= 32
    and @byte == field_start(shape, cell) / 8
    and @mask == ((1 << width) - 1) << offset
    and @multiplier == u32.wrap(Int(power_for(shape, cell % side)) << (32 - width - offset))
}

proof fn row_fits(shape: Shape, row: Member) {
  require is_fractional(shape)

  spec start = row * 2 * field_width(shape)
  claim 0 <= start <= 8 * bytes_in(shape) and start % 8 + 2 * field_width(shape) <= 64
  claim every k in 0..side {
    field_start(shape, row * side + k) == if k < 8 { start } else { start + field_width(shape) }
  }
}

// A fraction has the same digits when both its parts are scaled up to fill 32 bits.
proof fn scaling_keeps_digit(numerator: Int, width: Int, base: Int) {
  require numerator >= 0, 0 <= width <= 32, base > 0
  claim (numerator << (32 - width)) % (1 << 32) * base / (1 << 32)
    == leading_digit(numerator, 1 << width, base)

  (whole, scale) = (1 << width, 1 << (32 - width))
  scaled_division(numerator, whole, scale)
  scaled_division(numerator % whole * base, whole, scale)
}

proof fn scaled_division(number: Int, divisor: Int, scale: Int) {
  require number >= 0, divisor > 0, scale > 0
  claim number * scale / (divisor * scale) == number / divisor
  claim number * scale % (divisor * scale) == number % divisor * scale
}

proof fn mask_keeps_field(word: u64, offset: Int, width: Int) {
  require 0 <= offset < 8, 0 <= width, offset + width <= 32
  claim u32.wrap(word) & u32.wrap(((1 << width) - 1) << offset)
    == ((word >> offset) & low_bits.low_mask(width)) << offset
}

proof fn wrapped_product(a: u32, b: Int) {
  require b >= 0
  claim a *% u32.wrap(b) == a * b % (1 << 32)
}

proof fn shifts_add_up(a: Int, b: Int, m: Int, n: Int) {
  require 0 <= m < 8, 0 <= n <= 32
  claim (a << m) * (b << n) == (a * b) << (m + n)
}

proof fn slot_finds_digit(bytes: [u8], at: Int, shape: Shape, cell: Cell, slot: Slot) {
  require has_record(bytes, at, shape), slot.is_for(shape, cell)
  claim at + slot.byte + 8 <= bytes.size
  claim (((bytes.load_le32(at + slot.byte) & slot.mask) *% slot.multiplier) * levels_in(shape))
      >> 32
    == digit_at(bytes, at, shape, cell)

  (start, width, power) =
    (field_start(shape, cell), field_width(shape), Int(power_for(shape, cell % side)))
  (byte, offset) = (at + start / 8, start % 8)
  prove slot.byte == start / 8
  field = low_bits.number_at(bytes, 8 * at + start, width)
  low_bits.field_is_number(bytes.load_le64(byte), bytes, 8 * byte, offset, width)
  mask_keeps_field(bytes.load_le64(byte), offset, width)
  prove bytes.load_le32(byte) == u32.wrap(bytes.load_le64(byte))
  prove slot.mask == u32.wrap(((1 << width) - 1) << offset)
  masked = bytes.load_le32(byte) & slot.mask
  prove masked == field << offset
  wrapped_product(masked, power << (32 - width - offset))
  shifts_add_up(field, power, offset, 32 - width - offset)
  prove masked *% slot.multiplier == ((field * power) << (32 - width)) % (1 << 32)
  scaling_keeps_digit(field * power, width, levels_in(shape))
}

proof fn shift_keeps_field(word: u64, width: Int) {
  require 0 <= width <= 32
  claim u32.wrap(word <<% (32 - width)) == (word & low_bits.low_mask(width)) << (32 - width)
}

proof fn row_has_fields(bytes: [u8], at: Int, start: Int, width: Int) {
  require 0 <= at,
    0 <= start,
    0 <= width <= 32,
    start % 8 + 2 * width <= 64,
    at + start / 8 + 8 <= bytes.size

  spec both = bytes.load_le64(at + start / 8) >> (start % 8)
  claim u32.wrap(both <<% (32 - width))
    == low_bits.number_at(bytes, 8 * at + start, width) << (32 - width)
  claim u32.wrap((both >> width) <<% (32 - width))
    == low_bits.number_at(bytes, 8 * at + start + width, width) << (32 - width)

  low_bits.shifted_load_matches(bytes, 8 * at + start)
  low_bits.field_is_number(both, bytes, 8 * at + start, 0, width)
  low_bits.field_is_number(both, bytes, 8 * at + start, width, width)
  shift_keeps_field(both, width)
  shift_keeps_field(both >> width, width)
}

proof fn half_has_digit(bytes: [u8], at: Int, shape: Shape, cell: Cell, half: u32) {
  spec width = field_width(shape)
  spec field = low_bits.number_at(bytes, 8 * at + field_start(shape, cell), width)
  spec fraction = half *% power_for(shape, cell % side)

  require is_fractional(shape), half == field << (32 - width)

  claim ((fraction >> 4) * levels_in(shape)) >> 28 == digit_at(bytes, at, shape, cell)

  numerator = field * power_for(shape, cell % side)
  scaling_keeps_digit(numerator, width, levels_in(shape))
  last_bits_are_spare(numerator, width, levels_in(shape))
}

proof fn last_bits_are_spare(numerator: Int, width: Int, base: Int) {
  require numerator >= 0, 0 <= width <= 32, base > 0, width <= 28 or base == 16

  spec fraction = (numerator << (32 - width)) % (1 << 32)
  claim fraction / 16 * base / (1 << 28) == fraction * base / (1 << 32)

  if width <= 28 { prove fraction % 16 == 0 }
}
