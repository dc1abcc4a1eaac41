// Why a record that `write` packs has the digits that it was given.

part of digits

// Whether `pending` has just the bits that are in the byte at `at` so far.
spec fn FieldWriter.is_in_step(self, out: [u8]) -> Bool {
  @at >= 0
    and @pending >> (@at % 8) == 0
    and low_bits.word_matches(@pending, out, 8 * (@at / 8), 0, @at % 8)
}

spec fn FieldWriter.has_written(
  self,
  out: [u8],
  at: Int,
  shape: Shape,
  digits: Sheet,
  count: CellCount,
) -> Bool {
  @is_in_step(out)
    and @at == 8 * at + bits_for(shape, count)
    and has_digits(out, at, shape, digits, count)
}

type CellCount = Int where 0 <= it <= cells

spec fn bits_for(shape: Shape, count: CellCount) -> Int {
  claim result >= 0

  field_width(shape) * if is_fractional(shape) { count / 8 } else { count }
}

spec fn has_digits(bytes: [u8], at: Int, shape: Shape, digits: Sheet, count: CellCount) -> Bool {
  opaque

  every cell in 0..count {
    digit_at(bytes, at, shape, cell) == digits[cell % side][cell / side]
  }
}

spec fn have_same_bits(one: [u8], other: [u8], end: Int) -> Bool {
  opaque

  every i in 0..end { low_bits.bit_at(one, i) == low_bits.bit_at(other, i) }
}

// The first `count` digits of half a row, as a whole number.
spec fn number_of(digits: Sheet, first: Int, row: Member, base: Int, count: Int) -> Int {
  require 0 <= first <= 8, 0 <= count <= 8, base >= 0
  decreases count
  claim result >= 0

  if count == 0 { return 0 }
  number_of(digits, first, row, base, count - 1) * base + digits[first + count - 1][row]
}

// Whether a field gives the eight digits of a row from the column `first`.
spec fn is_half_for(field: Int, shape: Shape, digits: Sheet, first: Int, row: Member) -> Bool {
  opaque

  require 0 <= first <= 8
  claim if result { 0 <= field < 1 << field_width(shape) }

  0 <= field < 1 << field_width(shape) and every column in first..first + 8 {
    leading_digit(field * power_for(shape, column), 1 << field_width(shape), levels_in(shape))
      == digits[column][row]
  }
}

proof fn pairs_make_number(digits: Sheet, first: Int, row: Member, base: Int, high: Int, low: Int) {
  require 0 <= first <= 8, base >= 0
  require high
    == (digits[first][row] * base + digits[first + 1][row]) * base * base
      + digits[first + 2][row] * base
      + digits[first + 3][row]
  require low
    == (digits[first + 4][row] * base + digits[first + 5][row]) * base * base
      + digits[first + 6][row] * base
      + digits[first + 7][row]
  claim high * (base * base * base * base) + low == number_of(digits, first, row, base, 8)
}

// The levels to a power from 0 to 8.
spec fn levels_to(shape: Shape, exponent: Int) -> Int {
  opaque

  require 0 <= exponent <= 8

  if exponent < 8 { power_for(shape, exponent) } else { power_for(shape, 7) * levels_in(shape) }
}

proof fn powers_rise(shape: Shape, k: Int) {
  require is_fractional(shape), 0 <= k < 8
  claim levels_to(shape, 0) == 1
  claim levels_to(shape, k + 1) == levels_to(shape, k) * levels_in(shape)

  claim power_for(shape, k) == levels_to(shape, k)
    and power_for(shape, k + 8) == levels_to(shape, k)
}

// Whether `numerator / denominator` rounds down to `whole`.
spec fn has_whole_part(numerator: Int, denominator: Int, whole: Int) -> Bool {
  opaque

  whole * denominator <= numerator < (whole + 1) * denominator
}

spec fn stretched(shape: Shape, number: Int) -> Int {
  ((number * packings[shape].stretch + 0xFFFF_FFFF) >> 32) + number
}

// Rounding a fraction up to its field never carries into the last digit.
proof fn rounding_is_small(shape: Shape, number: Int) {
  require is_fractional(shape), 0 <= number < levels_to(shape, 8)
  claim has_whole_part(
    stretched(shape, number) * levels_to(shape, 8),
    1 << field_width(shape),
    number,
  )
}

proof fn last_digit_comes_off(numerator: Int, denominator: Int, base: Int, whole: Int, digit: Int) {
  require denominator > 0, whole >= 0, 0 <= digit < base
  require has_whole_part(numerator * base, denominator, whole * base + digit)
  claim has_whole_part(numerator, denominator, whole)
  claim leading_digit(numerator, denominator, base) == digit
}

proof fn number_fits(shape: Shape, digits: Sheet, first: Int, row: Member, count: Int) {
  require is_fractional(shape),
    0 <= first <= 8,
    0 <= count <= 8,
    are_below(digits, levels_in(shape))
  decreases count
  claim number_of(digits, first, row, levels_in(shape), count) < levels_to(shape, count)

  powers_rise(shape, max(count - 1, 0))
  if count > 0 { number_fits(shape, digits, first, row, count - 1) }
}

proof fn digits_come_off(
  field: Int,
  shape: Shape,
  digits: Sheet,
  first: Int,
  row: Member,
  count: Int,
) {
  spec base = levels_in(shape)
  spec denominator = 1 << field_width(shape)

  require is_fractional(shape), first == 0 or first == 8, 0 <= count <= 8, are_below(digits, base)
  require has_whole_part(
    field * levels_to(shape, count),
    denominator,
    number_of(digits, first, row, base, count),
  )
  decreases count

  claim 0 <= field < denominator
  claim every column in first..first + count {
    leading_digit(field * power_for(shape, column), denominator, base) == digits[column][row]
  }

  powers_rise(shape, max(count - 1, 0))
  if count > 0 {
    whole = number_of(digits, first, row, base, count - 1)
    last_digit_comes_off(
      field * levels_to(shape, count - 1),
      denominator,
      base,
      whole,
      digits[first + count - 1][row],
    )
    digits_come_off(field, shape, digits, first, row, count - 1)
  }
}

proof fn stretching_keeps_digits(
  shape: Shape,
  digits: Sheet,
  first: Int,
  row: Member,
  number: Int,
) {
  require is_fractional(shape), first == 0 or first == 8, are_below(digits, levels_in(shape))
  require number == number_of(digits, first, row, levels_in(shape), 8)
  claim is_half_for(stretched(shape, number), shape, digits, first, row)

  number_fits(shape, digits, first, row, 8)
  rounding_is_small(shape, number)
  digits_come_off(stretched(shape, number), shape, digits, first, row, 8)
}

proof fn digit_is_field(shape: Shape, column: Member) {
  require not is_fractional(shape)
  claim levels_in(shape) == 1 << field_width(shape) and power_for(shape, column) == 1
}

proof fn halves_join(left: u64, right: u64, width: Int) {
  require 0 <= width <= 32, left < 1 << width, right < 1 << width

  spec both = left | (right <<% width)
  claim right <<% width == right << width and both < 1 << (2 * width) by { cases width }
  claim both & low_bits.low_mask(width) == left
    and (both >> width) & low_bits.low_mask(width) == right
}

proof fn field_follows_pending(pending: u64, count: Int, field: u64, width: Int) {
  require 0 <= count < 8, pending >> count == 0, 0 <= width, count + width <= 64, field < 1 << width

  spec word = pending | (field <<% count)
  claim field <<% count == field << count
  claim count + width == 64 or word >> (count + width) == 0
  claim every k in 0..count { has_bit(word, k) == has_bit(pending, k) }
  claim every k in 0..width { has_bit(word, count + k) == has_bit(field, k) }
}

proof fn digits_are_kept(
  before: [u8],
  after: [u8],
  at: Int,
  shape: Shape,
  digits: Sheet,
  count: CellCount,
) {
  require at >= 0,
    count % 8 == 0 or not is_fractional(shape),
    has_digits(before, at, shape, digits, count)
  require have_same_bits(before, after, 8 * at + bits_for(shape, count))
  claim has_digits(after, at, shape, digits, count)

  prove every cell in 0..count {
    digit_at(after, at, shape, cell) == digit_at(before, at, shape, cell)
  }
}

proof fn row_is_written(
  before: [u8],
  after: [u8],
  at: Int,
  shape: Shape,
  digits: Sheet,
  row: Member,
  left: u64,
  right: u64,
) {
  spec width = field_width(shape)
  spec row_at = 8 * at + bits_for(shape, row * side)

  require at >= 0, is_fractional(shape), has_digits(before, at, shape, digits, row * side)
  require is_half_for(left, shape, digits, 0, row), is_half_for(right, shape, digits, 8, row)
  require have_same_bits(before, after, row_at)
  require low_bits.word_matches(left | (right <<% width), after, row_at, 0, 2 * width)

  claim has_digits(after, at, shape, digits, (row + 1) * side)

  digits_are_kept(before, after, at, shape, digits, row * side)
  row_fits(shape, row)
  halves_join(left, right, width)
  low_bits.field_is_number(left | (right <<% width), after, row_at, 0, width)
  low_bits.field_is_number(left | (right <<% width), after, row_at, width, width)
}

proof fn cell_is_written(
  before: [u8],
  after: [u8],
  at: Int,
  shape: Shape,
  digits: Sheet,
  cell: Cell,
) {
  spec digit = digits[cell % side][cell / side]
  spec cell_at = 8 * at + bits_for(shape, cell)

  require at >= 0, not is_fractional(shape), has_digits(before, at, shape, digits, cell)
  require digit < levels_in(shape), have_same_bits(before, after, cell_at)
  require low_bits.word_matches(digit, after, cell_at, 0, field_width(shape))

  claim has_digits(after, at, shape, digits, cell + 1)

  digits_are_kept(before, after, at, shape, digits, cell)
  digit_is_field(shape, cell % side)
  halves_join(digit, 0, field_width(shape))
  low_bits.field_is_number(digit, after, cell_at, 0, field_width(shape))
  last_digit_comes_off(digit, levels_in(shape), levels_in(shape), 0, digit)
  prove digit_at(after, at, shape, cell) == digit
}
