// A tile's record: one small number, a digit, for each of its 256 journeys, row by row.
//
// A record's shape says how many levels its digits have. Shape 0 has one level, and takes no room.
//
// With up to 16 levels, each half of a row is one field. Its eight digits are those of a fraction
// in that base, first digit first, which is rounded up to the bits of the field. So five levels
// take 2.4 bits a journey and not 3, and any digit comes out by multiplying, with no division.
//
// With more levels, which are then a power of two, each digit is a field. Fields are packed lowest
// bit first.

part proofs/reading, proofs/writing

import cursor/low_bits

pub const side = 16
pub const cells = side * side

pub type Member = Int where 0 <= it < side
pub type Cell = Int where 0 <= it < cells

// A number for each journey of a tile, column by column.
pub type Sheet = [[u32; side]; side]

// Ten levels are left out, since their fields wouldn't all fit in a 32-bit load.
const fraction_levels: [Int; 11] = [1, 2, 3, 4, 5, 6, 7, 8, 9, 11, 16]

// The shapes after those have digits of this many bits, and then of one more each.
const least_digit_width = 5

pub const shape_count = 31

pub type Shape = Int where 0 <= it < shape_count

pub const max_levels = 1 << 24

data Packing {
  levels: u32,
  // The bits that eight digits take.
  half_width: u8,
  // The levels to the power of each column's place in its half.
  powers: [u32; side],
  // A half's field is its digits as a whole number, plus this many 2^32nds of that.
  stretch: u32,
}

fn packing_of(shape: Shape) -> Packing? {
  if shape >= fraction_levels.size {
    width = shape - fraction_levels.size + least_digit_width
    return Packing { levels: 1 << width, half_width: u8(8 * width), powers: [1; side], stretch: 0 }
  }

  levels = fraction_levels[shape]
  field_count = try levels.checked_pow(8)
  width = (field_count - 1).bit_width()
  var powers = [u32(0); side]
  for column, edit power in powers { power = u32(try levels.checked_pow(column % 8)) }

  // Rounding this up adds under a twentieth to a field, and each shape has a fifth to spare.
  stretch = u32(((i128(1) << (width + 32)) - 1) / field_count + 1 - (1 << 32))
  Packing { levels: u32(levels), half_width: u8(width), powers, stretch }
}

const packings: List<Packing> =
  List.filled_by(shape_count, shape => packing_of(shape) else panic("a shape has too many levels"))

// How to get one digit: load 32 bits at `byte`, and mask them. Multiplying then brings the digit to
// the front of a 32-bit fraction.
data Slot { byte: u32, mask: u32, multiplier: u32 }

fn slot_for(shape: Shape, cell: Cell) -> Slot {
  claim result.is_for(shape, cell)

  packing = packings[shape]
  width = Int(packing.half_width) / if is_fractional(shape) { 1 } else { 8 }
  at = width * if is_fractional(shape) { cell / 8 } else { cell }
  Slot {
    byte: u32(at / 8),
    mask: u32(((1 << width) - 1) << (at % 8)),
    multiplier: u32.wrap(Int(packing.powers[cell % side]) << (32 - width - at % 8)),
  }
}

const slot_count = shape_count * cells

// A proof knows a large constant only by its type.
type Slots { all: [Slot; slot_count] }
  claim every i in 0..slot_count { @all[i].is_for(i / cells, i % cells) }

fn all_slots() -> Slots {
  var all = [slot_for(0, 0); slot_count]
  for i in 0..slot_count { all[i] = slot_for(i / cells, i % cells) }

  Slots { all }
}

const slots = all_slots()

type FirstSlot = Int where 0 <= it <= (shape_count - 1) * cells
type Levels = Int where 1 <= it <= max_levels

// What `read` needs to know of a shape.
pub type Reading { first_slot: FirstSlot, levels: Levels }
  claim @first_slot % cells == 0 and @levels == levels_in(@first_slot / cells)

pub spec fn Reading.shape(self) -> Shape { @first_slot / cells }

// The digit that the record at byte `at` has for a cell. Each way of reading is proved to give
// this.
pub spec fn digit_at(bytes: [u8], at: Int, shape: Shape, cell: Cell) -> Int {
  opaque

  claim 0 <= result < levels_in(shape)

  field = low_bits.number_at(bytes, 8 * at + field_start(shape, cell), field_width(shape))
  leading_digit(field * power_for(shape, cell % side), 1 << field_width(shape), levels_in(shape))
}

// The first digit after the point of `numerator / denominator`.
spec fn leading_digit(numerator: Int, denominator: Int, base: Int) -> Int {
  opaque

  require denominator > 0, base > 0
  claim 0 <= result < base

  numerator.floor_mod(denominator) * base / denominator
}

pub spec fn levels_in(shape: Shape) -> Int {
  opaque

  claim 1 <= result <= if is_fractional(shape) { 16 } else { max_levels }

  packings[shape].levels
}

spec fn power_for(shape: Shape, column: Member) -> u32 {
  opaque

  packings[shape].powers[column]
}

spec fn field_width(shape: Shape) -> Int {
  opaque

  claim 0 <= result <= 32

  if is_fractional(shape) { packings[shape].half_width } else { packings[shape].half_width / 8 }
}

// The bit of a record at which a cell's field starts.
spec fn field_start(shape: Shape, cell: Cell) -> Int {
  opaque

  claim result >= 0

  field_width(shape) * if is_fractional(shape) { cell / 8 } else { cell }
}

pub spec fn bytes_in(shape: Shape) -> Int {
  claim 0 <= result <= 1024 and (result == 0) == (shape == 0)

  if is_fractional(shape) { 4 * field_width(shape) } else { 32 * field_width(shape) }
}

// Whether there's a whole record at byte `at`, and the eight bytes after it that a load may touch.
pub spec fn has_record(bytes: [u8], at: Int, shape: Shape) -> Bool {
  0 <= at and at + bytes_in(shape) + 8 <= bytes.size
}

pub fn reading_of(shape: Shape) -> Reading {
  claim result.shape() == shape

  Reading { first_slot: shape * cells, levels: levels(shape) }
}

pub fn is_fractional(shape: Shape) -> Bool { shape < fraction_levels.size }

pub fn levels(shape: Shape) -> u32 {
  claim result == levels_in(shape)

  packings[shape].levels
}

// Returns the bytes of a record, which are a multiple of 4.
pub fn record_size(shape: Shape) -> Int {
  claim result == bytes_in(shape)

  Int(packings[shape].half_width) * 4
}

const most_fraction_levels = fraction_levels[fraction_levels.size - 1]

// For each number of levels that a fraction can have, the first shape that has enough. That comes
// right after those with too few.
const fraction_shapes: List<Shape> = List.filled_by(most_fraction_levels + 1, least_levels => {
  Shape(fraction_levels.count(level_count => level_count < least_levels))
})

// Returns the smallest shape with that many levels.
pub fn shape_for(least_levels: Int) -> Shape {
  require 1 <= least_levels <= max_levels
  claim levels_in(result) >= least_levels and (result == 0) == (least_levels == 1)

  if least_levels < fraction_shapes.size { return fraction_shapes[least_levels] }

  width = max((least_levels - 1).bit_width(), least_digit_width)
  fraction_levels.size + width - least_digit_width
}

// Reads a digit of the record that starts at byte `at`.
pub inline fn read(bytes: [u8], at: Int, reading: Reading, cell: Cell) -> Int {
  proved require has_record(bytes, at, reading.shape())
  claim result == digit_at(bytes, at, reading.shape(), cell)
  claim never panics

  (Int(fraction_for(bytes, at, reading, cell)) * reading.levels) >> 32
}

inline fn fraction_for(bytes: [u8], at: Int, reading: Reading, cell: Cell) -> u32 {
  proved require has_record(bytes, at, reading.shape())
  claim (result * reading.levels) >> 32 == digit_at(bytes, at, reading.shape(), cell)
  claim never panics

  slot = slots.all[reading.first_slot + cell]
  proof slot_finds_digit(bytes, at, reading.shape(), cell, slot)
  (bytes.load_le32(at + slot.byte) & slot.mask) *% slot.multiplier
}

// Reads the 16 digits of a row, or with a stride of 16, of a column. Only the loads are done one at
// a time.
pub inline fn read_line(
  bytes: [u8],
  at: Int,
  reading: Reading,
  first: u8,
  stride: u8,
) -> [u32; side] {
  proved require has_record(bytes, at, reading.shape()), is_line(first, stride)
  claim every k in 0..side {
    result[k] == digit_at(bytes, at, reading.shape(), cell_of(first, stride, k))
  }

  claim never panics

  var fractions = [u32(0); side], found = [u32(0); side]
  for k in 0..side {
    invariant every j in 0..k {
      (fractions[j] * reading.levels) >> 32
        == digit_at(bytes, at, reading.shape(), cell_of(first, stride, j))
    }

    fractions[k] = fraction_for(bytes, at, reading, Int(cell_in_line(first, stride, k)))
  }

  for k in 0..side { found[k] = u32((Int(fractions[k]) * reading.levels) >> 32) }

  found
}

pub spec fn is_line(first: u8, stride: u8) -> Bool {
  (stride == 1 and first % side == 0) or (stride == side and first < side)
}

pub spec fn cell_of(first: u8, stride: u8, member: Member) -> Cell {
  require is_line(first, stride)

  if stride == 1 { first + member } else { first + member * side }
}

pub inline fn cell_in_line(first: u8, stride: u8, member: Member) -> u8 {
  proved require is_line(first, stride)
  claim result == cell_of(first, stride, member)
  claim never panics

  first | (u8(member) * stride)
}

type FewLevels = u32 where it <= 16
pub type SmallDigit = u32 where it < 16

// Reads a whole row of a fractional shape.
pub inline fn read_row(bytes: [u8], at: Int, shape: Shape, row: Member) -> [SmallDigit; side] {
  proved require has_record(bytes, at, shape), is_fractional(shape)
  claim every k in 0..side { result[k] == digit_at(bytes, at, shape, row * side + k) }
  claim never panics

  packing = packings[shape]
  width = Int(packing.half_width)
  prove width == field_width(shape) and packing.levels == levels_in(shape)
  start = row * 2 * width
  proof row_fits(shape, row)
  both = bytes.load_le64(at + (start >> 3)) >> (start & 7)
  (left, right) = (u32.wrap(both <<% (32 - width)), u32.wrap((both >> width) <<% (32 - width)))
  proof row_has_fields(bytes, at, start, width)

  // Dropping four bits makes room for the product. Only 16 levels use them, and lose no digit by
  // it.
  level_count: FewLevels = packing.levels
  var found: [SmallDigit; side] = [0; side]
  for k in 0..side {
    invariant every j in 0..k { found[j] == digit_at(bytes, at, shape, row * side + j) }

    prove packing.powers[k] == power_for(shape, k)
    proof half_has_digit(bytes, at, shape, row * side + k, if k < 8 { left } else { right })
    fraction = (if k < 8 { left } else { right }) *% packing.powers[k]
    found[k] = ((fraction >> 4) * level_count) >> 28
  }

  found
}

// Adds a record to `out`.
pub inline fn write(edit out: List<u8>, shape: Shape, digits: Sheet) {
  proved require are_below(digits, levels_in(shape))
  claim out.size == old out.size + bytes_in(shape) and out[..old out.size] == old out
  claim every cell in 0..cells {
    digit_at(out, old out.size, shape, cell) == digits[cell % side][cell / side]
  }

  packing = packings[shape]
  start = out.size
  out.grow_by(record_size(shape) + 8, 0)
  var writer = FieldWriter { at: start * 8, pending: 0 }
  if is_fractional(shape) {
    width = Int(packing.half_width)
    (lefts, rights) = (fields_of(digits, 0, shape), fields_of(digits, 8, shape))
    for row in 0..side {
      invariant writer.has_written(out, start, shape, digits, row * side)
        and out[..start] == old out

      spec before = out
      proof halves_join(lefts[row], rights[row], width)
      writer.put(edit out, lefts[row] | (rights[row] << width), 2 * width)
      proof row_is_written(before, out, start, shape, digits, row, lefts[row], rights[row])
    }
  } else {
    width = Int(packing.half_width) / 8
    prove width == field_width(shape)
    for cell in 0..cells {
      invariant writer.has_written(out, start, shape, digits, cell) and out[..start] == old out

      spec before = out
      writer.put(edit out, digits[cell % side][cell / side], width)
      proof cell_is_written(before, out, start, shape, digits, cell)
    }
  }

  spec padded = out
  out.truncate(out.size - 8)
  proof digits_are_kept(padded, out, start, shape, digits, cells)
}

pub spec fn are_below(digits: Sheet, limit: Int) -> Bool {
  every column in 0..side {
    every row in 0..side { digits[column][row] < limit }
  }
}

// Returns each row's field for the eight columns from `first`. Joining the digits two by two keeps
// each number in a range that needs no guard.
inline fn fields_of(digits: Sheet, first: Int, shape: Shape) -> [u64; side] {
  proved require is_fractional(shape), first == 0 or first == 8, are_below(digits, levels_in(shape))
  claim every row in 0..side { is_half_for(result[row], shape, digits, first, row) }

  packing = packings[shape]
  base: FewLevels = packing.levels
  var numbers = [u32(0); side], fields = [u64(0); side]
  for row in 0..side {
    invariant every done in 0..row { numbers[done] == number_of(digits, first, done, base, 8) }

    low = two_digits(digits, first + 4, row, base) * base * base
      + two_digits(digits, first + 6, row, base)
    high =
      two_digits(digits, first, row, base) * base * base + two_digits(digits, first + 2, row, base)
    proof pairs_make_number(digits, first, row, base, high, low)
    numbers[row] = high * (base * base * base * base) + low
  }

  for row in 0..side {
    proof stretching_keeps_digits(shape, digits, first, row, numbers[row])
    fields[row] = ((u64(numbers[row]) * u64(packing.stretch) + 0xFFFF_FFFF) >> 32) + numbers[row]
  }

  fields
}

inline fn two_digits(digits: Sheet, column: Int, row: Member, base: FewLevels) -> u32 {
  SmallDigit(digits[column][row]) * base + SmallDigit(digits[column + 1][row])
}

// `pending` has the bits of the byte that `at` is in.
type FieldWriter { at: Int, pending: u64 }

inline fn FieldWriter.put(edit self, edit out: [u8], field: u64, width: Int) {
  proved require @is_in_step(out), 0 <= width, @at % 8 + width <= 64, field < 1 << width
  proved require @at / 8 + 8 <= out.size
  claim @at == old @at + width and @is_in_step(out)
  claim out[..old @at / 8] == (old out)[..old @at / 8] and have_same_bits(old out, out, old @at)
  claim low_bits.word_matches(field, out, old @at, 0, width)

  word = @pending | (field << (@at & 7))
  out.store_le64(@at >> 3, word)
  proof low_bits.stored_word_matches(word, out, @at / 8)
  proof field_follows_pending(@pending, @at % 8, field, width)

  whole_bits = ((@at & 7) + width) & ~7
  prove whole_bits == (@at % 8 + width) / 8 * 8
  proof low_bits.right_shift_matches(word, out, 8 * (@at / 8), 64, min(whole_bits, 63))
  prove whole_bits == 64 or (word >> whole_bits) >> ((@at + width) % 8) == 0
  @pending = if whole_bits == 64 { 0 } else { word >> whole_bits }
  @at += width
}
