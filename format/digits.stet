// A tile's record: one small number, a digit, for each of its 256 journeys, row by row.
//
// A record's shape says how many levels its digits have. Shape 0 has one level, and takes no room.
//
// With up to 16 levels, each half of a row is one field. Its eight digits are those of a fraction
// in that base, first digit first, which is rounded up to the bits of the field. So five levels
// take 2.4 bits a journey and not 3, and any digit comes out by multiplying, with no division.
//
// With more levels, which are then a power of two, each digit is a field. Fields are packed lowest
// bit first.

pub const side = 16
pub const cells = side * side

pub type Member = Int where 0 <= it < side
pub type Cell = Int where 0 <= it < cells

// A number for each journey of a tile, column by column.
pub type Sheet = [[u32; side]; side]

// Ten levels are left out, since their fields wouldn't all fit in a 32-bit load.
const fraction_levels: [Int; 11] = [1, 2, 3, 4, 5, 6, 7, 8, 9, 11, 16]

pub const shape_count = 31

pub type Shape = Int where 0 <= it < shape_count

pub const max_levels = 1 << 24

data Packing {
  levels: u32,
  // The bits that eight digits take.
  half_width: u8,
  // The levels to the power of each column's place in its half.
  powers: [u32; side],
  // A half's field is its digits as a whole number, plus this many 2^32nds of that.
  stretch: u32,
}

fn packing_of(shape: Int) -> Packing {
  if shape >= fraction_levels.size {
    width = shape - fraction_levels.size + 5
    return Packing { levels: 1 << width, half_width: u8(8 * width), powers: [1; side], stretch: 0 }
  }

  levels = fraction_levels[shape]
  width = (levels.pow(8) - 1).bit_width()
  var powers = [u32(0); side]
  for column, edit power in powers { power = u32(levels.pow(column % 8)) }

  // Rounding this up adds under a twentieth to a field, and each shape has a fifth to spare.
  stretch = u32(((i128(1) << (width + 32)) - 1) / levels.pow(8) + 1 - (1 << 32))
  Packing { levels: u32(levels), half_width: u8(width), powers, stretch }
}

const packings: List<Packing> = List.filled_by(shape_count, packing_of)

// How to get one digit: load 32 bits at `byte`, and mask them. Multiplying then brings the digit to
// the front of a 32-bit fraction.
data Slot { byte: u32, mask: u32, multiplier: u32 }

fn slot_for(shape: Int, cell: Int) -> Slot {
  packing = packings[shape]
  width = Int(packing.half_width) / if is_fractional(shape) { 1 } else { 8 }
  at = width * if is_fractional(shape) { cell / 8 } else { cell }
  Slot {
    byte: u32(at / 8),
    mask: u32(((1 << width) - 1) << (at % 8)),
    multiplier: u32.wrap(Int(packing.powers[cell % side]) << (32 - width - at % 8)),
  }
}

fn all_slots() -> [Slot; shape_count * cells] {
  var found = [slot_for(0, 0); shape_count * cells]
  for i, edit slot in found { slot = slot_for(i / cells, i % cells) }
  found
}

const slots = all_slots()

type FirstSlot = Int where 0 <= it <= (shape_count - 1) * cells
type Levels = Int where 1 <= it <= max_levels

// What `read` needs to know of a shape.
pub type Reading { first_slot: FirstSlot, levels: Levels }

pub fn reading_of(shape: Shape) -> Reading {
  Reading { first_slot: shape * cells, levels: levels(shape) }
}

pub fn is_fractional(shape: Shape) -> Bool { shape < fraction_levels.size }

pub fn levels(shape: Shape) -> u32 { packings[shape].levels }

// Returns the bytes of a record, which are a multiple of 4.
pub fn record_size(shape: Shape) -> Int { Int(packings[shape].half_width) * 4 }

// Returns the smallest shape with that many levels.
pub fn shape_for(least_levels: Int) -> Shape {
  require 1 <= least_levels <= max_levels

  if least_levels <= 9 { return least_levels - 1 }
  if least_levels <= 11 { 9 } else { (least_levels - 1).bit_width() + 6 }
}

// Reads a digit of the record that starts at byte `at`. Eight bytes have to follow the record.
pub inline fn read(bytes: [u8], at: Int, reading: Reading, cell: Cell) -> Int {
  slot = slots[reading.first_slot + cell]
  fraction = (bytes.load_le32(at + slot.byte) & slot.mask) *% slot.multiplier
  (Int(fraction) * reading.levels) >> 32
}

// Reads any 16 digits. Only the loads are done one at a time.
pub inline fn read_each(
  bytes: [u8],
  at: Int,
  reading: Reading,
  cell_for: fn(Member) -> Cell,
) -> [u32; side] {
  var found = [u32(0); side]
  for k in 0..side {
    slot = slots[reading.first_slot + cell_for(k)]
    found[k] = (bytes.load_le32(at + slot.byte) & slot.mask) *% slot.multiplier
  }

  for k in 0..side { found[k] = u32((Int(found[k]) * reading.levels) >> 32) }
  found
}

type FewLevels = u32 where it <= 16
pub type SmallDigit = u32 where it < 16

// Reads a whole row of a fractional shape.
pub inline fn read_row(bytes: [u8], at: Int, shape: Shape, row: Member) -> [SmallDigit; side] {
  packing = packings[shape]
  width = Int(packing.half_width)
  start = row * 2 * width
  both = bytes.load_le64(at + (start >> 3)) >> (start & 7)
  (left, right) = (u32.wrap(both <<% (32 - width)), u32.wrap((both >> width) <<% (32 - width)))

  // Dropping four bits makes room for the product. Only 16 levels use them, and lose no digit by
  // it.
  level_count: FewLevels = packing.levels
  var found: [SmallDigit; side] = [0; side]
  for k in 0..side {
    fraction = (if k < 8 { left } else { right }) *% packing.powers[k]
    found[k] = ((fraction >> 4) * level_count) >> 28
  }

  found
}

// Adds a record to `out`. Each digit has to be less than the shape's levels.
pub inline fn write(edit out: List<u8>, shape: Shape, digits: Sheet) {
  packing = packings[shape]
  start = out.size
  out.grow_by(record_size(shape) + 8, 0)
  var writer = FieldWriter { at: start * 8, pending: 0 }
  if is_fractional(shape) {
    width = Int(packing.half_width)
    (lefts, rights) = (fields_of(digits, 0, packing), fields_of(digits, 8, packing))
    for row in 0..side {
      writer.put(edit out, lefts[row] | (rights[row] << width), 2 * width)
    }
  } else {
    for cell in 0..cells {
      writer.put(edit out, digits[cell % side][cell / side], Int(packing.half_width) / 8)
    }
  }

  out.truncate(out.size - 8)
}

// Returns each row's field for the eight columns from `first`. Joining the digits two by two keeps
// each number in a range that needs no guard.
inline fn fields_of(digits: Sheet, first: Int, packing: Packing) -> [u64; side] {
  base: FewLevels = packing.levels
  var numbers = [u32(0); side], fields = [u64(0); side]
  for row in 0..side {
    low = two_digits(digits, first + 4, row, base) * base * base
      + two_digits(digits, first + 6, row, base)
    high =
      two_digits(digits, first, row, base) * base * base + two_digits(digits, first + 2, row, base)
    numbers[row] = high * (base * base * base * base) + low
  }

  for row in 0..side {
    fields[row] = ((u64(numbers[row]) * u64(packing.stretch) + 0xFFFF_FFFF) >> 32) + numbers[row]
  }

  fields
}

inline fn two_digits(digits: Sheet, column: Int, row: Member, base: FewLevels) -> u32 {
  SmallDigit(digits[column][row]) * base + SmallDigit(digits[column + 1][row])
}

// `pending` has the bits of the byte that `at` is in.
type FieldWriter { at: Int, pending: u64 }

inline fn FieldWriter.put(edit self, edit out: [u8], field: u64, width: Int) {
  word = @pending | (field << (@at & 7))
  out.store_le64(@at >> 3, word)
  whole_bits = ((@at & 7) + width) & ~7
  @pending = if whole_bits == 64 { 0 } else { word >> whole_bits }
  @at += width
}
