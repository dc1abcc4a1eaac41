import random

fn written(shape: Shape, digits: Sheet) -> List<u8> {
  var out: List<u8> = [255]
  write(edit out, shape, digits)
  expect out.size == 1 + record_size(shape)
  out + List.filled(8, u8(255))
}

fn check_round_trip(shape: Shape, digit: fn() -> Int) {
  var digits = [[u32(0); side]; side]
  for cell in 0..cells { digits[cell % side][cell / side] = u32(digit()) }
  bytes = written(shape, digits)
  for cell in 0..cells {
    (row, column) = (cell / side, cell % side)
    expect read(bytes, 1, reading_of(shape), cell) == digits[column][row]
    if is_fractional(shape) {
      expect read_row(bytes, 1, shape, row)[column] == digits[column][row]
    }
  }
}

test "digits read back as they were written" (shape: Shape, seed: u16) {
  var rng = random.new(seed)
  check_round_trip(shape, () => rng.below(levels(shape)))
}

// Runs of these are where rounding a fraction could carry into the digit before.
test "the lowest and highest digits read back in every shape" {
  shape = each(0..shape_count)
  highs_in_8 = each(0, 1, 4, 7, 8)
  var rng = random.new(shape)
  check_round_trip(shape, () => if rng.below(8) < highs_in_8 { levels(shape) - 1 } else { 0 })
}

test "half a row is a fraction, rounded up" {
  var digits = [[u32(0); side]; side]
  (digits[0][0], digits[1][0], digits[15][0]) = (1, 2, 1)

  // In 13 bits, 1/3 + 2/9 is 4551.1, and 1/6561 is 1.2.
  expect written(shape_for(3), digits).le32(1) == u32(4552 + (2 << 13))
}

test "a shape is the smallest that has the levels" (extra: u8, width: u8) {
  needed = min((1 << (Int(width) % 25)) + Int(extra) % 12, max_levels)
  shape = shape_for(needed)
  expect levels(shape) >= needed and (shape == 0 or levels(shape - 1) < needed)
}

test record_size {
  0  => 0
  1  => 32
  4  => 76
  10 => 128
  30 => 768
}
