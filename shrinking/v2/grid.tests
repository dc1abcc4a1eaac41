import random

type FewPlaces = Int where 1 <= it <= 50

test "a strip has the same times as its tiles, read one by one" (size: FewPlaces) {
  var order = List.filled_by(size, place => place), rng = random.new(size)
  rng.shuffle(edit order)
  positions = List.filled_by(size, place => u32(order.find(place) else panic("it's a permutation")))
  times = List.filled_by(size * size, i => u32(i))
  grid = Grid.new(times, order)
  var sheets = List.filled(grid.group_count(), [[u32(0); side]; side])
  for group in 0..grid.group_count() {
    grid.read_strip(group, positions, edit sheets)
    expect sheets == List.filled_by(sheets.size, other => grid.sheet(group, other))
  }
}

test "a short group repeats its last place, which is never a journey from itself" {
  grid = Grid.new([0, 10, 20, 0], [1, 0])
  sheet = grid.sheet(0, 0)
  expect sheet[0][..3] == [unreachable, 10, 10] and sheet[15][..3] == [20, unreachable, unreachable]
  expect grid.own_cells(0, 0)[..3] == [1, 0xFFFE, 0xFFFE]
}
