test "a strip's blocks are the smallest that 16 bits can count" {
  small = Tile { kind: tile.kind_for(digits.shape_for(3), false, 0) }
  full = [small] + List.filled(256, Tile { kind: tile.exact }) + [small]
  expect smallest_block([Strip { tiles: full, records: [] }]) == (3, [256 * 128 + 2 * 7])
  expect smallest_block([Strip { tiles: copy full[..256], records: [] }]) == (2, [255 * 256 + 13])
}
