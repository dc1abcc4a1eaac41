const layout = Layout { hub_count: 1, base_width: 12, step: 1 }

// Each journey takes `base` and its legs.
fn flat_record(base: Int) -> Writer {
  Tile { routes: [Route { hub: 1, base }], step: 1, corrections: [some(0); cells] }.record(layout)
}

test "a file gives each tile its own record, or its mirror image's" {
  is_shared = each(true, false)
  var rising = [u32(0); side]
  for member in 0..side { rising[member] = u32(member) }

  // Only the way to the hub takes any time, so a mirrored record goes by the journey's end.
  group = GroupLegs { to_hubs: [[0; side], rising], from_hubs: [[0; side], [0; side]] }
  across: Records = if is_shared {
    :one(flat_record(2000))
  } else {
    :two(flat_record(2000), flat_record(3000))
  }

  strips: List<Strip> = [
    Strip.of([:one(flat_record(1000)), across]),
    Strip.of([:one(flat_record(4000))]),
  ]
  order = List.filled_by(20, position => 19 - position)
  draft =
    Draft.new(Contents { tolerance: 0, layout, order, hubs: [7], legs: [group, group] }, strips)
  (file_size, bytes) = (draft.file_size(), draft.into_file())
  expect bytes.size == file_size

  opened = file.open(bytes)
  expect opened.hubs == [7] and opened.place_count() == 20
  expect opened.time(18, 14) == 1001 and opened.time(1, 0) == 4002
  expect opened.time(14, 1) == 2005
  expect opened.time(1, 14) == if is_shared { 2005 } else { 3002 }
}
