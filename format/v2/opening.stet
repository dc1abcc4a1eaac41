// Checks all that a lookup will rely on, since anyone can give a forged file a good checksum.

part of file

pub fn open(take bytes: List<u8>) -> File fails Unreadable {
  claim if succeeds { envelope.is_sealed(old bytes, version) }
  claim never panics
  claim terminates

  var input = envelope.open(bytes, version)
  place_count = input.next(32)
  tolerance = u32(input.next(32))
  unit = input.next_within(16, 1, legs.max_unit)
  hub_count = input.next_within(8, 0, legs.max_hubs)
  (is_wide, is_shared) = (input.next(1) == 1, input.next(1) == 1)
  block_size: BlockSize = 1 << input.next_within(6, 0, max_block_power)
  (order, positions) = input.next_order(place_count)
  hubs = input.next_places(hub_count, place_count)
  layout =
    next_layout(edit input, group_count(place_count), hub_count, block_size, is_wide, is_shared)

  meanings = meanings_for(tolerance)
  if not layout.allows_index(bytes, max(hub_count - 1, 0), meanings) { fail :damaged }

  spec unpadded = bytes
  bytes.grow_to(layout.strips_at[0] + legs_span, 0)
  (starts, ends) = (layout.starts_for(positions), layout.ends_for(positions))
  spec short_order = order
  filled_order = order + List.filled(layout.groups * side - place_count, u32(place_count))
  proof journeys_are_sound(layout, positions, starts, ends, unpadded, bytes, meanings)
  proof places_form_groups(layout, short_order, positions, filled_order, starts, ends)

  // allow(slow-guard): One pass over the places here saves a guard in every lookup.
  File {
    bytes,
    tolerance,
    hubs,
    unit,
    is_wide,
    block_size,
    meanings,
    from_hubs_at: layout.from_hubs_at,
    group_legs_size: layout.group_legs_size,
    order: filled_order,
    row_size: layout.row_size,
    starts,
    ends,
  }
}

fn meanings_for(tolerance: u32) -> [Meaning; 256] {
  claim every kind in 0..256 { result[kind].suits(kind, tolerance) }
  claim never panics

  var meanings = [Meaning {}; 256]
  for kind in 0..256 { meanings[kind] = tile.meaning_of(u8(kind), tolerance) }

  meanings
}

type GroupCount = Int where 0 <= it <= 1 << 28

// Where a file's parts are. `strips_at` has where each strip's records start, and the last one's
// end.
type Layout {
  groups: GroupCount,
  is_wide: Bool,
  block_size: BlockSize,
  to_hubs_at: Offset,
  from_hubs_at: Offset,
  group_legs_size: u16,
  index_at: Offset,
  row_size: Size,
  strips_at: List<Offset>,
}
  claim @row_size == @groups * entry_size(@is_wide)
  claim @to_hubs_at <= @from_hubs_at
  claim @groups == 0
    or @from_hubs_at + (@groups - 1) * @group_legs_size + side * leg_size(@is_wide) <= @index_at
  claim @strips_at.size == @groups + 1 and @strips_at[0] == @index_at + @groups * @row_size
  claim every at in @strips_at { at <= @strips_at[@groups] }

spec fn Layout.file_size(self) -> Int { @strips_at[@groups] + envelope.checksum_size }

// Reads the sizes of the strips, and passes over all the rest of the file.
fn next_layout(
  edit input: envelope.Input,
  groups: GroupCount,
  hub_count: Int,
  block_size: BlockSize,
  is_wide: Bool,
  is_shared: Bool,
) -> Layout fails Unreadable {
  require 0 <= hub_count <= legs.max_hubs, input.at <= input.end
  claim if succeeds {
    result.groups == groups
      and result.is_wide == is_wide
      and result.block_size == block_size
      and result.strips_at[groups] == old input.end / 8
  }

  claim never panics

  var block_counts = List<u16>()
  for group in 0..groups { block_counts.push(u16(input.next(16))) }

  _ = input.skip(input.at.round_up(16 * 8) - input.at, 1)
  run_size = side * leg_size(is_wide)
  group_legs_size = u16(hub_count * run_size)
  legs_size = if hub_count == 0 { run_size } else { groups * group_legs_size }
  to_hubs_at = input.skip(legs_size, 8) / 8
  from_hubs_at = if is_shared { to_hubs_at } else { input.skip(legs_size, 8) / 8 }
  row_size = groups * entry_size(is_wide)
  index_at = input.skip(groups * row_size, 8) / 8

  var strips_at: List<Offset> = [input.at / 8]
  for group, count in block_counts {
    invariant strips_at[group] == input.at / 8 and every at in strips_at { at <= input.at / 8 }

    _ = input.skip(Int(count) * block_size, 8)
    strips_at.push(input.at / 8)
  }

  if input.at != input.end { fail :damaged }
  Layout {
    groups,
    is_wide,
    block_size,
    to_hubs_at,
    from_hubs_at,
    group_legs_size,
    index_at,
    row_size,
    strips_at,
  }
}

fn Layout.starts_for(self, positions: [u32]) -> List<Start> {
  proved require every position in positions { position / side < @groups }
  claim result.size == positions.size
    and every place, from in result { @is_start(from, positions[place]) }
  claim every from in result {
    from.legs_at <= @strips_at[0] and from.entry_at + @row_size <= @strips_at[0]
  }

  claim never panics

  positions.map(position => {
    (group, member) = (Int(position) / side, Int(position) % side)
    Start {
      entry_at: @index_at + group * @row_size,
      legs_at: @to_hubs_at + group * @group_legs_size + member * leg_size(@is_wide),
      records_at: @strips_at[group],
      cell: u8(member * side),
    }
  })
}

fn Layout.ends_for(self, positions: [u32]) -> List<End> {
  proved require every position in positions { position / side < @groups }
  claim result.size == positions.size
    and every place, to in result { @is_end(to, positions[place]) }
  claim every to in result { to.legs_at <= @strips_at[0] and to.entry_at <= @row_size }
  claim never panics

  positions.map(position => {
    (group, member) = (Int(position) / side, Int(position) % side)
    End {
      entry_at: group * entry_size(@is_wide),
      legs_at: @from_hubs_at + group * @group_legs_size + member * leg_size(@is_wide),
      cell: u8(member),
    }
  })
}

fn Layout.allows_index(self, bytes: [u8], last_hub: Int, meanings: [Meaning; 256]) -> Bool {
  proved require bytes.size == @file_size()
  claim if result {
    every group in 0..@groups { @is_strip_sound(bytes, group, meanings) }
  }

  claim never panics

  verdicts = parallel.filled_by(@groups, group => @allows_strip(bytes, group, last_hub, meanings))
  not verdicts.has(false)
}

// This has no branch that depends on the entries.
fn Layout.allows_strip(
  self,
  bytes: [u8],
  group: Int,
  last_hub: Int,
  meanings: [Meaning; 256],
) -> Bool {
  proved require bytes.size == @file_size(), 0 <= group < @groups
  claim if result { @is_strip_sound(bytes, group, meanings) }
  claim never panics

  row = bytes[@index_at + group * @row_size..][..@row_size + entry_overhang]
  var highest_hub = 0, records_end = 0, last_mirrored = -1, are_known = true
  for column in 0..@groups {
    invariant if are_known and records_end <= @strips_at[group + 1] - @strips_at[group] {
      every done in 0..column { @is_tile_sound(bytes, group, done, meanings) }
    }

    entry = Entry.at(row, column * entry_size(@is_wide))
    meaning = meanings[Int(entry.kind())]
    size = meaning.record_size
    are_known &= meaning.is_known
    highest_hub = max(highest_hub, max(entry.first_hub(), entry.second_hub()))
    records_end = max(records_end, Int(size != 0) * Int(entry.block()) * @block_size + size)
    last_mirrored = if entry.kind() == tile.mirrored { column } else { last_mirrored }
  }

  // Only a tile below the diagonal may be mirrored, so that its mirror image isn't.
  are_known
    and highest_hub <= last_hub
    and records_end <= @strips_at[group + 1] - @strips_at[group]
    and last_mirrored < group
}
