// Why a file that passes `open` has all that a File claims.

part of file

spec fn Layout.is_start(self, from: Start, position: u32) -> Bool {
  (group, member) = (position / side, position % side)
  group < @groups
    and from.entry_at == @index_at + group * @row_size
    and from.legs_at == @to_hubs_at + group * @group_legs_size + member * leg_size(@is_wide)
    and from.records_at == @strips_at[group]
    and from.cell == member * side
}

spec fn Layout.is_end(self, to: End, position: u32) -> Bool {
  (group, member) = (position / side, position % side)
  group < @groups
    and to.entry_at == group * entry_size(@is_wide)
    and to.legs_at == @from_hubs_at + group * @group_legs_size + member * leg_size(@is_wide)
    and to.cell == member
}

spec fn Layout.is_tile_sound(
  self,
  bytes: [u8],
  group: Int,
  column: Int,
  meanings: [Meaning; 256],
) -> Bool {
  opaque

  require 0 <= group < @groups

  is_sound(
    bytes,
    @index_at + group * @row_size + column * entry_size(@is_wide),
    @strips_at[group],
    @block_size,
    meanings,
  )
}

spec fn Layout.is_strip_sound(self, bytes: [u8], group: Int, meanings: [Meaning; 256]) -> Bool {
  require 0 <= group < @groups

  every column in 0..@groups { @is_tile_sound(bytes, group, column, meanings) }
}

proof fn journeys_are_sound(
  layout: Layout,
  positions: [u32],
  starts: [Start],
  ends: [End],
  bytes: [u8],
  padded: [u8],
  meanings: [Meaning; 256],
) {
  require starts.size == positions.size,
    every place, from in starts { layout.is_start(from, positions[place]) }
  require ends.size == positions.size,
    every place, to in ends { layout.is_end(to, positions[place]) }
  require every group in 0..layout.groups { layout.is_strip_sound(bytes, group, meanings) }
  require bytes.is_prefix_of(padded), padded.size <= 1 << 48
  claim every from in starts {
    every to in ends {
      is_sound(padded, from.entry_at + to.entry_at, from.records_at, layout.block_size, meanings)
    }
  }

  prove every start, from in starts {
    every end, to in ends {
      is_sound(padded, from.entry_at + to.entry_at, from.records_at, layout.block_size, meanings)
    }
  } by {
    prove layout.is_tile_sound(bytes, positions[start] / side, positions[end] / side, meanings)
  }
}

proof fn places_form_groups(
  layout: Layout,
  order: [u32],
  positions: [u32],
  filled: [u32],
  starts: [Start],
  ends: [End],
) {
  require order.size == positions.size, envelope.are_inverse(order, positions)
  require layout.groups == order.size.ceil_div(side), filled.size == layout.groups * side
  require every position, place in filled {
    place == if position < order.size { Int(order[position]) } else { order.size }
  }

  require starts.size == positions.size,
    every place, from in starts { layout.is_start(from, positions[place]) }
  require ends.size == positions.size,
    every place, to in ends { layout.is_end(to, positions[place]) }
  claim has_every_place(filled, order.size)
  claim every place in filled { place <= order.size }
  claim every group in 0..layout.groups {
    is_group(
      filled,
      group,
      starts,
      ends,
      layout.from_hubs_at + group * layout.group_legs_size,
      layout.is_wide,
    )
  }
}
